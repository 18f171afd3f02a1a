import tasks
import test_tabs { css }
import server/scenarios { TestClient, anonymous, becomes_true, checkpoint, wait }
import ./account { joined, mailed_code, signed_in }
import ./main { play }
import ./people
import ./reset
import ./roles { Role }

// Returns someone whom the owner has invited, and their account's id.
pub fn invited(name: Str, role: Role = :member) -> (TestClient, Text) {
  (id, code) = pending(name, role)
  anonymous().send(Server.reset.set_password(code, "a-password"))
  (signed_in(name), id)
}

// Invites someone who doesn't accept yet, and returns their account's id and their link's code.
pub fn pending(name: Str, role: Role = :member, by: Str = "owner") -> (Text, Text) {
  (owner, since) = (signed_in(by), checkpoint())
  owner.send(Server.people.invite(name, "{name}@example.com", role))
  (id_of(owner, name), mailed_code(name, since))
}

pub fn id_of(staff: TestClient, name: Str) -> Text {
  everyone = staff.send(Server.people.list())
  copy (everyone.first_where(it => it.email == "{name}@example.com") else panic("not listed")).id
}

test "an owner invites someone as a moderator, demotes them, and disables them"
    with scenarios, test_tabs {
  play(() => {
    (office, since) = (signed_in("owner").open_tab("/account"), checkpoint())
    office.click("People")
    office.click("Invite someone")
    office.type("Their name", "ann")
    office.type("Their email", "ann@example.com")
    office.type("Their role", "moderator")
    office.click("Invite")
    anonymous().send(Server.reset.set_password(mailed_code("ann", since), "a-password"))

    ann = signed_in("ann")
    expect ann.send(Server.people.list()).size == 2
    wait(3s)
    expect office.texts(css("tbody tr > :nth-child(3)")) == ["Moderator", "Owner"]
    office.click("Manage ann@example.com")
    office.click("Make member")
    expect ann.send(Server.people.list()) fails e and e.kind is :forbidden
    office.click("Manage ann@example.com")
    office.click("Disable")
    expect ann.send(Server.people.list()) fails e and e.kind is :signed_out
  })
}

test "moderators can't give a role, or change their equals or an owner" with scenarios {
  play(() => {
    ((ann, _), _) = (invited("ann", :moderator), invited("bo", :moderator))
    inviting = Server.people.invite("cy", "cy@example.com", :moderator)
    expect ann.send(inviting) fails e and e.kind is :forbidden
    for person in ann.send(Server.people.list()) {
      expect ann.send(Server.people.set_disabled(person.id, true)) fails e and e.kind is :forbidden
    }
  })
}

test "an owner can disable another, even the first, but not themselves" with scenarios {
  play(() => {
    ((ann, ann_id), first) = (invited("ann", :owner), signed_in("owner"))
    expect ann.send(Server.people.set_disabled(id_of(ann, "owner"), true)) == 0
    expect first.send(Server.people.list()) fails e and e.kind is :signed_out
    expect ann.send(Server.people.set_disabled(ann_id, true)) fails e and e.kind is :forbidden
  })
}

// ## Withdrawing an invitation

fn names_listed(staff: TestClient) -> List<Text> {
  staff.send(Server.people.list()).map(person => person.name).sorted()
}

test "withdrawing an invitation ends its link, and frees its name and address"
    with scenarios, test_tabs {
  play(() => {
    ((mo, _), (_, code), _) = (invited("mo", :moderator), pending("ann"), pending("bo"))
    tab = mo.open_tab("/people")
    tab.click("Manage ann@example.com")
    tab.click("Withdraw the invitation")
    expect tab.texts(css("tbody tr > :nth-child(1)")) == ["bo Invited", "mo", "Owner"]
    expect anonymous().send(Server.reset.set_password(code, "a-password")) fails e
      and e.code == "bad-link"

    expect invited("ann").0.send(Server.account.me()).name == "ann"
  })
}

test "an invitation that has just been accepted isn't withdrawn" with scenarios {
  play(() => {
    (ann, id) = invited("ann")
    expect signed_in("owner").send(Server.people.withdraw(id)) fails e and e.code == "in_use"
    expect ann.send(Server.account.me()).name == "ann"
  })
}

test "a member withdraws no invitation, and a moderator only a member's" with scenarios {
  play(() => {
    (owner, (mo, _), ann) = (signed_in("owner"), invited("mo", :moderator), joined("ann"))
    ((bo, _), (max, _), (olga, _)) =
      (pending("bo"), pending("max", :moderator), pending("olga", :owner))
    for (caller, id) in [(ann, bo), (mo, max), (mo, olga)] {
      expect caller.send(Server.people.withdraw(id)) fails e and e.kind is :forbidden
    }

    expect names_listed(owner) == ["Owner", "ann", "bo", "max", "mo", "olga"]
    for id in [bo, max, olga] { owner.send(Server.people.withdraw(id)) }
    expect names_listed(owner) == ["Owner", "ann", "mo"]
    expect owner.send(Server.people.withdraw(bo)) fails e and e.kind is :not_found
  })
}

test "when a withdrawal races its acceptance, exactly one of them is saved" with scenarios {
  play(() => {
    (owner, (id, code)) = (signed_in("owner"), pending("ann"))
    simulate(only: [], () => {
      replies = tasks.map_index(2, i => if i == 0 {
        owner.post_call(Server.people.withdraw(id))
      } else {
        anonymous().post_call(Server.reset.set_password(code, "a-password"))
      })

      expect replies.count(reply => reply.status() == 200) == 1
      expect names_listed(owner).join(" ")
        == if replies[0].status() == 200 { "Owner" } else { "Owner ann" }
    })
  })
}

// ## Ousting an owner

fn accepts(code: Str) -> Bool {
  anonymous().send(Server.reset.set_password(code, "a-password")) catch e {
    expect e.code == "bad-link"
    return false
  }

  true
}

test "an ousted owner can't come back by an invitation that was waiting" with scenarios, test_tabs {
  play(() => {
    ((olga, _), _) = (invited("olga", :owner), invited("mo", :moderator))
    ((_, spare), (_, bo)) = (pending("spare", :owner), pending("bo"))
    (_, max) = pending("max", :moderator, by: "olga")
    tab = olga.open_tab("/people")
    tab.click("Manage mo@example.com")
    tab.click("Disable")
    expect tab.count(css(".toast")) == 0 and tab.count(css(".badge", text: "Invited")) == 3

    is_disabled = each(true, false)
    tab.set_network(each(:ok, :lost_reply(1)))
    tab.click("Manage owner@example.com")
    tab.click(if is_disabled { "Disable" } else { "Make moderator" })
    expect becomes_true(40s, () => names_listed(olga) == ["Owner", "bo", "mo", "olga"])
    expect becomes_true(
      40s,
      () => tab.is_visible("2 invitations for moderators or owners were withdrawn."),
    )

    first = id_of(olga, "owner")
    _ = olga.send(Server.people.set_disabled(first, false))
    _ = olga.send(Server.people.set_role(first, :owner))
    expect [spare, max, bo].map(code => accepts(code)) == [false, false, true]
    expect accepts(pending("max", :moderator, by: "olga").1)
    expect signed_in("max").send(Server.account.me()).is_moderator
  })
}

type Deed = give(Role) | disable | enable | invite_again | withdraw

fn attempt(owner: TestClient, deed: Deed, person: Person) {
  _ = match deed {
    :give(role) => owner.post_call(Server.people.set_role(person.id, role))
    :disable | :enable => owner.post_call(Server.people.set_disabled(person.id, deed is :disable))
    :invite_again => owner.post_call(Server.people.invite("ann", person.email, :member))
    :withdraw => owner.post_call(Server.people.withdraw(person.id))
  }
}

fn listed(staff: TestClient, id: Str) -> Person? {
  staff.send(Server.people.list()).first_where(person => person.id == id)
}

test "whatever is done to whichever account, invitations lose their roles just if an owner is ousted"
    with scenarios {
  set_time_limit(3m)
  play(() => {
    owner = signed_in("owner")
    (id, code) = pending("ann", each(Role.member, Role.moderator, Role.owner))
    if each(true, false) { expect accepts(code) }
    _ = owner.send(Server.people.set_disabled(id, each(false, true)))

    // An invitation can be given another role while it waits, or be disabled for a while.
    [bo, lowered, max, spare, raised, dormant] = [
      pending("bo"), pending("lowered", :owner), pending("max", :moderator),
      pending("spare", :owner), pending("raised"), pending("dormant", :owner),
    ]
    _ = owner.send(Server.people.set_role(lowered.0, :member))
    _ = owner.send(Server.people.set_role(raised.0, :owner))
    _ = owner.send(Server.people.set_disabled(dormant.0, true))

    before = listed(owner, id) else never
    deed: Deed = each(
      :give(:member),
      :give(:moderator),
      :give(:owner),
      :disable,
      :enable,
      :invite_again,
      :withdraw,
    )
    attempt(owner, deed, before)
    is_ousted = before.role == :owner
      and not before.is_invited
      and listed(owner, id) is some(after)
      and (after.role != :owner or (after.is_disabled and not before.is_disabled))

    for (_, link) in [bo, lowered] { expect accepts(link) }
    for (_, link) in [max, spare, raised] { expect accepts(link) != is_ousted }
    expect (listed(owner, dormant.0) is none) == is_ousted
  })
}

test "an owner can't slip an invitation in while they're being ousted" with scenarios {
  play(() => {
    ((olga, _), first) = (invited("olga", :owner), signed_in("owner"))
    (first_id, (bo_id, _), is_disabled) = (id_of(olga, "owner"), pending("bo"), each(true, false))
    simulate(only: [], () => {
      replies = tasks.map_index(3, i => match i {
        0 => first.post_call(Server.people.invite("spare", "spare@example.com", :owner))
        1 if is_disabled => olga.post_call(Server.people.set_disabled(first_id, true))
        1 => olga.post_call(Server.people.set_role(first_id, :moderator))
        else => first.post_call(Server.people.set_role(bo_id, :moderator))
      })

      expect replies[1].status() == 200
      expect olga.send(Server.people.list()).all(it => not it.is_invited or it.role == :member)
    })
  })
}
