// Starts on data from before there was a limit on a character's size, disablings were dated, or
// spaces were left out of comparing names.
import calls { Edit }
import test_tabs { css }
import server/members
import server/private_rows { Private }
import server/rules
import server/saved_state
import server/scenarios { main_host, start }
import server/store
import ./account { signed_in }
import ./helpers/actions { enable_ann, expect_last_day, post_in, removed }
import ./helpers/calendar { april, go_to, march }
import ./helpers/forum { spade }
import ./helpers/wordings { be_kind, no_selling }
import ./main { play }
import ./people { id_of }
import ./posts { skin_tone }
import ./reports
import ./roles { Role }
import ./state { Club, Content, Post, PostBody, PostKey, Removal, Revision, RevisionKey, Thread }

// The tables that these tests use, with none of the guarantees.
type PreviousState {
  club: Club? = none,
  names: store.Table<Text, Text> = store.Table(),
  revisions: store.Table<RevisionKey, Revision> = store.Table(),
  threads: store.Table<Text, Thread> = store.Table(),
  posts: store.Table<PostKey, Post> = store.Table(),
  contents: store.Table<PostKey, Private<Content>> = store.Table(),
  removals: store.Table<Text, Removal> = store.Table(),
}

PreviousState is store.Tables

PreviousState is saved_state.Stored {
  keeps_members = true
  keeps_jobs = true

  fn rules(_before: PreviousState, _after: PreviousState, edit _tx: saved_state.Tx) {}
}

const previous = saved_state.Database<PreviousState>.new()
const freezing: PostBody = "a" + skin_tone.repeat(9_900)

// Ann offered her spade on March 1, and Bo replied with `freezing`. He began a thread with it too.
// Mo removed Ann's post on March 2, and has since disabled her.
fn save_forum() {
  password = members.hash_password("a-password", previous)
  previous.change(rules.no_caller(), (db, tx) => {
    var ids = Map<Text, Text>()
    for (login, name, role) in [
      ("owner", "Owner", Role.owner),
      ("mo", "Mo", :moderator),
      ("ann", "Ann", :member),
      ("bo", "Bo Lee", :member),
      ("cy", "BoLee", :member),
    ] {
      email = "{login}@example.com"
      id = members.add_account(edit tx, email, password, previous).id
      members.confirm_address(edit tx, id, email, members.allowed_by_app(), previous)
      members.set_role(edit tx, id, role.rank(), members.allowed_by_app(), previous)
      db.names.put(id, name)
      ids[login] = id
    }

    invitee = members.add_account(edit tx, "di@example.com", members.no_password(), previous)
    db.names.put(invitee.id, "B o Lee")

    db.club = Club { name: "Growers", time_zone: "UTC", opened_on: march(1) }
    for (rule, wording) in [(1, be_kind), (2, no_selling)] {
      db.revisions.put((rule, march(1)), Revision { wording, announced_on: march(1) })
    }

    db.add_post(("spade", 1), ids["ann"], Content { title: "Spade", body: spade })
    db.add_post(("spade", 2), ids["bo"], Content { title: none, body: freezing })
    db.add_post(("tones", 1), ids["bo"], Content { title: "Tones", body: freezing })
    db.removals.put("earlier", Removal {
      post: ("spade", 1),
      judged_on: march(1),
      cites: (2, march(1)),
      note: "",
      moderator_id: ids["mo"],
      removed_at: march(2).start_of_day(),
    })

    members.disable(edit tx, ids["ann"], members.allowed_by_app(), previous)
  })
}

fn PreviousState.add_post(edit self, key: PostKey, author_id: Text, content: Content) {
  written_at = march(1).start_of_day()
  @threads.put(key.0, Thread { last_post_at: written_at })
  @posts.put(key, Post { author_id, written_at, judged_on: march(1) })
  @contents.put(key, Private(author_id, content))
}

fn play_after_upgrade(scene: fn()) {
  play(() => {
    main_host().run_function(() => {
      with saved_state.Store = previous.open_in("previous", state.store_options) { save_forum() }
    })

    start(["DATA=previous"])
    go_to(march(21))
    scene()
  })
}

test "an older reply with too much in one character loads, and can be quoted, reported and removed"
    with scenarios, test_tabs {
  play_after_upgrade(() => {
    (mo, cy, bo) = (signed_in("mo"), signed_in("cy"), signed_in("bo"))
    tab = cy.open_tab("/threads/spade")
    expect tab.texts(css("#post-2 .post-body")) == [freezing]

    tab.click("Quote post 2")
    tab.type("Your reply", "What's this?")
    tab.click("Post reply")
    expect post_in(cy, "spade", 3).quote?.excerpt?.words == freezing.first_chars(300)

    cy.send(Server.reports.add("spade", 2, "It's slow."))
    _ = removed(mo, "spade", 1, number: 2)
    expect post_in(cy, "spade", 2).content is none
    expect post_in(bo, "spade", 2).content?.body == freezing
  })
}

test "an edit can leave such a text alone or mend it, but not save another" with scenarios {
  play_after_upgrade(() => {
    saved = Content { title: "Tones", body: freezing }
    (content, status) = each(
      (saved, 200),
      (Content { ..saved, title: "Shades" }, 200),
      (Content { ..saved, body: "Sorry." }, 200),
      (Content { ..saved, body: "{freezing}!" }, 400),
    )
    editing = Server.posts.update("tones", 1, Edit.of(saved, content))
    expect signed_in("bo").post_call(editing).status() == status
  })
}

test "someone who was already disabled counts as disabled since the forum opened" with scenarios {
  play_after_upgrade(() => {
    // Disabling her again mustn't make it seem recent.
    mo = signed_in("mo")
    if each(false, true) {
      _ = mo.send(Server.people.set_disabled(id_of(mo, "ann"), true))
    }

    enable_ann(april(10))
    expect_last_day("spade", april(24))
  })
}

test "members whose names only differ by a space keep them, but can't take another such"
    with scenarios {
  play_after_upgrade(() => {
    (owner, cy) = (signed_in("owner"), signed_in("cy"))
    expect cy.send(Server.account.rename(Edit.of("BoLee", "BoLee"))) == "BoLee"
    expect cy.send(Server.account.rename(Edit.of("BoLee", "Bo  Lee"))) fails e
      and e.message == state.name_taken.text()
    owner.send(Server.people.invite("B o Lee", "di@example.com", :member))
    expect owner.send(Server.people.list()).map(it => it.name).sorted()
      == ["Ann", "B o Lee", "Bo Lee", "BoLee", "Mo", "Owner"]
  })
}
