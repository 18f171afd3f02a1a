// What moderators and owners do to other people's accounts. Each can change those of a lower rank,
// and owners can also demote or disable each other. Nobody can change their own, so an owner is
// always left.
//
// Nothing here sets a password or an address, since whoever can do that can sign in as anyone, and
// read what's private to them. People choose their own passwords, by a link that's mailed to them.
import calls
import fields
import server/backend { After, Staff, Tx }
import server/members
import server/password_reset
import ./account
import ./account { UserName }
import ./account_mail
import ./characters
import ./roles
import ./roles { Role }
import ./state { database, State }

// If the role went to whoever joined first, a stranger could take over a new server. If no owner
// can sign in, a new ADMIN_EMAIL adds another, who can then disable the old ones.
pub fn add_first_owner() {
  members.add_admin_from_env_with(
    "ADMIN_EMAIL",
    "ADMIN_PASSWORD",
    database,
    Role.owner.rank(),
    (draft, owner) => {
      draft.state.names.insert(owner.id, name_for_owner(draft.state, owner.id))
    },
  )
}

fn name_for_owner(db: State, id: Str) -> UserName {
  claim db.name_problem(id, result) is none

  var name: UserName = "Owner", number = 1
  while db.name_problem(id, name) is not none {
    number += 1
    name = UserName.of("Owner {number}") else panic("that's short enough")
  }

  name
}

pub data Person {
  key id: Text,
  name: Text,
  email: Text,
  role: Role,
  is_invited: Bool,
  is_disabled: Bool,
  may_change: Bool,
}

pub Person is fields.Fields

export query list(staff: Staff) -> List<Person> {
  database.members().list().items.map(member => Person {
    id: member.id,
    name: account.name_of(database.state(), member.id),
    email: member.name,
    role: roles.with_rank(member.role),
    is_invited: member.invited,
    is_disabled: member.disabled,
    may_change: member.role < staff.role
      or (member.role == staff.role and staff.role >= Role.owner.rank() and member.id != staff.id),
  })
}

// Adds a member, and mails them a link. Until they've used it, inviting them again sends a new one.
// Checking the mail settings needs a port, which a transaction can't use. So this returns `After`,
// and Invitation's `save` is the transaction.
export mutation invite(_: Staff, name: UserName, email: Text, role: Role) -> After<Invitation, ()> {
  characters.check(email, field: "email")
  account_mail.check_can_send()
  After(Invitation { name, email, role })
}

data Invitation { name: UserName, email: Text, role: Role }

Invitation is backend.Change {
  fn save(self, staff: Staff, edit db: State, edit tx: Tx) {
    if @role is not :member { roles.check_at_least(staff.role, :owner) }
    member = password_reset.invite(edit tx, @email, members.as_staff(staff), database)
    members.set_role(edit tx, member.id, @role.rank(), members.as_staff(staff), database)
    if db.names.get(member.id) == @name { return }  // They're being invited again.
    if db.name_problem(member.id, @name) is some(problem) {
      fail calls.invalid(problem.text(), field: "name")
    }

    db.names.put(member.id, @name)
  }
}

// Removes someone who hasn't accepted, which ends their link and frees their address.
export mutation withdraw(staff: Staff, edit db: State, edit tx: Tx, id: Text) {
  end_invitation(staff, edit db, edit tx, id)
}

fn end_invitation(staff: Staff, edit db: State, edit tx: Tx, id: Str) {
  members.withdraw_invitation(edit tx, id, members.as_staff(staff), database)
  db.names.remove(id)
  db.disabled_at.remove(id)
}

// Returns how many invitations this withdrew.
export mutation set_role(staff: Staff, edit db: State, edit tx: Tx, id: Text, role: Role) -> Int {
  roles.check_at_least(staff.role, :owner)
  ousts_owner = role is not :owner and is_owner(tx, id)
  members.set_role(edit tx, id, role.rank(), members.as_staff(staff), database)
  if ousts_owner { end_staff_invitations(staff, edit db, edit tx) } else { 0 }
}

// For someone who has left. They're signed out and can't sign in, and their rows stay. Returns how
// many invitations this withdrew.
export mutation set_disabled(
  staff: Staff,
  edit db: State,
  edit tx: Tx,
  id: Text,
  is_disabled: Bool,
) -> Int {
  was_enabled = tx.members.get(id)?.disabled == false
  ousts_owner = is_disabled and is_owner(tx, id) and was_enabled
  if is_disabled {
    members.disable(edit tx, id, members.as_staff(staff), database)
    if was_enabled { db.disabled_at.put(id, tx.now) }
  } else {
    enable(staff, edit db, edit tx, id)
  }

  if ousts_owner { end_staff_invitations(staff, edit db, edit tx) } else { 0 }
}

fn enable(staff: Staff, edit db: State, edit tx: Tx, id: Text) {
  claim if succeeds and (old tx).members.get(id)?.disabled == true {
    state.is_extended(old db, db, id, tx.now)
  }

  claim state.extends_only_what_is_owed(old db, db, id, tx.now)

  was_disabled = tx.members.get(id)?.disabled == true
  members.enable(edit tx, id, members.as_staff(staff), database)
  if was_disabled { db.extend_time_to_appeal(id, tx.now) }
}

// Someone who has only been invited isn't an owner yet.
fn is_owner(tx: Tx, id: Str) -> Bool {
  tx.members.get(id) is some(member) and member.role >= Role.owner.rank() and not member.invited
}

// Any of these could be an ousted owner's spare address, whoever sent it. Returns how many there
// were.
fn end_staff_invitations(staff: Staff, edit db: State, edit tx: Tx) -> Int {
  waiting = tx.members.list().items.filter(it => it.invited and it.role >= Role.moderator.rank())
  for invitee in waiting {
    invariant every id: Text {
      (db.names.row(id) is none or db.names.row(id) == (old db).names.row(id))
        and (db.disabled_at.row(id) is none
          or db.disabled_at.row(id) == (old db).disabled_at.row(id))
    }

    end_invitation(staff, edit db, edit tx, invitee.id)
  }

  waiting.size
}
