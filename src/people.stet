// What organizers do to other people's accounts. Nobody can change their own, so an organizer is
// always left.
//
// Nothing here sets a password or an address, since whoever can do that can sign in as anyone, and
// read what's private to them. People choose their own passwords, by a link that's mailed to them.
import calls
import server/backend { After, Staff, Tx }
import server/members
import server/password_reset
import ./access
import ./account
import ./account { UserName }
import ./account_mail
import ./housemate { Housemate }
import ./roles { Role }
import ./state { database, State }

// If the role went to whoever came first, a stranger could take over a new server. If no organizer
// can sign in, a new ADMIN_EMAIL adds another.
pub fn add_first_organizer() {
  members.add_admin_from_env_with(
    "ADMIN_EMAIL",
    "ADMIN_PASSWORD",
    database,
    Role.organizer.rank(),
    (draft, organizer) => { draft.state.names.insert(organizer.id, "Organizer") },
  )
}

// Someone who is `expected` can sign in, and has yet to move in.
pub type Status = invited | expected | living_here | moved_out

pub data Person {
  key id: Text,
  name: Text,
  email: Text,
  role: Role,
  status: Status,
  is_me: Bool,
  invited_by: Text?,  // the id of whoever last sent their invitation, until they accept it
}

export query list(staff: Staff) -> List<Person> {
  db = database.state()
  access.accounts(db, staff, database.members()).map(member => Person {
    id: member.id,
    name: db.name_of(member.id),
    email: member.name,
    role: roles.with_rank(member.role),
    status: status_of(member.disabled, member.invited, db.lives_here(member.id)),
    is_me: member.id == staff.id,
    invited_by: if member.invited { db.invited_by.get(member.id) } else { none },
  })
}

table status_of(is_disabled: Bool, is_invited: Bool, lives_here: Bool) -> Status {
  true | _    | _     => :moved_out
  _    | true | _     => :invited
  _    | _    | true  => :living_here
  _    | _    | false => :expected
}

// Adds a member, and mails them a link. Until they've used it, inviting them again sends a new one.
// Checking the mail settings needs a port, which a transaction can't use. So this returns `After`,
// and Invitation's `save` is the transaction.
export mutation invite(_: Staff, name: UserName, email: Text) -> After<Invitation, ()> {
  account_mail.check_can_send()
  After(Invitation { name, email })
}

data Invitation { name: UserName, email: Text }

Invitation is backend.Change {
  fn save(self, staff: Staff, edit db: State, edit tx: Tx) {
    member = password_reset.invite(edit tx, @email, access.over_accounts(db, tx, staff), database)
    db.names.put(member.id, @name)
    db.invited_by.put(member.id, tx.user_id)
  }
}

export mutation withdraw(staff: Staff, edit db: State, edit tx: Tx, id: Text) {
  remove_invitee(edit db, edit tx, id, access.over_accounts(db, tx, staff))
}

// Removes someone who hasn't accepted, which ends their link and frees their address.
fn remove_invitee(edit db: State, edit tx: Tx, id: Str, permission: members.Permission) {
  // They may have been made an organizer already, and one organizer can't remove another.
  members.set_role(edit tx, id, Role.housemate.rank(), permission, database)
  members.withdraw_invitation(edit tx, id, permission, database)
  db.names.remove(id)
  db.invited_by.remove(id)
}

export mutation set_role(staff: Staff, edit db: State, edit tx: Tx, id: Text, role: Role) {
  permission = access.over_accounts(db, tx, staff)
  if access.accounts(db, staff, tx.members).any(member => member.id == id and member.disabled) {
    fail calls.invalid("{db.name_of(id)} has been moved out. Let them back in first.")
  }

  members.set_role(edit tx, id, role.rank(), permission, database)
}

// They're signed out and handed no more chores, and what they've done stays in the history. If
// there was a confirmation, `named` has the ids of the invitees that it named.
export mutation move_out(
  staff: Staff,
  edit db: State,
  edit tx: Tx,
  id: Text,
  named: List<Text>? = none,
) {
  permission = access.over_accounts(db, tx, staff)
  if id == tx.user_id {
    fail calls.forbidden("Ask another organizer to move you out.")
  }

  withdraw_invitations_from(edit db, edit tx, staff, id, named)
  members.set_role(edit tx, id, Role.housemate.rank(), permission, database)
  members.disable(edit tx, id, permission, database)
  if db.housemates.get(id) is some(person) and person.moved_out is none {
    db.housemates.put(id, Housemate { ..person, moved_out: db.today(tx.now) })
  }
}

// Someone who is moved out could otherwise come back by an invitation that they had left open. This
// fails if one is open that isn't `named`, since the organizer hasn't agreed to withdraw it.
fn withdraw_invitations_from(
  edit db: State,
  edit tx: Tx,
  staff: Staff,
  sender_id: Str,
  named: List<Text>?,
) {
  permission = access.over_accounts(db, tx, staff)
  still_invited = access.accounts(db, staff, tx.members).filter(it => it.invited).map(it => it.id)
  for invitee in db.invited_by.all_with_key(it => it.sender, sender_id).keys() {
    if not still_invited.has(invitee) {
      db.invited_by.remove(invitee)
    } else if named is some(ids) and not ids.has(invitee) {
      fail calls.invalid(
        "{db.name_of(sender_id)} has just invited {db.name_of(invitee)}. Try again."
      )
    } else {
      remove_invitee(edit db, edit tx, invitee, permission)
    }
  }

  // A rule says that none is left under someone who has moved out. The prover can't tell that the
  // loop leaves none, so this tests it, and the rule's proof rests on that.
  if db.invited_by.count_by(it => it.sender, sender_id) > 0 { panic("that loop removes every one") }
}

// They can sign in again, and then move back in on the day that they arrive.
export mutation let_back_in(staff: Staff, edit db: State, edit tx: Tx, id: Text) {
  members.enable(edit tx, id, access.over_accounts(db, tx, staff), database)
}
