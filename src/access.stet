// Who may see and do what. `Staff` only shows that a caller has an organizer's role, which counts
// for nothing until they've moved in, so an export that takes it asks here too.
import calls
import time { Date }
import server/backend { Staff, Tx, User }
import server/members
import server/private_rows
import ../share/days
import ./roles { Role }
import ./state { Mark, SavedTrip, State }

// A caller who lives in the house. Only `viewer` can make one.
pub check Viewer { pub readonly id: Text, is_organizer: Bool }

pub fn viewer(db: State, user: User) -> Viewer {
  claim succeeds == db.lives_here(user.id)
  claim if succeeds { result.id == user.id }

  check_lives_here(db, user.id)
  Viewer { id: user.id, is_organizer: is_organizer(user) }
}

pub fn check_lives_here(db: State, user_id: Str) {
  if not db.lives_here(user_id) {
    fail calls.forbidden("You haven't moved in yet.").with_code("not_moved_in")
  }
}

pub fn is_organizer(user: User) -> Bool { roles.with_rank(user.role) is :organizer }

pub fn check_organizer(db: State, user: User) {
  claim succeeds == (db.lives_here(user.id) and user.role >= Role.organizer.rank())

  if not viewer(db, user).is_organizer { fail calls.forbidden("Only an organizer can do that.") }
}

// The permission to invite people, give roles, and move people out or let them back in.
pub fn over_accounts(db: State, tx: Tx, staff: Staff) -> members.Permission {
  claim succeeds == db.lives_here(tx.user_id)

  check_lives_here(db, tx.user_id)
  members.as_staff(staff)
}

// Everyone's account, with its email address.
pub fn accounts(db: State, staff: Staff, everyone: members.Members) -> List<members.Member> {
  claim succeeds == db.lives_here(staff.id)

  check_lives_here(db, staff.id)
  everyone.list().items
}

// Every housemate may see every trip, and it takes a Viewer to show that the caller is one.
pub fn trip(db: State, _viewer: Viewer, person_id: Str, id: Str) -> SavedTrip? {
  stored = try db.trips.get((person_id, id))
  stored.read(private_rows.read_as(person_id))
}

pub fn own_trip(db: State, asker: Viewer, id: Str) -> SavedTrip {
  trip(db, asker, asker.id, id)
    else fail calls.not_found("That trip has been removed, or isn't yours.")
}

// Returns why they may not take back this mark, or none if they may. The history asks this too, so
// the page offers only what the server would allow.
pub fn take_back_refusal(asker: Viewer, mark: Mark, today: Date) -> Text? {
  if mark.person_id != asker.id and not asker.is_organizer {
    return "Only an organizer can take back someone else's chore."
  }

  if days.is_settled(mark.day, today) {
    return "That was more than {days.days_until_settled} days ago, so it's settled."
  }

  none
}
