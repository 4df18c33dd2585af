// The conditions that `State.rules` puts on every change. Each compares the data before and after.
import time { Date }
import server/private_rows { Private, Reader }
import ../share/days { Span }
import ./state { SavedTrip, State }

// An earlier or a later date would change someone's days at home.
pub fn moving_in_is_honest(before: State, after: State, user_id: Str, today: Date) -> Bool {
  after.housemates.all_changes(before.housemates, (id, was, now) => match was {
    some(earlier) => now?.moved_in == earlier.moved_in
    none => id == user_id and now?.moved_in == today
  })
}

pub fn days_of(row: Private<SavedTrip>?, reader: Reader) -> Span? {
  stored = try row
  stored.read(reader)?.trip.days
}
