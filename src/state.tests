// These tests break each rule on purpose. The mutations never do, so nothing else would notice if a
// rule were weakened or removed.
import ./away { in_march }
import ./house { elm_street, march }

fn bins() -> Chore {
  Chore { title: "Bins", points: 2, every_days: 7, due: march(20) }
}

// Ann, the organizer, lives with Bo and Cy. It's March 20, and the bins are due.
fn sample_state() -> State {
  var db = State { house: House { settings: elm_street } }
  for id in ["ann", "bo", "cy"] { db.housemates.put(id, Housemate { moved_in: march(1) }) }
  db.chores.put("bins", SavedChore { chore: bins() })
  put_trip(edit db, "bo", 3, 8)
  db
}

fn put_trip(edit db: State, user_id: Str, first: Int, last: Int) {
  db.trips.put((user_id, "trip"), Private(user_id, SavedTrip { trip: in_march(first, last) }))
}

fn is_allowed(user_id: Str, make_edit: fn(edit State)) -> Bool {
  before = sample_state()
  role = if user_id == "ann" { Role.organizer } else { Role.housemate }
  var after = copy before, tx = saved_state.fake_tx(user_id, march(20).start_of_day(), role.rank())
  make_edit(edit after)
  saved_state.run_rules(before, after, edit tx)
  tx.broken_rule is none
}

test "only an organizer can change the house's settings" {
  renamed = House { settings: Settings { ..elm_street, name: "The Burrow" } }
  expect is_allowed("ann", db => { db.house = renamed })
  expect not is_allowed("bo", db => { db.house = renamed })
}

test "only an organizer can set someone else's name" {
  expect is_allowed(each("ann", "bo"), db => db.names.put("bo", "Bo"))
  expect not is_allowed("cy", db => db.names.put("bo", "Bo"))
}

test "you move yourself in, as of today, and that date never changes" {
  (today, yesterday) = (Housemate { moved_in: march(20) }, Housemate { moved_in: march(19) })
  expect is_allowed("di", db => db.housemates.put("di", today))
  expect not is_allowed("di", db => db.housemates.put("di", yesterday))
  expect not is_allowed("ann", db => db.housemates.put("di", today))
  expect not is_allowed(each("ann", "bo"), db => db.housemates.put("bo", today))
  expect not is_allowed(each("ann", "bo"), db => db.housemates.remove("bo"))
}

test "only an organizer can change the chores" {
  dearer = SavedChore { chore: Chore { ..bins(), points: 9 } }
  id = each("bins", "new")
  expect is_allowed("ann", db => db.chores.put(id, dearer))
  expect not is_allowed("bo", db => db.chores.put(id, dearer))
  expect not is_allowed("bo", db => db.chores.remove("bins"))
}

test "nobody can change your days away but you" {
  expect is_allowed("bo", db => put_trip(edit db, "bo", 3, 9))
  expect not is_allowed(each("ann", "cy"), db => put_trip(edit db, "bo", 3, 9))
  expect not is_allowed(each("ann", "bo"), db => put_trip(edit db, "cy", 21, 22))
}

test "days away can't be changed once they're settled" {
  expect is_allowed("cy", db => put_trip(edit db, "cy", 6, 9))
  expect not is_allowed("cy", db => put_trip(edit db, "cy", 5, 9))
  expect not is_allowed("bo", db => put_trip(edit db, "bo", 3, 4))
  expect not is_allowed("bo", db => db.trips.remove(("bo", "trip")))
}
