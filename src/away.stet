// The days that housemates are away. Everyone sees them all, and changes only their own.
import calls { Edit, Seen }
import time { Date }
import server/backend { Now, Tx, User }
import server/private_rows { Private }
import ../share/days { Span }
import ../share/trip { Trip }
import ./access { Viewer }
import ./dates
import ./facts
import ./rules
import ./state { SavedTrip, State }

pub data ListedTrip { key id: Text, trip: Trip, backdated_on: Date? }

pub data Traveler {
  key id: Text,
  name: Text,
  is_me: Bool,
  trips: List<ListedTrip>,
  gaps: List<Span>,
}

fn ListedTrip.new(id: Str, saved: SavedTrip) -> ListedTrip {
  ListedTrip { id, trip: saved.trip, backdated_on: saved.backdated_on }
}

export query everyone(user: User, db: State) -> List<Traveler> {
  viewer = access.viewer(db, user)
  db.residents().map(id => Traveler {
    id,
    name: db.name_of(id),
    is_me: id == viewer.id,
    trips: trips_of(db, viewer, id),
    gaps: db.housemates.get(id)?.gaps else [],
  })
}

export mutation add(user: User, edit db: State, edit tx: Tx, trip: Trip) {
  save(edit db, access.viewer(db, user), tx.new_id(), trip, db.today(tx.now))
}

export mutation change(user: User, now: Now, edit db: State, id: Text, typed: Edit<Trip>) -> Trip {
  viewer = access.viewer(db, user)
  trip = typed.over(access.own_trip(db, viewer, id).trip)
  save(edit db, viewer, id, trip, db.today(now))
  trip
}

export mutation remove(user: User, now: Now, edit db: State, seen: Seen<ListedTrip>) {
  (viewer, id) = (access.viewer(db, user), seen.value.id)
  saved = access.own_trip(db, viewer, id)
  seen.check_unchanged(ListedTrip(id, saved))
  check_settled_days(saved.trip.days, none, db.today(now))
  db.trips.remove((viewer.id, id))
}

pub fn trips_of(db: State, viewer: Viewer, person_id: Str) -> List<ListedTrip> {
  // No trip is made up, and none is left out.
  claim every it in result { facts.trip(db, person_id, it.id)?.trip == it.trip }
  claim every id: Text {
    if facts.trip(db, person_id, id) is not none {
      any it in result { it.id == id }
    }
  }

  keys = db.trips.all().under(person_id).keys()
  keys.filter_map(((_, id)) => ListedTrip(id, try access.trip(db, viewer, person_id, id)))
}

// Adds a trip, or replaces the one that has this id.
fn save(edit db: State, viewer: Viewer, id: Str, trip: Trip, today: Date) {
  claim if succeeds { facts.trip(db, viewer.id, id)?.trip == trip }
  claim if succeeds and facts.trip(db, viewer.id, id) is some(saved) {
    rules.lateness_is_honest(facts.trip(old db, viewer.id, id), saved, today)
  }

  claim db.trips.differs_only_at(old db.trips, (viewer.id, id))

  was = access.trip(db, viewer, viewer.id, id)
  check_settled_days(was?.trip.days, trip.days, today)
  dates.check_not_far_off(trip.days.last, today)
  if trips_of(db, viewer, viewer.id).any(it => it.id != id and it.trip.days.overlaps(trip.days)) {
    fail calls.invalid("You're already away on some of those days. Edit that trip instead.")
  }

  backdated_on = when_backdated(was, trip.days, today)
  stored = Private(viewer.id, SavedTrip { trip, backdated_on })

  // The rules will read back just what was checked above.
  prove rules.trip_in(stored, private_rows.read_as(viewer.id)) == SavedTrip { trip, backdated_on }
  db.trips.put((viewer.id, id), stored)
}

fn check_settled_days(was: Span?, now: Span?, today: Date) {
  if not days.keeps_settled_days(was, now, days.last_settled_day(today)) {
    fail calls.invalid(
      "Days more than {days.days_until_settled} days ago are settled, and can't be changed."
    )
  }
}

fn when_backdated(was: SavedTrip?, now: Span, today: Date) -> Date? {
  if adds_past_days(was?.trip.days, now, today) { return today }
  earlier = try was?.backdated_on
  if now.first < earlier { earlier } else { none }
}

fn adds_past_days(was: Span?, now: Span, today: Date) -> Bool {
  claim if days.keeps_settled_days(was, now, days.last_settled_day(today)) {
    result == rules.has_new_past_days(was, now, today)
  }

  recent = days.last_settled_day(today).through(days.after(today, -1))
  recent.any(day => now.has(day) and was?.has(day) != true)
}
