// What the saved rows say about a housemate, for the claims. This calls none of the code that
// gathers the figures, so a slip there can't be here too.
import time { Date }
import server/private_rows
import ../share/days { Span }
import ../share/standing { Standing }
import ./state { SavedTrip, State }

// These are the figures of just those who live here, once each, in the order of their ids.
pub spec fn are_true_standings(db: State, everyone: [Standing], today: Date) -> Bool {
  (every person in everyone { is_true_standing(db, person, today) })
    and (every id: Text {
      is_resident(db, id) == any person in everyone { person.id == id }
    })
    and every later in 0..everyone.size {
      every earlier in 0..later { everyone[earlier].id < everyone[later].id }
    }
}

pub spec fn is_resident(db: State, id: Str) -> Bool {
  db.housemates.row(id) is some(saved) and saved.moved_out is none
}

pub spec fn is_true_standing(db: State, person: Standing, today: Date) -> Bool {
  saved = db.housemates.row(person.id) else return false
  (first, last) = (person.stay.first.day_number(), today.day_number())
  person.stay.first == min(saved.moved_in, today)
    and person.stay.last == today
    and person.days_at_home
      == range_list(first, last + 1).count(day => not is_away(db, person.id, day))
    and person.is_away == is_away(db, person.id, last)
    and person.name == (db.names.row(person.id) else "")
    and person.earned == (db.points.row(person.id) else 0)
    and person.handed == 0
}

pub spec fn is_at_home(db: State, id: Str, date: Date) -> Bool {
  is_resident(db, id) and not is_away(db, id, date.day_number())
}

// `day` is a date's `day_number`.
pub spec fn is_away(db: State, person_id: Str, day: Int) -> Bool {
  (any id: Text {
    trip(db, person_id, id) is some(saved) and covers(saved.trip.days, day)
  }) or (db.housemates.row(person_id) is some(saved) and any gap in saved.gaps { covers(gap, day) })
}

spec fn covers(span: Span, day: Int) -> Bool {
  span.first.day_number() <= day <= span.last.day_number()
}

// `State.invariants` makes sure that each trip can be read by the person that it's saved under.
pub spec fn trip(db: State, person_id: Str, id: Str) -> SavedTrip? {
  stored = try db.trips.row((person_id, id))
  stored.read(private_rows.read_as(person_id))
}

// The saved rows allow only one list of figures.
pub proof fn true_standings_agree(db: State, one: [Standing], another: [Standing], today: Date) {
  require are_true_standings(db, one, today) and are_true_standings(db, another, today)
  claim identical(one, another)

  same_members_sorted(one, another, (a, b) => a.id < b.id)
}
