// The figures that chores are handed out by.
import time { Date }
import server/backend { Now, User }
import ../share/days { Span }
import ../share/standing { Standing }
import ./access { Viewer }
import ./away
import ./facts
import ./state { State }

export query everyone(user: User, now: Now, db: State) -> List<Standing> {
  claim succeeds == facts.is_resident(db, user.id)
  claim if succeeds { facts.are_true_standings(db, result, db.today(now)) }

  standings(db, access.viewer(db, user), db.today(now))
}

pub fn standings(db: State, viewer: Viewer, today: Date) -> List<Standing> {
  claim facts.are_true_standings(db, result, today)

  db.residents().map(id => standing_of(db, viewer, id, today))
}

fn standing_of(db: State, viewer: Viewer, id: Str, today: Date) -> Standing {
  claim result.id == id and facts.is_true_standing(db, result, today)

  person = db.housemates.get(id) else panic("every resident is a housemate")
  trips = away.trips_of(db, viewer, id).map(listed => listed.trip.days)
  absences = trips + person.gaps
  prove every day: Int {
    days.is_outside(day, absences) == not facts.is_away(db, id, day)
  }

  // The server's clock can be set back to before someone moved in.
  stay = Span { first: min(person.moved_in, today), last: today }
  Standing(id, db.name_of(id), db.points_of(id), stay, absences)
}
