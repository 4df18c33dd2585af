// Today's chores, and who should take each.
import time { Date }
import server/backend { Now, User }
import ../share/chore { Turn }
import ../share/days { Span }
import ../share/rota { Handout }
import ../share/standing { Standing }
import ./access
import ./figures
import ./house
import ./marks { Entry }
import ./state { State }

pub data Board {
  today: Date,
  my_id: Text,
  everyone: List<Standing>,
  due: List<Handout>,
  coming: List<Turn>,  // soonest first
  done: List<Entry>,   // newest first
}

export query today(user: User, now: Now, db: State) -> Board {
  (viewer, date) = (access.viewer(db, user), db.today(now))
  everyone = figures.standings(db, viewer, date)
  turns = db.chores.all()
    .to_list()
    .map(((id, saved)) => Turn { chore_id: id, round: saved.round, chore: saved.chore })
  Board {
    today: date,
    my_id: viewer.id,
    everyone,
    due: rota.hand_out(turns, everyone, date, house.settings_of(db).sharing),
    coming: turns.filter(turn => turn.chore.due > date).sorted_by(turn => turn.chore.due),
    done: marks.entries(db, viewer, Span { first: date, last: date }, date),
  }
}
