// Today's chores, and who should take each.
import time { Date }
import server/backend { Now, User }
import ../share/chore { Points, Turn }
import ../share/days { Span }
import ../share/rota { Handout, Sharing }
import ../share/standing { Standing }
import ./access
import ./chores
import ./facts
import ./figures
import ./house
import ./mark_order
import ./marks { Entry }
import ./state { State }
import ./yesterday

pub data Board {
  today: Date,
  my_id: Text,
  everyone: List<Standing>,
  due: List<Handout>,
  coming: List<Turn>,  // soonest first
  done: List<Entry>,   // newest first

  // What each chore that can be marked for yesterday would earn, by its id. That's not in a Turn,
  // since it can change at midnight, and the next press for today would then be stopped.
  open_for_yesterday: Map<Text, Points>,
}

export query today(user: User, now: Now, db: State) -> Board {
  claim succeeds == (facts.is_resident(db, user.id) and db.house is not none)
  claim if succeeds { result.today == db.today(now) and result.my_id == user.id }
  claim if succeeds { facts.are_true_standings(db, result.everyone, result.today) }
  claim if succeeds { has_the_saved_chores(db, result) }
  claim if succeeds { is_handed_out_fairly(db, result) }

  // The choices don't depend on who is asking.
  claim if succeeds and db.house is some(saved) {
    identical(
      result.due,
      rota.hand_out(
        open_turns(db, result.today),
        result.everyone,
        result.today,
        saved.settings.sharing,
      ),
    )
  }

  // These two are the harms, put in terms of the saved rows and not of the figures.
  claim if succeeds {
    every it in result.due { goes_to_someone_at_home(db, it, result.today) }
  }

  claim if succeeds { are_different_chores(result.due.map(it => it.turn)) }

  // A chore that's skipped if missed is never overdue.
  claim if succeeds {
    every it in result.due {
      if it.turn.chore.set_days?.if_missed is some(:skipped) { it.turn.chore.due == result.today }
    }
  }

  // `marks.add` goes by the same test, so the page offers just what the server would allow.
  claim if succeeds {
    every id: Text {
      result.open_for_yesterday.has(id) == yesterday.can_mark(db, id, result.today)
        and if result.open_for_yesterday.get(id) is some(points) {
          db.chores.row(id)?.points_for(:yesterday, result.today) == points
        }
    }
  }

  (viewer, date) = (access.viewer(db, user), db.today(now))
  everyone = figures.standings(db, viewer, date)
  turns = open_turns(db, date)
  due = rota.hand_out(turns, everyone, date, house.settings_of(db).sharing)
  prove are_different_chores(turns)
  proof no_chore_is_repeated(turns, due, date)
  proof takers_are_at_home(db, everyone, due, date, house.settings_of(db).sharing)
  Board {
    today: date,
    my_id: viewer.id,
    everyone,
    due,
    coming: turns.filter(turn => turn.chore.due > date).sorted_by(turn => turn.chore.due),
    done: marks.entries(db, viewer, Span { first: date, last: date }, date),
    open_for_yesterday: points_for_yesterday(db, date),
  }
}

fn points_for_yesterday(db: State, date: Date) -> Map<Text, Points> {
  claim every id: Text { result.has(id) == yesterday.can_mark(db, id, date) }
  claim every id, points in result { db.chores.row(id)?.points_for(:yesterday, date) == points }

  ids = db.chores.all().keys().filter(id => yesterday.can_mark(db, id, date))
  Map.of(ids, id => {
    saved = db.chores.get(id) else panic("that id came from the table")
    (id, saved.points_for(:yesterday, date))
  })
}

fn open_turns(db: State, date: Date) -> List<Turn> {
  db.chores.all().to_list().map(((id, saved)) => chores.open_turn(db, id, saved, date))
}

// Each saved chore is either due or coming, and both lists are in order.
spec fn has_the_saved_chores(db: State, board: Board) -> Bool {
  saved = db.chores.entries().map(((id, row)) => Turn {
    chore_id: id,
    round: row.round,
    chore: row.chore.as_of(board.today),
    last_done: mark_order.last_done(db, id, row.round),
  })

  is_permutation(board.due.map(it => it.turn), saved.filter(turn => turn.chore.due <= board.today))
    and is_permutation(board.coming, saved.filter(turn => turn.chore.due > board.today))
    and rota.are_in_order(board.due)
    and board.coming.sorted((a, b) => a.chore.due < b.chore.due)
}

spec fn is_handed_out_fairly(db: State, board: Board) -> Bool {
  saved = db.house else return false
  rota.have_true_figures(board.due, board.everyone, saved.settings.sharing)
    and every it in board.due { standing.is_fair_choice(it.figures, it.taker) }
}

// Its taker lives here and isn't away, and it only waits if there's no such person.
spec fn goes_to_someone_at_home(db: State, handout: Handout, date: Date) -> Bool {
  at = handout.taker else return every id: Text { not facts.is_at_home(db, id, date) }
  handout.figures.get(at) is some(taker) and facts.is_at_home(db, taker.id, date)
}

spec fn are_different_chores(turns: [Turn]) -> Bool {
  every later in 0..turns.size {
    every earlier in 0..later { turns[earlier].chore_id != turns[later].chore_id }
  }
}

proof fn no_chore_is_repeated(turns: [Turn], due: [Handout], date: Date) {
  require are_different_chores(turns)
  require is_permutation(due.map(it => it.turn), turns.filter(turn => turn.chore.due <= date))
  claim are_different_chores(due.map(it => it.turn))
}

proof fn takers_are_at_home(
  db: State,
  everyone: [Standing],
  due: [Handout],
  date: Date,
  sharing: Sharing,
) {
  require facts.are_true_standings(db, everyone, date)
  require rota.have_true_figures(due, everyone, sharing)
  require every it in due { standing.is_fair_choice(it.figures, it.taker) }
  claim every it in due { goes_to_someone_at_home(db, it, date) }
}
