// Proves what the queries tell different people. Nothing calls this code.
import time { YearMonth }
import server/backend { Now, User }
import ./away
import ./board
import ./chores
import ./facts
import ./figures
import ./house
import ./marks
import ./state { State }

// Each query that shows the house's data. Add a case for a new one.
pub type Query = away | board | chores | figures | history(month: YearMonth?)

fn ask(user: User, now: Now, db: State, query: Query) {
  match query {
    :away => _ = away.everyone(user, db)
    :board => _ = board.today(user, now, db)
    :chores => _ = chores.list(user, now, db)
    :figures => _ = figures.everyone(user, now, db)
    :history(month) => _ = marks.history(user, now, db, month)
  }
}

type Outcome<T, E> = replied(T) | refused(E)

fn outcome<T, E>(call: fn() -> T fails E) -> Outcome<T, E> {
  :replied(call() catch failure { return :refused(failure) })
}

// Whatever is saved, someone who doesn't live here gets the refusal that an empty server gives.
pub fn outsiders_learn_nothing(user: User, now: Now, db: State, query: Query) -> ProofOnly<Bool>
    fails nothing {
  claim result

  // This doesn't call `lives_here`, or a mistake there would change the rule along with the code.
  if db.housemates.get(user.id) is some(saved) and saved.moved_out is none {
    return proof_only(true)
  }

  given = outcome(() => ask(user, now, db, query))
  if_empty = outcome(() => ask(user, now, State {}, query))
  proof_only(given is :refused(_) and identical(given, if_empty))
}

// The one query that's open to them depends on nothing but the settings and their own name.
pub fn me_shows_only_the_settings(user: User, now: Now, db: State, other: State) -> ProofOnly<Bool>
    fails nothing {
  claim result

  if db.house != other.house or db.names.get(user.id) != other.names.get(user.id) {
    return proof_only(true)
  }

  one = outcome(() => house.me(user, now, db))
  another = outcome(() => house.me(user, now, other))
  proof_only(identical(one, another))
}

// Any two housemates are shown the same choices, and the same figures.
pub fn housemates_see_the_same(user: User, other: User, now: Now, db: State) -> ProofOnly<Bool>
    fails nothing {
  claim result

  one = board.today(user, now, db) catch _ { return proof_only(true) }
  another = board.today(other, now, db) catch _ { return proof_only(true) }
  proof facts.true_standings_agree(db, one.everyone, another.everyone, one.today)
  proof_only(identical(one.everyone, another.everyone) and identical(one.due, another.due))
}
