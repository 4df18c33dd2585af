// Marking a chore done.
import calls { Seen }
import time { Date, YearMonth }
import server/backend { Now, User }
import ../share/chore { Chore, DoneOn, Turn }
import ../share/days { Span }
import ./access { Viewer }
import ./chores
import ./facts
import ./mark_order
import ./state { Mark, SavedChore, State }
import ./yesterday

// These are parts and not modules, so that their calls stay at the addresses that open pages use.
part history, taking_back

// A round can be marked, taken back and marked again, so this also says who marked it, and when.
pub data Receipt { chore_id: Text, round: Int, person_id: Text, time: Moment, points: Int }

fn Receipt.new(key: (Text, Int), mark: Mark) -> Receipt {
  Receipt {
    chore_id: key.0,
    round: key.1,
    person_id: mark.person_id,
    time: mark.time,
    points: mark.points,
  }
}

export mutation add(
  user: User,
  now: Now,
  edit db: State,
  seen: Seen<Turn>,
  done_on: DoneOn = :today,
) -> Receipt {
  (viewer, today, id) = (access.viewer(db, user), db.today(now), seen.value.chore_id)
  saved = chores.find(db, id)
  turn = chores.open_turn(db, id, saved, today)
  Turn { chore, round, .. } = turn
  check_unmarked(db, viewer.id, seen.value)
  seen.check_unchanged(turn)
  check_in_time(db, turn, done_on, today)

  // `State.invariants` keeps this true, but a proof starts from any rows at all. The proofs need it
  // for a skipped turn's mark, which saves the due date as it is.
  if not chore.can_be_due_on(chore.due) { panic("a chore is only ever due on one of its set days") }

  mark = Mark {
    person_id: viewer.id,
    title: chore.title,
    points: saved.points_for(done_on, today),
    day: done_on.date(today),
    time: now,
    was_due: chore.due,
    timing: yesterday.timing_of_mark(saved, done_on, today),
  }

  due = if mark.timing is :skipped_turn { chore.due } else { chore.due_after_done(mark.day) }
  next = SavedChore { ..saved.as_of(today), chore: Chore { ..chore, due }, round: round + 1 }
  prove next.chore.can_be_due_on(due)
  if mark.timing is :skipped_turn { mark_order.move_old_dates_up(edit db, id, today) }
  db.marks.insert((id, round), mark)
  db.points.put(viewer.id, db.points_of(viewer.id) + mark.points)
  db.chores.put(id, next)
  Receipt((id, round), mark)
}

// Changes are made one at a time, so of two people who press at once, the second is stopped here.
fn check_unmarked(db: State, viewer_id: Str, turn: Turn) {
  mark = db.marks.get((turn.chore_id, turn.round)) else return
  who = if mark.person_id == viewer_id { "You've" } else { "{db.name_of(mark.person_id)} has" }
  fail calls.invalid("{who} already marked “{mark.title}” done, and got the points.")
}

fn check_in_time(db: State, turn: Turn, done_on: DoneOn, today: Date) {
  title = turn.chore.title
  if done_on is :today {
    if not turn.can_be_done(today) { fail calls.invalid("It's too soon to do “{title}” again.") }
  } else if not yesterday.can_mark(db, turn.chore_id, today) {
    fail calls.invalid("“{title}” {yesterday.why_not(db, turn.chore_id, today)}")
  }
}

// ## For the proofs

// What's proved about `add`. Nothing calls this. On `add` itself, these claims would hide its code
// from the proofs of the rules, which then aren't found.
pub fn add_with_claims(
  user: User,
  now: Now,
  edit db: State,
  seen: Seen<Turn>,
  done_on: DoneOn,
) -> Receipt {
  // The rules would be kept by refusing everyone, so this says that the first to press is paid.
  claim succeeds
    == (facts.is_resident(old db, user.id)
      and is_open(old db, seen.value, done_on, (old db).today(now)))
  claim if succeeds {
    (old db).chores.row(seen.value.chore_id) is some(row)
      and result.points == row.points_for(done_on, (old db).today(now))
      and (done_on is :yesterday or result.points == seen.value.chore.points)
      and db.points.row(user.id) == ((old db).points.row(user.id) else 0) + result.points
  }

  // Nobody can then mark that chore for today again, whatever they send. Rounds start from 0.
  claim if succeeds and done_on is :today and seen.value.round >= 0 {
    every again: Turn {
      if again.chore_id == seen.value.chore_id {
        not is_open(db, again, :today, (old db).today(now))
      }
    }
  }

  // A mark for yesterday is never the chore's second from that day.
  claim if succeeds and done_on is :yesterday {
    every other: Int {
      (old db).marks.row((seen.value.chore_id, other))?.day != done_on.date((old db).today(now))
    }
  }

  // The mark is saved as late just if it's for yesterday, and never leaves the chore overdue.
  claim if succeeds {
    db.marks.row((seen.value.chore_id, seen.value.round)) is some(made)
      and made.day == done_on.date((old db).today(now))
      and (made.timing is :same_day) == (done_on is :today)
      and db.chores.row(seen.value.chore_id) is some(row)
      and row.chore.due >= (old db).today(now)
  }

  add(user, now, edit db, seen, done_on: done_on)
}

spec fn is_open(db: State, turn: Turn, done_on: DoneOn, today: Date) -> Bool {
  saved = db.chores.row(turn.chore_id) else return false
  turn.chore == saved.chore.as_of(today)
    and turn.round == saved.round
    and db.marks.row((turn.chore_id, turn.round)) is none
    and turn.last_done == mark_order.last_done(db, turn.chore_id, turn.round)
    and if done_on is :today {
      turn.can_be_done(today)
    } else {
      yesterday.can_mark(db, turn.chore_id, today)
    }
}
