// Marking a chore done, taking that back, and the history of who did what.
import calls { Seen }
import time { Date, YearMonth }
import server/backend { Now, User }
import ../share/chore { Chore, DoneOn, Turn }
import ../share/days { Span }
import ./access { Viewer }
import ./chores
import ./facts
import ./rules
import ./state { Mark, OldDates, SavedChore, State }

// A round can be marked, taken back and marked again, so this also says who marked it, and when.
pub data Receipt { chore_id: Text, round: Int, person_id: Text, time: Moment, points: Int }

fn Receipt.new(key: (Text, Int), mark: Mark) -> Receipt {
  Receipt {
    chore_id: key.0,
    round: key.1,
    person_id: mark.person_id,
    time: mark.time,
    points: mark.points,
  }
}

pub data Entry {
  receipt: Receipt,
  day: Date,
  name: Text,
  title: Text,
  points: Int,
  is_entered_late: Bool,
  may_take_back: Bool,
}

export mutation add(
  user: User,
  now: Now,
  edit db: State,
  seen: Seen<Turn>,
  done_on: DoneOn = :today,
) -> Receipt {
  // The rules would be kept by refusing everyone, so this says that the first to press is paid.
  claim succeeds
    == (facts.is_resident(old db, user.id)
      and is_open(old db, seen.value, done_on, (old db).today(now)))
  claim if succeeds {
    (old db).chores.row(seen.value.chore_id) is some(row)
      and result.points == row.points_for(done_on, (old db).today(now))
      and (done_on is :yesterday or result.points == seen.value.chore.points)
      and db.points.row(user.id) == ((old db).points.row(user.id) else 0) + result.points
  }

  // Nobody can then mark that chore for today again, whatever they send. Rounds start from 0.
  claim if succeeds and done_on is :today and seen.value.round >= 0 {
    every again: Turn {
      if again.chore_id == seen.value.chore_id {
        not is_open(db, again, :today, (old db).today(now))
      }
    }
  }

  // A mark for yesterday is never the chore's second from that day.
  claim if succeeds and done_on is :yesterday {
    every other: Int {
      (old db).marks.row((seen.value.chore_id, other))?.day != done_on.date((old db).today(now))
    }
  }

  // The mark is saved as late just if it's for yesterday, and never leaves the chore overdue.
  claim if succeeds {
    db.marks.row((seen.value.chore_id, seen.value.round)) is some(made)
      and made.day == done_on.date((old db).today(now))
      and (made.timing is :same_day) == (done_on is :today)
      and db.chores.row(seen.value.chore_id) is some(row)
      and row.chore.due >= (old db).today(now)
  }

  (viewer, today, id) = (access.viewer(db, user), db.today(now), seen.value.chore_id)
  saved = chores.find(db, id)
  turn = chores.open_turn(db, id, saved, today)
  Turn { chore, round, .. } = turn
  check_unmarked(db, viewer.id, seen.value)
  seen.check_unchanged(turn)
  check_in_time(db, turn, done_on, today)
  if not chore.can_be_due_on(chore.due) { panic("a chore is only ever due on one of its set days") }

  mark = Mark {
    person_id: viewer.id,
    title: chore.title,
    points: saved.points_for(done_on, today),
    day: done_on.date(today),
    time: now,
    was_due: chore.due,
    timing: saved.timing_of_mark(done_on, today),
  }

  due = if mark.timing is :skipped_turn { chore.due } else { chore.due_after_done(mark.day) }
  next = SavedChore { ..saved.as_of(today), chore: Chore { ..chore, due }, round: round + 1 }
  prove next.chore.can_be_due_on(due)
  if mark.timing is :skipped_turn { forget_late_dates(edit db, id, today) }
  db.marks.insert((id, round), mark)
  db.points.put(viewer.id, db.points_of(viewer.id) + mark.points)
  db.chores.put(id, next)
  Receipt((id, round), mark)
}

// An edit between today's marks can leave one with a date that would bring the skipped turn back.
// The first keeps its date, which is the one to restore if the skipped turn's mark goes too.
fn forget_late_dates(edit db: State, id: Str, today: Date) {
  spec start = db.marks
  keys = db.marks.all_with_key(it => it.chore_and_day, (id, today)).keys()
  for at, key in keys {
    invariant every other: (Text, Int) {
      identical(db.marks.row(other), start.row(other))
        or (other.0 == id
          and start.row(other) is some(was)
          and was.day == today
          and db.marks.row(other)
            == Mark { ..was, inherited: OldDates { due: today, due_that_day: today } })
    }

    if at > 0 and db.marks.get(key) is some(mark) and mark.old_dates().due < today {
      db.marks.put(key, Mark { ..mark, inherited: OldDates { due: today, due_that_day: today } })
    }
  }
}

spec fn is_open(db: State, turn: Turn, done_on: DoneOn, today: Date) -> Bool {
  saved = db.chores.row(turn.chore_id) else return false
  turn.chore == saved.chore.as_of(today)
    and turn.round == saved.round
    and db.marks.row((turn.chore_id, turn.round)) is none
    and turn.last_done == db.last_done(turn.chore_id, turn.round)
    and if done_on is :today {
      turn.can_be_done(today)
    } else {
      db.can_mark_yesterday(turn.chore_id, today)
    }
}

// Changes are made one at a time, so of two people who press at once, the second is stopped here.
fn check_unmarked(db: State, viewer_id: Str, turn: Turn) {
  mark = db.marks.get((turn.chore_id, turn.round)) else return
  who = if mark.person_id == viewer_id { "You've" } else { "{db.name_of(mark.person_id)} has" }
  fail calls.invalid("{who} already marked “{mark.title}” done, and got the points.")
}

fn check_in_time(db: State, turn: Turn, done_on: DoneOn, today: Date) {
  title = turn.chore.title
  if done_on is :today {
    if not turn.can_be_done(today) { fail calls.invalid("It's too soon to do “{title}” again.") }
  } else if db.has_mark_on(turn.chore_id, done_on.date(today)) {
    fail calls.invalid("“{title}” is already marked as done yesterday.")
  } else if db.was_caught_up_on(turn.chore_id, today) {
    fail calls.invalid(
      "“{title}” was late when it was marked done today, which covers yesterday too."
    )
  } else if not db.can_mark_yesterday(turn.chore_id, today) {
    fail calls.invalid("“{title}” isn't due, and wasn't skipped yesterday.")
  }
}

export mutation take_back(user: User, now: Now, edit db: State, seen: Seen<Receipt>) {
  viewer = access.viewer(db, user)
  key = (seen.value.chore_id, seen.value.round)
  mark = db.marks.get(key) else fail calls.not_found("That has been taken back already.")
  if access.take_back_refusal(viewer, mark, db.today(now)) is some(why) {
    fail calls.forbidden(why)
  }

  seen.check_unchanged(Receipt(key, mark))

  restore_due_date(edit db, key.0, key.1, mark, db.today(now))
  db.marks.remove(key)
  db.points.put(mark.person_id, db.points_of(mark.person_id) - mark.points)
}

// An organizer may have set the date since, so it stays for as long as a later mark is left.
// Nothing calls this. As a claim on `take_back`, it would hide that code from the proofs of the
// rules.
pub fn later_marks_keep_the_date(
  user: User,
  now: Now,
  db: State,
  seen: Seen<Receipt>,
) -> ProofOnly<Bool> fails nothing {
  claim result

  (id, today) = (seen.value.chore_id, db.today(now))
  was = db.chores.get(id)?.chore else return proof_only(true)

  // `State.invariants` rules this out.
  if not was.can_be_due_on(was.due) { return proof_only(true) }

  var after = copy db

  // allow(lost-edit): this is a dry run for the proof
  take_back(user, now, edit after, seen) catch _ { return proof_only(true) }
  is_unmoved = after.chores.get(id)?.chore.as_of(today) == was.as_of(today)
  proof_only(is_unmoved or not has_later_mark(db, id, seen.value.round))
}

// A skipped turn's mark is earlier than one of the next day's, whichever was entered first.
spec fn has_later_mark(db: State, id: Str, round: Int) -> Bool {
  (some(saved), some(mark)) = (db.chores.row(id), db.marks.row((id, round))) else return false
  (any later in round + 1..saved.round {
    db.marks.row((id, later)) is some(other)
      and (other.timing is not :skipped_turn or other.day >= mark.day)
  })
    or (mark.timing is :skipped_turn and any earlier in 0..round {
      db.marks.row((id, earlier)) is some(other)
        and other.day > mark.day
        and every between in earlier + 1..round { db.marks.row((id, between)) is none }
    })
}

// If the chore has been done again since, it only gets this date once that's taken back too.
fn restore_due_date(edit db: State, id: Str, round: Int, gone: Mark, today: Date) {
  require db.marks.has((id, round))

  saved = db.chores.get(id) else return
  if not (0 <= round < saved.round) { panic("a mark is for one of its chore's past rounds") }
  following = next_mark(db, id, round, saved.round)

  // The rules will find the same two marks to be next to each other.
  prove rules.next_marked_round(db, id, round, saved.round) == following?.0

  // A skipped turn's mark that was entered after today's has no date to pass on, as today's has it.
  has_overtaken = rules.overtaken_round(db, id, round) is not none
  (later, next) = following else {
    due = if has_overtaken { saved.chore.as_of(today).due } else { gone.old_dates().due }
    return db.chores.put(id, SavedChore { ..due_from(saved, due, today), round })
  }

  if has_overtaken { return }
  prove rules.previous_marked_round(db, id, later) == round

  // Such a mark isn't a later one, so whatever comes after it gets a date too, beyond its turn.
  if next.counts_before(gone) {
    due = max(gone.old_dates().due_that_day, next.entered_on())
    if next_mark(db, id, later, saved.round) is some((last, mark)) {
      db.marks.put((id, last), mark.inheriting(gone, due))
    } else {
      db.chores.put(id, due_from(saved, due, today))
    }
  }

  db.marks.put((id, later), next.inheriting(gone, gone.old_dates().due))
}

fn due_from(saved: SavedChore, start: Date, today: Date) -> SavedChore {
  chore = Chore { ..saved.chore, due: saved.chore.first_due_from(start) }
  prove chore.can_be_due_on(chore.due)
  SavedChore { ..saved.as_of(today), chore }
}

// Returns the mark with its round. The rounds in between have had theirs taken back already.
fn next_mark(db: State, id: Str, round: Int, open_round: Int) -> (Int, Mark)? {
  claim if result is some((later, mark)) {
    round < later < open_round and identical(db.marks.row((id, later)), some(mark))
  }

  claim every skipped in round + 1..(result?.0 else open_round) {
    db.marks.row((id, skipped)) is none
  }

  for later in round + 1..open_round {
    if db.marks.get((id, later)) is some(mark) { return (later, mark) }
  }

  none
}

pub data Month { month: YearMonth, entries: List<Entry> }

// The month is this one, unless another is asked for.
export query history(user: User, now: Now, db: State, month: YearMonth?) -> Month {
  (viewer, today) = (access.viewer(db, user), db.today(now))
  shown = month else today.year_month()
  whole_month = Span { first: shown.first_day(), last: shown.last_day() }
  Month { month: shown, entries: entries(db, viewer, whole_month, today) }
}

// What was done on these days, newest first.
pub fn entries(db: State, viewer: Viewer, span: Span, today: Date) -> List<Entry> {
  claim every entry in result {
    db.marks.row((entry.receipt.chore_id, entry.receipt.round)) is some(saved)
      and entry.day == saved.day
      and entry.is_entered_late == (saved.timing is not :same_day)
  }

  rows = db.marks.all_by(it => it.day).from(span.first).through(span.last).to_list()
  prove every row in rows { identical(db.marks.row(row.0), some(row.1)) }
  newest_first = rows.sorted_by(((_, mark)) => (mark.day, mark.time)).reversed()
  prove every row in newest_first { identical(db.marks.row(row.0), some(row.1)) }
  newest_first.map(((key, mark)) => Entry {
    receipt: Receipt(key, mark),
    day: mark.day,
    name: db.name_of(mark.person_id),
    title: mark.title,
    points: mark.points,
    is_entered_late: mark.done_on() is :yesterday,
    may_take_back: access.take_back_refusal(viewer, mark, today) is none,
  })
}
