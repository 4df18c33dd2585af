// The order of a chore's marks, and the due date that the chore gets when one is taken back.
//
// A mark is saved under the round that its chore was on, so rounds give the order in which marks
// were entered. They count in that order too, with one exception: a skipped turn's mark counts
// before today's, whichever was entered first. If it was entered second, it's *out of order*.
//
// Each mark holds an old due date, which is when the chore would be due without it. Taking a mark
// back leaves that date to its *heir*, which is the mark that counts next, or else the chore. So
// the chore only moves once no later mark is left, and the order of take-backs makes no difference.
// That takes three dates:
// - `was_due` is when the chore was due as the mark was made. It never changes.
// - `due` is the date to leave. It begins as `was_due`, and is replaced by any that's inherited.
// - `due_that_day` is `due` without what came from marks that were entered on earlier days. It's
//   only needed if the next mark is out of order. That one then counts between those earlier marks
//   and this one, so it takes over `due`, and the heir is left `due_that_day`.
//
// For example, Plants is due every Monday and Tuesday, and is skipped if missed. Mark A is made on
// Tuesday, March 2, and March 8 is missed. On March 9, B is made for today, and then C for
// yesterday. C is out of order, so they count as A, C, B. They're then taken back in turn:
//
//     Taken back  Plants is due  Why
//     nothing     March 15
//     A           March 15       B inherits March 2 as `due`. Its `due_that_day` stays March 9.
//     B           March 9        C gets B's `due`, and the chore gets B's `due_that_day`.
//     C           March 2        The chore gets C's `due`. Skipping then shows that as March 9.
import time { Date }
import ../share/chore { Chore }
import ./order_rules
import ./state { Mark, OldDates, SavedChore, State }

// ## Taking a mark back

pub fn remove(edit db: State, id: Str, round: Int, gone: Mark, today: Date) {
  // A chore that has been removed keeps its marks, but has no round or date.
  if db.chores.get(id) is some(found) {
    saved = reopen_if_last(edit db, id, found, round, today)

    // A mark that's out of order has nothing to leave. Its heir was entered before it, and so
    // holds the older date already.
    if not is_out_of_order(db, id, round) { leave_dates(edit db, id, saved, round, gone, today) }
  }

  db.marks.remove((id, round))
}

// If no mark was entered after this round's, the chore goes back to that round, and keeps the date
// that's shown. Returns the chore with the round that it's then on.
fn reopen_if_last(
  edit db: State,
  id: Str,
  saved: SavedChore,
  round: Int,
  today: Date,
) -> SavedChore {
  if not (0 <= round < saved.round) { panic("a mark is for one of its chore's past rounds") }
  if next_mark(db, id, round, saved.round) is not none { return saved }
  reopened = SavedChore { ..saved, round }
  db.chores.put(id, due_from(reopened, saved.chore.as_of(today).due, today))
  reopened
}

fn leave_dates(edit db: State, id: Str, saved: SavedChore, round: Int, gone: Mark, today: Date) {
  OldDates { due, due_that_day } = old_dates(gone)

  // If the next mark counts before this one, the heir is further on. Its date can't be one that
  // would bring back the skipped turn, which has been paid.
  if next_mark(db, id, round, saved.round) is some((later, next)) and counts_before(next, gone) {
    leave_date_after(edit db, id, saved, later, gone, max(due_that_day, next.entered_on()), today)
  }

  leave_date_after(edit db, id, saved, round, gone, due, today)
}

// Gives the date to the mark that was entered next after that round, or else to the chore.
fn leave_date_after(
  edit db: State,
  id: Str,
  saved: SavedChore,
  round: Int,
  gone: Mark,
  due: Date,
  today: Date,
) {
  match next_mark(db, id, round, saved.round) {
    some((later, next)) => db.marks.put((id, later), inheriting(next, gone, due))
    none => db.chores.put(id, due_from(saved, due, today))
  }
}

// The chore, due on that date or on its first set day after it.
fn due_from(saved: SavedChore, start: Date, today: Date) -> SavedChore {
  chore = Chore { ..saved.chore, due: saved.chore.first_due_from(start) }
  prove chore.can_be_due_on(chore.due)
  SavedChore { ..saved.as_of(today), chore }
}

pub fn old_dates(mark: Mark) -> OldDates {
  mark.inherited else OldDates { due: mark.was_due, due_that_day: mark.was_due }
}

// A mark, once one that was entered before it has been taken back and has left it that due date.
pub fn inheriting(mark: Mark, gone: Mark, due: Date) -> Mark {
  first_that_day = if gone.entered_on() == mark.entered_on() { gone } else { mark }
  Mark { ..mark, inherited: OldDates { due, due_that_day: old_dates(first_that_day).due_that_day } }
}

// ## Marking a skipped turn

// Today's marks now count after that turn, so none may leave a date that would bring it back. An
// edit between two of them can have given the second such a date, which moves up to today. The
// first keeps its date, which is the one to restore if the skipped turn's mark goes too.
pub fn move_old_dates_up(edit db: State, id: Str, today: Date) {
  spec start = db.marks
  for at, key in keys_on(db, id, today) {
    invariant every other: (Text, Int) {
      identical(db.marks.row(other), start.row(other))
        or (other.0 == id
          and start.row(other) is some(was)
          and was.day == today
          and db.marks.row(other)
            == Mark { ..was, inherited: OldDates { due: today, due_that_day: today } })
    }

    if at > 0 and db.marks.get(key) is some(mark) and old_dates(mark).due < today {
      db.marks.put(key, Mark { ..mark, inherited: OldDates { due: today, due_that_day: today } })
    }
  }
}

// The keys of a chore's marks for that day, as they were entered. The claim spares the proofs of
// the rules from reasoning about the index.
fn keys_on(db: State, id: Str, day: Date) -> List<(Text, Int)> {
  claim every key in result { key.0 == id and db.marks.row(key)?.day == day }

  db.marks.all_with_key(it => it.chore_and_day, (id, day)).keys()
}

// ## Which mark comes first

// Whether a mark counts before the one that was entered just ahead of it.
pub fn counts_before(mark: Mark, previous: Mark) -> Bool {
  mark.timing is :skipped_turn and mark.day < previous.day
}

pub fn is_out_of_order(db: State, id: Str, round: Int) -> Bool {
  mark = db.marks.get((id, round)) else return false
  previous_mark(db, id, round) is some(previous) and counts_before(mark, previous)
}

// The day of a chore's latest mark, given the round that it's on. A mark that's taken back is gone.
pub fn last_done(db: State, id: Str, open_round: Int) -> Date? {
  claim (result is none) == every round in 0..open_round { db.marks.row((id, round)) is none }
  claim if result is some(day) {
    any round in 0..open_round {
      db.marks.row((id, round)) is some(last)
        and day
          == if last.timing is :same_day {
            last.day
          } else {
            max(last.day, previous_mark(db, id, round)?.day else last.day)
          }
        and every later in round + 1..open_round { db.marks.row((id, later)) is none }
    }
  }

  round = try previous_marked_round(db, id, open_round)
  last = try db.marks.get((id, round))

  // Any mark for yesterday can be entered after today's, if an edit has made the chore due again.
  if last.done_on() is :yesterday and previous_mark(db, id, round) is some(previous) {
    return max(last.day, previous.day)
  }

  last.day
}

fn previous_mark(db: State, id: Str, round: Int) -> Mark? {
  db.marks.get((id, try previous_marked_round(db, id, round)))
}

pub fn previous_marked_round(db: State, id: Str, round: Int) -> Int? {
  claim if result is some(previous) {
    0 <= previous < round and db.marks.row((id, previous)) is not none
  }

  claim every earlier in 0..round {
    if db.marks.row((id, earlier)) is not none { result is some(previous) and earlier <= previous }
  }

  for earlier in reverse 0..round {
    if db.marks.has((id, earlier)) { return earlier }
  }

  none
}

// Returns the mark with its round. The rounds in between have had theirs taken back already.
fn next_mark(db: State, id: Str, round: Int, open_round: Int) -> (Int, Mark)? {
  claim if result is some((later, mark)) {
    round < later < open_round and identical(db.marks.row((id, later)), some(mark))
  }

  claim every skipped in round + 1..(result?.0 else open_round) {
    db.marks.row((id, skipped)) is none
  }

  // The rules will find the same two marks to be next to each other, from either side.
  claim result?.0 == order_rules.next_marked_round(db, id, round, open_round)
  claim if result is some((later, _)) and round >= 0 and db.marks.row((id, round)) is not none {
    previous_marked_round(db, id, later) == round
  }

  for later in round + 1..open_round {
    if db.marks.get((id, later)) is some(mark) { return (later, mark) }
  }

  none
}
