// Whether a chore can be marked for yesterday, and which turn that mark would be for.
import time { Date }
import ../share/chore { DoneOn }
import ./state { SavedChore, State, Timing }

pub fn can_mark(db: State, chore_id: Str, today: Date) -> Bool {
  claim every day: Date {
    if time.days_between(day, today) == 1 {
      result
        == (db.chores.row(chore_id) is some(row)
          and (row.chore.as_of(today).due <= today
            or row.chore.was_skipped_on(day)
            or row.skipped_on == day)
          and every round: Int {
            if db.marks.row((chore_id, round)) is some(mark) {
              mark.day != day and not (mark.day == today and mark.was_due <= day)
            }
          })
    }
  }

  // Most chores on a board have no turn to offer, so their marks are never looked up.
  saved = db.chores.get(chore_id) else return false
  (saved.chore.as_of(today).due <= today or was_skipped(saved, today))
    and how_it_was_paid(db, chore_id, today) is none
}

// Words the refusal, once `can_mark` has said no. This follows the chore's title.
pub fn why_not(db: State, chore_id: Str, today: Date) -> Text {
  match how_it_was_paid(db, chore_id, today) {
    some(:marked) => "is already marked as done yesterday."
    some(:caught_up) => "was late when it was marked done today, which covers yesterday too."
    none => "isn't due, and wasn't skipped yesterday."
  }
}

type Paid = marked | caught_up

// A daily chore that was marked yesterday is due today, and mustn't be paid for yesterday again.
fn how_it_was_paid(db: State, chore_id: Str, today: Date) -> Paid? {
  if has_mark_on(db, chore_id, DoneOn.yesterday.date(today)) { return :marked }
  if was_caught_up_on(db, chore_id, today) { :caught_up } else { none }
}

fn has_mark_on(db: State, chore_id: Str, day: Date) -> Bool {
  claim result == any round: Int { db.marks.row((chore_id, round))?.day == day }

  db.marks.count_by(it => it.chore_and_day, (chore_id, day)) > 0
}

// A mark on a late chore pays for every turn until then, including yesterday's.
fn was_caught_up_on(db: State, chore_id: Str, day: Date) -> Bool {
  claim result == any round: Int {
    db.marks.row((chore_id, round)) is some(mark) and mark.day == day and mark.was_due < day
  }

  db.marks
    .all_with_key(it => it.chore_and_day, (chore_id, day))
    .values()
    .any(it => it.was_due < day)
}

// Whether yesterday's turn was skipped. If an edit has made the chore late since, it no longer is.
pub fn was_skipped(saved: SavedChore, today: Date) -> Bool {
  current = saved.as_of(today)
  current.skipped_on == DoneOn.yesterday.date(today) and current.chore.due >= today
}

pub fn timing_of_mark(saved: SavedChore, done_on: DoneOn, today: Date) -> Timing {
  // The rules and `marks.add` both call this. A skipped turn comes first, even if one is due today.
  claim every day: Date {
    if done_on is :yesterday and time.days_between(day, today) == 1 {
      (result is :skipped_turn)
        == ((saved.chore.was_skipped_on(day) or saved.skipped_on == day)
          and saved.chore.as_of(today).due >= today)
    }
  }

  if done_on is :today { return :same_day }
  if was_skipped(saved, today) { :skipped_turn } else { :day_late }
}
