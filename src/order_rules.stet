// The rules that check mark_order.stet, which explains the words used here. They work out each
// answer again, so don't merge them with that code.
import time { Date }
import ../share/chore { Chore }
import ./mark_order { counts_before, inheriting, is_out_of_order, old_dates, previous_marked_round }
import ./state { Mark, OldDates, State }

// ## Rounds

// A chore only moves on a round for a new mark. It only goes back to the round of a mark that's
// being taken back.
pub fn rounds_follow_marks(before: State, after: State) -> Bool {
  after.chores.all_changes(before.chores, (id, old_row, new_row) => {
    now = new_row else return true
    was = old_row else return now.round == 0
    if now.round == was.round { return true }
    if now.round > was.round {
      return now.round - 1 == was.round
        and not before.marks.has((id, was.round))
        and after.marks.has((id, was.round))
    }

    before.marks.has((id, now.round)) and not after.marks.has((id, now.round))
  })
}

// Taking back a chore's latest mark opens that round again, and taking back an earlier one doesn't.
pub fn only_latest_marks_reopen(before: State, after: State) -> Bool {
  after.marks.all_changes(before.marks, ((id, round), _, new_mark) => {
    if new_mark is not none { return true }
    was = before.chores.get(id) else return true
    is_latest = round < was.round and next_marked_round(before, id, round, was.round) is none
    after.chores.get(id)?.round == if is_latest { round } else { was.round }
  })
}

pub fn next_marked_round(db: State, chore_id: Str, round: Int, open_round: Int) -> Int? {
  claim if result is some(next) {
    round < next < open_round and db.marks.row((chore_id, next)) is not none
  }

  claim every later in round + 1..open_round {
    if db.marks.row((chore_id, later)) is not none { result is some(next) and next <= later }
  }

  for later in round + 1..open_round {
    if db.marks.has((chore_id, later)) { return later }
  }

  none
}

// ## The dates that a take-back has to leave

// Otherwise the chore could come due counting from a mark that's gone.
pub fn due_dates_are_passed_on(before: State, after: State, today: Date) -> Bool {
  after.marks.all_changes(before.marks, ((id, round), old_mark, new_mark) => {
    (some(gone), none) = (old_mark, new_mark) else return true
    was = before.chores.get(id) else return true
    leaves_nothing = is_out_of_order(before, id, round)

    // If no mark was entered after it, any date goes to the chore.
    later = next_marked_round(before, id, round, was.round) else {
      start = if leaves_nothing { was.chore.as_of(today).due } else { old_dates(gone).due }
      return after.chores.get(id)?.chore.due == was.chore.first_due_from(start)
    }

    // Otherwise it goes to the mark that was entered next.
    next = before.marks.get((id, later)) else return false
    if leaves_nothing { return after.marks.get((id, later)) == next }
    if after.marks.get((id, later)) != inheriting(next, gone, old_dates(gone).due) { return false }
    if not counts_before(next, gone) { return true }

    // That one isn't the heir, so what comes after it gets a date too, beyond the skipped turn.
    due = max(old_dates(gone).due_that_day, next.entered_on())
    if next_marked_round(before, id, later, was.round) is some(last) {
      return after.marks.get((id, last))
        == before.marks.get((id, last)).map(heir => inheriting(heir, gone, due))
    }

    after.chores.get(id)?.chore == Chore { ..was.chore, due: was.chore.first_due_from(due) }
  })
}

// ## Nothing else changes

// This is for anyone who isn't an organizer. All that changes is a chore's round and its due date,
// and the date only changes alone if the chore is an heir.
pub fn chores_only_change_round(before: State, after: State) -> Bool {
  after.chores.all_changes(before.chores, (id, old_row, new_row) => {
    (some(was), some(now)) = (old_row, new_row) else return false
    (now.round != was.round or is_heir_past_skipped_turn(before, after, id, was.round))
      and now.chore == Chore { ..was.chore, due: now.chore.due }
  })
}

// `due_dates_are_passed_on` says which date it has to be, unless a skipped turn is being marked.
pub fn marks_only_inherit_dates(before: State, after: State, today: Date) -> Bool {
  after.marks.all_changes(before.marks, ((id, round), old_mark, new_mark) => {
    (some(was), some(now)) = (old_mark, new_mark) else return true
    if now != Mark { ..was, inherited: now.inherited } { return false }
    if before.chores.get(id) is some(row) and gains_skipped_turn(before, after, (id, row.round)) {
      return was.day == today and now.inherited == OldDates { due: today, due_that_day: today }
    }

    previous = previous_marked_round(before, id, round) else return false
    not after.marks.has((id, previous)) or is_heir_past_skipped_turn(before, after, id, round)
  })
}

fn gains_skipped_turn(before: State, after: State, key: (Text, Int)) -> Bool {
  not before.marks.has(key) and after.marks.get(key)?.timing is some(:skipped_turn)
}

// Whether the last mark before this round is out of order, and the one before that is being taken
// back. What's in this round, a mark or else the chore, is then the heir.
fn is_heir_past_skipped_turn(before: State, after: State, chore_id: Str, round: Int) -> Bool {
  skipped = previous_marked_round(before, chore_id, round) else return false
  gone = previous_marked_round(before, chore_id, skipped) else return false
  is_out_of_order(before, chore_id, skipped) and not after.marks.has((chore_id, gone))
}
