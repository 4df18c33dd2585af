// The conditions that `State.rules` puts on every change. Each compares the data before and after,
// and no answer is worked out from them. Those on rounds and take-backs are in order_rules.stet.
import time { Date }
import server/private_rows { Private, Reader }
import ../share/chore { Chore }
import ../share/days { Span }
import ./mark_order
import ./state { SavedTrip, State }
import ./yesterday

// An earlier or a later date would change someone's days at home.
pub fn moving_in_is_honest(before: State, after: State, user_id: Str, today: Date) -> Bool {
  after.housemates.all_changes(before.housemates, (id, was, now) => match was {
    some(earlier) => now?.moved_in == earlier.moved_in
    none => id == user_id and now?.moved_in == today
  })
}

pub fn stays_change_by_right(
  before: State,
  after: State,
  user_id: Str,
  is_organizer: Bool,
) -> Bool {
  after.housemates.all_changes(before.housemates, (id, _, _) => {
    if before.lives_here(id) { is_organizer } else { id == user_id }
  })
}

// The day of moving out decides where the next gap begins, so that has to be true as well.
pub fn gaps_are_honest(before: State, after: State, today: Date) -> Bool {
  after.housemates.all_changes(before.housemates, (_, old_row, new_row) => {
    now = new_row else return false
    was = old_row else return now.moved_out is none and now.gaps.is_empty()
    left_on = was.moved_out else return now.moved_out == today and now.gaps == was.gaps
    now.moved_out is none and gains_days_between(was.gaps, now.gaps, left_on, today)
  })
}

fn gains_days_between(was: [Span], now: [Span], left_on: Date, back_on: Date) -> Bool {
  if time.days_between(left_on, back_on) <= 1 { return now == was }
  gap = now.last() else return false
  now[..now.size - 1] == was
    and time.days_between(left_on, gap.first) == 1
    and time.days_between(gap.last, back_on) == 1
}

pub fn invitations_follow_senders(
  before: State,
  after: State,
  user_id: Str,
  is_organizer: Bool,
) -> Bool {
  after.invited_by.all_changes(before.invited_by, (_, _, sender) => {
    is_organizer and (sender is none or sender == user_id)
  })
    and after.housemates.all_changes(before.housemates, (id, _, _) => {
      after.lives_here(id) or after.invited_by.count_by(it => it.sender, id) == 0
    })
}

// Weeks are counted from the due date, so a date in the wrong week would change the set days.
pub fn new_rounds_keep_to_set_days(before: State, after: State) -> Bool {
  after.chores.all_changes(before.chores, (_, old_row, new_row) => {
    (some(was), some(now)) = (old_row, new_row) else return true
    now.round == was.round
      or (now.chore.set_days == was.chore.set_days and was.chore.can_be_due_on(now.chore.due))
  })
}

pub fn skips_are_honest(before: State, after: State, today: Date) -> Bool {
  after.chores.all_changes(before.chores, (_, old_row, new_row) => {
    now = new_row else return true
    was = old_row else return now.skipped_on is none
    now.skipped_on == was.as_of(today).skipped_on
  })
}

// Old points that were dated ahead would be paid on that day, in place of the true ones.
pub fn yesterdays_points_stay(before: State, after: State, today: Date) -> Bool {
  after.chores.all_changes(before.chores, (_, old_row, new_row) => {
    now = new_row else return true
    was = old_row else return now.added_on == today and now.old_points is none
    now.added_on == was.added_on
      and (now.old_points == was.old_points or now.old_points?.edited_on == today)
      and (was.added_on == today
        or now.points_for(:yesterday, today) == was.points_for(:yesterday, today))
  })
}

// A new mark is for the round that its chore was on, and ends that round.
pub fn each_round_is_marked_once(before: State, after: State, today: Date) -> Bool {
  after.marks.all_changes(before.marks, (key, old_mark, new_mark) => {
    (none, some(mark)) = (old_mark, new_mark) else return true
    was = before.chores.get(key.0) else return false
    now = after.chores.get(key.0) else return false
    chore = was.chore.as_of(today)
    is_in_time = match mark.done_on() {
      :today => chore.can_be_done(today, mark_order.last_done(before, key.0, was.round))
      :yesterday => yesterday.can_mark(before, key.0, today)
    }

    was.round == key.1
      and is_in_time
      and mark.timing == yesterday.timing_of_mark(was, mark.done_on(), today)
      and now.round > was.round
      and now.chore.due
        == if mark.timing is :skipped_turn { chore.due } else { chore.due_after_done(mark.day) }
  })
}

pub fn new_marks_are_honest(before: State, after: State, user_id: Str, today: Date) -> Bool {
  after.marks.all_changes(before.marks, (key, old_mark, new_mark) => {
    (none, some(mark)) = (old_mark, new_mark) else return true
    saved = before.chores.get(key.0) else return false
    mark.person_id == user_id
      and before.lives_here(user_id)
      and mark.day == mark.done_on().date(today)
      and mark.points == saved.points_for(mark.done_on(), today)
      and mark.title == saved.chore.title
      and mark.was_due == saved.chore.as_of(today).due
      and mark.inherited is none
  })
}

// Past days can't be added without the house being shown, and nobody is shown as late unfairly.
pub fn lateness_is_honest(was: SavedTrip?, now: SavedTrip, today: Date) -> Bool {
  span = now.trip.days
  if now.backdated_on is some(day) and day <= span.first { return false }
  if has_new_past_days(was?.trip.days, span, today) { return now.backdated_on == today }
  entered = was?.backdated_on else return now.backdated_on is none
  now.backdated_on == entered or (now.backdated_on is none and entered <= span.first)
}

pub fn has_new_past_days(was: Span?, now: Span, today: Date) -> Bool {
  if now.first >= today { return false }
  earlier = was else return true
  now.first < earlier.first
    or (earlier.last < now.last and time.days_between(earlier.last, today) > 1)
}

pub fn trip_in(row: Private<SavedTrip>?, reader: Reader) -> SavedTrip? {
  stored = try row
  stored.read(reader)
}
