// What a chore is. A form shows the message that follows each `where`.
import time { Date }
import ./days
import ./set_days { SetDays }

pub type Title = Text
  where not it.is_blank() and it.char_count() <= 60, "Name the chore, in up to 60 characters."

pub type Note = Text where it.char_count() <= 200, "Keep the note to 200 characters."
pub type Points = Int where 1 <= it <= 100, "Choose from 1 to 100 points."
pub type Interval = Int where 1 <= it <= 365, "Choose from 1 to 365 days."

// A chore has one due date, and not a row for each time that it came around, so it can't pile up.
// Of `every_days` and `set_days`, only one counts at a time, so read them through `schedule`.
pub data Chore {
  title: Title,
  note: Note = "",
  points: Points,
  every_days: Interval,  // A chore on set days keeps this for when it's switched back.
  due: Date,
  set_days: SetDays? = none,
}

// When a chore comes around.
pub type Schedule = after_done(every_days: Interval) | on_set_days(read SetDays)

pub fn Chore.schedule(self) -> Schedule {
  if @set_days is some(chosen) { :on_set_days(chosen) } else { :after_done(@every_days) }
}

pub fn Schedule.average_days_between(self) -> F64 {
  match self {
    :after_done(every_days) => F64(every_days)
    :on_set_days(chosen) => F64(7 * chosen.every_weeks) / F64(chosen.weekdays.size)
  }
}

pub fn Chore.can_be_due_on(self, day: Date) -> Bool {
  match @schedule() {
    :after_done(_) => true
    :on_set_days(chosen) => chosen.has(day, @due)
  }
}

// Returns `start`, unless the chore has set days and that isn't one of them.
pub fn Chore.first_due_from(self, start: Date) -> Date {
  claim start <= result and @can_be_due_on(result)
  claim every day: Date {
    if start <= day and @can_be_due_on(day) { result <= day }
  }

  match @schedule() {
    :after_done(_) => start
    :on_set_days(chosen) => chosen.first_from(start, @due)
  }
}

pub fn Chore.is_skipped_if_missed(self) -> Bool {
  @schedule() is :on_set_days(chosen) and chosen.if_missed is :skipped
}

// Skipping is worked out whenever a saved chore is read, so nothing has to run at midnight.
pub fn Chore.as_of(self, today: Date) -> Chore {
  claim result == Chore { ..self, due: result.due }
  claim if @set_days is some(chosen) and chosen.if_missed is :skipped and @due < today {
    result.due == @first_due_from(today)
  } else {
    result.due == @due
  }

  claim every day: Date { result.can_be_due_on(day) == @can_be_due_on(day) }

  // The turns that were skipped are just those that the due date has moved past.
  claim every day: Date {
    if day < today {
      @was_skipped_on(day) == (@due <= day < result.due and @can_be_due_on(day))
    }
  }

  is_skipped = @is_skipped_if_missed() and @due < today
  Chore { ..self, due: if is_skipped { @first_due_from(today) } else { @due } }
}

// Whether one of a saved chore's turns fell on that past day, and was skipped.
pub fn Chore.was_skipped_on(self, day: Date) -> Bool {
  @is_skipped_if_missed() and @due <= day and @can_be_due_on(day)
}

pub fn Chore.due_after_done(self, today: Date) -> Date {
  claim if @set_days is none { time.days_between(today, result) == @every_days }
  claim if @set_days is not none {
    today < result and @due < result and @can_be_due_on(result) and every day: Date {
      if today < day and @due < day and @can_be_due_on(day) { result <= day }
    }
  }

  match @schedule() {
    :after_done(every_days) => days.after(today, every_days)
    :on_set_days(chosen) => chosen.first_after(max(today, @due), @due)
  }
}

// The day that a mark is for. There's no way to ask for an earlier one.
pub type DoneOn = today | yesterday

pub fn DoneOn.date(self, today: Date) -> Date {
  claim time.days_between(result, today) == if self is :yesterday { 1 } else { 0 }

  if self is :today { today } else { days.after(today, -1) }
}

// One time that a chore comes around, which is what a housemate marks done. `last_done` is the day
// of the chore's latest mark that hasn't been taken back.
pub data Turn { chore_id: Text, round: Int, chore: Chore, last_done: Date? }

pub fn Turn.can_be_done(self, today: Date) -> Bool { @chore.can_be_done(today, @last_done) }

// It helps to do Sunday's chore on Saturday, but doing a monthly one every day would just be a way
// to collect points.
pub fn Chore.can_be_done(self, today: Date, last_done: Date?) -> Bool {
  spec twice_early = 2 * time.days_between(today, @due)
  claim if @set_days is none { result == (twice_early <= @every_days) }
  claim if @set_days is some(chosen) and today < @due {
    result
      == (twice_early <= time.days_between(chosen.last_before(@due), @due)
        and if last_done is some(day) { twice_early <= time.days_between(day, @due) })
  }

  // A chore that has just been done can't be done again that day.
  claim if @set_days is none and time.days_between(today, @due) == @every_days { not result }
  claim if @set_days is not none and last_done == today and today < @due { not result }

  // Nobody is handed a chore that they can't mark done.
  claim if @due <= today { result }

  if @due <= today { return true }
  early = time.days_between(today, @due)
  match @schedule() {
    :after_done(every_days) => early <= every_days / 2
    :on_set_days(chosen) => {
      if last_done is some(day) and early > time.days_between(day, @due) / 2 { return false }
      early <= time.days_between(chosen.last_before(@due), @due) / 2
    }
  }
}
