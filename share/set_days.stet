// Days of the week that a chore keeps to. A form shows the message that follows each `where`.
import time { Date }
import ./days

pub table Weekday | label: Str {
  monday          | "Monday"
  tuesday         | "Tuesday"
  wednesday       | "Wednesday"
  thursday        | "Thursday"
  friday          | "Friday"
  saturday        | "Saturday"
  sunday          | "Sunday"
}

pub fn weekday_of(day: Date) -> Weekday { Weekday.all[day.weekday() - 1] }

pub type Weekdays = List<Weekday>
  where 1 <= it.size and it.size == Weekday.all.count(weekday => it.has(weekday)),
    "Choose one or more days of the week."

pub type Weeks = Int where 1 <= it <= 4, "Choose from 1 to 4 weeks."
pub type IfMissed = stays_due | skipped

// Weeks are counted from the week of a chore's due date, which the methods take as `due`. Any other
// set day picks the same weeks, so there's no first date to save.
pub data SetDays { weekdays: Weekdays, every_weeks: Weeks = 1, if_missed: IfMissed = :stays_due }

pub fn SetDays.has(self, day: Date, due: Date) -> Bool {
  // The other claims all rest on this, so it's said a second way.
  spec since_monday = time.days_between(due, day) + due.weekday() - 1
  claim result
    == any weekday in @weekdays { since_monday.floor_mod(7 * @every_weeks) == Int(weekday) }

  @weekdays.has(weekday_of(day)) and (week_of(day) - week_of(due)) % @every_weeks == 0
}

// Weeks run Monday to Sunday, and day 0 is a Thursday.
fn week_of(day: Date) -> Int {
  claim 7 * result == day.day_number() + 4 - day.weekday()

  (day.day_number() + 3).floor_div(7)
}

// The first set day that's on or after `start`.
pub fn SetDays.first_from(self, start: Date, due: Date) -> Date {
  claim start <= result and @has(result, due)
  claim every day: Date {
    if start <= day < result { not @has(day, due) }
  }

  var found = start
  while not @has(found, due) { found = days.after(found, 1) }
  found
}

pub fn SetDays.first_after(self, day: Date, due: Date) -> Date {
  claim day < result and @has(result, due)
  claim every other: Date {
    if day < other < result { not @has(other, due) }
  }

  @first_from(days.after(day, 1), due)
}

pub fn SetDays.last_before(self, due: Date) -> Date {
  claim result < due and @has(result, due)
  claim every day: Date {
    if result < day < due { not @has(day, due) }
  }

  var found = days.after(due, -1)
  while not @has(found, due) { found = days.after(found, -1) }
  found
}

// So however a chore moves along its set days, it never slips into the other weeks.
pub proof fn any_set_day_gives_the_same_days(chosen: SetDays, due: Date, next: Date, day: Date) {
  claim if chosen.has(next, due) { chosen.has(day, next) == chosen.has(day, due) }
}
