// Which days people can still change.
import time { Date }

// People forget to enter a trip, or mark the wrong chore, so the record stays open for a while.
pub const days_until_settled = 14

// A date that's further off than this is taken for a slip in typing the year.
pub const max_days_ahead = 731

pub fn is_settled(day: Date, today: Date) -> Bool { day < first_open_day(today) }
pub fn first_open_day(today: Date) -> Date { after(today, -days_until_settled) }

pub fn after(day: Date, count: Int) -> Date {
  day.plus_days(count) else panic("the app only counts from dates that are near today")
}
