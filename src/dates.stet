// Checks a date that someone has typed.
import calls
import time { Date }
import ../share/days

pub fn check_in_reach(day: Date, today: Date) {
  if days.is_settled(day, today) {
    fail calls.invalid("Choose a date that's no more than {days.days_until_settled} days ago.")
  }

  check_not_far_off(day, today)
}

pub fn check_not_far_off(day: Date, today: Date) {
  if time.days_between(today, day) > days.max_days_ahead {
    fail calls.invalid("Choose a date within the next two years.")
  }
}
