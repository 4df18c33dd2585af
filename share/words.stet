// How the screens put numbers and dates into words.
import time { Date }
import ./chore { Schedule }
import ./days { last_settled_day, max_days_ahead }
import ./set_days { SetDays, Weekday, weekday_of }

pub fn points(count: Int) -> Text { count.with_noun("point", "points") }
pub fn days(count: Int) -> Text { count.with_noun("day", "days") }

pub fn list(names: [Text]) -> Text {
  if names.size < 2 { return names.join("") }
  "{names[..names.size - 1].join(", ")} and {names[names.size - 1]}"
}

pub fn how_often(schedule: Schedule) -> Text {
  match schedule {
    :after_done(every_days) => interval(every_days)
    :on_set_days(chosen) => weekdays(chosen)
  }
}

fn weekdays(chosen: SetDays) -> Text {
  if chosen.weekdays.size == 7 and chosen.every_weeks == 1 { return interval(1) }
  listed = list(Weekday.all.filter(day => chosen.weekdays.has(day)).map(day => Text(day.label)))
  if chosen.every_weeks == 1 { return "Every {listed}" }
  "Every {chosen.every_weeks} weeks on {listed}"
}

pub fn interval(every_days: Int) -> Text {
  match every_days {
    1 => "Every day"
    7 => "Every week"
    _ if every_days % 7 == 0 => "Every {every_days / 7} weeks"
    else => "Every {every_days} days"
  }
}

pub fn when_due(due: Date, today: Date) -> Text {
  match time.days_between(today, due) {
    0 => "Due today"
    1 => "Tomorrow"
    ahead if ahead > 0 => "In {days(ahead)}"
    ahead => "{days(-ahead)} late"
  }
}

// The weeks would be counted from whichever date is entered, so the next that fits is in any week.
pub fn wrong_weekday(chosen: SetDays, due: Date, today: Date) -> Text {
  next = SetDays { ..chosen, every_weeks: 1 }.first_after(max(due, last_settled_day(today)), due)
  named: Text = if time.days_between(today, next) > max_days_ahead {
    "more than two years ahead"
  } else {
    "{weekday_of(next).label}, {time.month_names[next.month - 1]} {next.day}"
  }

  "That's a {weekday_of(due).label}, which isn't one of the chosen days. The next is {named}."
}

expect [1, 3, 7, 14].map(interval) == ["Every day", "Every 3 days", "Every week", "Every 2 weeks"]
