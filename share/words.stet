// How the screens put numbers and dates into words.
import time { Date }

pub fn points(count: Int) -> Text { count.with_noun("point", "points") }
pub fn days(count: Int) -> Text { count.with_noun("day", "days") }

pub fn how_often(every_days: Int) -> Text {
  match every_days {
    1 => "Every day"
    7 => "Every week"
    _ if every_days % 7 == 0 => "Every {every_days / 7} weeks"
    else => "Every {every_days} days"
  }
}

pub fn when_due(due: Date, today: Date) -> Text {
  match time.days_between(today, due) {
    0 => "Due today"
    1 => "Tomorrow"
    ahead if ahead > 0 => "In {days(ahead)}"
    ahead => "{days(-ahead)} late"
  }
}

expect [1, 3, 7, 14].map(how_often) == ["Every day", "Every 3 days", "Every week", "Every 2 weeks"]
