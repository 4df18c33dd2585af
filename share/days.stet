// Spans of days, how days at home are counted, and which days people can still change.
import time { Date }

// Both ends are included.
pub data Span { first: Date, last: Date }
  where first <= last, "The last day can't be before the first."

pub fn Span.has(self, day: Date) -> Bool {
  claim result == (@first.day_number() <= day.day_number() <= @last.day_number())

  @first <= day <= @last
}

pub fn Span.overlaps(self, other: Span) -> Bool { @first <= other.last and other.first <= @last }
pub fn Span.length(self) -> Int { time.days_between(@first, @last) + 1 }

// Counts the days of `stay` that aren't in any of the spans in `away`. Those may overlap, reach
// outside the stay, and come in any order.
pub fn count_at_home(stay: Span, away: [Span]) -> Int {
  claim result == at_home(stay, away)

  gaps = away.map(span => (span.first.day_number(), span.last.day_number()))
  var count = 0
  for day in stay.first.day_number()..=stay.last.day_number() {
    if not gaps.any(((first, last)) => first <= day <= last) { count += 1 }
  }

  count
}

// What it means to have spent a number of days at home, for the claims.
pub spec fn at_home(stay: Span, away: [Span]) -> Int {
  range_list(stay.first.day_number(), stay.last.day_number() + 1)
    .count(day => is_outside(day, away))
}

pub spec fn is_outside(day: Int, away: [Span]) -> Bool {
  every span in away {
    day < span.first.day_number() or span.last.day_number() < day
  }
}

// People forget to enter a trip, or mark the wrong chore, so the record stays open for a while.
pub const days_until_settled = 14

// A date that's further off than this is taken for a slip in typing the year.
pub const max_days_ahead = 731

// The rules and the mutations both call these, so their claims take the 14 from NOTES.md.
pub fn last_settled_day(today: Date) -> Date {
  claim time.days_between(result, today) == 14 + 1

  after(today, -days_until_settled - 1)
}

pub fn is_settled(day: Date, today: Date) -> Bool {
  claim result == (time.days_between(day, today) > 14)

  day <= last_settled_day(today)
}

// Whether a span can become another without gaining or losing a settled day. `was` is none for one
// that's being added, and `now` for one that's being removed.
pub fn keeps_settled_days(was: Span?, now: Span?, last_settled: Date) -> Bool {
  claim result == every day: Date {
    if day <= last_settled { (was?.has(day) else false) == (now?.has(day) else false) }
  }

  match (was, now) {
    (some(a), some(b)) if a.first == b.first =>
      a.last == b.last or (a.last >= last_settled and b.last >= last_settled)
    else => is_after(was, last_settled) and is_after(now, last_settled)
  }
}

fn is_after(span: Span?, day: Date) -> Bool { span.map(it => it.first > day) else true }

pub fn after(day: Date, count: Int) -> Date {
  claim time.days_between(day, result) == count

  day.plus_days(count) else panic("the app only counts from dates that are near today")
}
