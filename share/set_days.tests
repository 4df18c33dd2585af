// March 1, 2027 is a Monday.
fn march(day: Int) -> Date { days.after(Date { year: 2027, month: 3, day: 1 }, day - 1) }

test "weeks are counted forward and back from the week of the due date" {
  fridays = SetDays { weekdays: [:friday], every_weeks: 2 }
  expect [2, 5, 6, 20].map(day => fridays.first_from(march(day), march(19)))
    == [5, 5, 19, 33].map(march)
  expect fridays.last_before(march(19)) == march(5)
}

test "a Sunday is in the same week as the Monday before it" {
  chosen = SetDays { weekdays: [:sunday, :monday], every_weeks: 2 }
  expect chosen.last_before(march(7)) == march(1)
  expect chosen.first_after(march(7), march(7)) == march(15)
}

test "a year with 53 weeks doesn't upset the count" {
  (fridays, christmas) =
    (SetDays { weekdays: [:friday], every_weeks: 2 }, Date { year: 2026, month: 12, day: 25 })
  expect fridays.first_after(christmas, christmas) == Date { year: 2027, month: 1, day: 8 }
}

test "set days are one or more different weekdays, every 1 to 4 weeks" {
  expect Weekdays.of([]) is none and Weekdays.of([:monday, :monday]) is none
  expect [0, 1, 4, 5].map(count => Weeks.of(count) is not none) == [false, true, true, false]
}

type Offset = Int where -60 <= it <= 60

test "the set days agree with ticking them off on a calendar" (
  first: Weekday,
  others: List<Weekday>,
  every_weeks: Weeks,
  start: Offset,
) {
  chosen = SetDays {
    weekdays: Weekday.all.filter(it => it == first or others.has(it)),
    every_weeks,
  }

  due = 1 + Int(first)
  var ticked = List<Int>()
  for turn in -12..=12 {
    for weekday in chosen.weekdays { ticked.push(1 + 7 * every_weeks * turn + Int(weekday)) }
  }

  expect chosen.first_from(march(start), march(due))
    == ticked.first_where(day => day >= start).map(march)
  expect chosen.first_after(march(start), march(due))
    == ticked.first_where(day => day > start).map(march)
  expect chosen.last_before(march(due)) == ticked.last_where(day => day < due).map(march)
}
