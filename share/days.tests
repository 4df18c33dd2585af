// These days run from February 20 of a leap year, so that spans cross the end of a month.
fn nth(day: Int) -> Date { after(Date { year: 2028, month: 2, day: 20 }, day) }
fn span(first: Int, last: Int) -> Span { Span { first: nth(first), last: nth(last) } }

test "the day of moving in is a day at home, unless it's a day away" {
  expect count_at_home(span(1, 1), []) == 1
  expect count_at_home(span(1, 1), [span(1, 1)]) == 0
}

test "both ends of a trip are days away" { expect count_at_home(span(1, 10), [span(3, 5)]) == 7 }

test "a day that's in two trips is only taken off once" {
  expect count_at_home(span(1, 10), [span(5, 7), span(3, 5), span(4, 4)]) == 5
}

test "days away before moving in, or still to come, aren't taken off" {
  expect count_at_home(span(1, 10), [span(-5, 2), span(10, 700), span(20, 30)]) == 7
}

type Small = Int where 0 <= it <= 20

test "counting agrees with crossing days off a calendar" (
  stayed: Small,
  trips: List<(Small, Small)>,
) {
  away = trips.map(((first, nights)) => span(first, first + nights / 4))
  var calendar = Set.of(nth(3).through(nth(3 + stayed)))
  for trip in away {
    for day in trip.first.through(trip.last) { _ = calendar.swap_remove(day) }
  }

  expect count_at_home(span(3, 3 + stayed), away) == calendar.size
}

test "a day is settled once it's more than 14 days ago" {
  expect not is_settled(nth(0), nth(14)) and is_settled(nth(0), nth(15))
}
