import ./helpers { march }

fn gaps_after_returning(day: Int) -> List<Span> {
  var person = Housemate { moved_in: march(1), moved_out: march(10) }
  person.move_back_in(march(day))
  person.gaps
}

test "only the days between moving out and moving back in are days away" {
  expect gaps_after_returning(each(9, 10, 11)).is_empty()
  expect gaps_after_returning(12) == [Span { first: march(11), last: march(11) }]
}
