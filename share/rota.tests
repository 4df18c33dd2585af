import ./chore { Chore }
import ./days { Span }

const today = Date { year: 2027, month: 3, day: 1 }

fn home(name: Str, earned: Int, days_at_home: Int) -> Standing {
  Standing(name, name, earned, Span { first: days.after(today, 1 - days_at_home), last: today }, [])
}

fn away(name: Str) -> Standing {
  just_today = Span { first: today, last: today }
  Standing(name, name, 0, just_today, [just_today])
}

fn daily(title: Str, points: Int, days_late: Int = 0) -> Turn {
  chore = Chore { title, points, every_days: 1, due: days.after(today, -days_late) }
  Turn { chore_id: title, round: 0, chore, last_done: none }
}

fn takers(turns: [Turn], everyone: [Standing], sharing: Sharing = :earned_only) -> List<Text> {
  hand_out(turns, everyone, today, sharing)
    .map(it => "{it.turn.chore.title}: {it.person()?.name else "nobody"}")
}

test "a chore goes by points per day at home, and not by points" {
  expect takers([daily("Bins", 1)], [home("Ann", 6, 5), home("Bo", 20, 20)]) == ["Bins: Bo"]
}

test "rates that look alike when they're rounded are told apart" {
  expect takers([daily("Bins", 1)], [home("Ann", 334, 1000), home("Bo", 1, 3)]) == ["Bins: Bo"]
}

test "a tie goes to whoever has been home for longer, and then to whoever came first" {
  everyone = [home("Ann", 1, 2), home("Bo", 2, 4), home("Cy", 2, 4)]
  expect takers([daily("Bins", 1)], everyone) == ["Bins: Bo"]
}

test "someone who is away is passed over, and a chore waits if nobody is home" {
  expect takers([daily("Bins", 1)], [away("Ann"), home("Bo", 99, 1)]) == ["Bins: Bo"]
  expect takers([daily("Bins", 1)], [away("Ann")]) == ["Bins: nobody"]
  expect takers([daily("Bins", 1)], []) == ["Bins: nobody"]
}

test "each due chore appears once, the latest first and then the biggest" {
  turns = [daily("Bins", 1), daily("Oven", 9, -1), daily("Mop", 4), daily("Dust", 2, 400)]
  expect takers(turns, [home("Ann", 0, 1), home("Bo", 1, 1)])
    == ["Dust: Ann", "Mop: Ann", "Bins: Ann"]
}

test "a house that spreads chores out counts each as it's handed over" {
  turns = [daily("Bath", 6), daily("Mop", 4), daily("Dust", 2), daily("Bins", 1)]

  // Ann goes from 0 to 0.6 and Bo from 0.1 to 0.5 and 0.7, which leaves the last one to Ann.
  expect takers(turns, [home("Ann", 0, 10), away("Cy"), home("Bo", 1, 10)], :spread_out)
    == ["Bath: Ann", "Mop: Bo", "Dust: Bo", "Bins: Ann"]
}

type Few = Int where 0 <= it <= 4

test "the line that's shown begins with whoever is chosen" (people: List<(Few, Few)>) {
  everyone = List.filled_by(people.size, at => match people[at] {
    (_, 0) => away("{at}")
    (earned, days_at_home) => home("{at}", earned, days_at_home)
  })

  first = standing.in_line(everyone).first_where(person => not person.is_away)
  expect first == standing.next_up(everyone).map(at => copy everyone[at])
}
