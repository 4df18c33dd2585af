// How much each housemate has done for the days they've spent at home, and who is next.
import ./days { Span }

pub data Standing {
  key id: Text,
  name: Text,
  stay: Span,  // from moving in until today
  days_at_home: Size,
  is_away: Bool,
  earned: Int,
  handed: Int = 0,  // the points of the chores that they're holding, if the house counts those
}
  // Today counts, so nobody who can be handed a chore has a rate with zero below the line.
  where is_away or days_at_home > 0

pub fn Standing.new(id: Str, name: Str, earned: Int, stay: Span, away: [Span]) -> Standing {
  claim result.is_away == any span in away { span.first <= stay.last and stay.last <= span.last }
  claim result.days_at_home == days.at_home(stay, away)
  claim result.id == id and result.name == name and result.stay == stay
  claim result.earned == earned and result.handed == 0

  is_away = away.any(span => span.has(stay.last))
  Standing { id, name, stay, days_at_home: days.count_at_home(stay, away), is_away, earned }
}

pub fn Standing.points(self) -> Int { @earned + @handed }
pub fn Standing.days_away(self) -> Int { @stay.length() - @days_at_home }

// This is only for showing. Choices are made in whole numbers, which nothing rounds.
pub fn Standing.per_day(self) -> F64? {
  if @days_at_home > 0 { F64(@points()) / F64(@days_at_home) } else { none }
}

pub fn Standing.is_level_with(self, other: Standing) -> Bool {
  @points() * other.days_at_home == other.points() * @days_at_home
}

// An i128 has room for any figures, so this is an order that a sort can rely on.
fn Standing.goes_before(self, other: Standing) -> Bool {
  claim result == is_ahead(self, other)

  mine = (i128(@earned) + @handed) * other.days_at_home
  theirs = (i128(other.earned) + other.handed) * @days_at_home
  mine < theirs or (mine == theirs and @days_at_home > other.days_at_home)
}

// Returns the position of whoever should take the next chore, or none if nobody is home.
pub fn next_up(everyone: [Standing]) -> Int? {
  claim is_fair_choice(everyone, result)

  var best: Int? = none
  for at, person in everyone {
    // `best` is the choice among those who have been seen so far.
    invariant is_fair_choice(everyone[..at], best)

    if person.is_away { continue }
    if best is some(leader) and not person.goes_before(everyone[leader]) { continue }
    best = at
  }

  best
}

// The brief's rule, and the rule for ties. Between them, they allow only one choice.
pub spec fn is_fair_choice(everyone: [Standing], choice: Int?) -> Bool {
  at = choice else return every person in everyone { person.is_away }
  0 <= at < everyone.size
    and not everyone[at].is_away
    and (every other in everyone { other.is_away or has_done_no_more(everyone[at], other) })
    and takes_every_tie(everyone, at)
}

// With d and e for days at home, a/d <= b/e is written as a * e <= b * d.
spec fn has_done_no_more(a: Standing, b: Standing) -> Bool {
  (a.earned + a.handed) * b.days_at_home <= (b.earned + b.handed) * a.days_at_home
}

// A tie goes to whoever has more days at home, and then to whoever is listed first.
spec fn takes_every_tie(everyone: [Standing], at: Int) -> Bool {
  require 0 <= at < everyone.size

  chosen = everyone[at]
  every other_at, other in everyone {
    if not other.is_away and has_done_no_more(other, chosen) {
      chosen.days_at_home > other.days_at_home
        or (chosen.days_at_home == other.days_at_home and at <= other_at)
    }
  }
}

pub proof fn only_one_choice_is_fair(everyone: [Standing], one: Int?, another: Int?) {
  claim if is_fair_choice(everyone, one) and is_fair_choice(everyone, another) { one == another }
}

// Those at home in the order that they'd be chosen, and then those who are away.
pub fn in_line(everyone: [Standing]) -> List<Standing> {
  claim is_permutation(result, everyone)
  claim if next_up(everyone) is some(at) { result.first() == everyone[at] }
  claim every behind in 0..result.size {
    every ahead in 0..behind { may_stand_ahead(result[ahead], result[behind]) }
  }

  var at_home = everyone.filter(person => not person.is_away)
  spec unsorted = at_home
  proof ahead_is_an_order(at_home)
  at_home.sort_with((a, b) => a.goes_before(b))
  prove at_home.sorted((a, b) => is_ahead(a, b))
  prove keeps_ties(at_home, unsorted, (a, b) => is_ahead(a, b))
  at_home + everyone.filter(person => person.is_away)
}

spec fn may_stand_ahead(a: Standing, b: Standing) -> Bool {
  if b.is_away { return true }
  not a.is_away
    and has_done_no_more(a, b)
    and if has_done_no_more(b, a) { a.days_at_home >= b.days_at_home }
}

spec fn is_ahead(a: Standing, b: Standing) -> Bool {
  not has_done_no_more(b, a) or (has_done_no_more(a, b) and a.days_at_home > b.days_at_home)
}

proof fn ahead_is_an_order(at_home: [Standing]) {
  require every person in at_home { not person.is_away }
  claim is_strict_weak_order(at_home, (a, b) => is_ahead(a, b))
}
