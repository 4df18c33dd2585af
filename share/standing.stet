// How much each housemate has done for the days they've spent at home, and who is next.
import ./days { Span }

pub data Standing {
  key id: Text,
  name: Text,
  stay: Span,  // from moving in until today
  days_at_home: Int,
  is_away: Bool,
  earned: Int,
  handed: Int = 0,  // the points of the chores that they're holding, if the house counts those
}
  // Today counts, so nobody who can be handed a chore has a rate with zero below the line.
  where is_away or days_at_home > 0

pub fn Standing.new(id: Str, name: Str, earned: Int, stay: Span, away: [Span]) -> Standing {
  claim result.is_away == any span in away { span.first <= stay.last and stay.last <= span.last }
  claim result.days_at_home == days.at_home(stay, away)
  claim result.id == id and result.earned == earned and result.handed == 0

  is_away = away.any(span => span.has(stay.last))
  Standing { id, name, stay, days_at_home: days.count_at_home(stay, away), is_away, earned }
}

pub fn Standing.points(self) -> Int { @earned + @handed }
pub fn Standing.days_away(self) -> Int { @stay.length() - @days_at_home }

// This is only for showing. Choices are made in whole numbers, which nothing rounds.
pub fn Standing.per_day(self) -> F64? {
  if @days_at_home > 0 { F64(@points()) / F64(@days_at_home) } else { none }
}

pub fn Standing.is_level_with(self, other: Standing) -> Bool {
  @points() * other.days_at_home == other.points() * @days_at_home
}

fn Standing.goes_before(self, other: Standing) -> Bool {
  (mine, theirs) = (@points() * other.days_at_home, other.points() * @days_at_home)
  mine < theirs or (mine == theirs and @days_at_home > other.days_at_home)
}

// Returns the position of whoever should take the next chore, or none if nobody is home.
pub fn next_up(everyone: [Standing]) -> Int? {
  claim is_fair_choice(everyone, result)

  var best: Int? = none
  for at, person in everyone {
    invariant is_fair_choice(everyone[..at], best)

    if person.is_away { continue }
    if best is some(leader) and not person.goes_before(everyone[leader]) { continue }
    best = at
  }

  best
}

// The brief's rule. With d for days at home, a/d <= b/e is written as a * e <= b * d.
pub spec fn is_fair_choice(everyone: [Standing], choice: Int?) -> Bool {
  at = choice else return every person in everyone { person.is_away }
  0 <= at < everyone.size
    and not everyone[at].is_away
    and every other in everyone { other.is_away or has_done_no_more(everyone[at], other) }
}

spec fn has_done_no_more(a: Standing, b: Standing) -> Bool {
  (a.earned + a.handed) * b.days_at_home <= (b.earned + b.handed) * a.days_at_home
}

// Those at home in the order that they'd be chosen, and then those who are away.
pub fn in_line(everyone: [Standing]) -> List<Standing> {
  var at_home = everyone.filter(person => not person.is_away)
  at_home.sort_with((a, b) => a.goes_before(b))
  at_home + everyone.filter(person => person.is_away)
}
