// Hands out the chores that are due. Nothing here is saved, so a choice is never out of date.
import time { Date }
import ./chore { Chore, Turn }
import ./standing { Standing }

// What to do when several chores are due. With `spread_out`, each one counts toward its taker's
// points while the rest are handed out.
pub type Sharing = earned_only | spread_out

// `figures` are what the choice was made from, and `taker` is a position in them.
pub data Handout { turn: Turn, figures: List<Standing>, taker: Int? }

pub fn Handout.person(self) -> Standing? { @figures[try @taker] }

pub fn hand_out(
  turns: [Turn],
  everyone: [Standing],
  today: Date,
  sharing: Sharing,
) -> List<Handout> {
  // Each chore that's due appears once, however late it is, and no other appears.
  claim is_permutation(result.map(it => it.turn), turns.filter(turn => turn.chore.due <= today))

  // They're in order, and any that are as late and as big as each other stay as they were listed.
  claim are_in_order(result)
  claim keeps_ties(
    result.map(it => it.turn),
    turns.filter(turn => turn.chore.due <= today),
    (a, b) => not may_go_first(b.chore, a.chore),
  )

  // It goes to whoever is home and has the fewest points per day, by the figures that come with it.
  claim every it in result { standing.is_fair_choice(it.figures, it.taker) }
  claim have_true_figures(result, everyone, sharing)
  claim every it in result {
    if sharing is :earned_only { it.figures == everyone }
  }

  // Nobody is handed a chore while they're away.
  claim every it in result {
    if it.taker is some(at) { not everyone[at].is_away }
  }

  var due = turns.filter(turn => turn.chore.due <= today)
  due.sort_by(turn => (turn.chore.due, -turn.chore.points))

  var figures: List<Standing> = everyone, handouts = List<Handout>()
  for done, turn in due {
    invariant identical(handouts.map(it => it.turn)[..], due[..done])

    // The chores so far had the right figures, and `figures` is right for the next.
    invariant have_true_figures(handouts, everyone, sharing)
    invariant are_figures_after(handouts, figures, everyone, sharing)

    taker = standing.next_up(figures)
    handouts.push(Handout { turn, figures, taker })
    if sharing is :spread_out and taker is some(at) { figures[at].handed += turn.chore.points }
  }

  handouts
}

// The longest overdue comes first, and then the biggest.
pub spec fn are_in_order(handouts: [Handout]) -> Bool {
  every later in 0..handouts.size {
    every earlier in 0..later {
      may_go_first(handouts[earlier].turn.chore, handouts[later].turn.chore)
    }
  }
}

spec fn may_go_first(a: Chore, b: Chore) -> Bool {
  a.due < b.due or (a.due == b.due and a.points >= b.points)
}

// Each chore comes with everyone's own figures. In a house that spreads chores out, they also count
// just the earlier chores that each person took.
pub spec fn have_true_figures(handouts: [Handout], everyone: [Standing], sharing: Sharing) -> Bool {
  every done, it in handouts {
    are_figures_after(handouts[..done], it.figures, everyone, sharing)
  }
}

spec fn are_figures_after(
  earlier: [Handout],
  figures: [Standing],
  everyone: [Standing],
  sharing: Sharing,
) -> Bool {
  figures.size == everyone.size and every at, person in figures {
    person == Standing { ..everyone[at], handed: person.handed }
      and person.handed - everyone[at].handed
        == if sharing is :spread_out { points_taken(earlier, at) } else { 0 }
  }
}

spec fn points_taken(handouts: [Handout], at: Int) -> Int {
  handouts.sum(it => if it.taker == at { it.turn.chore.points } else { 0 })
}
