// Hands out the chores that are due. Nothing here is saved, so a choice is never out of date.
import time { Date }
import ./chore { Turn }
import ./standing { Standing }

// What to do when several chores are due. With `spread_out`, each one counts toward its taker's
// points while the rest are handed out.
pub type Sharing = earned_only | spread_out

// `figures` are what the choice was made from, and `taker` is a position in them.
pub data Handout { turn: Turn, figures: List<Standing>, taker: Int? }

pub fn Handout.person(self) -> Standing? { @figures[try @taker] }

pub fn hand_out(
  turns: [Turn],
  everyone: [Standing],
  today: Date,
  sharing: Sharing,
) -> List<Handout> {
  // Each chore that's due appears once, however late it is, and no other appears.
  claim is_permutation(result.map(it => it.turn), turns.filter(turn => turn.chore.due <= today))

  // It goes to whoever is home and has the fewest points per day, by the figures that come with it.
  claim every it in result { standing.is_fair_choice(it.figures, it.taker) }
  claim every it in result { are_same_but_handed(it.figures, everyone) }
  claim every it in result {
    if sharing is :earned_only { it.figures == everyone }
  }

  // Nobody is handed a chore while they're away.
  claim every it in result {
    if it.taker is some(at) { not everyone[at].is_away }
  }

  var due = turns.filter(turn => turn.chore.due <= today)
  due.sort_by(turn => (turn.chore.due, -turn.chore.points))

  var figures: List<Standing> = everyone, handouts = List<Handout>()
  for done, turn in due {
    invariant identical(handouts.map(it => it.turn)[..], due[..done])

    taker = standing.next_up(figures)
    handouts.push(Handout { turn, figures, taker })
    if sharing is :spread_out and taker is some(at) { figures[at].handed += turn.chore.points }
  }

  handouts
}

spec fn are_same_but_handed(figures: [Standing], everyone: [Standing]) -> Bool {
  figures.size == everyone.size and every at in 0..figures.size {
    figures[at] == Standing { ..everyone[at], handed: figures[at].handed }
  }
}
