// When someone has lived in the house.
import time { Date }
import ../share/days { Span }

// `gaps` are the days between moving out and moving back in, which count as days away.
pub data Housemate { moved_in: Date, moved_out: Date? = none, gaps: List<Span> = [] }

pub fn Housemate.move_back_in(edit self, today: Date) {
  left_on = @moved_out else return
  (first, last) = (days.after(left_on, 1), days.after(today, -1))
  if first <= last { @gaps.push(Span { first, last }) }
  @moved_out = none
}
