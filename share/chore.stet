// What a chore is. A form shows the message that follows each `where`.
import time { Date }

pub type Title = Text
  where not it.is_blank() and it.char_count() <= 60, "Name the chore, in up to 60 characters."

pub type Note = Text where it.char_count() <= 200, "Keep the note to 200 characters."
pub type Points = Int where 1 <= it <= 100, "Choose from 1 to 100 points."
pub type Interval = Int where 1 <= it <= 365, "Choose from 1 to 365 days."

// A chore has one due date, and not a row for each time that it came around, so it can't pile up.
pub data Chore { title: Title, note: Note = "", points: Points, every_days: Interval, due: Date }

// One time that a chore comes around, which is what a housemate marks done.
pub data Turn { chore_id: Text, round: Int, chore: Chore }

// It helps to do Sunday's chore on Saturday, but doing a monthly one every day would just be a way
// to collect points.
pub fn Chore.can_be_done(self, today: Date) -> Bool {
  claim result == (2 * time.days_between(today, @due) <= @every_days)

  // A chore that has just been done can't be done again that day.
  claim if time.days_between(today, @due) == @every_days { not result }

  time.days_between(today, @due) <= @every_days / 2
}
