// Draws the history of one chore, and looks for the harms that marks and take-backs must never do.
// These call the exports on a State, with no server, so that one history can go on in many ways.
import calls { Seen }
import sim
import time { Date }
import server/backend
import ../share/chore { Chore, DoneOn }
import ../share/days
import ../share/set_days { SetDays, Weekday }
import ./chores
import ./helpers { march, take_back }
import ./housemate { Housemate }
import ./mark_order
import ./marks { Receipt }
import ./state { SavedChore, State }
import ./yesterday

data History {
  db: State,
  day: Int = 1,
  receipts: List<Receipt> = [],  // of the marks that stand
}

type Step = next_day | mark(DoneOn) | take_back(newer_marks: Int) | reschedule(Chore)

fn History.new() -> History {
  var db = State {}
  db.housemates.put("ann", Housemate { moved_in: march(1) })
  db.chores.put("cat", SavedChore { chore: draw_chore(1) })
  History { db }
}

// Most are skipped on most days, so that there's often a turn to catch up on.
fn draw_chore(day: Int) -> Chore {
  due = march(day + sim.one_of([-2, -1, -1, 0, 0, 1, 3]))
  chosen = SetDays {
    weekdays: Weekday.all.filter(it => it == set_days.weekday_of(due) or Sim.below(4) > 0),
    if_missed: if Sim.below(3) > 0 { :skipped } else { :stays_due },
  }

  kept = if Sim.below(6) > 0 { some(chosen) } else { none }
  Chore { title: "Cat", points: 2, every_days: 1 + Sim.below(3), due, set_days: kept }
}

fn draw_step(day: Int) -> Step {
  match Sim.below(12) {
    0..=2 => :next_day
    3..=5 => :mark(:today)
    6 | 7 => :mark(:yesterday)
    8 | 9 => :take_back(Sim.below(3))
    else => :reschedule(draw_chore(day))
  }
}

fn History.saved(self) -> SavedChore { chores.find(@db, "cat").as_of(march(@day)) }
fn History.due(self) -> Date { @saved().chore.due }

// Returns whether the step was accepted.
fn History.run(edit self, step: Step) -> Bool {
  (user, today) = (backend.fake_user("ann"), march(@day))
  match step {
    :next_day => @day += 1
    :mark(done_on) => {
      seen = Seen.of(chores.open_turn(@db, "cat", @saved(), today))
      receipt = marks.add(user, today.start_of_day(), edit @db, seen, done_on: done_on) catch _ {
        return false
      }

      @receipts.push(receipt)
    }
    :take_back(newer_marks) => {
      if newer_marks >= @receipts.size { return false }
      receipt = @receipts.remove(@receipts.size - 1 - newer_marks)
      marks.take_back(user, today.start_of_day(), edit @db, Seen.of(receipt))
    }
    :reschedule(chore) => @db.chores.put("cat", SavedChore { ..@saved(), chore })
  }

  true
}

// No history is long enough for a mark to be settled.
const most_steps = 14

// Takes back each set of the last four marks in each order. `dates` is by the rounds that are left.
fn expect_one_date(history: History, gone: Int, edit dates: Map<List<Int>, Date>) {
  left = history.receipts.map(it => it.round)
  expect dates.get_or_insert(left, history.due()) == history.due()
  for newer_marks in 0..4 - gone {
    var shorter = copy history
    if shorter.run(:take_back(newer_marks)) { expect_one_date(shorter, gone + 1, edit dates) }
  }
}

// Each generated `_run` gives the test another run, in which it draws other steps.
test "taking back several marks gives the same due date in any order" (_run: u64) {
  set_time_limit(2m)
  for _ in 0..20 {
    var history = History(), dates = Map<List<Int>, Date>()
    for _ in 0..most_steps { _ = history.run(draw_step(history.day)) }
    expect_one_date(history, 0, edit dates)
  }
}

// The days whose turns a mark has paid for, going by the due dates before and after it. One that
// doesn't move the chore is for a skipped turn, or else has done a daily chore a day early.
fn turns_taken(before: History, after: History, done_on: DoneOn) -> List<Date> {
  day = done_on.date(march(before.day))
  if after.due() == before.due() {
    return if before.saved().skipped_on == day { [day] } else { [] }
  }

  List.filled_by(
    1 + max(0, time.days_between(before.due(), day)),
    it => days.after(before.due(), it),
  )
}

test "no turn is paid twice, unless an organizer has made it due again in between" (_run: u64) {
  set_time_limit(2m)
  for _ in 0..20 {
    var history = History(), paid = List<(Date, Receipt)>()
    for _ in 0..most_steps {
      (before, step) = (copy history, draw_step(history.day))
      if not history.run(step) { continue }
      paid.retain(((_, receipt)) => history.receipts.has(receipt))
      if step is :reschedule(chore) { paid.retain(((turn, _)) => turn < chore.due) }
      if step is :mark(done_on) {
        for turn in turns_taken(before, history, done_on) {
          expect paid.all(it => it.0 != turn)
          paid.push((turn, history.receipts[history.receipts.size - 1]))
        }
      }
    }
  }
}

test "a chore was last done on the latest day that it has a mark for" (_run: u64) {
  set_time_limit(2m)
  for _ in 0..20 {
    var history = History()
    for _ in 0..most_steps {
      _ = history.run(draw_step(history.day))
      expect mark_order.last_done(history.db, "cat", history.saved().round)
        == history.db.marks.all().values().map(it => it.day).max()
    }
  }
}

test "it never matters whether a skipped turn was marked before today's or after it" (_run: u64) {
  set_time_limit(2m)
  for _ in 0..20 {
    var one = History(), other = copy one
    for _ in 0..most_steps {
      var today_first = copy one, yesterday_first = copy other
      if yesterday.was_skipped(one.saved(), march(one.day))
          and today_first.run(:mark(:today))
          and today_first.run(:mark(:yesterday))
          and yesterday_first.run(:mark(:yesterday))
          and yesterday_first.run(:mark(:today)) {
        (one, other) = (today_first, yesterday_first)
        one.receipts.swap(one.receipts.size - 2, one.receipts.size - 1)
      }

      step = draw_step(one.day)
      expect one.run(step) == other.run(step)
      expect one.due() == other.due()
    }
  }
}
