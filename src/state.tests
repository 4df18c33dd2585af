// These tests break each rule on purpose. The mutations never do, so nothing else would notice if a
// rule were weakened or removed.
import ../share/set_days { SetDays, Weeks }
import ./helpers { elm_street, in_march, march }

fn bins() -> Chore {
  Chore { title: "Bins", points: 2, every_days: 7, due: march(20) }
}

// Ann, the organizer, lives with Bo and Cy, and Ed and Gus have left. Flo has an organizer's role
// too, but hasn't moved in. It's March 20, and the bins are due.
fn sample_state() -> State {
  var db = State { house: House { settings: elm_street } }
  for id in ["ann", "bo", "cy"] { db.housemates.put(id, Housemate { moved_in: march(1) }) }
  db.housemates.put("ed", Housemate { ..with_gaps([(3, 4)]), moved_out: march(9) })
  db.housemates.put("gus", Housemate { moved_in: march(1), moved_out: march(19) })
  db.chores.put("bins", SavedChore { chore: bins() })
  put_trip(edit db, "bo", 3, 8)
  put_mark(edit db, ("mop", 0), mark_by("bo", day: 5))
  put_mark(edit db, ("mop", 1), mark_by("bo", day: 6))
  db
}

fn with_gaps(gaps: [(Int, Int)]) -> Housemate {
  Housemate { moved_in: march(1), gaps: gaps.map(((first, last)) => in_march(first, last).days) }
}

fn put_trip(edit db: State, user_id: Str, first: Int, last: Int) {
  put_dated_trip(edit db, user_id, first, last, if first < 20 { some(20) } else { none })
}

fn put_dated_trip(edit db: State, user_id: Str, first: Int, last: Int, late_on: Int?) {
  saved = SavedTrip { trip: in_march(first, last), backdated_on: late_on.map(march) }
  db.trips.put((user_id, "trip"), Private(user_id, saved))
}

fn mark_by(person_id: Str, day: Int = 20, points: Points = 2) -> Mark {
  Mark {
    person_id,
    title: "Bins",
    points,
    day: march(day),
    time: Moment.epoch(),
    was_due: march(20),
  }
}

// Adds, replaces or removes a mark, with no checks, and keeps the totals right.
fn put_mark(edit db: State, key: (Text, Int), new_mark: Mark?) {
  if db.marks.get(key) is some(mark) {
    db.points.put(mark.person_id, db.points_of(mark.person_id) - mark.points)
    db.marks.remove(key)
  }

  if new_mark is some(mark) {
    db.points.put(mark.person_id, db.points_of(mark.person_id) + mark.points)
    db.marks.put(key, mark)
  }
}

fn do_bins(edit db: State, mark: Mark, round: Int = 0, next_due: Int = 27) {
  put_mark(edit db, ("bins", round), mark)
  set_bins(edit db, round + 1, next_due)
}

fn set_bins(edit db: State, round: Int, due: Int, points: Points = 2) {
  db.chores.put("bins", SavedChore { chore: Chore { ..bins(), due: march(due), points }, round })
}

fn is_allowed(user_id: Str, make_edit: fn(edit State)) -> Bool {
  is_allowed_in(sample_state(), user_id, make_edit)
}

fn is_allowed_in(before: State, user_id: Str, make_edit: fn(edit State)) -> Bool {
  role = if user_id is "ann" | "flo" { Role.organizer } else { Role.housemate }
  var after = copy before, tx = saved_state.fake_tx(user_id, march(20).start_of_day(), role.rank())
  make_edit(edit after)
  saved_state.run_rules(before, after, edit tx)
  tx.broken_rule is none
}

test "only an organizer can change the house's settings" {
  renamed = House { settings: Settings { ..elm_street, name: "The Burrow" } }
  expect is_allowed("ann", db => { db.house = renamed })
  expect not is_allowed(each("bo", "flo"), db => { db.house = renamed })
}

test "no change sets the house's date back" {
  for (zone, is_march_20) in [("Asia/Tokyo", true), ("America/Lima", false)] {
    moved = House { settings: Settings { ..elm_street, zone } }
    expect is_allowed("ann", db => { db.house = moved }) == is_march_20
  }
}

test "only an organizer can set someone else's name" {
  expect is_allowed(each("ann", "bo"), db => db.names.put("bo", "Bo"))
  expect not is_allowed(each("cy", "flo"), db => db.names.put("bo", "Bo"))
}

test "you move yourself in, as of today, and that date never changes" {
  (today, yesterday) = (Housemate { moved_in: march(20) }, Housemate { moved_in: march(19) })
  expect is_allowed("di", db => db.housemates.put("di", today))
  expect not is_allowed("di", db => db.housemates.put("di", yesterday))
  expect not is_allowed("ann", db => db.housemates.put("di", today))
  expect not is_allowed(each("ann", "bo"), db => db.housemates.put("bo", today))
  expect not is_allowed(each("ann", "bo"), db => db.housemates.remove("bo"))
}

test "only an organizer can move you out, and only you can move back in" {
  (here, gone) =
    (Housemate { moved_in: march(1) }, Housemate { moved_in: march(1), moved_out: march(20) })
  expect is_allowed("ann", db => db.housemates.put("bo", gone))
  expect not is_allowed(each("bo", "cy", "flo"), db => db.housemates.put("bo", gone))
  expect is_allowed("gus", db => db.housemates.put("gus", here))
  expect not is_allowed("ann", db => db.housemates.put("gus", here))
  expect not is_allowed("ann", db => db.housemates.put("ann", gone))
}

test "an invitation is saved under the organizer who sent it, and ends when they're moved out" {
  expect is_allowed("ann", db => db.invited_by.put("di", "ann"))
  expect not is_allowed(each("ann", "bo"), db => db.invited_by.put("di", "bo"))
  expect not is_allowed("flo", db => db.invited_by.put("di", "flo"))

  var before = sample_state()
  before.invited_by.put("di", "bo")
  expect not is_allowed_in(before, "bo", db => db.invited_by.remove("di"))
  is_ended = each(true, false)
  expect is_ended == is_allowed_in(before, "ann", db => {
    db.housemates.put("bo", Housemate { moved_in: march(1), moved_out: march(20) })
    if is_ended { db.invited_by.remove("di") }
  })
}

test "a newcomer has no gaps, and hasn't moved out" {
  newcomer = each(
    Housemate { ..with_gaps([(20, 22)]), moved_in: march(20) },
    Housemate { moved_in: march(20), moved_out: march(1) },
  )
  expect not is_allowed("di", db => db.housemates.put("di", newcomer))
}

test "you're moved out as of today, with your gaps as they were" {
  misdated = Housemate { moved_in: march(1), moved_out: march(each(2, 21)) }
  expect not is_allowed("ann", db => db.housemates.put("bo", misdated))
  expect not is_allowed("gus", db => db.housemates.put("gus", misdated))

  with_a_gap = Housemate { ..with_gaps([(3, 4)]), moved_out: each(none, some(march(20))) }
  expect not is_allowed("ann", db => db.housemates.put("bo", with_a_gap))
}

test "moving back in adds just the days since you moved out to your gaps" {
  expect is_allowed("ed", db => db.housemates.put("ed", with_gaps([(3, 4), (10, 19)])))
  expect not is_allowed("gus", db => db.housemates.put("gus", with_gaps([(19, 19)])))

  wrong: List<List<(Int, Int)>> = [
    [],
    [(3, 4)],
    [(10, 19)],
    [(2, 4), (10, 19)],
    [(3, 4), (9, 19)],
    [(3, 4), (11, 19)],
    [(3, 4), (10, 18)],
    [(3, 4), (10, 20)],
    [(3, 4), (6, 6), (10, 19)],
  ]
  for gaps in wrong {
    expect not is_allowed("ed", db => db.housemates.put("ed", with_gaps(gaps)))
  }

  still_out = Housemate { ..with_gaps([(3, 4), (10, 19)]), moved_out: march(9) }
  expect not is_allowed("ed", db => db.housemates.put("ed", still_out))
}

// The bins, as edited on that day.
fn repriced(points: Points, was_worth: Points, day: Int = 20) -> SavedChore {
  old_points = OldPoints { points: was_worth, edited_on: march(day) }
  SavedChore { chore: Chore { ..bins(), points }, old_points }
}

test "nothing changes what a chore was worth yesterday, unless it was added today" {
  var before = sample_state()
  if each(true, false) { before.chores.put("bins", repriced(5, 2)) }
  expect is_allowed_in(before, "ann", db => db.chores.put("bins", repriced(9, 2)))
  for forged in [
    repriced(9, 5),
    repriced(9, 2, day: 19),
    repriced(2, 9, day: 21),
    SavedChore { ..repriced(9, 2), old_points: none },
    SavedChore { ..repriced(9, 2), added_on: march(20) },
  ] {
    expect not is_allowed_in(before, "ann", db => db.chores.put("bins", forged))
  }

  expect not is_allowed("ann", db => db.chores.put("new", SavedChore { chore: bins() }))
}

test "a mark for yesterday earns yesterday's points, and one for today doesn't" {
  (done_on, points) = (each(DoneOn.all), each(2, 9))
  var before = sample_state()
  before.chores.put("bins", repriced(9, 2))
  (day, timing) = if done_on is :today { (20, Timing.same_day) } else { (19, Timing.day_late) }
  expect (points == if done_on is :today { 9 } else { 2 }) == is_allowed_in(before, "bo", db => {
    put_mark(edit db, ("bins", 0), Mark { ..mark_by("bo", day: day, points: points), timing })
    _ = db.chores.update("bins", row => {
      row.round = 1
      row.chore.due = march(day + 7)
    })
  })
}

test "only an organizer can change the chores" {
  id = each("bins", "new")
  dearer = if id == "new" {
    SavedChore { chore: bins(), added_on: march(20) }
  } else {
    repriced(9, 2)
  }

  expect is_allowed("ann", db => db.chores.put(id, dearer))
  expect not is_allowed(each("bo", "flo"), db => db.chores.put(id, dearer))
  expect not is_allowed("bo", db => db.chores.remove("bins"))

  put_off = SavedChore { chore: Chore { ..bins(), due: march(27) }, round: each(-1, 0, 1) }
  expect not is_allowed("bo", db => db.chores.put("bins", put_off))
}

test "a chore earns its points once each time that it comes around" {
  expect is_allowed("ann", db => do_bins(edit db, mark_by("ann")))
  expect not is_allowed("ann", db => put_mark(edit db, ("bins", 0), mark_by("ann")))
  expect not is_allowed("ann", db => do_bins(edit db, mark_by("ann"), round: 1))
  expect not is_allowed("ann", db => do_bins(edit db, mark_by("ann"), next_due: 20))
}

test "a mark is never replaced, and a chore can't be marked too soon" {
  var marked = sample_state(), not_due = sample_state()
  put_mark(edit marked, ("bins", 0), mark_by("bo"))
  expect not is_allowed_in(marked, "ann", db => do_bins(edit db, mark_by("ann")))

  for (due, is_in_time) in [(23, true), (24, false)] {
    set_bins(edit not_due, 0, due)
    mark = Mark { ..mark_by("ann"), was_due: march(due) }
    expect is_allowed_in(not_due, "ann", db => do_bins(edit db, mark)) == is_in_time
  }
}

// On the 20th, Bo marks the bins as done on `day`.
fn may_mark_as_done_on(last_done: Int?, due: Int, day: Int, timing: Timing, next_due: Int) -> Bool {
  var before = sample_state()
  put_mark(edit before, ("bins", 0), last_done.map(it => mark_by("cy", day: it)))
  set_bins(edit before, 1, due)
  mark = Mark { ..mark_by("bo", day: day), was_due: march(due), timing }
  is_allowed_in(before, "bo", db => do_bins(edit db, mark, round: 1, next_due: next_due))
}

test may_mark_as_done_on {
  18, 20, 19, :day_late, 26   => true
  19, 20, 19, :day_late, 26   => false
  none, 21, 19, :day_late, 26 => false
  none, 20, 19, :day_late, 27 => false
  none, 20, 19, :same_day, 26 => false
  none, 20, 20, :day_late, 27 => false
  none, 20, 18, :day_late, 25 => false
}

test "a mark on a late chore covers yesterday's turn" {
  was_due = each(19, 20)
  var before = sample_state()
  do_bins(edit before, Mark { ..mark_by("cy"), was_due: march(was_due) }, next_due: 20)
  mark = Mark { ..mark_by("bo", day: 19), timing: :day_late }
  expect (was_due == 20)
    == is_allowed_in(before, "bo", db => do_bins(edit db, mark, round: 1, next_due: 26))
}

const every_other_monday = SetDays { weekdays: [:monday], every_weeks: 2 }

fn set_bin_days(edit db: State, round: Int, due: Int, chosen: SetDays = every_other_monday) {
  chore = Chore { ..bins(), due: march(due), set_days: chosen }
  db.chores.put("bins", SavedChore { chore, round })
}

// Bo marks the bins on Saturday the 20th.
fn may_mark_on_set_days(last_done: Int?, due: Int, next_due: Int) -> Bool {
  var before = sample_state()
  put_mark(edit before, ("bins", 0), last_done.map(day => mark_by("cy", day: day)))
  set_bin_days(edit before, 2, due)
  is_allowed_in(before, "bo", db => {
    put_mark(edit db, ("bins", 2), Mark { ..mark_by("bo"), was_due: march(due) })
    set_bin_days(edit db, 3, next_due)
  })
}

test may_mark_on_set_days {
  none, 1, 29  => true
  none, 1, 15  => false
  none, 1, 22  => false
  none, 1, 43  => false
  none, 22, 36 => true
  none, 22, 22 => false
  none, 29, 43 => false
  18, 22, 36   => true
  19, 22, 36   => false
}

// The bins are skipped if they're missed on a Friday, such as the 19th.
fn friday_bins(round: Int, due: Int, skipped_on: Int?) -> SavedChore {
  fridays = SetDays { weekdays: [:friday], if_missed: :skipped }
  chore = Chore { ..bins(), due: march(due), set_days: fridays }
  SavedChore { chore, round, skipped_on: skipped_on.map(march) }
}

fn may_mark_friday(saved_due: Int, timing: Timing, next_due: Int, skipped_on: Int?) -> Bool {
  var before = sample_state()
  before.chores.put("bins", friday_bins(0, saved_due, none))
  is_allowed_in(before, "bo", db => {
    put_mark(edit db, ("bins", 0), Mark { ..mark_by("bo", day: 19), was_due: march(26), timing })
    db.chores.put("bins", friday_bins(1, next_due, skipped_on))
  })
}

test may_mark_friday {
  19, :skipped_turn, 26, 19   => true
  19, :skipped_turn, 33, 19   => false
  19, :day_late, 33, 19       => false
  19, :skipped_turn, 26, none => false
  26, :skipped_turn, 26, none => false
}

test "marking a skipped turn can move the old dates of today's marks to today, and no others" {
  (day, due) = (each(18, 20), each(20, 21))
  var before = sample_state()
  before.chores.put("bins", friday_bins(1, 26, 19))
  put_mark(edit before, ("bins", 0), mark_by("cy", day: day))
  skipped = Mark { ..mark_by("bo", day: 19), was_due: march(26), timing: :skipped_turn }
  expect (day == 20 and due == 20) == is_allowed_in(before, "bo", db => {
    _ = db.marks.update(("bins", 0), mark => { mark.inherited = old_dates(due, due) })
    put_mark(edit db, ("bins", 1), skipped)
    db.chores.put("bins", friday_bins(2, 26, 19))
  })
}

test "not even an organizer can make up a skipped turn" {
  id = each("bins", "new")
  honest = SavedChore {
    ..friday_bins(0, 26, none),
    added_on: if id == "new" { some(march(20)) } else { none },
  }

  expect is_allowed("ann", db => db.chores.put(id, honest))
  expect not is_allowed("ann", db => db.chores.put(id, SavedChore {
    ..honest,
    skipped_on: march(19),
  }))
}

test "not even an organizer can change a chore's round without its mark" {
  expect is_allowed("ann", db => set_bins(edit db, 0, 27))
  begun = SavedChore { chore: bins(), round: 1, added_on: march(20) }
  expect not is_allowed("ann", db => db.chores.put("new", begun))
  for round in [-1, 1] {
    expect not is_allowed("ann", db => set_bins(edit db, round, 27))
  }

  expect not is_allowed("ann", db => {
    do_bins(edit db, mark_by("ann"))
    set_bins(edit db, 2, 27)
  })

  var marked = sample_state()
  put_mark(edit marked, ("bins", 0), mark_by("bo"))
  expect not is_allowed_in(marked, each("ann", "bo"), db => set_bins(edit db, 1, 99))
}

test "a mark keeps its chore's title and due date" {
  forged = each(
    Mark { ..mark_by("bo"), was_due: march(99) },
    Mark { ..mark_by("bo"), inherited: old_dates(99, 99) },
    Mark { ..mark_by("bo"), title: "Roof" },
  )
  expect not is_allowed("bo", db => do_bins(edit db, forged))
}

// Bo has done the bins twice. They were due on the 20th and the 21st, and are now due on the 27th.
fn done_twice() -> State {
  var db = sample_state()
  do_bins(edit db, mark_by("bo"))
  do_bins(edit db, Mark { ..mark_by("bo"), was_due: march(21) }, round: 1)
  db
}

fn old_dates(due: Int, due_that_day: Int) -> OldDates {
  OldDates { due: march(due), due_that_day: march(due_that_day) }
}

// The second of those marks, once the first has been taken back.
fn heir() -> Mark {
  Mark { ..mark_by("bo"), was_due: march(21), inherited: old_dates(20, 20) }
}

// Takes back one of those marks, and leaves the bins with this round, due date and points.
fn may_take_back(user_id: Str, marked: Int, round: Int, due: Int, points: Points) -> Bool {
  is_allowed_in(done_twice(), user_id, db => {
    put_mark(edit db, ("bins", marked), none)
    if marked == 0 { put_mark(edit db, ("bins", 1), heir()) }
    set_bins(edit db, round, due, points: points)
  })
}

test may_take_back {
  "bo", 1, 1, 21, 2  => true
  "bo", 1, 1, 99, 2  => false
  "ann", 1, 1, 99, 2 => false
  "bo", 1, 1, 21, 9  => false
  "bo", 1, 2, 27, 2  => false
  "bo", 0, 2, 27, 2  => true
  "bo", 0, 2, 20, 2  => false
  "bo", 0, 0, 20, 2  => false
}

test "a chore on set days is due on one of them" {
  expect is_allowed("ann", db => set_bin_days(edit db, 0, 22))
  expect not is_allowed("ann", db => set_bin_days(edit db, 0, 23))
}

// The mark's old date was Sunday the 21st, and the set days are now the 15th, the 29th and
// April 12.
fn may_take_back_on_set_days(due: Int, every_weeks: Weeks) -> Bool {
  var before = done_twice()
  set_bin_days(edit before, 2, 43)
  is_allowed_in(before, "ann", db => {
    put_mark(edit db, ("bins", 1), none)
    set_bin_days(edit db, 1, due, chosen: SetDays { ..every_other_monday, every_weeks })
  })
}

test may_take_back_on_set_days {
  29, 2 => true
  29, 1 => false
  15, 2 => false
  21, 2 => false
  22, 2 => false
  43, 2 => false
}

test "a mark that's taken back passes its due date on to the chore's next mark, and nothing else" {
  for next in [
    heir(),
    Mark { ..heir(), inherited: none },
    Mark { ..heir(), inherited: old_dates(99, 20) },
    Mark { ..heir(), inherited: old_dates(20, 21) },
    Mark { ..heir(), was_due: march(20) },
    Mark { ..heir(), person_id: "ann" },
    Mark { ..heir(), day: march(19) },
    Mark { ..heir(), points: 9 },
  ] {
    is_kept = is_allowed_in(done_twice(), "ann", db => {
      put_mark(edit db, ("bins", 0), none)
      put_mark(edit db, ("bins", 1), next)
    })

    expect is_kept == (next == heir())
  }
}

test "a mark's due date can't change while the mark before it stays" {
  expect not is_allowed_in(done_twice(), each("ann", "bo"), db => {
    if each(true, false) { put_mark(edit db, ("mop", 1), none) }
    put_mark(edit db, ("bins", 1), heir())
  })
}

// Bo takes back his mark of the 20th, after which one for the 19th was entered. `due` is the date
// that then goes to the chore, or to a third mark.
fn may_pass_date_on(timing: Timing, has_third: Bool, due: Int) -> Bool {
  var before = done_twice()
  second = Mark { ..mark_by("bo", day: 19), was_due: march(27), timing }
  third = Mark { ..mark_by("bo"), was_due: march(27) }
  put_mark(edit before, ("bins", 1), second)
  if has_third { do_bins(edit before, third, round: 2) }

  is_allowed_in(before, "bo", db => {
    put_mark(edit db, ("bins", 0), none)
    put_mark(edit db, ("bins", 1), Mark { ..second, inherited: old_dates(20, 20) })
    if has_third {
      if due != 27 {
        put_mark(edit db, ("bins", 2), Mark { ..third, inherited: old_dates(due, 20) })
      }
    } else {
      set_bins(edit db, 2, due)
    }
  })
}

test "a due date is passed on beyond the next mark just if that's for an earlier, skipped turn" {
  (has_third, due) = (each(true, false), each(20, 27, 99))
  expect may_pass_date_on(:skipped_turn, has_third, due) == (due == 20)
  expect may_pass_date_on(:day_late, has_third, due) == (due == 27)
}

// Bo's mark of the 20th has inherited the 6th, and one for a skipped turn was entered after it.
fn out_of_order(due_that_day: Int) -> State {
  var db = done_twice()
  put_mark(edit db, ("bins", 0), Mark { ..mark_by("bo"), inherited: old_dates(6, due_that_day) })
  put_mark(edit db, ("bins", 1), Mark { ..mark_by("bo", day: 19), timing: :skipped_turn })
  db
}

test "taking back a skipped turn's mark leaves the due date, while today's stays" {
  due = each(6, 20, 27)
  expect (due == 27) == is_allowed_in(out_of_order(20), "bo", db => {
    put_mark(edit db, ("bins", 1), none)
    set_bins(edit db, 1, due)
  })
}

test "no date from before a skipped turn gets past its mark" {
  (due_that_day, due) = (each(19, 20, 21), each(6, 19, 20, 21))
  before = out_of_order(due_that_day)
  expect (due == max(due_that_day, 20)) == is_allowed_in(before, "bo", db => {
    put_mark(edit db, ("bins", 0), none)
    _ = db.marks.update(("bins", 1), mark => { mark.inherited = old_dates(6, due_that_day) })
    set_bins(edit db, 2, due)
  })
}

test "a skipped turn's mark doesn't let a due date change while the mark before it stays" {
  var before = done_twice()
  put_mark(edit before, ("bins", 1), Mark { ..mark_by("bo", day: 19), timing: :skipped_turn })
  expect not is_allowed_in(before, "bo", db => set_bins(edit db, 2, 20))
}

test "a mark is the latest once those after it have been taken back" {
  var before = done_twice()
  put_mark(edit before, ("bins", 1), none)
  expect not is_allowed_in(before, "bo", db => put_mark(edit db, ("bins", 0), none))
  expect is_allowed_in(before, "bo", db => {
    put_mark(edit db, ("bins", 0), none)
    set_bins(edit db, 0, 20)
  })
}

test "a round that still has its mark can't be opened again" {
  expect not is_allowed_in(done_twice(), each("ann", "bo"), db => set_bins(edit db, 1, 21))
}

test "you only earn points for yourself, and just what the chore was worth when you did it" {
  expect is_allowed("bo", db => do_bins(edit db, mark_by("bo")))
  expect not is_allowed(each("ann", "cy"), db => do_bins(edit db, mark_by("bo")))
  expect not is_allowed("ed", db => do_bins(edit db, mark_by("ed")))
  expect not is_allowed("stranger", db => do_bins(edit db, mark_by("stranger")))
  expect not is_allowed("bo", db => do_bins(edit db, mark_by("bo", points: 3)))
  expect not is_allowed("bo", db => do_bins(edit db, mark_by("bo", day: 1)))
}

test "only you or an organizer can take back your mark, and only until it's settled" {
  user_id = each("ann", "bo")
  expect is_allowed(user_id, db => put_mark(edit db, ("mop", 1), none))
  expect not is_allowed(user_id, db => put_mark(edit db, ("mop", 0), none))
  expect not is_allowed(each("cy", "flo"), db => put_mark(edit db, ("mop", 1), none))
}

test "your points are the sum of your marks" {
  expect not is_allowed("ann", db => db.points.put("ann", 50))
  expect not is_allowed("bo", db => db.marks.remove(("mop", 1)))
}

test "nobody can change your days away but you" {
  expect is_allowed("bo", db => put_trip(edit db, "bo", 3, 9))
  expect not is_allowed(each("ann", "cy"), db => put_trip(edit db, "bo", 3, 9))
  expect not is_allowed(each("ann", "bo"), db => put_trip(edit db, "cy", 21, 22))
}

test "days away can't be changed once they're settled" {
  expect is_allowed("cy", db => put_trip(edit db, "cy", 6, 9))
  expect not is_allowed("cy", db => put_trip(edit db, "cy", 5, 9))
  expect not is_allowed("bo", db => put_trip(edit db, "bo", 3, 4))
  expect not is_allowed("bo", db => db.trips.remove(("bo", "trip")))
}

// Changes a trip of Cy's that's from the 10th to the 18th.
fn may_mark_late(was_late_on: Int?, first: Int, last: Int, late_on: Int?) -> Bool {
  var before = sample_state()
  put_dated_trip(edit before, "cy", 10, 18, was_late_on)
  is_allowed_in(before, "cy", db => put_dated_trip(edit db, "cy", first, last, late_on))
}

test may_mark_late {
  none, 9, 18, 20    => true
  none, 9, 18, none  => false
  none, 10, 19, none => false
  none, 11, 18, none => true
  none, 11, 18, 20   => false
  12, 9, 18, 12      => false
  12, 11, 18, 12     => true
  12, 11, 18, none   => false
  12, 12, 18, 12     => false
  12, 12, 18, none   => true
}

test "a trip belongs to the person that it's saved under" {
  misfiled = Private("bo", SavedTrip { trip: in_march(21, 22) })
  expect not is_allowed("cy", db => db.trips.put(("cy", "trip"), misfiled))
}

test "someone who doesn't live here can't change even their own trips or marks" {
  user_id = each("ed", "flo")
  expect not is_allowed(user_id, db => put_trip(edit db, user_id, 21, 22))

  var marked = sample_state()
  put_mark(edit marked, ("mop", 2), mark_by(user_id, day: 8))
  expect not is_allowed_in(marked, user_id, db => put_mark(edit db, ("mop", 2), none))
}
