// Compares the real server with a plain model of NOTES.md, which uses none of its code. In the
// model, a person or a chore is a position in a list, and a day is counted as `march` counts it.
import calls { Seen }
import sim
import server/scenarios { TestClient, move_clock }
import ../share/rota { Sharing }
import ../share/set_days { SetDays, Weekday }
import ../share/settings { Settings }
import ./account { signed_in }
import ./chores
import ./helpers {
  add_chore, edit_chore, elm_street, go_away, id_of, march, mark_done, moved_in, organizer,
  remove_first_trip,
}
import ./house
import ./main { play }
import ./marks { Receipt }
import ./people
import ./board

with scenarios

const names: List<Text> = ["Ann", "Bo", "Cy"]

data Person { lives_here: Bool = true, trips: List<(Int, Int)> = [], days_lived: List<Int> = [1] }

// Weekday 0 is Monday, and the weeks are counted from `monday` until the next edit.
data Calendar { weekdays: List<Int>, weeks: Int, monday: Int, is_skipped: Bool }

// When a chore was due before one of its marks, which may have been taken back since.
data OldDate { due: Int, entered: Int, standing_round: Int? }

data Job {
  title: Text,
  points: Int,
  past_points: Map<Int, Int> = Map(),  // at the end of each day since it was added
  every_days: Int,
  calendar: Calendar? = none,
  due: Int = 1,
  round: Int = 0,
  old_dates: List<OldDate> = [],  // in the order that the marks count
  skipped: List<Int> = [],        // the days whose turns were missed and skipped
  is_edited: Bool = false,
}

data Deed {
  who: Int,
  job: Int,
  round: Int,
  day: Int,
  points: Int,
  receipt: Seen<Receipt>,
  is_late: Bool = false,
  was_skipped: Bool = false,
  was_overdue: Bool = false,
}

data Model {
  sharing: Sharing = :earned_only,
  today: Int = 1,
  people: List<Person> = [Person {}, Person {}, Person {}],
  jobs: List<Job> = [
    Job { title: "Dishes", points: 1, every_days: 1 },
    Job { title: "Mop", points: 2, every_days: 3 },
    Job { title: "Bins", points: 2, every_days: 7 },
  ],
  deeds: List<Deed> = [],
}

// Each generated `_run` gives the test another run, in which it draws other steps.
test "the server accepts, refuses and hands out just what a plain model does" (
  sharing: Sharing,
  _run: u64,
) {
  set_time_limit(5m)
  play(() => {
    var model = Model { sharing }
    var clients = model.set_up_server()

    for _ in 0..50 {
      who = Sim.below(3)
      match Sim.below(14) {
        0 | 1 => model.pass_days(edit clients, [1, 1, 2, 4, 13][Sim.below(5)])
        2 | 3 => model.add_trip(clients[who], who)
        4 => model.remove_trip(clients[who], who)
        5 | 6 | 7 => model.mark(clients[who], who)
        8 => model.take_back(clients[who], who)
        9 | 10 => model.mark_yesterday(clients[who], who)
        11 | 12 => model.change_points(clients[0])
        else => model.move_out_or_in(edit clients, who)
      }

      expect shown_to(clients[if model.people[who].lives_here { who } else { 0 }]) == model.board()
    }
  })
}

// With just one chore, its marks, misses and edits meet far more often.
test "a chore on set days is due just when a plain model says" (may_edit: Bool, _run: u64) {
  set_time_limit(5m)
  play(() => {
    var model = Model { jobs: [Job { title: "Bins", points: 2, every_days: 3 }] }
    var clients = model.set_up_server()
    model.reschedule(clients[0])

    for _ in 0..50 {
      who = Sim.below(3)
      match Sim.below(if may_edit { 14 } else { 12 }) {
        0..=2 => model.pass_days(edit clients, [1, 1, 2, 4, 13][Sim.below(5)])
        3..=6 => model.mark(clients[who], who)
        7 | 8 => model.take_back(clients[who], who)
        9..=11 => model.mark_yesterday(clients[who], who)
        else => model.reschedule(clients[0])
      }

      expect shown_to(clients[who]) == model.board()
      expect may_edit or model.has_one_mark_a_day()
    }
  })
}

// A chore that's skipped every day has a turn to catch up on far more often.
test "marks for yesterday and today meet as a plain model says" (may_edit: Bool, _run: u64) {
  set_time_limit(5m)
  play(() => {
    all_week = Calendar { weekdays: [0, 1, 2, 3, 4, 5, 6], weeks: 1, monday: 1, is_skipped: true }
    var model = Model { jobs: [Job { title: "Cat", points: 2, every_days: 1 }] }
    var clients = model.set_up_server()
    model.set_calendar(clients[0], all_week, 1)

    for _ in 0..50 {
      who = Sim.below(3)
      match Sim.below(if may_edit { 11 } else { 7 }) {
        0 => model.pass_days(edit clients, 1 + Sim.below(2))
        1 | 2 => model.mark(clients[who], who)
        3 | 4 => model.mark_yesterday(clients[who], who)
        5 | 6 => model.take_back(clients[0], 0)
        7 | 8 => model.change_points(clients[0])
        else => model.set_calendar(
          clients[0],
          Calendar { ..all_week, is_skipped: Sim.below(2) == 0 },
          model.today - 1 + Sim.below(3),
        )
      }

      expect shown_to(clients[who]) == model.board()
      expect may_edit or model.has_one_mark_a_day()
    }
  })
}

// Gives the server this model's house and chores, and returns a client for each of `names`.
fn Model.set_up_server(self) -> List<TestClient> {
  ann = organizer(house: Settings { ..elm_street, sharing: @sharing })
  clients: List<TestClient> = [ann, moved_in("Bo"), moved_in("Cy")]
  for job in @jobs {
    add_chore(ann, job.title, job.points, every_days: job.every_days)
  }

  clients
}

fn Model.has_one_mark_a_day(self) -> Bool { Set.of(@deeds.map(it => it.day)).size == @deeds.size }

// ## The steps, which are each taken on the server and in the model

fn Model.pass_days(edit self, edit clients: [TestClient], count: Int) {
  move_clock(24h * count)

  // A run lasts longer than a session does.
  for who, person in @people {
    if person.lives_here { clients[who] = signed_in(names[who]) }
  }

  for _ in 0..count {
    for edit job in @jobs { job.past_points[@today] = job.points }
    @today += 1
    for edit person in @people {
      if person.lives_here { person.days_lived.push(@today) }
    }

    for edit job in @jobs { job.move_to(job.due, @today) }
  }
}

fn Model.change_points(edit self, ann: TestClient) {
  (at, points) = (Sim.below(@jobs.size), 1 + Sim.below(9))
  edit_chore(ann, @jobs[at].title, chore => { chore.points = points })
  @jobs[at].points = points
}

// Gives the first chore a new date, and usually new set days.
fn Model.reschedule(edit self, ann: TestClient) {
  due = @today - 14 + Sim.below(30)
  weekday = (due - 1).floor_mod(7)
  others = List.filled_by(Sim.below(4), _ => Sim.below(7))
  drawn = Calendar {
    weekdays: [0, 1, 2, 3, 4, 5, 6].filter(it => it == weekday or others.has(it)),
    weeks: 1 + Sim.below(4),
    monday: due - weekday,
    is_skipped: Sim.below(2) == 0,
  }

  @set_calendar(ann, if Sim.below(5) < 4 { some(drawn) } else { none }, due)
}

fn Model.set_calendar(edit self, ann: TestClient, calendar: Calendar?, due: Int) {
  chosen = calendar.map(given => SetDays {
    weekdays: given.weekdays.map(it => Weekday.all[it]),
    every_weeks: given.weeks,
    if_missed: if given.is_skipped { :skipped } else { :stays_due },
  })

  edit_chore(ann, @jobs[0].title, chore => {
    chore.due = march(due)
    chore.set_days = chosen
  })

  @jobs[0].calendar = calendar
  @jobs[0].is_edited = true
  @jobs[0].move_to(due, @today)
}

fn Model.add_trip(edit self, client: TestClient, who: Int) {
  first = @today + [-15, -14, -2, 0, 1][Sim.below(5)]
  last = first + Sim.below(4)
  is_allowed = @people[who].lives_here
    and @today - first <= 14
    and @people[who].trips.all(other => other.1 < first or last < other.0)
  expect is_accepted(() => go_away(client, first, last)) == is_allowed
  if is_allowed { @people[who].trips.push((first, last)) }
}

fn Model.remove_trip(edit self, client: TestClient, who: Int) {
  (first, _) = @people[who].trips.first() else return
  is_allowed = @people[who].lives_here and @today - first <= 14
  expect is_accepted(() => remove_first_trip(client)) == is_allowed
  if is_allowed { _ = @people[who].trips.remove(0) }
}

fn Model.mark(edit self, client: TestClient, who: Int) {
  at = Sim.below(@jobs.size)
  job = copy @jobs[at]
  last_done = @deeds.filter(it => it.job == at).map(it => it.day).max()
  if not @people[who].lives_here or 2 * (job.due - @today) > job.days_in_turn(last_done) {
    expect not is_accepted(() => { _ = mark_done(client, job.title, round: job.round) })
    return
  }

  receipt = mark_done(client, job.title, round: job.round)
  @record(Deed {
    who,
    job: at,
    round: job.round,
    day: @today,
    points: job.points,
    receipt,
    was_overdue: job.due < @today,
  })
}

fn Model.mark_yesterday(edit self, client: TestClient, who: Int) {
  at = Sim.below(@jobs.size)
  (job, day) = (copy @jobs[at], @today - 1)
  if not @people[who].lives_here or not @offers_yesterday(at) {
    expect not is_accepted(() => {
      _ = mark_done(client, job.title, :yesterday, round: job.round)
    })

    return
  }

  receipt = mark_done(client, job.title, :yesterday, round: job.round)
  was_skipped = job.skipped.has(day) and job.due > day
  points = job.past_points.get(day) else job.points
  @record(Deed { who, job: at, round: job.round, day, points, receipt, is_late: true, was_skipped })
}

fn Model.offers_yesterday(self, at: Int) -> Bool {
  (@jobs[at].due <= @today or @jobs[at].skipped.has(@today - 1))
    and not @deeds.any(it => it.job == at and it.day == @today - 1)
    and not @deeds.any(it => it.job == at and it.day == @today and it.was_overdue)
}

fn Model.record(edit self, deed: Deed) {
  @deeds.push(deed)
  edit job = @jobs[deed.job]
  made = OldDate { due: job.due, entered: @today, standing_round: job.round }
  job.round += 1
  if deed.was_skipped { return job.put_first_today(made) }
  job.old_dates.push(made)
  earliest = if job.calendar is none {
    deed.day + job.every_days
  } else {
    max(deed.day, job.due) + 1
  }

  job.move_to(earliest, @today)
}

// A skipped turn's mark counts as earlier than today's, and leaves no earlier turn open.
fn Job.put_first_today(edit self, made: OldDate) {
  at = @old_dates.find_where(it => it.entered == made.entered) else return @old_dates.push(made)
  due = @old_dates[at].due
  for later in at..@old_dates.size {
    @old_dates[later].due = max(@old_dates[later].due, made.entered)
  }

  @old_dates.insert(at, OldDate { ..made, due })
}

fn Model.take_back(edit self, client: TestClient, who: Int) {
  if @deeds.is_empty() { return }
  at = @deeds.size - 1 - Sim.below(min(@deeds.size, 4))
  deed = copy @deeds[at]
  is_allowed = @people[who].lives_here and (who == 0 or who == deed.who) and @today - deed.day <= 14
  expect is_accepted(() => client.send(Server.marks.take_back(deed.receipt))) == is_allowed
  if not is_allowed { return }

  _ = @deeds.remove(at)
  last_left = @deeds.last_where(it => it.job == deed.job)
  edit job = @jobs[deed.job]
  if not @deeds[at..].any(it => it.job == deed.job) { job.round = deed.round }
  for edit date in job.old_dates {
    if date.standing_round == deed.round { date.standing_round = none }
  }

  kept = (job.old_dates.find_last_where(it => it.standing_round is not none) else -1) + 1
  if kept < job.old_dates.size { job.move_to(job.old_dates[kept].due, @today) }
  job.old_dates.truncate(kept)

  if not job.is_edited {
    expect job.due == if last_left is some(last) { last.day + job.every_days } else { 1 }
  }
}

// Ann is the only organizer, so she stays.
fn Model.move_out_or_in(edit self, edit clients: [TestClient], who: Int) {
  if who == 0 { return }
  id = id_of(clients[0], names[who])
  if @people[who].lives_here {
    clients[0].send(Server.people.move_out(id))
  } else {
    clients[0].send(Server.people.let_back_in(id))
    clients[who] = signed_in(names[who])
    clients[who].send(Server.house.move_in(names[who]))
    if not @people[who].days_lived.has(@today) { @people[who].days_lived.push(@today) }
  }

  @people[who].lives_here = not @people[who].lives_here
}

fn is_accepted(call: fn() fails calls.CallError) -> Bool {
  call() catch refusal {
    expect refusal.kind is :invalid | :forbidden | :signed_out
    return false
  }

  true
}

// ## Set days

fn Calendar.has(self, day: Int) -> Bool { @weekdays.has((day - @monday).floor_mod(7 * @weeks)) }

// Makes the chore due on that day, or as soon after it as it may be.
fn Job.move_to(edit self, day: Int, today: Int) {
  @due = day
  calendar = @calendar else return
  while not calendar.has(@due) or (calendar.is_skipped and @due < today) {
    if calendar.has(@due) { @skipped.push(@due) }
    @due += 1
  }
}

// It can be done early by half of these.
fn Job.days_in_turn(self, last_done: Int?) -> Int {
  calendar = @calendar else return @every_days
  var since = @due - 1
  while not calendar.has(since) and last_done != since { since -= 1 }
  @due - since
}

// ## The board, as a line for each housemate and then some for the chores and this month's marks

fn shown_to(client: TestClient) -> List<Text> {
  board = client.send(Server.board.today())
  board.everyone.map(it => "{it.name} {it.earned}/{it.days_at_home} away: {it.is_away}")
    + board.due.map(
      it => "{it.turn.chore.title} {it.turn.chore.due} {it.person()?.name else "waits"}"
    )
    + board.coming.map(it => "{it.chore.title} {it.chore.due}")
    + client.send(Server.chores.list())
      .map(it => "yesterday: {board.open_for_yesterday.has(it.id)}")
    + client.send(Server.marks.history(none)).entries
      .reversed()
      .map(it => "{it.title} {it.day} {it.receipt.points} late: {it.is_entered_late}")
}

fn Model.board(self) -> List<Text> {
  residents = [0, 1, 2].filter(who => @people[who].lives_here)
  var points = [0, 1, 2].map(who => @deeds.filter(it => it.who == who).sum(it => it.points))
  days = @people.map(person => person.days_lived.count(day => not person.is_away(day)))
  var lines = residents.map(
    who => "{names[who]} {points[who]}/{days[who]} away: {@people[who].is_away(@today)}"
  )

  at_home = residents.filter(who => not @people[who].is_away(@today))
  for job in @jobs.filter(it => it.due <= @today).sorted_by(it => (it.due, -it.points)) {
    taker = at_home.min_by(who => (F64(points[who]) / F64(days[who]), -days[who], who))
    lines.push("{job.title} {march(job.due)} {taker.map(who => copy names[who]) else "waits"}")
    if @sharing is :spread_out and taker is some(who) { points[who] += job.points }
  }

  coming = @jobs.filter(it => it.due > @today).sorted_by(it => it.due)
  for job in coming { lines.push("{job.title} {march(job.due)}") }
  for at in 0..@jobs.size { lines.push("yesterday: {@offers_yesterday(at)}") }
  this_month = @deeds.filter(it => march(it.day).year_month() == march(@today).year_month())
  lines + this_month
    .sorted_by(it => it.day)
    .map(it => "{@jobs[it.job].title} {march(it.day)} {it.points} late: {it.is_late}")
}

fn Person.is_away(self, day: Int) -> Bool { @trips.any(((first, last)) => first <= day <= last) }
