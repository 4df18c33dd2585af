// Compares the real server with a plain model of NOTES.md, which uses none of its code. In the
// model, a person or a chore is a position in a list, and a day is counted as `march` counts it.
import calls { Seen }
import sim
import server/scenarios { TestClient, move_clock }
import ../share/rota { Sharing }
import ../share/settings { Settings }
import ./account { signed_in }
import ./away { go_away, remove_first_trip }
import ./chores { add_chore }
import ./house { elm_street, march, moved_in, organizer }
import ./main { play }
import ./marks { Receipt, mark_done }
import ./people { id_of }
import ./board

with scenarios

const names: List<Text> = ["Ann", "Bo", "Cy"]

data Person { lives_here: Bool = true, trips: List<(Int, Int)> = [], days_lived: List<Int> = [1] }
data Job { title: Text, points: Int, every_days: Int, due: Int = 1, round: Int = 0 }
data Deed { who: Int, job: Int, round: Int, day: Int, receipt: Seen<Receipt> }

data Model {
  sharing: Sharing,
  today: Int = 1,
  people: List<Person> = [Person {}, Person {}, Person {}],
  jobs: List<Job> = [
    Job { title: "Dishes", points: 1, every_days: 1 },
    Job { title: "Mop", points: 2, every_days: 3 },
    Job { title: "Bins", points: 2, every_days: 7 },
  ],
  deeds: List<Deed> = [],
}

// Each generated `_run` gives the test another run, in which it draws other steps.
test "the server accepts, refuses and hands out just what a plain model does" (
  sharing: Sharing,
  _run: u64,
) {
  set_time_limit(5m)
  play(() => {
    var model = Model { sharing }
    var clients = [
      organizer(house: Settings { ..elm_street, sharing }),
      moved_in("Bo"),
      moved_in("Cy"),
    ]
    for job in model.jobs {
      add_chore(clients[0], job.title, job.points, every_days: job.every_days)
    }

    for _ in 0..50 {
      who = Sim.below(3)
      match Sim.below(10) {
        0 | 1 => model.pass_days(edit clients, [1, 1, 2, 4, 13][Sim.below(5)])
        2 | 3 => model.add_trip(clients[who], who)
        4 => model.remove_trip(clients[who], who)
        5 | 6 | 7 => model.mark(clients[who], who)
        8 => model.take_back(clients[who], who)
        else => model.move_out_or_in(edit clients, who)
      }

      expect shown_to(clients[if model.people[who].lives_here { who } else { 0 }]) == model.board()
    }
  })
}

// ## The steps, which are each taken on the server and in the model

fn Model.pass_days(edit self, edit clients: [TestClient], count: Int) {
  move_clock(24h * count)

  // A run lasts longer than a session does.
  for who, person in @people {
    if person.lives_here { clients[who] = signed_in(names[who]) }
  }

  for _ in 0..count {
    @today += 1
    for edit person in @people {
      if person.lives_here { person.days_lived.push(@today) }
    }
  }
}

fn Model.add_trip(edit self, client: TestClient, who: Int) {
  first = @today + [-15, -14, -2, 0, 1][Sim.below(5)]
  last = first + Sim.below(4)
  is_allowed = @people[who].lives_here
    and @today - first <= 14
    and @people[who].trips.all(other => other.1 < first or last < other.0)
  expect is_accepted(() => go_away(client, first, last)) == is_allowed
  if is_allowed { @people[who].trips.push((first, last)) }
}

fn Model.remove_trip(edit self, client: TestClient, who: Int) {
  (first, _) = @people[who].trips.first() else return
  is_allowed = @people[who].lives_here and @today - first <= 14
  expect is_accepted(() => remove_first_trip(client)) == is_allowed
  if is_allowed { _ = @people[who].trips.remove(0) }
}

fn Model.mark(edit self, client: TestClient, who: Int) {
  at = Sim.below(@jobs.size)
  job = copy @jobs[at]
  if not @people[who].lives_here or 2 * (job.due - @today) > job.every_days {
    expect not is_accepted(() => { _ = mark_done(client, job.title, round: job.round) })
    return
  }

  receipt = mark_done(client, job.title, round: job.round)
  @deeds.push(Deed { who, job: at, round: job.round, day: @today, receipt })
  @jobs[at] = Job { ..job, due: @today + job.every_days, round: job.round + 1 }
}

fn Model.take_back(edit self, client: TestClient, who: Int) {
  if @deeds.is_empty() { return }
  at = @deeds.size - 1 - Sim.below(min(@deeds.size, 4))
  deed = copy @deeds[at]
  is_allowed = @people[who].lives_here and (who == 0 or who == deed.who) and @today - deed.day <= 14
  expect is_accepted(() => client.send(Server.marks.take_back(deed.receipt))) == is_allowed
  if not is_allowed { return }

  _ = @deeds.remove(at)
  if @deeds[at..].all(later => later.job != deed.job) { @jobs[deed.job].round = deed.round }

  last_done = @deeds.last_where(it => it.job == deed.job)?.day
  @jobs[deed.job].due = if last_done is some(day) { day + @jobs[deed.job].every_days } else { 1 }
}

// Ann is the only organizer, so she stays.
fn Model.move_out_or_in(edit self, edit clients: [TestClient], who: Int) {
  if who == 0 { return }
  id = id_of(clients[0], names[who])
  if @people[who].lives_here {
    clients[0].send(Server.people.move_out(id))
  } else {
    clients[0].send(Server.people.let_back_in(id))
    clients[who] = signed_in(names[who])
    clients[who].send(Server.house.move_in(names[who]))
    if not @people[who].days_lived.has(@today) { @people[who].days_lived.push(@today) }
  }

  @people[who].lives_here = not @people[who].lives_here
}

fn is_accepted(call: fn() fails calls.CallError) -> Bool {
  call() catch refusal {
    expect refusal.kind is :invalid | :forbidden | :signed_out
    return false
  }

  true
}

// ## The board, as a line for each housemate and then one for each chore that's due

fn shown_to(client: TestClient) -> List<Text> {
  board = client.send(Server.board.today())
  board.everyone.map(it => "{it.name} {it.earned}/{it.days_at_home} away: {it.is_away}")
    + board.due.map(
      it => "{it.turn.chore.title} {it.turn.chore.due} {it.person()?.name else "waits"}"
    )
}

fn Model.board(self) -> List<Text> {
  residents = [0, 1, 2].filter(who => @people[who].lives_here)
  var points =
    [0, 1, 2].map(who => @deeds.filter(it => it.who == who).sum(it => @jobs[it.job].points))
  days = @people.map(person => person.days_lived.count(day => not person.is_away(day)))
  var lines = residents.map(
    who => "{names[who]} {points[who]}/{days[who]} away: {@people[who].is_away(@today)}"
  )

  at_home = residents.filter(who => not @people[who].is_away(@today))
  for job in @jobs.filter(it => it.due <= @today).sorted_by(it => (it.due, -it.points)) {
    taker = at_home.min_by(who => (F64(points[who]) / F64(days[who]), -days[who], who))
    lines.push("{job.title} {march(job.due)} {taker.map(who => copy names[who]) else "waits"}")
    if @sharing is :spread_out and taker is some(who) { points[who] += job.points }
  }

  lines
}

fn Person.is_away(self, day: Int) -> Bool { @trips.any(((first, last)) => first <= day <= last) }
