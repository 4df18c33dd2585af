// The helpers that several files of tests use. A scene starts on Monday, March 1, 2027, at 09:00
// UTC, and a day is given as a number, which `march` turns into a date.
import calls { Edit, Seen }
import test_tabs { BrowserTab, css }
import time { Date }
import server/scenarios { TestClient, anonymous, checkpoint, move_clock }
import ../share/chore { Chore, DoneOn, Turn }
import ../share/days { Span }
import ../share/set_days { SetDays }
import ../share/settings { Settings }
import ../share/trip { Trip }
import ./account { email_of, mailed_code, signed_in }
import ./away { ListedTrip }
import ./board
import ./chores { ListedChore }
import ./figures
import ./house
import ./marks { Receipt }
import ./people
import ./reset

// ## Days

// A day counted from the start of March 2027, so 0 is February 28, and 32 is April 1.
pub fn march(day: Int) -> Date {
  Date { year: 2027, month: 3, day: 1 }.plus_days(day - 1) else panic("no such date")
}

pub fn wait_until(member: TestClient, day: Int) {
  move_clock(24h * time.days_between(member.send(Server.house.me()).today, march(day)))
}

// ## People

pub const elm_street = Settings { name: "12 Elm Street", zone: "UTC" }

// Returns Ann, who has set up the house.
pub fn organizer(house: Settings = elm_street) -> TestClient {
  ann = signed_in("Ann")
  ann.send(Server.house.set_up("Ann", house))
  ann
}

// Returns the code in the link that they're mailed.
pub fn send_invitation(sender: TestClient, name: Str) -> Text {
  since = checkpoint()
  sender.send(Server.people.invite(name, email_of(name)))
  mailed_code(name, since)
}

pub fn accepts(code: Str) -> Bool {
  anonymous().post_call(Server.reset.set_password(code, "a-password")).status() < 300
}

// Returns someone who has accepted an invitation from Ann.
pub fn invited(name: Str) -> TestClient {
  code = send_invitation(signed_in("Ann"), name)
  anonymous().send(Server.reset.set_password(code, "a-password"))
  signed_in(name)
}

pub fn moved_in(name: Str) -> TestClient {
  newcomer = invited(name)
  newcomer.send(Server.house.move_in(name))
  newcomer
}

// Returns someone whom Ann has made an organizer, and who has yet to move in.
pub fn promoted_early(name: Str) -> TestClient {
  (ann, newcomer) = (signed_in("Ann"), invited(name))
  ann.send(Server.people.set_role(id_of(ann, name), :organizer))
  newcomer
}

// Returns a housemate whom Ann has made an organizer.
pub fn promoted(name: Str) -> TestClient {
  newcomer = promoted_early(name)
  newcomer.send(Server.house.move_in(name))
  newcomer
}

pub fn id_of(asker: TestClient, name: Str) -> Text {
  everyone = asker.send(Server.people.list())
  copy (everyone.first_where(it => it.email == email_of(name)) else panic("not listed")).id
}

// ## Chores

pub const tuesdays = SetDays { weekdays: [:tuesday] }
pub const skipped_tuesdays = SetDays { ..tuesdays, if_missed: :skipped }

pub fn add_chore(
  ann: TestClient,
  title: Str,
  points: Int,
  every_days: Int = 7,
  due: Int = 1,
  days: SetDays? = none,
) {
  _ = ann.send(Server.chores.add(Chore {
    title,
    points,
    every_days,
    due: march(due),
    set_days: days,
  }))
}

pub fn listed(member: TestClient, title: Str) -> ListedChore {
  all = member.send(Server.chores.list())
  copy (all.first_where(item => item.chore.title == title) else panic("not listed"))
}

pub fn edit_chore(member: TestClient, title: Str, make_edit: fn(edit Chore)) {
  item = listed(member, title)
  var edited = copy item.chore
  make_edit(edit edited)
  _ = member.send(Server.chores.change(item.id, Edit.of(item.chore, edited)))
}

pub fn change_days(member: TestClient, title: Str, days: SetDays?, due: Int) {
  edit_chore(member, title, it => { it = Chore { ..it, set_days: days, due: march(due) } })
}

// The chore list and the board have to agree on it.
pub fn due_date(member: TestClient, title: Str) -> Date {
  due = listed(member, title).chore.due
  expect on_board(member, title).chore.due == due
  due
}

// ## Marks

pub fn on_board(member: TestClient, title: Str) -> Turn {
  shown = member.send(Server.board.today())
  [turn] = (shown.due.map(it => it.turn) + shown.coming).filter(it => it.chore.title == title)
    else panic("a chore is on the board once")
  turn
}

// What a press on that chore sends. Give a `round` to have it refused if the chore is on another.
pub fn turn_of(member: TestClient, title: Str, round: Int? = none) -> Seen<Turn> {
  turn = on_board(member, title)
  Seen.of(Turn { ..turn, round: round else turn.round })
}

pub fn mark_done(
  member: TestClient,
  title: Str,
  done_on: DoneOn = :today,
  round: Int? = none,
) -> Seen<Receipt> {
  Seen.of(member.send(Server.marks.add(turn_of(member, title, round: round), done_on: done_on)))
}

pub fn take_back(member: TestClient, receipt: Seen<Receipt>) {
  member.send(Server.marks.take_back(receipt))
}

pub fn this_month(member: TestClient) -> List<Text> {
  member.send(Server.marks.history(none)).entries
    .map(it => "{it.name}: {it.title} {it.receipt.points}")
}

pub fn earned(member: TestClient) -> List<Int> {
  member.send(Server.figures.everyone()).map(it => it.earned)
}

// ## Trips

pub fn in_march(first: Int, last: Int) -> Trip {
  Trip { days: Span { first: march(first), last: march(last) } }
}

pub fn go_away(member: TestClient, first: Int, last: Int) {
  member.send(Server.away.add(in_march(first, last)))
}

pub fn own_trips(member: TestClient) -> List<ListedTrip> {
  member.send(Server.away.everyone()).filter(it => it.is_me).flat_map(it => it.trips)
}

pub fn change_first_trip(member: TestClient, first: Int, last: Int) {
  saved = copy own_trips(member)[0]
  _ = member.send(Server.away.change(saved.id, Edit.of(saved.trip, in_march(first, last))))
}

pub fn remove_first_trip(member: TestClient) {
  member.send(Server.away.remove(Seen.of(own_trips(member)[0])))
}

// ## A house with a history

// Returns Ann, Bo and Cy on March 10. Ann has the most points, but the fewest per day at home. Bo
// would have the fewest if his trip were counted, and Cy would if her days began with the others'.
//
//     Ann  12 points in 10 days = 1.2
//     Bo    9 points in  6 days = 1.5
//     Cy    8 points in  4 days = 2
pub fn ten_days_in(chosen: Settings = elm_street) -> (TestClient, TestClient, TestClient) {
  (ann, bo) = (organizer(house: chosen), moved_in("Bo"))
  go_away(bo, 2, 5)
  go_away(bo, 20, 25)
  move_clock(24h * 6)
  cy = moved_in("Cy")
  move_clock(24h * 3)
  earn(ann, ann, "Gutters", 12)
  earn(ann, bo, "Windows", 9)
  earn(ann, cy, "Shed", 8)
  (ann, bo, cy)
}

fn earn(ann: TestClient, doer: TestClient, title: Str, points: Int) {
  add_chore(ann, title, points, every_days: 365, due: 10)
  _ = mark_done(doer, title)
  move_clock(1m)
}

// Each row of the table of figures, as one line.
pub fn figure_rows(tab: BrowserTab) -> List<Text> {
  names = tab.texts(css("[aria-label=Figures] .person strong"))
  numbers = tab.texts(css("[aria-label=Figures] tbody td:not(:first-child)"))
  width = numbers.size / names.size
  List.filled_by(names.size, at => "{names[at]} {numbers[at * width..(at + 1) * width].join(" ")}")
}
