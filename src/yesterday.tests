// Scenes about marking a chore for yesterday. Each starts on Monday, March 1.
import calls { Seen }
import tasks
import test_tabs { css }
import server/scenarios { TestClient, kill, move_clock, start, wait }
import ../share/chore { Chore }
import ../share/set_days { SetDays }
import ../share/settings { Settings }
import ./account { signed_in }
import ./board
import ./figures
import ./helpers {
  accepts, add_chore, change_days, due_date, earned, edit_chore, elm_street, go_away, id_of, listed,
  march, mark_done, moved_in, on_board, organizer, promoted, send_invitation, skipped_tuesdays,
  take_back, this_month, tuesdays, turn_of, wait_until,
}
import ./main { play }
import ./marks { Receipt }
import ./people

with scenarios

fn is_offered(member: TestClient, title: Str) -> Bool {
  member.send(Server.board.today()).open_for_yesterday.has(listed(member, title).id)
}

const not_due = "isn't due, and wasn't skipped yesterday."
const marked_already = "is already marked as done yesterday."

fn expect_refused(member: TestClient, title: Str, reason: Str) {
  expect not is_offered(member, title)
  expect mark_done(member, title, :yesterday) fails e and e.message == "“{title}” {reason}"
}

// The history of the month that this day is in.
fn history(member: TestClient, day: Int = 1) -> List<Text> {
  entries = member.send(Server.marks.history(march(day).year_month())).entries
  entries.map(it => "{it.title} {it.day}{if it.is_entered_late { " late" } else { "" }}")
}

test "a late chore that's marked for yesterday counts from then, even after a restart" {
  play(() => {
    (ann, bo) = (organizer(), moved_in("Bo"))
    add_chore(ann, "Bathroom", 6, due: 2)
    add_chore(ann, "Mop", 1)
    wait_until(ann, 4)
    _ = mark_done(ann, "Mop")
    receipt = mark_done(bo, "Bathroom", :yesterday)
    kill()
    start([])
    expect earned(ann) == [1, 6] and due_date(ann, "Bathroom") == march(10)
    expect history(ann) == ["Mop 2027-03-04", "Bathroom 2027-03-03 late"]
    expect history(bo) == history(ann)
    expect ann.send(Server.board.today()).done.map(it => it.title) == ["Mop"]

    take_back(bo, receipt)
    expect earned(ann) == [1, 0] and due_date(ann, "Bathroom") == march(2)
  })
}

test "last night's dishes don't use up today's turn, and are paid once" {
  play(() => {
    ann = organizer()
    add_chore(ann, "Dishes", 2, every_days: 1)
    wait_until(ann, 2)
    _ = mark_done(ann, "Dishes", :yesterday)
    expect earned(ann) == [2] and due_date(ann, "Dishes") == march(2)
    expect ann.send(Server.board.today()).due[0].person()?.name == "Ann"
    expect_refused(ann, "Dishes", marked_already)

    _ = mark_done(ann, "Dishes")
    wait_until(ann, 3)
    expect_refused(ann, "Dishes", marked_already)
    wait_until(ann, 4)
    expect is_offered(ann, "Dishes") and earned(ann) == [4]
  })
}

test "a chore that isn't due can't be marked for yesterday, nor one that was skipped before then" {
  play(() => {
    ann = organizer()
    add_chore(ann, "Bins", 2, due: 2, days: skipped_tuesdays)
    add_chore(ann, "Glass", 2, due: 9, days: skipped_tuesdays)
    add_chore(ann, "Mop", 1, due: 4)
    wait_until(ann, 3)
    for title in ["Glass", "Mop"] { expect_refused(ann, title, not_due) }
    wait_until(ann, 4)
    expect_refused(ann, "Bins", not_due)
  })
}

test "a mark for yesterday takes today's turn, if none was skipped" {
  play(() => {
    ann = organizer()
    add_chore(ann, "Bins", 2, due: 2, days: skipped_tuesdays)
    wait_until(ann, 2)
    _ = mark_done(ann, "Bins", :yesterday)
    expect history(ann) == ["Bins 2027-03-01 late"] and due_date(ann, "Bins") == march(9)
    wait_until(ann, 3)
    expect_refused(ann, "Bins", not_due)
  })
}

test "a mark for the month's last day is in that month, and is settled 14 days after it" {
  day = each(45, 46)  // April 14 and 15
  play(() => {
    add_chore(organizer(), "Bathroom", 6, due: 2)
    move_clock(24h * 31)
    ann = signed_in("Ann")
    receipt = mark_done(ann, "Bathroom", :yesterday)
    expect history(ann) == ["Bathroom 2027-03-31 late"] and history(ann, day: 32).is_empty()
    expect due_date(ann, "Bathroom") == march(38)

    wait_until(ann, day)
    if day == 45 {
      take_back(ann, receipt)
    } else {
      expect take_back(ann, receipt) fails e and e.message.ends_with("so it's settled.")
    }
  })
}

test "yesterday goes by the house's date" {
  play(() => {
    ann = organizer(house: Settings { ..elm_street, zone: "Pacific/Kiritimati" })  // It's 23:00.
    add_chore(ann, "Bathroom", 6)
    move_clock(2h)
    _ = mark_done(ann, "Bathroom", :yesterday)
    expect history(ann) == ["Bathroom 2027-03-01 late"]
  })
}

test "of housemates who mark a chore at once, for either day, just one gets the points" {
  play(() => {
    racers = [organizer(), moved_in("Bo"), moved_in("Cy")]
    add_chore(racers[0], "Dishes", 2, every_days: 1)
    wait_until(racers[0], 2)
    seen = turn_of(racers[0], "Dishes")
    replies = simulate(only: [], () => tasks.map_index(3, i => {
      racers[i].post_call(Server.marks.add(seen, done_on: if i == 0 { :today } else { :yesterday }))
    }))

    expect replies.count(reply => reply.contains("has already marked")) == 2
    expect earned(racers[0]).sorted() == [0, 0, 2]
  })
}

// ## Skipped turns

const plant_days = SetDays { ..skipped_tuesdays, weekdays: [:monday, :tuesday] }

// Returns Ann, on the Tuesday after the plants were missed.
fn missed_plants() -> TestClient {
  ann = organizer()
  add_chore(ann, "Plants", 2, days: plant_days)
  wait_until(ann, 2)
  ann
}

test "forgotten bins are marked, taken back and marked again, however many weeks were skipped" {
  tuesday = each(2, 16)
  play(() => {
    ann = organizer()
    add_chore(ann, "Bins", 2, due: 2, days: skipped_tuesdays)
    wait_until(ann, tuesday + 1)
    for _ in 0..2 {
      expect is_offered(ann, "Bins")
      receipt = mark_done(ann, "Bins", :yesterday)
      expect earned(ann) == [2] and due_date(ann, "Bins") == march(tuesday + 7)
      expect_refused(ann, "Bins", marked_already)
      take_back(ann, receipt)
      expect earned(ann) == [0] and due_date(ann, "Bins") == march(tuesday + 7)
    }

    wait_until(ann, tuesday + 2)
    expect_refused(ann, "Bins", not_due)
  })
}

test "no turn was skipped if it was done early, or it's the wrong week" {
  play(() => {
    ann = organizer()
    add_chore(ann, "Bins", 2, due: 2, days: skipped_tuesdays)
    add_chore(ann, "Glass", 2, due: -5, days: SetDays { ..skipped_tuesdays, every_weeks: 2 })
    _ = mark_done(ann, "Bins")
    wait_until(ann, 3)
    for title in ["Bins", "Glass"] { expect_refused(ann, title, not_due) }
  })
}

test "a mark for yesterday is for the skipped turn, though another is due today" {
  play(() => {
    ann = missed_plants()
    _ = mark_done(ann, "Plants", :yesterday)
    expect due_date(ann, "Plants") == march(2)
    expect_refused(ann, "Plants", marked_already)
  })
}

test "a mark for today that's taken back doesn't lose the skipped turn" {
  play(() => {
    ann = missed_plants()
    take_back(ann, mark_done(ann, "Plants"))
    _ = mark_done(ann, "Plants", :yesterday)
    expect due_date(ann, "Plants") == march(2)
  })
}

test "an edit doesn't lose the skipped turn, whose mark only moves a chore that's been made late" {
  (chosen, entered, next) = each((skipped_tuesdays, 9, 9), (tuesdays, 16, 16), (tuesdays, 2, 9))
  play(() => {
    ann = organizer()
    add_chore(ann, "Bins", 2, due: 2, days: skipped_tuesdays)
    wait_until(ann, 3)
    edit_chore(ann, "Bins", bins => { bins.note = "Both" })
    change_days(ann, "Bins", chosen, entered)
    _ = mark_done(ann, "Bins", :yesterday)
    expect due_date(ann, "Bins") == march(next)
  })
}

test "a skipped turn is marked after today's, which doesn't come due again" {
  play(() => {
    ann = missed_plants()
    _ = mark_done(ann, "Plants")
    expect is_offered(ann, "Plants")
    _ = mark_done(ann, "Plants", :yesterday)
    expect history(ann) == ["Plants 2027-03-02", "Plants 2027-03-01 late"]
    expect due_date(ann, "Plants") == march(8)
    expect_refused(ann, "Plants", marked_already)
    wait_until(ann, 3)
    expect_refused(ann, "Plants", marked_already)
  })
}

test "the marks for today and a skipped turn are made, and taken back, in either order" {
  (is_today_first, first_back) = (each(true, false), each(DoneOn.all))
  play(() => {
    ann = missed_plants()
    order: List<DoneOn> = if is_today_first { [:today, :yesterday] } else { [:yesterday, :today] }
    var made = order.map(done_on => (done_on, mark_done(ann, "Plants", done_on)))
    expect on_board(ann, "Plants").last_done == march(2)

    made.sort_by(it => it.0 != first_back)
    take_back(ann, made[0].1)
    expect due_date(ann, "Plants") == march(if first_back is :today { 2 } else { 8 })
    expect is_offered(ann, "Plants") == (first_back is :yesterday)

    take_back(ann, made[1].1)
    expect due_date(ann, "Plants") == march(2) and is_offered(ann, "Plants") and earned(ann) == [0]
  })
}

test "a skipped turn's mark doesn't hold up the date of one that it was entered after" {
  is_oldest_first = each(true, false)
  play(() => {
    ann = missed_plants()
    var receipts: List<Seen<Receipt>> = [mark_done(ann, "Plants")]
    _ = mark_done(ann, "Plants", :yesterday)
    wait_until(ann, 8)
    receipts.insert(if is_oldest_first { 1 } else { 0 }, mark_done(ann, "Plants"))
    edit_chore(ann, "Plants", plants => { plants.set_days = tuesdays })
    for receipt in receipts { take_back(ann, receipt) }
    expect due_date(ann, "Plants") == march(2)
  })
}

test "today's mark still limits how early a chore is done, after an edit and one for yesterday" {
  play(() => {
    ann = organizer()
    add_chore(ann, "Bins", 2, due: 9, days: tuesdays)
    wait_until(ann, 8)
    _ = mark_done(ann, "Bins")
    change_days(ann, "Bins", tuesdays, 2)
    _ = mark_done(ann, "Bins", :yesterday)
    expect mark_done(ann, "Bins") fails e and e.message.contains("too soon")
  })
}

fn stop_skipping(ann: TestClient, title: Str, due: Int? = none) {
  edit_chore(ann, title, chore => {
    chore.set_days = chore.set_days.map(it => SetDays { ..it, if_missed: :stays_due })
    if due is some(day) { chore.due = march(day) }
  })
}

// Returns the receipts for today's mark and yesterday's.
fn mark_both_days(ann: TestClient, is_today_first: Bool) -> (Seen<Receipt>, Seen<Receipt>) {
  first = mark_done(ann, "Plants", if is_today_first { :today } else { :yesterday })
  second = mark_done(ann, "Plants", if is_today_first { :yesterday } else { :today })
  if is_today_first { (first, second) } else { (second, first) }
}

test "taking back a skipped turn's mark leaves the organizer's date, while today's mark stands" {
  is_today_first = each(true, false)
  play(() => {
    ann = missed_plants()
    (todays, yesterdays) = mark_both_days(ann, is_today_first)
    edit_chore(ann, "Plants", plants => { plants.due = march(22) })
    take_back(ann, yesterdays)
    expect due_date(ann, "Plants") == march(22)
    take_back(ann, todays)
    expect due_date(ann, "Plants") == march(2)
  })
}

test "taking back the marks on either side of a skipped turn's gives one date, in any order" {
  (is_today_first, is_oldest_first) = (each(true, false), each(true, false))
  play(() => {
    ann = missed_plants()
    oldest = mark_done(ann, "Plants")
    wait_until(ann, 9)
    (todays, yesterdays) = mark_both_days(ann, is_today_first)
    stop_skipping(ann, "Plants")
    take_back(ann, if is_oldest_first { oldest } else { todays })
    take_back(ann, if is_oldest_first { todays } else { oldest })
    expect due_date(ann, "Plants") == march(9)
    take_back(ann, yesterdays)
    expect due_date(ann, "Plants") == march(2)
  })
}

test "the example at the top of mark_order.stet goes as it says" {
  (is_still_skipped, last) = each((true, 9), (false, 2))
  play(() => {
    ann = missed_plants()
    a = mark_done(ann, "Plants")
    wait_until(ann, 9)
    (b, c) = mark_both_days(ann, true)
    if not is_still_skipped { stop_skipping(ann, "Plants") }
    expect due_date(ann, "Plants") == march(15)
    for (receipt, due) in [(a, 15), (b, 9), (c, last)] {
      take_back(ann, receipt)
      expect due_date(ann, "Plants") == march(due)
    }
  })
}

test "an older mark that's taken back before a skipped turn is marked doesn't get past it either" {
  play(() => {
    ann = missed_plants()
    oldest = mark_done(ann, "Plants")
    wait_until(ann, 9)
    todays = mark_done(ann, "Plants")
    take_back(ann, oldest)
    yesterdays = mark_done(ann, "Plants", :yesterday)
    stop_skipping(ann, "Plants")
    take_back(ann, todays)
    expect due_date(ann, "Plants") == march(9)
    take_back(ann, yesterdays)
    expect due_date(ann, "Plants") == march(2)
  })
}

// ## Late chores

const covered = "was late when it was marked done today, which covers yesterday too."

test "a skipped turn that an edit has made late is paid once, for as long as its mark stands"
    with test_tabs {
  play(() => {
    (ann, bo, cy) = (organizer(), moved_in("Bo"), moved_in("Cy"))
    add_chore(ann, "Bins", 2, due: 2, days: skipped_tuesdays)
    wait_until(ann, 3)
    stop_skipping(ann, "Bins", due: 2)
    receipt = mark_done(bo, "Bins")
    expect_refused(cy, "Bins", covered)
    expect earned(ann) == [0, 2, 0] and due_date(ann, "Bins") == march(9)
    tab = cy.open_tab("/")
    expect tab.count(css(".yesterday")) == 0 and not tab.is_visible("Skipped yesterday")

    take_back(bo, receipt)
    tab.reload()
    expect due_date(ann, "Bins") == march(2) and tab.is_visible("1 day late")
    tab.click("I did it yesterday: Bins")
    expect earned(ann) == [0, 0, 2] and due_date(ann, "Bins") == march(9)
  })
}

test "today's mark covers yesterday's turn if that was late, and not if it was skipped" {
  is_late = each(true, false)
  play(() => {
    (ann, bo, cy) = (missed_plants(), moved_in("Bo"), moved_in("Cy"))
    if is_late { stop_skipping(ann, "Plants", due: 1) }
    _ = mark_done(bo, "Plants")
    if is_late {
      expect_refused(cy, "Plants", covered)
    } else {
      _ = mark_done(cy, "Plants", :yesterday)
    }

    expect earned(ann) == [0, 2, if is_late { 0 } else { 2 }]
      and due_date(ann, "Plants") == march(8)
  })
}

test "a late chore that's marked and then made due again can only be marked for today" {
  play(() => {
    ann = organizer()
    add_chore(ann, "Bathroom", 6, due: 2)
    wait_until(ann, 4)
    _ = mark_done(ann, "Bathroom")
    edit_chore(ann, "Bathroom", it => { it.due = march(4) })
    expect_refused(ann, "Bathroom", covered)
    expect mark_done(ann, "Bathroom") succeeds
  })
}

test "a refusal names yesterday's mark before one that covers yesterday, while each stands" {
  play(() => {
    (ann, bo) = (organizer(), moved_in("Bo"))
    add_chore(ann, "Bathroom", 6, due: 2)
    wait_until(ann, 3)
    on_the_3rd = mark_done(bo, "Bathroom")
    wait_until(ann, 4)
    edit_chore(ann, "Bathroom", it => { it.due = march(1) })
    on_the_4th = mark_done(bo, "Bathroom")
    expect_refused(ann, "Bathroom", marked_already)

    take_back(bo, on_the_3rd)
    expect due_date(ann, "Bathroom") == march(11)
    expect_refused(ann, "Bathroom", covered)

    take_back(bo, on_the_4th)
    expect due_date(ann, "Bathroom") == march(2)
    _ = mark_done(ann, "Bathroom", :yesterday)
    expect earned(ann) == [6, 0] and due_date(ann, "Bathroom") == march(10)
  })
}

test "a turn that's been paid as skipped doesn't come back as late when other marks are taken back" {
  has_earlier_mark = each(false, true)
  play(() => {
    ann = missed_plants()
    if has_earlier_mark { _ = mark_done(ann, "Plants") }
    stop_skipping(ann, "Plants", due: 1)
    (todays, mistaken) = mark_both_days(ann, false)
    take_back(ann, mistaken)
    _ = mark_done(ann, "Plants", :yesterday)
    take_back(ann, todays)
    expect due_date(ann, "Plants") == march(2)
  })
}

// ## Yesterday's points

// Returns Ann and Bo on March 4, when she has made the bathroom worth 10 and then 2, in place of 6.
fn cheapened_bathroom() -> (TestClient, TestClient) {
  (ann, bo) = (organizer(), moved_in("Bo"))
  add_chore(ann, "Bathroom", 6, due: 2)
  wait_until(ann, 4)
  for points in [10, 2] {
    edit_chore(ann, "Bathroom", it => { it.points = points })
  }

  (ann, bo)
}

test "a mark for yesterday earns what the chore was worth at the end of yesterday" {
  (day, points) = each((4, 6), (5, 2))
  play(() => {
    (ann, bo) = cheapened_bathroom()
    kill()
    start([])
    wait_until(ann, day)
    _ = mark_done(bo, "Bathroom", :yesterday)
    expect earned(ann) == [0, points]
  })
}

test "a chore that was added today earns what it's worth now, even for yesterday" {
  play(() => {
    ann = organizer()
    wait_until(ann, 4)
    add_chore(ann, "Oven", 60, due: 4)
    edit_chore(ann, "Oven", it => { it.points = 6 })
    _ = mark_done(ann, "Oven", :yesterday)
    expect earned(ann) == [6]
  })
}

test "a chore's worth yesterday goes by the house's date" {
  play(() => {
    ann = organizer(house: Settings { ..elm_street, zone: "Pacific/Kiritimati" })  // It's 23:00.
    add_chore(ann, "Bathroom", 9)
    edit_chore(ann, "Bathroom", it => { it.points = 6 })
    move_clock(2h)
    edit_chore(ann, "Bathroom", it => { it.points = 2 })
    _ = mark_done(ann, "Bathroom", :yesterday)
    expect earned(ann) == [6]
  })
}

test "a mark for a day away has today's title and yesterday's points, and the day stays away" {
  play(() => {
    (ann, bo) = (organizer(), moved_in("Bo"))
    add_chore(ann, "Bathroom", 6, due: 2)
    wait_until(ann, 2)
    _ = mark_done(ann, "Bathroom")
    go_away(bo, 8, 10)
    wait_until(ann, 10)
    edit_chore(ann, "Bathroom", it => { it = Chore { ..it, title: "Shower", points: 3 } })
    _ = mark_done(bo, "Shower", :yesterday)
    expect this_month(ann) == ["Bo: Shower 6", "Ann: Bathroom 6"]
    expect due_date(ann, "Shower") == march(16)
    expect ann.send(Server.figures.everyone()).map(it => (it.is_away, it.days_at_home))
      == [(false, 10), (true, 7)]
  })
}

test "yesterday's points, the order of marks and an invitation's sender all outlast a restart" {
  play(() => {
    (ann, bo) = (organizer(), promoted("Bo"))
    add_chore(ann, "Bathroom", 6, due: 2)
    add_chore(ann, "Plants", 2, days: plant_days)
    wait_until(ann, 2)
    (todays, _) = mark_both_days(ann, true)
    edit_chore(ann, "Bathroom", it => { it.points = 2 })
    code = send_invitation(bo, "Di")
    kill()
    start([])

    expect mark_done(bo, "Bathroom", :yesterday).value.points == 6
    take_back(ann, todays)
    expect due_date(ann, "Plants") == march(2)
    ann.send(Server.people.move_out(id_of(ann, "Bo")))
    expect ann.send(Server.people.list()).map(it => it.name) == ["Ann", "Bo"]
    expect not accepts(code)
  })
}

// ## Through the page

test "one press marks a chore for yesterday, with Undo, and everyone sees that it was late"
    with test_tabs {
  play(() => {
    (ann, bo) = (organizer(), moved_in("Bo"))
    add_chore(ann, "Bathroom", 6, due: 2)
    add_chore(ann, "Mop", 1, due: 3)
    wait_until(ann, 3)
    _ = mark_done(bo, "Mop")
    wait_until(ann, 4)
    tab = ann.open_tab("/")
    expect tab.texts(css(".yesterday")) == ["I did it yesterday"]
    tab.click("I did it yesterday: Bathroom")
    expect tab.is_visible("You earned 6 points for “Bathroom” yesterday.")
    expect tab.count(css(".handout, .done-today")) == 0
    expect bo.open_tab("/figures").texts(css(".history :is(td:first-child, .titled > *)"))
      == ["Bathroom", "Mar 3, 2027", "Entered a day late", "Mop", "Mar 3, 2027"]

    tab.click("Undo")
    expect tab.is_visible("2 days late") and earned(ann) == [0, 1]
  })
}

test "the button, the message and the history all give yesterday's points, and today's differ"
    with test_tabs {
  play(() => {
    (ann, bo) = cheapened_bathroom()
    tab = bo.open_tab("/")
    expect tab.texts(css(".yesterday")) == ["I did it yesterday (6 points)"]
    tab.click("I did it yesterday (6 points): Bathroom")
    expect tab.is_visible("You earned 6 points for “Bathroom” yesterday.")
    expect this_month(ann) == ["Bo: Bathroom 6"] and earned(ann) == [0, 6]

    tab.click("Undo")
    expect earned(ann) == [0, 0]
    tab.click("Mark Bathroom done")
    expect tab.is_visible("You earned 2 points for “Bathroom”.") and earned(ann) == [0, 2]
  })
}

test "the button for yesterday fits a phone with its points, whether the chore is due or skipped"
    with test_tabs {
  play(() => {
    (ann, bo) = cheapened_bathroom()
    add_chore(ann, "Bins", 2, due: 4, days: SetDays { ..skipped_tuesdays, weekdays: [:thursday] })
    for title in ["Bins", "Bathroom"] {
      edit_chore(ann, title, it => { it.points = 100 })
    }

    wait_until(ann, 5)
    for title in ["Bins", "Bathroom"] {
      edit_chore(ann, title, it => { it.points = 2 })
    }

    tab = bo.open_tab("/")
    tab.resize(320, 800)
    tab.screenshot("yesterday")
    expect tab.texts(css(".yesterday")) == List.filled(2, "I did it yesterday (100 points)")
    expect not tab.overflows_horizontally(css("main"))
    expect tab.bounding_boxes(css(".yesterday")).all(it => 0.0 <= it.x and it.x + it.width <= 320.0)
  })
}

test "a page that's open at midnight says what was earned, and still marks in one press"
    with test_tabs {
  (has_caught_up, target, news) = each(
    (false, "I did it yesterday (6 points): Bathroom", "“Bathroom” yesterday."),
    (true, "I did it yesterday: Bathroom", "“Bathroom” yesterday."),
    (true, "Mark Bathroom done", "“Bathroom”."),
  )
  play(() => {
    (ann, bo) = cheapened_bathroom()
    tab = bo.open_tab("/")
    if not has_caught_up {
      tab.set_network(:late_request(2s))
      tab.click(target)
    }

    wait_until(ann, 5)
    if has_caught_up {
      wait(2m)
      tab.click(target)
    }

    expect scenarios.becomes_true(10s, () => tab.is_visible("You earned 2 points for {news}"))
  })
}

test "a chore that was skipped yesterday is listed, however many are coming sooner" with test_tabs {
  play(() => {
    ann = organizer()
    add_chore(ann, "Bins", 2, due: 2, days: skipped_tuesdays)
    for room in 1..=7 { add_chore(ann, "{room}", 1, every_days: 1, due: 8) }
    wait_until(ann, 3)
    (tab, titles) = (ann.open_tab("/"), css(".coming strong"))
    expect tab.texts(titles) == ["1", "2", "3", "4", "5", "6", "Bins"]
    expect tab.count(css(".yesterday")) == 1 and tab.is_visible("Skipped yesterday")
    tab.click("I did it yesterday: Bins")
    expect tab.count(titles) == 6 and earned(ann) == [2]
    tab.click("Undo")
    expect tab.is_visible("I did it yesterday: Bins") and earned(ann) == [0]

    // This press is made before midnight, and arrives after it.
    tab.set_network(:late_request(2s))
    tab.click("I did it yesterday: Bins")
    wait_until(ann, 4)
    expect scenarios.becomes_true(10s, () => tab.is_visible("“Bins” {not_due}"))
    wait(2m)
    expect tab.count(titles) == 6
  })
}

test "marking for today is still one press, on a page that was left open" with test_tabs {
  is_caught_up = each(true, false)
  play(() => {
    ann = organizer()
    add_chore(ann, "Dishes", 2, every_days: 1)
    _ = mark_done(ann, "Dishes")
    wait_until(ann, 2)
    tab = ann.open_tab("/")
    expect not tab.is_visible("I did it yesterday: Dishes")
    wait_until(ann, 3)
    wait(2m)
    if is_caught_up { tab.click("I did it yesterday: Dishes") }
    tab.click("Mark Dishes done")
    expect tab.texts(css(".done-today strong")) == ["Dishes"]
  })
}
