// Scenes about chores that keep to set days. Each starts on Monday, March 1.
import calls { Edit, Seen }
import tasks
import test_tabs { BrowserTab, css }
import time { Date }
import server/scenarios { TestClient, kill, move_clock, start, wait }
import ../share/chore { Chore }
import ../share/set_days { SetDays, Weekday }
import ./account { signed_in }
import ./board
import ./chores
import ./helpers {
  add_chore, add_on, change_days, earned, edit_chore, go_away, listed, march, moved_in, on_board,
  organizer, skipped_tuesdays, tuesdays, wait_until,
}
import ./main { play }
import ./marks { Receipt }

with scenarios

const every_other_friday = SetDays { weekdays: [:friday], every_weeks: 2 }
const twice_every_other_week = SetDays { weekdays: [:monday, :thursday], every_weeks: 2 }

fn mark_on(member: TestClient, day: Int) -> Seen<Receipt> {
  wait_until(member, day)
  Seen.of(member.send(Server.marks.add(Seen.of(on_board(member, "Bins")))))
}

fn expect_too_soon(member: TestClient, day: Int) {
  expect mark_on(member, day) fails e and e.message == "It's too soon to do “Bins” again."
}

fn bins_due(member: TestClient) -> Date {
  due = listed(member, "Bins").chore.due
  expect on_board(member, "Bins").chore.due == due
  due
}

fn due_after_mark(member: TestClient, day: Int) -> Date {
  _ = mark_on(member, day)
  bins_due(member)
}

test "a chore keeps its weekday when it's done late, and then early" {
  play(() => {
    ann = organizer()
    add_on(ann, tuesdays)
    expect due_after_mark(ann, 4) == march(9)
    expect_too_soon(ann, 6)
    expect due_after_mark(ann, 7) == march(16)
    expect_too_soon(ann, 12)
    expect due_after_mark(ann, 13) == march(23)
  })
}

test "a neglected chore appears once, and pays once when two housemates mark it at once" {
  play(() => {
    (ann, bo) = (organizer(), moved_in("Bo"))
    add_on(ann, tuesdays)
    wait_until(ann, 22)
    expect ann.send(Server.board.today()).due.map(it => it.turn.chore.due) == [march(2)]

    (pair, marking) = ([ann, bo], Server.marks.add(Seen.of(on_board(ann, "Bins"))))
    replies = simulate(only: [], () => tasks.map_index(2, i => pair[i].post_call(marking)))
    expect replies.count(reply => reply.contains("has already marked")) == 1
    expect earned(ann).sorted() == [0, 2] and bins_due(ann) == march(23)
    expect_too_soon(ann, 22)
    expect due_after_mark(ann, 23) == march(30)
  })
}

test "a chore keeps to two days of every other week" {
  play(() => {
    ann = organizer()
    add_on(ann, twice_every_other_week, due: 4)
    expect_too_soon(ann, 2)
    expect due_after_mark(ann, 3) == march(15)
    expect_too_soon(ann, 9)
    expect due_after_mark(ann, 10) == march(18)
  })
}

test "a due date that isn't a chosen weekday is refused, naming the next that is, in any week" {
  play(() => {
    ann = organizer()
    expect add_on(ann, twice_every_other_week, due: 3) fails e
      and e.message
        == "That's a Wednesday, which isn't one of the chosen days. The next is Thursday, March 4."
    expect add_on(ann, twice_every_other_week, due: 5) fails e
      and e.message.ends_with("Monday, March 8.")

    add_on(ann, tuesdays, due: 30)
    expect change_days(ann, every_other_friday, 30) fails e
      and e.message.ends_with("Friday, April 2.")

    // There's no next date to name after this one.
    last_date = Date { year: 9999, month: 12, day: 31 }
    expect edit_chore(ann, "Bins", bins => { bins.due = last_date }) fails e
      and e.message.contains("two years")
  })
}

test "a refused weekday names the next that isn't too long ago to enter" with test_tabs {
  (today, named) = each((29, 19), (33, 19), (34, 26))
  play(() => {
    (ann, fridays) = (organizer(), SetDays { weekdays: [:friday] })
    add_on(ann, tuesdays)
    wait_until(ann, today)
    (again, advice) = (signed_in("Ann"), "The next is Friday, March {named}.")
    expect change_days(again, fridays, 2) fails e and e.message.ends_with(advice)

    tab = again.open_tab("/chores")
    for target in ["Edit Bins", "Friday", "Tuesday"] { tab.click(target) }
    expect tab.has_text(css(".first-days"), advice)

    change_days(again, fridays, named)
    expect bins_due(again) == march(named)
  })
}

test "a refused weekday says so if the next is over two years ahead" {
  play(() => {
    (ann, last_in_reach) = (organizer(), 732)  // Thursday, March 1, 2029
    expect add_on(ann, every_other_friday, due: last_in_reach - 1) fails e
      and e.message.ends_with("The next is more than two years ahead.")
    expect add_on(ann, twice_every_other_week, due: last_in_reach - 1) fails e
      and e.message.ends_with("The next is Thursday, March 1.")
    add_on(ann, twice_every_other_week, due: last_in_reach)
  })
}

test "the server refuses no weekday at all, 0 weeks and 5 weeks, whatever a page sends" {
  play(() => {
    ann = organizer()
    for (chosen, status) in [
      (`{"weekdays":[],"every_weeks":2}`, 400),
      (`{"weekdays":["monday"],"every_weeks":0}`, 400),
      (`{"weekdays":["monday"],"every_weeks":5}`, 400),
      (`{"weekdays":["monday"],"every_weeks":4}`, 200),
    ] {
      body = `{"chore":{"title":"Bins","points":2,"every_days":7,"due":"2027-03-01","set_days":?}}`
      expect ann.post("/_calls/chores/add", body.replace("?", chosen)).status() == status
    }
  })
}

test "an organizer, and nobody else, switches a chore to set days and back" {
  play(() => {
    (ann, bo) = (organizer(), moved_in("Bo"))
    add_chore(ann, "Bins", 2, due: 2)
    expect due_after_mark(bo, 4) == march(11)
    expect change_days(bo, tuesdays, 9) fails e and e.message == "Only an organizer can do that."
    change_days(ann, tuesdays, 9)
    expect_too_soon(bo, 6)  // The mark from before the switch counts.
    expect due_after_mark(bo, 10) == march(16)
    change_days(ann, none, 16)
    expect due_after_mark(bo, 17) == march(24)
  })
}

test "a mark that's taken back after an edit gives the first set day from its old date on" {
  play(() => {
    ann = organizer()
    add_on(ann, tuesdays)
    receipt = mark_on(ann, 2)
    wait_until(ann, 3)
    change_days(ann, every_other_friday, 19)
    ann.send(Server.marks.take_back(receipt))
    expect bins_due(ann) == march(5) and earned(ann) == [0]
  })
}

test "a mark that's been taken back doesn't limit how early a chore is done" {
  play(() => {
    ann = organizer()
    add_on(ann, tuesdays, due: 9)
    ann.send(Server.marks.take_back(mark_on(ann, 6)))
    expect due_after_mark(ann, 6) == march(16) and earned(ann) == [2]
  })
}

test "taking back an earlier mark doesn't let a chore be marked twice in a day" {
  play(() => {
    ann = organizer()
    add_on(ann, tuesdays)
    earlier = mark_on(ann, 2)
    latest = mark_on(ann, 15)
    ann.send(Server.marks.take_back(earlier))
    expect bins_due(ann) == march(16)
    expect_too_soon(ann, 15)
    ann.send(Server.marks.take_back(latest))
    expect bins_due(ann) == march(2)
  })
}

test "a skipped chore moves on while nobody looks, and an edit starts from its new date" {
  play(() => {
    var ann = organizer()
    add_on(ann, skipped_tuesdays)
    go_away(ann, 2, 2)
    wait_until(ann, 2)
    expect ann.send(Server.board.today()).due.map(it => it.taker is none) == [true]

    expect_too_soon(ann, 3)
    expect ann.send(Server.board.today()).coming.map(it => it.chore.due) == [march(9)]
    expect earned(ann) == [0]

    kill()
    move_clock(24h * 34)
    start([])
    ann = signed_in("Ann")
    shown = ann.send(Server.board.today())
    expect shown.today == march(37) and bins_due(ann) == march(37)
    expect shown.due[0].person()?.name == "Ann"

    edit_chore(ann, "Bins", bins => { bins.set_days = tuesdays })
    expect bins_due(ann) == march(37)
    wait_until(ann, 38)
    expect bins_due(ann) == march(37)
  })
}

test "a chore is skipped if its mark is taken back after its day" {
  (day, due) = each((2, 2), (3, 9))
  play(() => {
    ann = organizer()
    add_on(ann, skipped_tuesdays)
    receipt = mark_on(ann, 2)
    wait_until(ann, day)
    ann.send(Server.marks.take_back(receipt))
    expect bins_due(ann) == march(due) and earned(ann) == [0]
  })
}

test "a past date is skipped as soon as it's entered, or an organizer chooses skipping" {
  play(() => {
    (ann, bo) = (organizer(), moved_in("Bo"))
    skipped_fridays = SetDays { ..every_other_friday, if_missed: :skipped }
    add_on(ann, skipped_fridays, due: -2)
    expect bins_due(ann) == march(12)

    change_days(ann, tuesdays, -5)
    expect bins_due(ann) == march(-5)
    expect change_days(bo, skipped_tuesdays, -5) fails e and e.kind is :forbidden
    late = listed(ann, "Bins")
    skipping = Edit.of(late.chore, Chore { ..late.chore, set_days: skipped_tuesdays })
    expect ann.send(Server.chores.change(late.id, skipping)).due == march(2)
    expect bins_due(ann) == march(2)
  })
}

test "editing only the title, note or points never moves a chore, however long it's been missed" {
  (chosen, due) = each((tuesdays, 2), (skipped_tuesdays, 23))
  play(() => {
    ann = organizer()
    add_on(ann, chosen)
    wait_until(ann, 20)
    edit_chore(ann, "Bins", it => { it = Chore { ..it, title: "Trash", note: "Both", points: 3 } })
    expect listed(ann, "Trash").chore.due == march(due)
  })
}

test "a chore that has been skipped is marked, taken back and removed by the date that's shown" {
  play(() => {
    ann = organizer()
    add_on(ann, skipped_tuesdays)
    stale = Server.marks.add(Seen.of(on_board(ann, "Bins")))
    expect_too_soon(ann, 5)
    wait_until(ann, 6)
    expect ann.send(stale) fails e and e.code == "changed_elsewhere"
    receipt = mark_on(ann, 6)
    expect bins_due(ann) == march(16)

    change_days(ann, tuesdays, 16)
    ann.send(Server.marks.take_back(receipt))
    expect bins_due(ann) == march(9)

    change_days(ann, skipped_tuesdays, 9)
    wait_until(ann, 10)
    ann.send(Server.chores.remove(Seen.of(listed(ann, "Bins"))))
    expect ann.send(Server.chores.list()).is_empty()
  })
}

// ## Through the page

test "the list gives set days in words, and sorts by the average days between turns"
    with test_tabs {
  play(() => {
    ann = organizer()
    add_on(ann, twice_every_other_week, due: 4, title: "Stairs")
    add_on(ann, SetDays { ..every_other_friday, if_missed: :skipped }, due: 5, title: "Recycling")
    add_on(ann, SetDays { weekdays: [:tuesday, :friday] }, title: "Plants")
    add_on(ann, SetDays { weekdays: [:sunday, :tuesday, :monday] }, title: "Litter")
    for count in [8, 4, 3, 2] { add_chore(ann, "Room {count}", 1, every_days: count) }
    tab = moved_in("Bo").open_tab("/chores")
    tab.click("How often")
    expect tab.texts(css("td:nth-child(3) .titled > *")) == [
      "Every 2 days",
      "Every Monday, Tuesday and Sunday",
      "Every 3 days",
      "Every Tuesday and Friday",
      "Every 4 days",
      "Every 2 weeks on Monday and Thursday",
      "Every 8 days",
      "Every 2 weeks on Friday",
      "Skipped if missed",
    ]
  })
}

test "only all seven weekdays of every week are listed as every day" with test_tabs {
  play(() => {
    ann = organizer()
    add_on(ann, SetDays { weekdays: Weekday.all }, due: 1, title: "Cat")
    add_on(ann, SetDays { weekdays: Weekday.all[..6] }, due: 2, title: "Mail")
    add_on(ann, SetDays { weekdays: Weekday.all, every_weeks: 2 }, due: 3, title: "Dog")
    expect ann.open_tab("/chores").texts(css("tbody td:nth-child(3)")) == [
      "Every day",
      "Every Monday, Tuesday, Wednesday, Thursday, Friday and Saturday",
      "Every 2 weeks on Monday, Tuesday, Wednesday, Thursday, Friday, Saturday and Sunday",
    ]
  })
}

test "the Today screen says which due chores are skipped if missed" with test_tabs {
  play(() => {
    ann = organizer()
    add_chore(ann, "Bathroom", 6, due: 2)
    add_on(ann, skipped_tuesdays)
    add_on(ann, tuesdays, title: "Stairs")
    wait_until(ann, 2)
    expect ann.open_tab("/").texts(css(".handout .titled :is(h2, small)"))
      == ["Bathroom", "6 points", "Bins", "2 points", "Skipped if missed", "Stairs", "2 points"]
  })
}

test "at midnight, an open screen shows one missed chore as late, and skips another"
    with test_tabs {
  play(() => {
    ann = organizer()
    add_on(ann, tuesdays, title: "Stairs")
    add_on(ann, skipped_tuesdays)
    wait_until(ann, 2)
    tab = ann.open_tab(each("/", "/chores"))
    expect tab.texts(css(".due")) == ["Due today", "Due today"]
    wait_until(ann, 3)
    wait(2m)
    expect tab.texts(css(".due")) == ["1 day late", "In 6 days"]
    wait_until(ann, 22)
    tab.reload()
    expect tab.texts(css(".due")) == ["20 days late", "Tomorrow"]
  })
}

test "the button to do a chore early allows for its latest mark" with test_tabs {
  play(() => {
    ann = organizer()
    add_on(ann, tuesdays)
    _ = mark_on(ann, 4)
    wait_until(ann, 6)
    expect not ann.open_tab("/").is_visible("Mark Bins done")
    wait_until(ann, 7)
    ann.open_tab("/").click("Mark Bins done")
    expect bins_due(ann) == march(16)
  })
}

fn start_adding_bins(ann: TestClient) -> BrowserTab {
  tab = ann.open_tab("/chores")
  tab.click("Add a chore")
  tab.type("What needs doing", "Bins")
  tab.type("Effort points", "2")
  expect tab.attribute("After it's done", "aria-pressed") == "true"
  tab.click("On set days")
  tab
}

test "an organizer adds a chore on set days, after two slips, and sees its first three"
    with test_tabs {
  play(() => {
    ann = organizer()
    tab = start_adding_bins(ann)
    tab.click("Add chore")
    expect tab.texts(css(".field-error")) == ["Choose one or more days of the week."]

    for day in ["Monday", "Thursday"] { tab.click(day) }
    tab.type(css("dialog select"), "Every 2 weeks")
    tab.type("Next due on", "2027-03-03")
    expect tab.has_text(css(".first-days"), "The next is Thursday, March 4.")
    tab.click("Add chore")
    expect tab.has_text(css(".field-error"), "The next is Thursday, March 4.")

    tab.type("Next due on", "2027-03-04")
    expect tab.texts(css(".first-days .badge")) == ["Thu, Mar 4", "Mon, Mar 15", "Thu, Mar 18"]
    tab.click("Add chore")
    expect listed(ann, "Bins").chore.set_days == twice_every_other_week
      and bins_due(ann) == march(4)
  })
}

test "a refused date is mended by choosing its weekday, or by giving up set days" with test_tabs {
  (target, how_often) =
    each(("Monday", "Every Monday and Friday"), ("After it's done", "Every week"))
  play(() => {
    tab = start_adding_bins(organizer())
    for step in ["Friday", "Add chore", target, "Add chore"] { tab.click(step) }
    expect tab.texts(css("tbody td:nth-child(3)")) == [how_often]
  })
}

test "a date at either end of the calendar doesn't break the form" with test_tabs {
  (typed, refusal) = each(
    ("0001-01-05", "Enter the year in full."),
    ("1000-01-03", "Choose a date that's no more than 14 days ago."),
    ("9999-12-31", "Choose a date within the next two years."),
  )
  play(() => {
    tab = start_adding_bins(organizer())
    tab.click("Friday")
    tab.type("Next due on", typed)
    tab.click("Add chore")
    expect tab.is_visible(refusal)
  })
}

test "an organizer switches a saved chore to set days in the form, and back" with test_tabs {
  play(() => {
    ann = organizer()
    add_chore(ann, "Bins", 2, every_days: 5, due: 2)
    (tab, original) = (ann.open_tab("/chores"), listed(ann, "Bins"))
    for target in ["Edit Bins", "On set days", "Tuesday", "Skip to the next set day", "Save"] {
      tab.click(target)
    }

    expect tab.is_visible("Every Tuesday") and tab.is_visible("Skipped if missed")
    expect listed(ann, "Bins").chore.set_days == skipped_tuesdays

    // Fields that have been hidden again don't stop the form, though no day is chosen in them.
    for target in ["Edit Bins", "Tuesday", "After it's done", "Save"] { tab.click(target) }

    expect listed(ann, "Bins") == original
  })
}

test "an edit that's open when its chore is skipped goes on from the new date" with test_tabs {
  play(() => {
    ann = organizer()
    add_on(ann, skipped_tuesdays)
    wait_until(ann, 2)
    tab = ann.open_tab("/chores")
    tab.click("Edit Bins")
    tab.click("It stays due until it's done")
    wait_until(ann, 3)
    wait(2m)
    expect tab.value("Next due on") == "2027-03-09"
    tab.click("Save")  // This press is stopped, to point out the new date.
    tab.click("Save")
    expect listed(ann, "Bins").chore.set_days == tuesdays and bins_due(ann) == march(9)
  })
}

test "a switch that isn't saved yet stays in the form when a housemate marks the chore"
    with test_tabs {
  had_set_days = each(true, false)
  play(() => {
    (ann, bo) = (organizer(), moved_in("Bo"))
    if had_set_days { add_on(ann, tuesdays) } else { add_chore(ann, "Bins", 2, every_days: 8) }
    tab = ann.open_tab("/chores")
    tab.click("Edit Bins")
    tab.click(if had_set_days { "After it's done" } else { "On set days" })
    if not had_set_days { tab.click("Tuesday") }
    _ = mark_on(bo, 1)
    wait(1m)
    tab.click("Save")  // This press is stopped, to point out the new date.
    tab.click("Save")
    expect (listed(ann, "Bins").chore.set_days is none) == had_set_days
      and bins_due(ann) == march(9)
  })
}
