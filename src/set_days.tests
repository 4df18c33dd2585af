// Scenes about chores that keep to set days. Each starts on Monday, March 1.
import calls { Edit, Seen }
import tasks
import test_tabs { BrowserTab, css }
import time { Date }
import server/scenarios { TestClient, kill, move_clock, start, wait }
import ../share/chore { Chore }
import ../share/set_days { SetDays, Weekday }
import ./account { signed_in }
import ./board
import ./chores
import ./helpers {
  add_chore, change_days, due_date, earned, edit_chore, go_away, listed, march, mark_done, moved_in,
  organizer, skipped_tuesdays, take_back, tuesdays, turn_of, wait_until,
}
import ./main { play }
import ./marks { Receipt }

with scenarios

const every_other_friday = SetDays { weekdays: [:friday], every_weeks: 2 }
const twice_every_other_week = SetDays { weekdays: [:monday, :thursday], every_weeks: 2 }

// Waits until that day, when a mark on the bins has to be refused.
fn expect_too_soon(member: TestClient, day: Int) {
  wait_until(member, day)
  expect mark_done(member, "Bins") fails e and e.message == "It's too soon to do “Bins” again."
}

// Marks the bins on that day, and returns when they're next due.
fn due_after_mark(member: TestClient, day: Int) -> Date {
  wait_until(member, day)
  _ = mark_done(member, "Bins")
  due_date(member, "Bins")
}

test "a chore keeps its weekday when it's done late, and then early" {
  play(() => {
    ann = organizer()
    add_chore(ann, "Bins", 2, due: 2, days: tuesdays)
    expect due_after_mark(ann, 4) == march(9)
    expect_too_soon(ann, 6)
    expect due_after_mark(ann, 7) == march(16)
    expect_too_soon(ann, 12)
    expect due_after_mark(ann, 13) == march(23)
  })
}

test "a neglected chore appears once, and pays once when two housemates mark it at once" {
  play(() => {
    (ann, bo) = (organizer(), moved_in("Bo"))
    add_chore(ann, "Bins", 2, due: 2, days: tuesdays)
    wait_until(ann, 22)
    expect ann.send(Server.board.today()).due.map(it => it.turn.chore.due) == [march(2)]

    (pair, marking) = ([ann, bo], Server.marks.add(turn_of(ann, "Bins")))
    replies = simulate(only: [], () => tasks.map_index(2, i => pair[i].post_call(marking)))
    expect replies.count(reply => reply.contains("has already marked")) == 1
    expect earned(ann).sorted() == [0, 2] and due_date(ann, "Bins") == march(23)
    expect_too_soon(ann, 22)
    expect due_after_mark(ann, 23) == march(30)
  })
}

test "a chore keeps to two days of every other week" {
  play(() => {
    ann = organizer()
    add_chore(ann, "Bins", 2, due: 4, days: twice_every_other_week)
    expect_too_soon(ann, 2)
    expect due_after_mark(ann, 3) == march(15)
    expect_too_soon(ann, 9)
    expect due_after_mark(ann, 10) == march(18)
  })
}

test "a due date that isn't a chosen weekday is refused, naming the next that is, in any week" {
  play(() => {
    ann = organizer()
    expect add_chore(ann, "Bins", 2, due: 3, days: twice_every_other_week) fails e
      and e.message
        == "That's a Wednesday, which isn't one of the chosen days. The next is Thursday, March 4."
    expect add_chore(ann, "Bins", 2, due: 5, days: twice_every_other_week) fails e
      and e.message.ends_with("Monday, March 8.")

    add_chore(ann, "Bins", 2, due: 30, days: tuesdays)
    expect change_days(ann, "Bins", every_other_friday, 30) fails e
      and e.message.ends_with("Friday, April 2.")

    // There's no next date to name after this one.
    last_date = Date { year: 9999, month: 12, day: 31 }
    expect edit_chore(ann, "Bins", bins => { bins.due = last_date }) fails e
      and e.message.contains("two years")
  })
}

test "a refused weekday names the next that isn't too long ago to enter" with test_tabs {
  (today, named) = each((29, 19), (33, 19), (34, 26))
  play(() => {
    (ann, fridays) = (organizer(), SetDays { weekdays: [:friday] })
    add_chore(ann, "Bins", 2, due: 2, days: tuesdays)
    wait_until(ann, today)
    (again, advice) = (signed_in("Ann"), "The next is Friday, March {named}.")
    expect change_days(again, "Bins", fridays, 2) fails e and e.message.ends_with(advice)

    tab = again.open_tab("/chores")
    for target in ["Edit Bins", "Friday", "Tuesday"] { tab.click(target) }
    expect tab.has_text(css(".first-days"), advice)

    change_days(again, "Bins", fridays, named)
    expect due_date(again, "Bins") == march(named)
  })
}

test "a refused weekday says so if the next is over two years ahead" {
  play(() => {
    (ann, last_in_reach) = (organizer(), 732)  // Thursday, March 1, 2029
    expect add_chore(ann, "Bins", 2, due: last_in_reach - 1, days: every_other_friday) fails e
      and e.message.ends_with("The next is more than two years ahead.")
    expect add_chore(ann, "Bins", 2, due: last_in_reach - 1, days: twice_every_other_week) fails e
      and e.message.ends_with("The next is Thursday, March 1.")
    add_chore(ann, "Bins", 2, due: last_in_reach, days: twice_every_other_week)
  })
}

test "the server refuses no weekday at all, 0 weeks and 5 weeks, whatever a page sends" {
  play(() => {
    ann = organizer()
    for (chosen, status) in [
      (`{"weekdays":[],"every_weeks":2}`, 400),
      (`{"weekdays":["monday"],"every_weeks":0}`, 400),
      (`{"weekdays":["monday"],"every_weeks":5}`, 400),
      (`{"weekdays":["monday"],"every_weeks":4}`, 200),
    ] {
      body = `{"chore":{"title":"Bins","points":2,"every_days":7,"due":"2027-03-01","set_days":?}}`
      expect ann.post("/_calls/chores/add", body.replace("?", chosen)).status() == status
    }
  })
}

test "an organizer, and nobody else, switches a chore to set days and back" {
  play(() => {
    (ann, bo) = (organizer(), moved_in("Bo"))
    add_chore(ann, "Bins", 2, due: 2)
    expect due_after_mark(bo, 4) == march(11)
    expect change_days(bo, "Bins", tuesdays, 9) fails e
      and e.message == "Only an organizer can do that."
    change_days(ann, "Bins", tuesdays, 9)
    expect_too_soon(bo, 6)  // The mark from before the switch counts.
    expect due_after_mark(bo, 10) == march(16)
    change_days(ann, "Bins", none, 16)
    expect due_after_mark(bo, 17) == march(24)
  })
}

test "a mark that's taken back after an edit gives the first set day from its old date on" {
  play(() => {
    ann = organizer()
    add_chore(ann, "Bins", 2, due: 2, days: tuesdays)
    wait_until(ann, 2)
    receipt = mark_done(ann, "Bins")
    wait_until(ann, 3)
    change_days(ann, "Bins", every_other_friday, 19)
    take_back(ann, receipt)
    expect due_date(ann, "Bins") == march(5) and earned(ann) == [0]
  })
}

test "a mark that's been taken back doesn't limit how early a chore is done" {
  play(() => {
    ann = organizer()
    add_chore(ann, "Bins", 2, due: 9, days: tuesdays)
    wait_until(ann, 6)
    take_back(ann, mark_done(ann, "Bins"))
    expect due_after_mark(ann, 6) == march(16) and earned(ann) == [2]
  })
}

test "taking back an earlier mark doesn't let a chore be marked twice in a day" {
  play(() => {
    ann = organizer()
    add_chore(ann, "Bins", 2, due: 2, days: tuesdays)
    wait_until(ann, 2)
    earlier = mark_done(ann, "Bins")
    wait_until(ann, 15)
    latest = mark_done(ann, "Bins")
    take_back(ann, earlier)
    expect due_date(ann, "Bins") == march(16)
    expect_too_soon(ann, 15)
    take_back(ann, latest)
    expect due_date(ann, "Bins") == march(2)
  })
}

test "a skipped chore moves on while nobody looks, and an edit starts from its new date" {
  play(() => {
    var ann = organizer()
    add_chore(ann, "Bins", 2, due: 2, days: skipped_tuesdays)
    go_away(ann, 2, 2)
    wait_until(ann, 2)
    expect ann.send(Server.board.today()).due.map(it => it.taker is none) == [true]

    expect_too_soon(ann, 3)
    expect ann.send(Server.board.today()).coming.map(it => it.chore.due) == [march(9)]
    expect earned(ann) == [0]

    kill()
    move_clock(24h * 34)
    start([])
    ann = signed_in("Ann")
    shown = ann.send(Server.board.today())
    expect shown.today == march(37) and due_date(ann, "Bins") == march(37)
    expect shown.due[0].person()?.name == "Ann"

    edit_chore(ann, "Bins", bins => { bins.set_days = tuesdays })
    expect due_date(ann, "Bins") == march(37)
    wait_until(ann, 38)
    expect due_date(ann, "Bins") == march(37)
  })
}

test "a chore is skipped if its mark is taken back after its day" {
  (day, due) = each((2, 2), (3, 9))
  play(() => {
    ann = organizer()
    add_chore(ann, "Bins", 2, due: 2, days: skipped_tuesdays)
    wait_until(ann, 2)
    receipt = mark_done(ann, "Bins")
    wait_until(ann, day)
    take_back(ann, receipt)
    expect due_date(ann, "Bins") == march(due) and earned(ann) == [0]
  })
}

test "a past date is skipped as soon as it's entered, or an organizer chooses skipping" {
  play(() => {
    (ann, bo) = (organizer(), moved_in("Bo"))
    skipped_fridays = SetDays { ..every_other_friday, if_missed: :skipped }
    add_chore(ann, "Bins", 2, due: -2, days: skipped_fridays)
    expect due_date(ann, "Bins") == march(12)

    change_days(ann, "Bins", tuesdays, -5)
    expect due_date(ann, "Bins") == march(-5)
    expect change_days(bo, "Bins", skipped_tuesdays, -5) fails e and e.kind is :forbidden
    late = listed(ann, "Bins")
    skipping = Edit.of(late.chore, Chore { ..late.chore, set_days: skipped_tuesdays })
    expect ann.send(Server.chores.change(late.id, skipping)).due == march(2)
    expect due_date(ann, "Bins") == march(2)
  })
}

test "editing only the title, note or points never moves a chore, however long it's been missed" {
  (chosen, due) = each((tuesdays, 2), (skipped_tuesdays, 23))
  play(() => {
    ann = organizer()
    add_chore(ann, "Bins", 2, due: 2, days: chosen)
    wait_until(ann, 20)
    edit_chore(ann, "Bins", it => { it = Chore { ..it, title: "Trash", note: "Both", points: 3 } })
    expect listed(ann, "Trash").chore.due == march(due)
  })
}

test "a chore that has been skipped is marked, taken back and removed by the date that's shown" {
  play(() => {
    ann = organizer()
    add_chore(ann, "Bins", 2, due: 2, days: skipped_tuesdays)
    stale = Server.marks.add(turn_of(ann, "Bins"))
    expect_too_soon(ann, 5)
    wait_until(ann, 6)
    expect ann.send(stale) fails e and e.code == "changed_elsewhere"
    receipt = mark_done(ann, "Bins")
    expect due_date(ann, "Bins") == march(16)

    change_days(ann, "Bins", tuesdays, 16)
    take_back(ann, receipt)
    expect due_date(ann, "Bins") == march(9)

    change_days(ann, "Bins", skipped_tuesdays, 9)
    wait_until(ann, 10)
    ann.send(Server.chores.remove(Seen.of(listed(ann, "Bins"))))
    expect ann.send(Server.chores.list()).is_empty()
  })
}

// ## Through the page

test "the list gives set days in words, and sorts by the average days between turns"
    with test_tabs {
  play(() => {
    ann = organizer()
    add_chore(ann, "Stairs", 2, due: 4, days: twice_every_other_week)
    add_chore(ann, "Recycling", 2, due: 5, days: SetDays {
      ..every_other_friday,
      if_missed: :skipped,
    })

    add_chore(ann, "Plants", 2, due: 2, days: SetDays { weekdays: [:tuesday, :friday] })
    add_chore(ann, "Litter", 2, due: 2, days: SetDays { weekdays: [:sunday, :tuesday, :monday] })
    for count in [8, 4, 3, 2] { add_chore(ann, "Room {count}", 1, every_days: count) }
    tab = moved_in("Bo").open_tab("/chores")
    tab.click("How often")
    expect tab.texts(css("td:nth-child(3) .titled > *")) == [
      "Every 2 days",
      "Every Monday, Tuesday and Sunday",
      "Every 3 days",
      "Every Tuesday and Friday",
      "Every 4 days",
      "Every 2 weeks on Monday and Thursday",
      "Every 8 days",
      "Every 2 weeks on Friday",
      "Skipped if missed",
    ]
  })
}

test "only all seven weekdays of every week are listed as every day" with test_tabs {
  play(() => {
    ann = organizer()
    add_chore(ann, "Cat", 2, days: SetDays { weekdays: Weekday.all })
    add_chore(ann, "Mail", 2, due: 2, days: SetDays { weekdays: Weekday.all[..6] })
    add_chore(ann, "Dog", 2, due: 3, days: SetDays { weekdays: Weekday.all, every_weeks: 2 })
    expect ann.open_tab("/chores").texts(css("tbody td:nth-child(3)")) == [
      "Every day",
      "Every Monday, Tuesday, Wednesday, Thursday, Friday and Saturday",
      "Every 2 weeks on Monday, Tuesday, Wednesday, Thursday, Friday, Saturday and Sunday",
    ]
  })
}

test "the Today screen says which due chores are skipped if missed" with test_tabs {
  play(() => {
    ann = organizer()
    add_chore(ann, "Bathroom", 6, due: 2)
    add_chore(ann, "Bins", 2, due: 2, days: skipped_tuesdays)
    add_chore(ann, "Stairs", 2, due: 2, days: tuesdays)
    wait_until(ann, 2)
    expect ann.open_tab("/").texts(css(".handout .titled :is(h2, small)"))
      == ["Bathroom", "6 points", "Bins", "2 points", "Skipped if missed", "Stairs", "2 points"]
  })
}

test "at midnight, an open screen shows one missed chore as late, and skips another"
    with test_tabs {
  play(() => {
    ann = organizer()
    add_chore(ann, "Stairs", 2, due: 2, days: tuesdays)
    add_chore(ann, "Bins", 2, due: 2, days: skipped_tuesdays)
    wait_until(ann, 2)
    tab = ann.open_tab(each("/", "/chores"))
    expect tab.texts(css(".due")) == ["Due today", "Due today"]
    wait_until(ann, 3)
    wait(2m)
    expect tab.texts(css(".due")) == ["1 day late", "In 6 days"]
    wait_until(ann, 22)
    tab.reload()
    expect tab.texts(css(".due")) == ["20 days late", "Tomorrow"]
  })
}

test "the button to do a chore early allows for its latest mark" with test_tabs {
  play(() => {
    ann = organizer()
    add_chore(ann, "Bins", 2, due: 2, days: tuesdays)
    wait_until(ann, 4)
    _ = mark_done(ann, "Bins")
    wait_until(ann, 6)
    expect not ann.open_tab("/").is_visible("Mark Bins done")
    wait_until(ann, 7)
    ann.open_tab("/").click("Mark Bins done")
    expect due_date(ann, "Bins") == march(16)
  })
}

fn start_adding_bins(ann: TestClient) -> BrowserTab {
  tab = ann.open_tab("/chores")
  tab.click("Add a chore")
  tab.type("What needs doing", "Bins")
  tab.type("Effort points", "2")
  expect tab.attribute("After it's done", "aria-pressed") == "true"
  tab.click("On set days")
  tab
}

test "an organizer adds a chore on set days, after two slips, and sees its first three"
    with test_tabs {
  play(() => {
    ann = organizer()
    tab = start_adding_bins(ann)
    tab.click("Add chore")
    expect tab.texts(css(".field-error")) == ["Choose one or more days of the week."]

    for day in ["Monday", "Thursday"] { tab.click(day) }
    tab.type(css("dialog select"), "Every 2 weeks")
    tab.type("Next due on", "2027-03-03")
    expect tab.has_text(css(".first-days"), "The next is Thursday, March 4.")
    tab.click("Add chore")
    expect tab.has_text(css(".field-error"), "The next is Thursday, March 4.")

    tab.type("Next due on", "2027-03-04")
    expect tab.texts(css(".first-days .badge")) == ["Thu, Mar 4", "Mon, Mar 15", "Thu, Mar 18"]
    tab.click("Add chore")
    expect listed(ann, "Bins").chore.set_days == twice_every_other_week
      and due_date(ann, "Bins") == march(4)
  })
}

test "a refused date is mended by choosing its weekday, or by giving up set days" with test_tabs {
  (target, how_often) =
    each(("Monday", "Every Monday and Friday"), ("After it's done", "Every week"))
  play(() => {
    tab = start_adding_bins(organizer())
    for step in ["Friday", "Add chore", target, "Add chore"] { tab.click(step) }
    expect tab.texts(css("tbody td:nth-child(3)")) == [how_often]
  })
}

test "a date at either end of the calendar doesn't break the form" with test_tabs {
  (typed, refusal) = each(
    ("0001-01-05", "Enter the year in full."),
    ("1000-01-03", "Choose a date that's no more than 14 days ago."),
    ("9999-12-31", "Choose a date within the next two years."),
  )
  play(() => {
    tab = start_adding_bins(organizer())
    tab.click("Friday")
    tab.type("Next due on", typed)
    tab.click("Add chore")
    expect tab.is_visible(refusal)
  })
}

test "an organizer switches a saved chore to set days in the form, and back" with test_tabs {
  play(() => {
    ann = organizer()
    add_chore(ann, "Bins", 2, every_days: 5, due: 2)
    (tab, original) = (ann.open_tab("/chores"), listed(ann, "Bins"))
    for target in ["Edit Bins", "On set days", "Tuesday", "Skip to the next set day", "Save"] {
      tab.click(target)
    }

    expect tab.is_visible("Every Tuesday") and tab.is_visible("Skipped if missed")
    expect listed(ann, "Bins").chore.set_days == skipped_tuesdays

    // Fields that have been hidden again don't stop the form, though no day is chosen in them.
    for target in ["Edit Bins", "Tuesday", "After it's done", "Save"] { tab.click(target) }

    expect listed(ann, "Bins") == original
  })
}

test "switching back offers the days that a chore had, or 7 if it had none, even after a restart"
    with test_tabs {
  play(() => {
    ann = organizer()
    add_chore(ann, "Mop", 2, every_days: 5, due: 2)
    tab = start_adding_bins(ann)
    for target in ["Monday", "Add chore", "Edit Mop", "On set days", "Tuesday", "Save"] {
      tab.click(target)
    }

    expect tab.texts(css("tbody td:nth-child(3)")) == ["Every Monday", "Every Tuesday"]
    kill()
    start([])

    tab.reload()
    for (title, offered) in [("Mop", "5"), ("Bins", "7")] {
      for target in ["Edit {title}", "After it's done"] { tab.click(target) }
      expect tab.value("Days until it's due again") == offered
      tab.click("Cancel")
    }
  })
}

test "an edit that's open when its chore is skipped goes on from the new date" with test_tabs {
  play(() => {
    ann = organizer()
    add_chore(ann, "Bins", 2, due: 2, days: skipped_tuesdays)
    wait_until(ann, 2)
    tab = ann.open_tab("/chores")
    tab.click("Edit Bins")
    tab.click("It stays due until it's done")
    wait_until(ann, 3)
    wait(2m)
    expect tab.value("Next due on") == "2027-03-09"
    tab.click("Save")  // This press is stopped, to point out the new date.
    tab.click("Save")
    expect listed(ann, "Bins").chore.set_days == tuesdays and due_date(ann, "Bins") == march(9)
  })
}

test "a switch that isn't saved yet stays in the form when a housemate marks the chore"
    with test_tabs {
  had_set_days = each(true, false)
  play(() => {
    (ann, bo) = (organizer(), moved_in("Bo"))
    if had_set_days {
      add_chore(ann, "Bins", 2, due: 2, days: tuesdays)
    } else {
      add_chore(ann, "Bins", 2, every_days: 8)
    }

    tab = ann.open_tab("/chores")
    tab.click("Edit Bins")
    tab.click(if had_set_days { "After it's done" } else { "On set days" })
    if not had_set_days { tab.click("Tuesday") }
    _ = mark_done(bo, "Bins")
    wait(1m)
    tab.click("Save")  // This press is stopped, to point out the new date.
    tab.click("Save")
    expect (listed(ann, "Bins").chore.set_days is none) == had_set_days
      and due_date(ann, "Bins") == march(9)
  })
}
