import test_tabs { css }
import server/scenarios { TestClient, anonymous, day, move_clock }
import ./helpers { add_chore, edit_chore, listed, march, moved_in, organizer }
import ./main { play }

with scenarios

test "a new house has no chores, and a visitor can't see the list" with test_tabs {
  play(() => {
    expect organizer().open_tab("/chores").is_visible("No chores yet.")
    expect anonymous().send(Server.chores.list()) fails e and e.kind is :signed_out
  })
}

test "only an organizer adds, edits or removes a chore" with test_tabs {
  play(() => {
    (ann, bo) = (organizer(), moved_in("Bo"))
    add_chore(ann, "Bins", 2)
    refusal = "Only an organizer can do that."
    expect add_chore(bo, "Nap", 100) fails e and e.message == refusal
    expect edit_chore(bo, "Bins", bins => { bins.points = 100 }) fails e and e.message == refusal
    expect bo.send(Server.chores.remove(Seen.of(listed(bo, "Bins")))) fails e
      and e.message == refusal

    tab = bo.open_tab("/chores")
    expect tab.is_visible("Bins")
      and not tab.is_visible("Edit Bins")
      and not tab.is_visible("Add a chore")
  })
}

test "a chore can't be listed twice, or for a date that's out of reach" {
  play(() => {
    ann = organizer()
    add_chore(ann, "Bins", 2, due: -13)
    add_chore(ann, "Mop", 2, due: 732)
    twice = "That chore is on the list already."
    expect add_chore(ann, "bins ", 2) fails e and e.message == twice
    expect edit_chore(ann, "Mop", mop => { mop.title = "Bins" }) fails e and e.message == twice
    expect add_chore(ann, "Dust", 2, due: -14) fails e and e.message.contains("14 days ago")
    expect edit_chore(ann, "Mop", mop => { mop.due = march(733) }) fails e
      and e.message.contains("two years")
  })
}

test "a long-neglected chore can be edited, but not from a screen that's out of date" {
  play(() => {
    ann = organizer()
    add_chore(ann, "Bins", 2)
    stale = listed(ann, "Bins")
    move_clock(day * 20)
    edit_chore(ann, "Bins", bins => { bins.points = 3 })
    renaming = Edit.of(stale.chore, Chore { ..stale.chore, title: "Trash" })
    expect ann.send(Server.chores.change(stale.id, renaming)) fails e
      and e.code == "changed_elsewhere"
    expect ann.send(Server.chores.remove(Seen.of(stale))) fails e and e.code == "changed_elsewhere"
  })
}

// ## Through the page

test "the list has each chore's points and dates, soonest first" with test_tabs {
  play(() => {
    ann = organizer()
    add_chore(ann, "Oven", 8, every_days: 30, due: 6)
    add_chore(ann, "Bins", 2, due: -1)
    add_chore(ann, "Dishes", 3, every_days: 1, due: 2)
    expect moved_in("Bo").open_tab("/chores").texts(css("tbody td")) == [
      "Bins", "2", "Every week", "2 days late",
      "Dishes", "3", "Every day", "Tomorrow",
      "Oven", "8", "Every 30 days", "In 5 days",
    ]
  })
}

test "an organizer adds a suggested chore, edits it after a slip, and removes it" with test_tabs {
  play(() => {
    ann = organizer()
    tab = ann.open_tab("/chores")
    tab.click("Add a chore")
    tab.click("Clean the bathroom")
    tab.click("Add chore")
    expect listed(ann, "Clean the bathroom").chore
      == Chore { title: "Clean the bathroom", points: 6, every_days: 7, due: march(1) }

    tab.click("Edit Clean the bathroom")
    tab.type("What needs doing", "Bathroom")
    tab.type("Effort points", "0")
    tab.click("Save")
    expect tab.is_visible("Choose from 1 to 100 points.")
    tab.type("Effort points", "9")
    tab.click("Save")
    expect listed(ann, "Bathroom").chore.points == 9

    tab.click("Edit Bathroom")
    tab.click("Remove chore")
    tab.click("Remove")
    expect tab.is_visible("No chores yet.")
  })
}
