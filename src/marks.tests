import tasks
import test_tabs { css }
import server/scenarios { TestClient, kill, move_clock, start }
import ./board
import ./chores
import ./figures
import ./helpers {
  add_chore, earned, edit_chore, figure_rows, listed, march, mark_done, moved_in, organizer,
  ten_days_in, this_month, turn_of, wait_until,
}
import ./main { play }

with scenarios

test "of four housemates who mark a chore done at once, just one gets the points" {
  play(() => {
    simulate(only: [], () => {
      ann = organizer()
      add_chore(ann, "Bins", 2)
      racers = ["Bo", "Cy", "Di", "Ed"].map(name => moved_in(name))
      marking = Server.marks.add(turn_of(ann, "Bins", round: 0))
      replies = tasks.map_index(racers.size, i => racers[i].post_call(marking))
      [entry] = ann.send(Server.marks.history(none)).entries else panic("there should be one mark")
      expect replies.count(reply => reply.status() == 200) == 1
      expect replies.count(reply => reply.contains("{entry.name} has already marked")) == 3
    })
  })
}

test "a mark that two people take back at once loses its points once" {
  play(() => {
    (ann, bo) = (organizer(), moved_in("Bo"))
    add_chore(ann, "Bins", 2)
    (pair, taking_back) = ([ann, bo], Server.marks.take_back(mark_done(bo, "Bins")))
    replies = simulate(only: [], () => tasks.map_index(2, i => pair[i].post_call(taking_back)))
    expect replies.map(reply => reply.status()).sorted() == [200, 404]
    expect ann.send(Server.figures.everyone()).map(it => it.earned) == [0, 0]
  })
}

test "a mark is saved once, even if the server crashes or its disk fails" {
  play(() => {
    ann = organizer()
    add_chore(ann, "Bins", 2)
    marking = Server.marks.add(turn_of(ann, "Bins", round: 0))
    same_call = ann.with_header("idempotency-key", "bins")
    _ = simulate(() => same_call.post_call(marking))
    _ = same_call.send(marking)
    kill()
    start([])
    expect ann.send(marking) fails e and e.message.starts_with("You've already marked “Bins”")
    expect this_month(ann) == ["Ann: Bins 2"]
  })
}

test "a late chore earns its points once, and comes around from the day that it's done" {
  play(() => {
    ann = organizer()
    add_chore(ann, "Dishes", 3, every_days: 1, due: -9)
    _ = mark_done(ann, "Dishes")
    expect listed(ann, "Dishes").chore.due == march(2)
    expect mark_done(ann, "Dishes", round: 1) fails e
      and e.message == "It's too soon to do “Dishes” again."
    expect this_month(ann) == ["Ann: Dishes 3"]
  })
}

test "a weekly chore can be done three days early, but not four" {
  play(() => {
    ann = organizer()
    add_chore(ann, "Bins", 2, due: 5)
    expect mark_done(ann, "Bins") fails e and e.message.contains("too soon")
    move_clock(24h)
    _ = mark_done(ann, "Bins")
    expect listed(ann, "Bins").chore.due == march(9)
  })
}

test "a caller can't name their own points or round" {
  play(() => {
    ann = organizer()
    add_chore(ann, "Bins", 2)
    turn = copy turn_of(ann, "Bins", round: 0).value
    dearer = Chore { ..turn.chore, points: 99 }
    for forged in [Turn { ..turn, chore: dearer }, Turn { ..turn, round: Int.max_value() }] {
      expect ann.send(Server.marks.add(Seen.of(forged))) fails e and e.code == "changed_elsewhere"
    }
  })
}

test "changing or removing a chore leaves the points that it has earned" {
  play(() => {
    ann = organizer()
    add_chore(ann, "Bins", 2)
    _ = mark_done(ann, "Bins")
    edit_chore(ann, "Bins", bins => { bins.points = 9 })
    marking = Server.marks.add(turn_of(ann, "Bins", round: 1))
    ann.send(Server.chores.remove(Seen.of(listed(ann, "Bins"))))
    expect ann.send(marking) fails e and e.message == "That chore has been removed from the list."
    expect this_month(ann) == ["Ann: Bins 2"]
  })
}

test "you or an organizer can take back your mark, and the chore is due as it was" {
  play(() => {
    (ann, bo, cy) = (organizer(), moved_in("Bo"), moved_in("Cy"))
    add_chore(ann, "Bins", 2, due: -2)
    taking_back = Server.marks.take_back(mark_done(bo, "Bins"))
    expect cy.send(taking_back) fails e and e.message.starts_with("Only an organizer")
    bo.send(taking_back)
    expect ann.send(taking_back) fails e and e.message == "That has been taken back already."
    expect listed(ann, "Bins").chore.due == march(-2)

    // A screen that still shows Bo's mark can't be used to take back Cy's.
    cys = mark_done(cy, "Bins", round: 0)
    expect ann.send(taking_back) fails e and e.code == "changed_elsewhere"
    ann.send(Server.marks.take_back(cys))
    expect this_month(ann).is_empty()
  })
}

test "taking back an earlier mark doesn't make the chore due, and a settled one stays" {
  play(() => {
    ann = organizer()
    add_chore(ann, "Dishes", 3, every_days: 1)
    on_the_1st = mark_done(ann, "Dishes")
    move_clock(24h)
    on_the_2nd = mark_done(ann, "Dishes", round: 1)
    move_clock(24h * 14)
    _ = mark_done(ann, "Dishes", round: 2)
    expect ann.send(Server.marks.take_back(on_the_1st)) fails e and e.message.contains("settled")
    ann.send(Server.marks.take_back(on_the_2nd))
    expect listed(ann, "Dishes").chore.due == march(17) and this_month(ann).size == 2
  })
}

test "in whatever order marks are taken back, a chore is due counting from the last that's left" {
  set_time_limit(2m)
  play(() => {
    ann = organizer()
    add_chore(ann, "Bins", 2)
    var left = List<(Int, Seen<Receipt>)>()
    for round, day in [1, 5, 9, 13] {
      if round > 0 { move_clock(24h * 4) }
      left.push((day, mark_done(ann, "Bins", round: round)))
    }

    for at in [each(0..4), each(0..3), each(0..2), 0] {
      ann.send(Server.marks.take_back(left.remove(at).1))
      due = if left.last() is some((day, _)) { day + 7 } else { 1 }
      expect listed(ann, "Bins").chore.due == march(due)
    }

    _ = ann.send(Server.marks.add(Seen.of(ann.send(Server.board.today()).due[0].turn)))
    expect this_month(ann) == ["Ann: Bins 2"]
  })
}

test "a chore that was never really done is still late, if its marks are taken back oldest first" {
  play(() => {
    ann = organizer()
    add_chore(ann, "Fridge", 5, every_days: 28)
    on_the_1st = mark_done(ann, "Fridge")
    move_clock(24h * 14)
    on_the_15th = mark_done(ann, "Fridge", round: 1)
    ann.send(Server.marks.take_back(on_the_1st))
    ann.send(Server.marks.take_back(on_the_15th))
    expect listed(ann, "Fridge").chore.due == march(1)
  })
}

test "taking back a removed chore's mark doesn't touch a new chore with its title" {
  play(() => {
    (ann, bo) = (organizer(), moved_in("Bo"))
    add_chore(ann, "Bathroom", 6, due: 2)
    wait_until(ann, 2)
    receipt = mark_done(bo, "Bathroom")
    ann.send(Server.chores.remove(Seen.of(listed(ann, "Bathroom"))))
    add_chore(ann, "Bathroom", 6, due: 20)
    bo.send(Server.marks.take_back(receipt))
    expect earned(ann) == [0, 0]
    expect ann.send(Server.chores.list()).map(it => it.chore.due) == [march(20)]
  })
}

// ## Through the page

test "the history has who did what, newest first, and adds up what's found" with test_tabs {
  play(() => {
    tab = ten_days_in().1.open_tab("/figures")
    expect tab.texts(css(".history td:is(:nth-child(1), :nth-child(4)), .history .name"))
      == ["Shed", "Cy", "8", "Windows", "Bo", "9", "Gutters", "Ann", "12"]
    expect tab.is_visible("3 chores, worth 29 points")
    tab.type(css(".history input[type=search]"), "windows")
    expect scenarios.becomes_true(2s, () => tab.is_visible("1 chore, worth 9 points"))
  })
}

test "a housemate takes back their own chore from the history, and no other" with test_tabs {
  play(() => {
    tab = ten_days_in().1.open_tab("/figures")
    expect not tab.is_visible("Take back Shed from Cy")
    tab.click("Take back Windows from Bo")
    tab.click("Take it back")
    expect figure_rows(tab)[0] == "Bo 10 4 6 0 0.00" and tab.is_visible("2 chores, worth 20 points")
  })
}

test "each month's history runs from its first day to its last" with test_tabs {
  play(() => {
    move_clock(24h * 30)
    ann = organizer()
    add_chore(ann, "Dishes", 3, every_days: 1, due: 31)
    _ = mark_done(ann, "Dishes")
    move_clock(24h)
    _ = mark_done(ann, "Dishes", round: 1)
    (tab, days_shown) = (ann.open_tab("/figures"), css(".history td:nth-child(3)"))
    expect tab.texts(days_shown) == ["Apr 1, 2027"] and tab.is_disabled("Later month")
    tab.click("Earlier month")
    expect tab.is_visible("Done in March 2027") and tab.texts(days_shown) == ["Mar 31, 2027"]
  })
}
