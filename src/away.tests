import test_tabs { css }
import server/scenarios { TestClient, move_clock, wait }
import ./helpers {
  change_first_trip, go_away, in_march, march, moved_in, organizer, own_trips, remove_first_trip,
}
import ./main { play }

with scenarios

test "the house sees your trip, but not even an organizer can change it" {
  play(() => {
    (ann, bo) = (organizer(), moved_in("Bo"))
    go_away(bo, 3, 5)
    bos = copy ann.send(Server.away.everyone())[1].trips[0]
    expect bos.trip == in_march(3, 5)
    expect ann.send(Server.away.remove(Seen.of(bos))) fails e and e.kind is :not_found
    shortening = Server.away.change(bos.id, Edit.of(bos.trip, in_march(3, 3)))
    expect ann.send(shortening) fails e and e.kind is :not_found
    _ = bo.send(shortening)
    expect bo.send(Server.away.remove(Seen.of(bos))) fails e and e.code == "changed_elsewhere"
    remove_first_trip(bo)
    expect own_trips(bo).is_empty()
  })
}

test "your own trips can't share a day, or end years from now" {
  play(() => {
    (ann, bo) = (organizer(), moved_in("Bo"))
    go_away(bo, 3, 5)
    go_away(ann, 3, 5)
    for (first, last) in [(1, 3), (4, 4), (5, 9), (1, 9)] {
      expect go_away(bo, first, last) fails e and e.message.contains("already away")
    }

    expect go_away(bo, 6, 2_900_000) fails e and e.message.contains("two years")
    go_away(bo, 6, 6)
    expect change_first_trip(bo, 3, 6) fails e and e.message.contains("already away")
  })
}

test "days that are entered after they've passed are marked, and only those" {
  play(() => {
    ann = organizer()
    move_clock(24h * 4)
    go_away(ann, 5, 9)
    move_clock(24h * 2)
    change_first_trip(ann, 5, 12)
    expect own_trips(ann)[0].backdated_on is none
    change_first_trip(ann, 4, 12)
    change_first_trip(ann, 4, 8)
    expect own_trips(ann)[0].backdated_on == march(7)
  })
}

test "a trip that was put in the wrong month isn't marked as late once it's been corrected" {
  play(() => {
    ann = organizer()
    go_away(ann, -3, 27)
    change_first_trip(ann, 25, 27)
    expect own_trips(ann)[0].backdated_on is none
  })
}

test "settled days can't be added or removed, but a long trip can still be cut short" {
  play(() => {
    (ann, bo) = (organizer(), moved_in("Bo"))
    go_away(ann, 2, 30)
    move_clock(24h * 19)  // It's the 20th, so the 5th is the last day that's settled.
    settled = "Days more than 14 days ago are settled, and can't be changed."
    expect go_away(bo, 5, 9) fails e and e.message == settled
    go_away(bo, 6, 9)
    expect remove_first_trip(ann) fails e and e.message == settled
    for (first, last) in [(1, 30), (3, 30), (2, 4)] {
      expect change_first_trip(ann, first, last) fails e and e.message == settled
    }

    change_first_trip(ann, 2, 5)
  })
}

// ## Through the page

test "a housemate adds a trip after a slip, shortens it, and removes it" with test_tabs {
  play(() => {
    tab = organizer().open_tab("/away")
    tab.click("Add a trip")
    tab.type("First day away", "2027-03-05")
    tab.type("Last day away", "2027-03-04")
    tab.type("Note (optional)", "Lisbon")
    tab.click("Add trip")
    expect tab.is_visible("The last day can't be before the first.")
    tab.type("Last day away", "2027-03-08")
    tab.click("Add trip")
    expect tab.texts(css(".planned .titled > *")) == ["Ann · Lisbon", "Mar 5 to Mar 8 · 4 days"]

    tab.click("Edit Mar 5 to Mar 8")
    tab.type("Last day away", "2027-03-05")
    tab.click("Save")
    expect tab.is_visible("Mar 5 · 1 day")
    tab.click("Edit Mar 5")
    tab.click("Remove trip")
    tab.click("Remove")
    expect tab.is_visible("Nobody has a trip planned.")
  })
}

test "trips are listed by date, and only your own can be edited" with test_tabs {
  play(() => {
    (ann, bo) = (organizer(), moved_in("Bo"))
    go_away(ann, 9, 9)
    go_away(bo, 1, 1)
    go_away(bo, -3, 0)
    tab = ann.open_tab("/away")
    expect tab.texts(css(".planned .titled > *")) == ["Bo", "Mar 1 · 1 day", "Ann", "Mar 9 · 1 day"]
    expect tab.texts(css(".earlier small, .badge"))
      == ["Feb 25 to Feb 28 · 4 days", "Entered late, Mar 1"]
    expect tab.is_visible("Edit Mar 9") and not tab.is_visible("Edit Mar 1")
  })
}

test "the calendar shades just the days away, on the right person's strip" with test_tabs {
  play(() => {
    (ann, bo) = (organizer(), moved_in("Bo"))
    go_away(bo, 27, 29)
    move_clock(24h * 2)
    tab = ann.open_tab("/away")
    expect tab.is_visible("Mar 1 to Mar 28") and tab.count(css(".gone")) == 2
    expect tab.attribute(css(".strip:last-child .gone:nth-child(27)"), "data-tip")
      == "Bo is away on Mar 27"
    expect tab.count(css(".day.today:nth-child(3)")) == 2
    tab.click("Later weeks")
    expect tab.attribute(css(".gone"), "data-tip") == "Bo is away on Mar 29"
  })
}

test "a trip can be edited until its last day is settled, and older ones are a click away"
    with test_tabs {
  play(() => {
    ann = organizer()
    for day in 1..=7 { go_away(ann, day, day) }
    go_away(ann, 8, 30)
    move_clock(24h * 24)
    tab = ann.open_tab("/away")
    expect tab.is_visible("Edit Mar 8 to Mar 30") and not tab.is_visible("Edit Mar 7")
    expect tab.count(css(".earlier li")) == 6
    tab.click("Show all 7")
    expect tab.texts(css(".earlier small")).last() == "Mar 1 · 1 day"
  })
}

test "you can go on editing a trip when someone else's pushes it off the short list"
    with test_tabs {
  play(() => {
    (ann, bo) = (organizer(), moved_in("Bo"))
    for day in 3..=8 { go_away(ann, day, day) }
    tab = ann.open_tab("/away")
    tab.click("Edit Mar 8")
    tab.type("Last day away", "2027-03-12")
    go_away(bo, 2, 2)
    wait(20s)
    expect tab.is_visible("Save")
    tab.click("Save")
    expect own_trips(ann).last()?.trip == in_march(8, 12) and not tab.is_visible("Save")
  })
}
