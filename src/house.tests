import test_tabs { css, open_tab }
import server/scenarios { TestClient, checkpoint, kill, move_clock, start, wait }
import ./account { mailed_code, sign_in_by_form, signed_in }
import ./chores
import ./helpers {
  add_chore, elm_street, go_away, invited, march, mark_done, moved_in, organizer, take_back,
}
import ./main { play }

with scenarios

test "the house is set up once, by an organizer, before anyone moves in" {
  play(() => {
    ann = signed_in("Ann")
    expect ann.send(Server.house.move_in("Ann")) fails e
      and e.message == "An organizer has to set up the house first."
    expect invited("Bo") fails e and e.code == "not_moved_in"
    expect organizer().send(Server.house.set_up("Ann", elm_street)) fails e
      and e.message == "The house has been set up already."
    expect invited("Bo").send(Server.house.set_up("Bo", elm_street)) fails e
      and e.kind is :forbidden
  })
}

test "someone who is invited sees the chores after moving in, which they do once" {
  play(() => {
    (_, bo) = (organizer(), invited("Bo"))
    expect bo.send(Server.chores.list()) fails e and e.message == "You haven't moved in yet."
    bo.send(Server.house.move_in("Bo"))
    expect bo.send(Server.chores.list()).is_empty()
    expect bo.send(Server.house.move_in("Bo")) fails e and e.message == "You've moved in already."
  })
}

test "two housemates can't go by one name" {
  play(() => {
    (_, bo) = (organizer(), invited("Bo"))
    expect bo.send(Server.house.move_in(" ANN")) fails e and e.message.contains("Add an initial")
    bo.send(Server.house.move_in("Bo"))
    expect bo.send(Server.house.rename_me(Edit.of("Bo", "ann"))) fails e
      and e.message.contains("Add an initial")
    expect bo.send(Server.house.rename_me(Edit.of("Bo", "BO"))) == "BO"
  })
}

test "a stray space or a pasted invisible character doesn't make a new name or title" {
  play(() => {
    (ann, bo) = (organizer(), invited("Bo"))
    add_chore(ann, "Wash up", 2)
    expect add_chore(ann, "Wash  up", 2) fails e and e.message.contains("on the list already")
    expect bo.send(Server.house.move_in("Ann\u{200b}")) fails e
      and e.message.contains("Add an initial")
  })
}

test "a day begins at midnight in the house's time zone, which has to be a real one" {
  play(() => {
    auckland = Settings { ..elm_street, zone: "Pacific/Auckland" }
    ann = organizer(house: auckland)
    wait(118m)
    expect ann.send(Server.house.me()).today == march(1)
    wait(2m)
    expect ann.send(Server.house.me()).today == march(2)

    to_mars = Edit.of(auckland, Settings { ..auckland, zone: "Mars/Olympus" })
    expect ann.send(Server.house.change(to_mars)) fails e
      and e.message == "Choose a time zone from the list."
  })
}

test "a settled day stays settled in a time zone where it's still yesterday, and after a restart" {
  play(() => {
    ann = organizer()
    add_chore(ann, "Bins", 2)
    on_the_1st = mark_done(ann, "Bins")
    move_clock(24h * 15)
    change_zone(ann, "Pacific/Honolulu")
    kill()
    start([])
    expect take_back(ann, on_the_1st) fails e and e.message.contains("settled")
    expect go_away(ann, 1, 1) fails e and e.message.contains("settled")
    go_away(ann, 2, 2)
  })
}

test "the date waits for a new time zone to catch up, even across the date line" {
  play(() => {
    ann = organizer()
    move_clock(90m)
    for zone in ["Pacific/Kiritimati", "Pacific/Pago_Pago", "Pacific/Honolulu"] {
      change_zone(ann, zone)  // In these it's March 2, February 28 and March 1.
      expect ann.send(Server.house.me()).today == march(2)
    }

    for day in [2, 3] {
      move_clock(24h)
      expect ann.send(Server.house.me()).today == march(day)
    }
  })
}

fn change_zone(ann: TestClient, zone: Str) {
  saved = ann.send(Server.house.me()).house else panic("not set up")
  _ = ann.send(Server.house.change(Edit.of(saved, Settings { ..saved, zone })))
}

// ## Through the page

test "the first organizer sets up the house, and a newcomer moves in" with test_tabs {
  play(() => {
    ann = signed_in("Ann")
    tab = ann.open_tab("/")
    tab.type("Your name", "Annie")
    tab.type("House name", "The Burrow")
    tab.type("Time zone", "new york")
    tab.click("America/New_York")
    tab.click("Set up the house")
    expect tab.is_visible("The Burrow") and tab.is_visible("Annie")
    expect ann.send(Server.house.me()).house?.zone == "America/New_York"

    newcomer = invited("Bo").open_tab("/")
    expect newcomer.is_visible("Welcome to The Burrow") and newcomer.value("Your name") == "Bo"
    newcomer.click("Move in today")
    expect not newcomer.is_visible("Welcome to The Burrow")
    newcomer.click("Your account")
    newcomer.type("Your name", "Bobby")
    newcomer.click("Change name")
    expect newcomer.has_text("Your account", "Bobby")
  })
}

test "README.md's steps lead from signing in to a first mark" with test_tabs {
  play(() => {
    (anns, since) = (open_tab("/"), checkpoint())
    sign_in_by_form(anns, "Ann", "a-password")
    anns.type("Your name", "Ann")
    anns.type("House name", "Elm Street")
    for target in ["Set up the house", "House"] { anns.click(target) }
    anns.type("Their name", "Bo")
    anns.type("Their email", "bo@example.com")
    anns.click("Send invitation")

    bos = open_tab("/reset#{mailed_code("Bo", since)}", browser: "private")
    bos.type("Password", "another-password")
    for target in ["Set password", "Sign in with it"] { bos.click(target) }
    sign_in_by_form(bos, "Bo", "another-password")
    bos.click("Move in today")

    for target in ["Chores", "Add a chore", "Clean the bathroom", "Add chore", "Today"] {
      anns.click(target)
    }

    expect anns.is_visible("Your turn for 1 chore")
    anns.click("Mark Clean the bathroom done")
    expect anns.is_visible("You earned 6 points for “Clean the bathroom”.")
    expect anns.texts(css(".rates .name")) == ["Bo", "Ann"]
  })
}

test "a new house spreads chores out, unless its organizer chooses not to" with test_tabs {
  is_untouched = each(true, false)
  play(() => {
    ann = signed_in("Ann")
    tab = ann.open_tab("/")
    tab.type("Your name", "Ann")
    tab.type("House name", "The Burrow")
    if not is_untouched { tab.click(css("input[value=earned_only]")) }
    tab.click("Set up the house")
    _ = moved_in("Bo")
    add_chore(ann, "Bath", 6)
    add_chore(ann, "Bins", 2)
    expect ann.open_tab("/").texts(css(".handout h2, .taker > p strong"))
      == ["Bath", "You", "Bins", if is_untouched { "Bo" } else { "You" }]
    expect ann.open_tab("/house").is_checked(css("input[value=spread_out]")) == is_untouched
  })
}

test "an organizer chooses to spread chores out" with test_tabs {
  play(() => {
    ann = organizer()
    tab = ann.open_tab("/house")
    tab.click(css("input[value=spread_out]"))
    tab.click("Save settings")
    expect ann.send(Server.house.me()).house == Settings { ..elm_street, sharing: :spread_out }
  })
}

test "each link in the bar opens its screen, and is then the current one" with test_tabs {
  play(() => {
    tab = organizer().open_tab("/account")
    for link in ["Today", "Chores", "Away", "Figures", "House"] {
      tab.click(link)
      expect tab.texts(css("nav [aria-current]")) == [link]
    }
  })
}
