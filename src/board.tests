import test_tabs { BrowserTab, css }
import server/scenarios { becomes_true, kill, move_clock, start, wait }
import ../share/settings { Settings }
import ./helpers {
  add_chore, elm_street, figure_rows, go_away, moved_in, organizer, ten_days_in, this_month,
}
import ./main { play }

with scenarios, test_tabs

fn due_titles(tab: BrowserTab) -> List<Text> { tab.texts(css(".handout .titled h2")) }
fn takers(tab: BrowserTab) -> List<Text> { tab.texts(css(".taker > p strong")) }

test "due chores go to the fewest points per day, and are handed out again after each is done" {
  play(() => {
    (ann, bo, _) = ten_days_in()
    add_chore(ann, "Bins", 2, due: 10)
    add_chore(ann, "Bath", 6, due: 10)
    (anns, bos) = (ann.open_tab("/"), bo.open_tab("/"))
    expect due_titles(anns) == ["Bath", "Bins"] and takers(anns) == ["You", "You"]
    expect anns.texts(css(".handout small")) == ["6 points", "2 points"]
    expect anns.is_visible("Your turn for 2 chores") and bos.is_visible("Nothing for you right now")
    expect bos.texts(css(".taker > p"))[0] == "Ann · 12 points in 10 days at home"

    anns.click("Mark Bath done")
    expect due_titles(anns) == ["Bins"] and takers(anns) == ["Bo"]
    expect becomes_true(15s, () => bos.is_visible("Your turn for 1 chore"))
    expect bos.texts(css(".taker > p")) == ["You · 9 points in 6 days at home"]
  })
}

test "the bars show each rate against the highest, with those who are away last" {
  play(() => {
    (ann, bo, _) = ten_days_in()
    go_away(ann, 9, 12)
    tab = bo.open_tab("/")
    expect tab.texts(css(".rates .name")) == ["Bo", "Cy", "Ann (away)"]
    expect tab.texts(css(".rates .number")) == ["1.50", "2.00", "1.50"]
    expect tab.attribute(css(".rates li:nth-child(1) .bar div"), "style") == "width: 75%;"
    expect tab.attribute(css(".rates li:nth-child(2) .bar div"), "style") == "width: 100%;"
  })
}

test "nobody is handed a chore from the first day of their trip to the last" {
  play(() => {
    (ann, bo, _) = ten_days_in()
    add_chore(ann, "Bins", 2, due: 10)
    go_away(ann, 11, 12)
    for expected in ["Ann", "Bo", "Bo"] {
      expect bo.send(Server.board.today()).due[0].person()?.name == expected
      move_clock(24h)
    }

    go_away(bo, 13, 13)
    expect bo.send(Server.board.today()).due[0].person()?.name == "Ann"
  })
}

test "a chore waits while everyone is away" {
  play(() => {
    ann = organizer()
    add_chore(ann, "Bins", 2)
    go_away(ann, 1, 1)
    tab = ann.open_tab("/")
    expect tab.is_visible("Enjoy your time away")
      and tab.is_visible("Everyone is away, so this waits.")
  })
}

test "a daily chore that's neglected for three weeks appears once, even after a restart" {
  play(() => {
    ann = organizer()
    add_chore(ann, "Dishes", 2, every_days: 1)
    kill()
    move_clock(24h * 21)
    start([])
    tab = ann.open_tab("/")
    expect due_titles(tab) == ["Dishes"] and tab.is_visible("21 days late")
    tab.click("Mark Dishes done")
    expect tab.is_visible("Nothing is due. Put your feet up.")
    expect tab.texts(css(".coming .due")) == ["Tomorrow"]
    expect tab.is_visible("You earned 2 points for “Dishes”.")

    tab.click("Undo")
    expect tab.is_visible("21 days late") and this_month(ann).is_empty()
  })
}

test "anyone can see why a chore went to someone, and how a tie was settled" {
  play(() => {
    (ann, bo) = (organizer(), moved_in("Bo"))
    add_chore(ann, "Bins", 2)
    go_away(moved_in("Cy"), 1, 1)
    tab = bo.open_tab("/")
    tab.click("Why Ann for Bins?")
    expect figure_rows(tab) == ["Ann 1 0 1 0 0.00", "Bo 1 0 1 0 0.00", "Cy 1 1 0 0 –"]
    expect tab.has_text(css(".why"), "That's level with Bo.")
  })
}

test "in a house that spreads chores out, yours come first, and the figures show what was handed" {
  play(() => {
    (ann, bo, _) = ten_days_in(chosen: Settings { ..elm_street, sharing: :spread_out })
    add_chore(ann, "Bins", 2, due: 10)
    add_chore(ann, "Bath", 6, due: 10)
    tab = bo.open_tab("/")
    expect due_titles(tab) == ["Bins", "Bath"] and takers(tab) == ["You", "Ann"]
    tab.click("Why Bo for Bins?")
    expect figure_rows(tab) == ["Bo 10 4 6 9 0 1.50", "Ann 10 0 10 12 6 1.80", "Cy 4 0 4 8 0 2.00"]
    expect not tab.has_text(css(".why"), "That's level with")
  })
}

test "coming chores are listed soonest first, with a button if they can be done early" {
  play(() => {
    ann = organizer()
    add_chore(ann, "Mop", 4, due: 5)
    add_chore(ann, "Bins", 2, due: 4)
    add_chore(ann, "Dust", 2)
    tab = ann.open_tab("/")
    expect tab.texts(css(".coming strong, .coming .due"))
      == ["Bins", "In 3 days", "Mop", "In 4 days"]
    expect not tab.is_visible("Mark Mop done")
    tab.click("Mark Bins done")
    expect this_month(ann) == ["Ann: Bins 2"]
  })
}

test "of two housemates who both press Done, the second is told who got the points" {
  play(() => {
    (ann, bo) = (organizer(), moved_in("Bo"))
    add_chore(ann, "Bins", 2)
    (anns, bos) = (ann.open_tab("/"), bo.open_tab("/"))
    anns.set_network(:late_request(1s))
    anns.click("Mark Bins done")
    bos.click("Mark Bins done")
    expect becomes_true(
      5s,
      () => anns.is_visible("Bo has already marked “Bins” done, and got the points."),
    )
    expect this_month(ann) == ["Bo: Bins 2"]
    expect anns.texts(css(".rates .name, .rates .number")) == ["Ann", "0.00", "Bo", "2.00"]
  })
}

test "a chore earns its points once, whatever the network does" {
  play(() => {
    ann = organizer()
    add_chore(ann, "Bins", 2)
    tab = ann.open_tab("/")
    tab.set_network(each(:lost_request(1), :lost_reply(1), :repeat(5s)))
    tab.click("Mark Bins done")
    expect becomes_true(30s, () => tab.is_visible("You earned 2 points for “Bins”."))
    wait(30s)
    expect this_month(ann) == ["Ann: Bins 2"]
  })
}

test "a page that's left open moves on to the next day's chores at the house's midnight" {
  play(() => {
    ann = organizer(house: Settings { ..elm_street, zone: "Pacific/Kiritimati" })  // It's 23:00.
    add_chore(ann, "Bins", 2, due: 2)
    tab = ann.open_tab("/")
    expect due_titles(tab).is_empty()
    wait(62m)
    expect due_titles(tab) == ["Bins"] and tab.is_visible("Tuesday, March 2, 2027")
  })
}

test "what's been done today is listed until tomorrow" {
  play(() => {
    tab = ten_days_in().0.open_tab("/")
    expect tab.texts(css(".done-today :is(strong, small, .badge)"))
      == ["Shed", "Cy", "+8", "Windows", "Bo", "+9", "Gutters", "Ann", "+12"]
    move_clock(24h)
    tab.reload()
    expect tab.count(css(".done-today")) == 0
  })
}

test "clicking and typing at random never breaks a screen" {
  set_time_limit(5m)
  play(() => {
    (ann, _, _) = ten_days_in()
    add_chore(ann, "Bins", 2)
    ann.open_tab(each("/", "/chores", "/away", "/figures", "/house")).run_random_steps(40)
  })
}

test "only six coming chores are listed, and any later one that can be done early" {
  play(() => {
    ann = organizer()
    for day in 2..=8 { add_chore(ann, "{day}", 1, every_days: 1, due: day) }
    add_chore(ann, "Oven", 9, every_days: 60, due: 20)
    expect ann.open_tab("/").texts(css(".coming strong")) == ["2", "3", "4", "5", "6", "7", "Oven"]
  })
}
