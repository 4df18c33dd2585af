// A page that's left only warns of a lost change if the server hadn't confirmed one.
import test_tabs { BrowserTab }
import server/scenarios { TestClient, wait }
import ./helpers { add_chore, go_away, mark_done, moved_in, organizer, this_month }
import ./main { play }

with scenarios, test_tabs

const warning = "Your last change may not have been saved before you left."

type WayOut = reload | close

// Leaves the page, and returns whether the next one warns.
fn warns_after(way: WayOut, tab: BrowserTab, member: TestClient) -> Bool {
  if way is :reload { tab.reload() } else { tab.close() }
  next = if way is :reload { tab } else { member.open_tab("/") }
  next.screen().contains(warning)
}

test "a mark that's been confirmed gives no warning, though Undo is still offered" {
  way = each(WayOut.all)
  play(() => {
    ann = organizer()
    add_chore(ann, "Bins", 2)
    tab = ann.open_tab("/")
    tab.click("Mark Bins done")
    wait(3s)
    expect tab.is_visible("You earned 2 points for “Bins”.") and tab.is_visible("Undo")
    expect not warns_after(way, tab, ann) and this_month(ann) == ["Ann: Bins 2"]
  })
}

test "a press that the server hasn't answered still gives the warning" {
  (way, target) = (each(WayOut.all), each("Mark Mop done", "Undo"))
  has_arrived = each(true, false)
  play(() => {
    ann = organizer()
    for title in ["Bins", "Mop"] { add_chore(ann, title, 2) }
    tab = ann.open_tab("/")
    tab.click("Mark Bins done")
    wait(1s)
    tab.set_network(if has_arrived { :late_reply(20s) } else { :late_request(20s) })
    tab.click(target)
    expect warns_after(way, tab, ann)

    // The next page has the server cancel a press that's still on its way.
    wait(1m)
    expect this_month(ann).size
      == if not has_arrived { 1 } else if target == "Undo" { 0 } else { 2 }
  })
}

test "the warning is taken back if the next page learns that a removal was saved" {
  (address, opener, remover) =
    each(("/chores", "Edit Bins", "Remove chore"), ("/away", "Edit Mar 20", "Remove trip"))
  play(() => {
    ann = organizer()
    add_chore(ann, "Bins", 2)
    go_away(ann, 20, 20)
    tab = ann.open_tab(address)
    for target in [opener, remover] { tab.click(target) }
    tab.set_network(:late_reply(5s))
    tab.click("Remove")
    tab.reload()
    wait(1m)
    expect not tab.is_visible(opener) and not tab.screen().contains(warning)
  })
}

// Each way to make a change, as the presses that lead to it.
table Errand | address: Str | presses: Str {
  mark       | "/"          | "Mark Bins done, Undo"
  yesterday  | "/"          | "I did it yesterday: Bins, Undo"
  take_back  | "/figures"   | "Take back Mop from Ann, Take it back"
  edit_chore | "/chores"    | "Edit Bins, On set days, Monday, Save"
  drop_chore | "/chores"    | "Edit Bins, Remove chore, Remove"
  add_trip   | "/away"      | "Add a trip, Add trip"
  drop_trip  | "/away"      | "Edit Mar 20, Remove trip, Remove"
  promote    | "/house"     | "Change Bo, Make an organizer, Make organizer"
  move_out   | "/house"     | "Change Bo, Move out, Move them out, Change Bo, Let back in"
  settings   | "/house"     | "Save settings"
}

test "once the server has answered, leaving after any press gives no warning" {
  set_time_limit(5m)
  errand = each(Errand.all)
  presses = errand.presses.split_text(", ").list()
  count = each(1..=presses.size)
  play(() => {
    (ann, _) = (organizer(), moved_in("Bo"))
    for title in ["Bins", "Mop"] { add_chore(ann, title, 2) }
    _ = mark_done(ann, "Mop")
    go_away(ann, 20, 20)
    tab = ann.open_tab(errand.address)
    for target in presses[..count] {
      tab.click(target)
      wait(1s)
    }

    expect not warns_after(:reload, tab, ann) and tab.browser_messages().is_empty()
  })
}

test "each mark has its own Undo, which lasts on another screen until it runs out" {
  play(() => {
    ann = organizer()
    for title in ["Bins", "Mop"] { add_chore(ann, title, 2) }
    tab = ann.open_tab("/")
    tab.click("Mark Bins done")
    wait(6s)
    tab.click("Mark Mop done")
    tab.click("Chores")
    expect tab.count("Undo") == 2
    wait(6s)
    tab.click("Undo")
    expect this_month(ann) == ["Ann: Bins 2"] and tab.count("Undo") == 0
  })
}
