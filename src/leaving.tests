// A page that's left only warns of a lost change if the server hadn't confirmed one.
import test_tabs { BrowserTab }
import server/scenarios { TestClient, wait }
import ./chores { add_chore }
import ./house { organizer }
import ./main { play }
import ./marks { this_month }

with scenarios, test_tabs

type WayOut = reload | close

// Leaves the page, and returns whether the next one warns.
fn warns_after(way: WayOut, tab: BrowserTab, member: TestClient) -> Bool {
  if way is :reload { tab.reload() } else { tab.close() }
  next = if way is :reload { tab } else { member.open_tab("/") }
  next.screen().contains("Your last change may not have been saved before you left.")
}

test "a mark that's been confirmed gives no warning, though Undo is still offered" {
  way = each(WayOut.all)
  play(() => {
    ann = organizer()
    add_chore(ann, "Bins", 2)
    tab = ann.open_tab("/")
    tab.click("Mark Bins done")
    wait(3s)
    expect tab.is_visible("You earned 2 points for “Bins”.") and tab.is_visible("Undo")
    expect not warns_after(way, tab, ann) and this_month(ann) == ["Ann: Bins 2"]
  })
}

test "a press that the server hasn't answered still gives the warning" {
  (way, target) = (each(WayOut.all), each("Mark Mop done", "Undo"))
  has_arrived = each(true, false)
  play(() => {
    ann = organizer()
    for title in ["Bins", "Mop"] { add_chore(ann, title, 2) }
    tab = ann.open_tab("/")
    tab.click("Mark Bins done")
    wait(1s)
    tab.set_network(if has_arrived { :late_reply(20s) } else { :late_request(20s) })
    tab.click(target)
    expect warns_after(way, tab, ann)

    // The next page has the server cancel a press that's still on its way.
    wait(1m)
    expect this_month(ann).size
      == if not has_arrived { 1 } else if target == "Undo" { 0 } else { 2 }
  })
}
