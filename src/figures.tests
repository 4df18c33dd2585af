import calls { Edit }
import test_tabs { BrowserTab, css }
import server/scenarios { TestClient, move_clock }
import ../share/settings { Settings }
import ./away { change_first_trip, go_away }
import ./chores { add_chore }
import ./house { elm_street, moved_in, organizer }
import ./main { play }
import ./marks { mark_done }

with scenarios

// Returns Ann, Bo and Cy on March 10. Ann has the most points, but the fewest per day at home. Bo
// would have the fewest if his trip were counted, and Cy would if her days began with the others'.
//
//     Ann  12 points in 10 days = 1.2
//     Bo    9 points in  6 days = 1.5
//     Cy    8 points in  4 days = 2
pub fn ten_days_in(chosen: Settings = elm_street) -> (TestClient, TestClient, TestClient) {
  (ann, bo) = (organizer(house: chosen), moved_in("Bo"))
  go_away(bo, 2, 5)
  go_away(bo, 20, 25)
  move_clock(24h * 6)
  cy = moved_in("Cy")
  move_clock(24h * 3)
  earn(ann, ann, "Gutters", 12)
  earn(ann, bo, "Windows", 9)
  earn(ann, cy, "Shed", 8)
  (ann, bo, cy)
}

fn earn(ann: TestClient, doer: TestClient, title: Str, points: Int) {
  add_chore(ann, title, points, every_days: 365, due: 10)
  _ = mark_done(doer, title)
  move_clock(1m)
}

// Each row of the table of figures, as one line.
pub fn figure_rows(tab: BrowserTab) -> List<Text> {
  names = tab.texts(css("[aria-label=Figures] .person strong"))
  numbers = tab.texts(css("[aria-label=Figures] tbody td:not(:first-child)"))
  width = numbers.size / names.size
  List.filled_by(names.size, at => "{names[at]} {numbers[at * width..(at + 1) * width].join(" ")}")
}

test "everyone sees the same days, points and rates, lowest first" with test_tabs {
  play(() => {
    (ann, _, cy) = ten_days_in()
    for member in [ann, cy] {
      tab = member.open_tab("/figures")
      expect figure_rows(tab) == ["Ann 10 0 10 12 1.20", "Bo 10 4 6 9 1.50", "Cy 4 0 4 8 2.00"]
      expect tab.texts(css(".person:has(.primary) strong")) == ["Ann"]
    }
  })
}

test "someone who has never been home has no rate, and isn't next" with test_tabs {
  play(() => {
    (ann, _) = (organizer(), moved_in("Bo"))
    go_away(ann, 1, 3)
    tab = ann.open_tab("/figures")
    expect figure_rows(tab) == ["Bo 1 0 1 0 0.00", "Ann 1 1 0 0 –"]
    expect tab.texts(css(".person .badge")) == ["Next up", "Away"]
  })
}

test "the figures follow a trip that's corrected, and a mark that's taken back" {
  play(() => {
    (ann, bo, _) = ten_days_in()
    change_first_trip(bo, 2, 3)
    add_chore(ann, "Bins", 2)
    ann.send(Server.marks.take_back(mark_done(bo, "Bins")))
    expect ann.send(Server.figures.everyone()).map(it => (it.earned, it.days_at_home))
      == [(12, 10), (9, 8), (8, 4)]
  })
}

test "a newcomer is still at home if a new time zone makes it yesterday" {
  play(() => {
    ann = organizer()
    honolulu = Settings { ..elm_street, zone: "Pacific/Honolulu" }
    _ = ann.send(Server.house.change(Edit.of(elm_street, honolulu)))
    expect ann.send(Server.figures.everyone()).map(it => (it.days_at_home, it.is_away))
      == [(1, false)]
  })
}
