import calls { Edit }
import test_tabs { BrowserTab, css }
import server/scenarios { TestClient, move_clock }
import ../share/settings { Settings }
import ./helpers {
  add_chore, change_first_trip, elm_street, figure_rows, go_away, mark_done, moved_in, organizer,
  take_back, ten_days_in,
}
import ./house
import ./main { play }

with scenarios

test "everyone sees the same days, points and rates, lowest first" with test_tabs {
  play(() => {
    (ann, _, cy) = ten_days_in()
    for member in [ann, cy] {
      tab = member.open_tab("/figures")
      expect figure_rows(tab) == ["Ann 10 0 10 12 1.20", "Bo 10 4 6 9 1.50", "Cy 4 0 4 8 2.00"]
      expect tab.texts(css(".person:has(.primary) strong")) == ["Ann"]
    }
  })
}

test "someone who has never been home has no rate, and isn't next" with test_tabs {
  play(() => {
    (ann, _) = (organizer(), moved_in("Bo"))
    go_away(ann, 1, 3)
    tab = ann.open_tab("/figures")
    expect figure_rows(tab) == ["Bo 1 0 1 0 0.00", "Ann 1 1 0 0 –"]
    expect tab.texts(css(".person .badge")) == ["Next up", "Away"]
  })
}

test "the figures follow a trip that's corrected, and a mark that's taken back" {
  play(() => {
    (ann, bo, _) = ten_days_in()
    change_first_trip(bo, 2, 3)
    add_chore(ann, "Bins", 2)
    take_back(ann, mark_done(bo, "Bins"))
    expect ann.send(Server.figures.everyone()).map(it => (it.earned, it.days_at_home))
      == [(12, 10), (9, 8), (8, 4)]
  })
}

test "a newcomer is still at home if a new time zone makes it yesterday" {
  play(() => {
    ann = organizer()
    honolulu = Settings { ..elm_street, zone: "Pacific/Honolulu" }
    _ = ann.send(Server.house.change(Edit.of(elm_street, honolulu)))
    expect ann.send(Server.figures.everyone()).map(it => (it.days_at_home, it.is_away))
      == [(1, false)]
  })
}
