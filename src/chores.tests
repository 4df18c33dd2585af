import test_tabs
import server/scenarios { anonymous }
import ./house { organizer }
import ./main { play }

with scenarios

test "a new house has no chores, and a visitor can't see the list" with test_tabs {
  play(() => {
    expect organizer().open_tab("/").is_visible("No chores yet.")
    expect anonymous().send(Server.chores.list()) fails e and e.kind is :signed_out
  })
}
