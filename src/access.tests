import server/access_test { Customer }
import server/scenarios { anonymous }
import server/two_worlds
import ../share/set_days { SetDays, Weekday }
import ./account { signed_in }
import ./away
import ./helpers {
  add_chore, edit_chore, go_away, id_of, in_march, invited, march, mark_done, moved_in, organizer,
  promoted_early,
}
import ./main { play }
import ./marks
import ./people

with scenarios

// A server holds one house, whose housemates are meant to see the same things. So this tests the
// roles, on every export, including any that's added later.
test "each route refuses the people that it isn't for" {
  set_time_limit(5m)
  access_test.run(play_in_house, set_up_people, [:shared("/*")])
}

test "only an organizer can tell what someone's email address is" {
  set_time_limit(5m)
  two_worlds.run(play, worlds => {
    (ann, bo) = (organizer(), moved_in("Bo"))
    _ = worlds.secretly_either(
      owner: ann,
      outsiders: [bo, anonymous()],
      () => ann.post_call(Server.people.invite("Cy", "cyd@example.com")),
      () => ann.post_call(Server.people.invite("Cy", "cyr@example.com")),
    )
  })
}

test "an organizer can't tell anyone's email address until they've moved in" {
  set_time_limit(5m)
  two_worlds.run(
    play,
    worlds => {
      (ann, ed) = (organizer(), promoted_early("Ed"))
      _ = worlds.secretly_either(
        owner: ann,
        outsiders: [ed],
        () => ann.post_call(Server.people.invite("Cy", "cyd@example.com")),
        () => ann.post_call(Server.people.invite("Cy", "cyr@example.com")),
      )
    },
    except: ["POST /_calls/house/move_in"],  // Ed may see the addresses after that.
  )
}

test "only a housemate can tell when someone will be away" {
  set_time_limit(5m)
  two_worlds.run(
    play,
    worlds => {
      (ann, not_moved_in, leaver) = (organizer(), invited("Bo"), moved_in("Cy"))
      ann.send(Server.people.move_out(id_of(ann, "Cy")))
      _ = worlds.secretly(
        owner: ann,
        outsiders: [not_moved_in, leaver, anonymous()],
        () => ann.post_call(Server.away.add(in_march(3, 5))),
      )
    },
    except: ["POST /_calls/house/move_in"],  // That makes Bo a housemate.
  )
}

fn play_in_house(scene: fn()) {
  play(() => {
    _ = organizer()
    scene()
  })
}

fn set_up_people(name: Str) -> Customer {
  (ann, member, leaver) = (signed_in("Ann"), moved_in(name), moved_in("left-{name}"))
  ann.send(Server.people.move_out(id_of(ann, "left-{name}")))
  add_chore(ann, "Feed the {name}", 2)
  _ = mark_done(member, "Feed the {name}")
  _ = member.send(Server.marks.history(march(1).year_month()))
  go_away(member, 3, 5)
  all_week = SetDays { weekdays: Weekday.all, if_missed: :skipped }
  walk: Text = "Walk the {name}"
  add_chore(ann, walk, 2, every_days: 1, days: all_week)
  _ = mark_done(member, walk, :yesterday)
  edit_chore(ann, walk, it => { it.set_days = SetDays { ..all_week, every_weeks: 2 } })
  signed_out = invited("old-{name}")
  expect signed_out.post("/_calls/sign_out", "").status() == 204
  Customer {
    people: [member],
    staff: [ann],
    staff_only: [
      "/_calls/people/*", "/_calls/chores/add", "/_calls/chores/change", "/_calls/chores/remove",
      "/_calls/house/set_up", "/_calls/house/change", "/_calls/house/zones",
    ],
    refused: [
      (signed_out, needs_account),
      (leaver, needs_account),
      (invited("new-{name}"), needs_moving_in),
      (promoted_early("early-{name}"), "{needs_moving_in} {setting_up}"),
    ],
  }
}

const needs_account = """
  /_calls/* except /_calls/account/sign_in /_calls/reset/* /_calls/session /_calls/sign_out
  """

const needs_moving_in = "{needs_account} /_calls/account/* /_calls/house/me /_calls/house/move_in"

// The first organizer needs these before they live here.
const setting_up = "/_calls/house/set_up /_calls/house/zones"
