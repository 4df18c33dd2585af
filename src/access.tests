import server/access_test { Customer }
import server/scenarios { anonymous }
import server/two_worlds
import ./account { signed_in }
import ./main { play }
import ./people { id_of, invited }

with scenarios

// A server holds one house, whose housemates are meant to see the same things. So this tests the
// roles, on every export, including any that's added later.
test "each route refuses the people that it isn't for" {
  set_time_limit(5m)
  access_test.run(play, set_up_people, [:shared("/*")])
}

test "only an organizer can tell what someone's email address is" {
  set_time_limit(5m)
  two_worlds.run(play, worlds => {
    (ann, bo) = (signed_in("Ann"), invited("Bo"))
    _ = worlds.secretly_either(
      owner: ann,
      outsiders: [bo, anonymous()],
      () => ann.post_call(Server.people.invite("Cy", "cyd@example.com")),
      () => ann.post_call(Server.people.invite("Cy", "cyr@example.com")),
    )
  })
}

fn set_up_people(name: Str) -> Customer {
  (ann, housemate, leaver) = (signed_in("Ann"), invited(name), invited("left-{name}"))
  ann.send(Server.people.set_disabled(id_of(ann, "left-{name}"), true))
  signed_out = invited("old-{name}")
  expect signed_out.post("/_calls/sign_out", "").status() == 204
  Customer {
    people: [housemate],
    staff: [ann],
    staff_only: ["/_calls/people/*"],
    refused: [(signed_out, needs_account), (leaver, needs_account)],
  }
}

const needs_account = """
  /_calls/* except /_calls/account/sign_in /_calls/reset/* /_calls/session /_calls/sign_out
  """
