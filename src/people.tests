import calls { Edit }
import sim
import tasks
import test_tabs { css }
import server/scenarios { TestClient, anonymous, checkpoint, kill, move_clock, start }
import ../share/settings { Settings }
import ./account { email_of, mailed_code, signed_in }
import ./board
import ./figures
import ./helpers {
  accepts, add_chore, elm_street, figure_rows, id_of, invited, moved_in, organizer, promoted,
  promoted_early, send_invitation, ten_days_in, this_month, wait_until,
}
import ./house
import ./main { play }
import ./reset

with scenarios

fn listed_names(asker: TestClient) -> List<Text> {
  asker.send(Server.people.list()).map(it => it.name)
}

test "only an organizer sees addresses, invites people or gives roles" {
  play(() => {
    (ann, bo) = (organizer(), moved_in("Bo"))
    expect bo.send(Server.people.list()) fails e and e.kind is :forbidden
    expect bo.send(Server.people.invite("Cy", "cy@example.com")) fails e and e.kind is :forbidden
    promoting = Server.people.set_role(id_of(ann, "Bo"), :organizer)
    expect bo.send(promoting) fails e and e.kind is :forbidden
    ann.send(promoting)
    expect bo.send(Server.people.list()).size == 2
  })
}

test "someone who is made an organizer can't act as one until they've moved in" with test_tabs {
  play(() => {
    (ann, _, ed) = (organizer(), moved_in("Cy"), promoted_early("Ed"))
    ann.send(Server.people.invite("Di", email_of("Di")))
    (cy_id, listed) = (id_of(ann, "Cy"), ann.send(Server.people.list()))
    renaming = Server.house.change(Edit.of(elm_street, Settings { ..elm_street, name: "Ed's" }))
    replies = [
      ed.post_call(Server.people.list()),
      ed.post_call(Server.people.invite("Flo", email_of("Flo"))),
      ed.post_call(Server.people.invite("Cy", email_of("Cy"))),
      ed.post_call(Server.people.withdraw(id_of(ann, "Di"))),
      ed.post_call(Server.people.set_role(cy_id, :organizer)),
      ed.post_call(Server.people.move_out(cy_id)),
      ed.post_call(Server.people.let_back_in(cy_id)),
      ed.post_call(renaming),
    ]

    expect replies.all(reply => reply.status() == 403 and reply.contains("not_moved_in"))
    expect ann.send(Server.people.list()) == listed
    expect ed.send(Server.house.set_up("Ed", elm_street)) fails e
      and e.message == "The house has been set up already."

    tab = ed.open_tab("/house")
    expect not tab.is_visible(email_of("Cy"))
    tab.click("Move in today")
    expect tab.is_visible(email_of("Cy"))
    ed.send(Server.people.move_out(cy_id))
    expect ed.send(renaming).name == "Ed's"
  })
}

test "an organizer can move out another, even the first, but not themselves" {
  play(() => {
    (ann, bo) = (organizer(), moved_in("Bo"))
    ann.send(Server.people.set_role(id_of(ann, "Bo"), :organizer))
    bo.send(Server.people.move_out(id_of(bo, "Ann")))
    expect ann.send(Server.people.list()) fails e and e.kind is :signed_out
    expect bo.send(Server.people.move_out(id_of(bo, "Bo"))) fails e and e.kind is :forbidden
  })
}

test "a promotion that's confirmed after someone has been moved out is refused" with test_tabs {
  play(() => {
    (ann, bo, _) = (organizer(), moved_in("Bo"), moved_in("Cy"))
    ann.send(Server.people.set_role(id_of(ann, "Bo"), :organizer))
    tab = ann.open_tab("/house")
    tab.click("Change Cy")
    tab.click("Make an organizer")
    bo.send(Server.people.move_out(id_of(bo, "Cy")))
    tab.click("Make organizer")
    bo.send(Server.people.let_back_in(id_of(bo, "Cy")))
    expect not signed_in("Cy").send(Server.house.me()).is_organizer
    expect tab.is_visible("Cy has been moved out. Let them back in first.")
  })
}

type Step = promote | demote | move_out | let_back_in | arrive

// A screen that's out of date can send any of these at any time.
test "someone is an organizer just if they were made one since they were last let in" (
  steps: [Step; 12],
) {
  set_time_limit(2m)
  play(() => {
    (ann, _) = (organizer(), moved_in("Bo"))
    id = id_of(ann, "Bo")
    var status = Status.living_here, role = Role.housemate
    for step in steps {
      match step {
        :promote | :demote => {
          given = if step is :promote { Role.organizer } else { Role.housemate }
          _ = ann.post_call(Server.people.set_role(id, given))
          if status is not :moved_out { role = given }
        }
        :move_out => {
          ann.send(Server.people.move_out(id))
          status = :moved_out
          role = :housemate
        }
        :let_back_in => {
          ann.send(Server.people.let_back_in(id))
          if status is :moved_out { status = :expected }
        }
        :arrive => if status is :expected {
          signed_in("Bo").send(Server.house.move_in("Bo"))
          status = :living_here
        }
      }

      bo = copy ann.send(Server.people.list())[1]
      expect (bo.status, bo.role) == (status, role)
    }
  })
}

test "an invitation that's withdrawn no longer works" {
  play(() => {
    ann = organizer()
    code = send_invitation(ann, "Bo")
    ann.send(Server.people.withdraw(id_of(ann, "Bo")))
    expect anonymous().send(Server.reset.set_password(code, "a-password")) fails _
  })
}

test "moving someone out withdraws the open invitations that they were the last to send"
    with test_tabs {
  play(() => {
    (ann, bo) = (organizer(), promoted("Bo"))
    [di, ed, _] = ["Di", "Ed", "Flo"].map(name => send_invitation(bo, name)) else panic("three")
    expect accepts(ed)
    flo = send_invitation(ann, "Flo")
    kill()
    start([])

    tab = ann.open_tab("/house")
    for target in ["Change Bo", "Move out"] { tab.click(target) }
    asked = tab.texts(css("dialog p"))
    tab.click("Move them out")
    ann.send(Server.people.let_back_in(id_of(ann, "Bo")))
    expect not accepts(di) and listed_names(ann) == ["Ann", "Bo", "Ed", "Flo"]
    expect asked[0].starts_with("Their invitation to Di will be withdrawn. Bo will be signed out")

    signed_in("Ed").send(Server.house.move_in("Ed"))
    expect accepts(flo) and accepts(send_invitation(ann, "Di"))
  })
}

test "an invitation isn't withdrawn until the confirmation has named it" with test_tabs {
  play(() => {
    (ann, bo) = (organizer(), promoted("Bo"))
    for name in ["Di", "Ed"] { _ = send_invitation(bo, name) }
    tab = ann.open_tab("/house")
    for target in ["Change Bo", "Move out"] { tab.click(target) }
    _ = send_invitation(bo, "Flo")
    tab.click("Move them out")
    expect tab.is_visible("Bo has just invited Flo. Try again.") and listed_names(bo).size == 5

    for target in ["Change Bo", "Move out"] { tab.click(target) }
    expect tab.has_text(css("dialog"), "Their invitations to Di, Ed and Flo will be withdrawn.")
    tab.click("Move them out")
    expect tab.texts(css(".people strong")) == ["Ann", "Bo"]
  })
}

data Link { guest: Text, sender: Text, code: Text, is_accepted: Bool = false }

// Each generated `_run` gives the test another run, in which it draws other steps.
test "a link works just while it's the newest, and its sender hasn't been moved out" (_run: u64) {
  set_time_limit(5m)
  play(() => {
    (ann, _, _) = (organizer(), promoted("Bo"), promoted("Cy"))
    var codes = List<Text>(), links = List<Link>()
    for _ in 0..30 {
      (sender, guest) = (sim.one_of(["Ann", "Bo", "Cy"]), sim.one_of(["Di", "Ed", "Flo", "Gus"]))
      is_open = links.any(it => it.guest == guest and not it.is_accepted)
      match Sim.below(8) {
        0..=2 => if is_open or links.all(it => it.guest != guest) {
          if is_open {
            ann.send(Server.people.set_role(id_of(ann, guest), :housemate))
          }

          link = Link { guest, sender, code: send_invitation(signed_in(sender), guest) }
          codes.push(link.code)
          links = links.filter(it => it.guest != guest) + [link]
        }
        3 => if not codes.is_empty() {
          code = sim.one_of(codes)
          expect accepts(code) == links.any(it => it.code == code and not it.is_accepted)
          for edit link in links { link.is_accepted = link.is_accepted or link.code == code }
        }

        // No screen offers this, but any organizer can ask the server for it.
        4 => if is_open {
          signed_in(sender).send(Server.people.set_role(id_of(ann, guest), :organizer))
        }
        else => if sender != "Ann" {
          id = id_of(ann, sender)
          if Sim.below(2) == 0 { ann.send(Server.people.set_role(id, :housemate)) }
          ann.send(Server.people.move_out(id))
          links.retain(it => it.sender != sender or it.is_accepted)
          ann.send(Server.people.let_back_in(id))
          signed_in(sender).send(Server.house.move_in(sender))
          ann.send(Server.people.set_role(id, :organizer))
        }
      }

      expect listed_names(ann)[3..].sorted() == links.map(it => it.guest).sorted()
    }

    for code in codes {
      expect accepts(code) == links.any(it => it.code == code and not it.is_accepted)
    }
  })
}

test "nobody is left invited by someone who is moved out at that moment" {
  head_start = each(0ms, 1ms, 5ms, 1s)
  play(() => {
    simulate(only: [], () => {
      (ann, bo) = (organizer(), promoted("Bo"))
      (code, moving_out) = (send_invitation(bo, "Di"), Server.people.move_out(id_of(ann, "Bo")))
      worked = tasks.map_index(3, i => {
        if i == 0 { return accepts(code) }
        if i == 1 {
          return bo.post_call(Server.people.invite("Ed", email_of("Ed"))).status() == 200
        }

        scenarios.wait(head_start)
        ann.post_call(moving_out).status() == 200
      })

      expect worked[2] and listed_names(ann).size == if worked[0] { 3 } else { 2 }
      expect ann.send(Server.people.list()).all(it => it.status is not :invited)
    })
  })
}

test "someone who moves out is handed nothing, and the days until they're back are days away"
    with test_tabs {
  play(() => {
    (ann, bo, _) = ten_days_in()
    add_chore(ann, "Bins", 2)
    ann.send(Server.people.move_out(id_of(ann, "Bo")))
    expect bo.send(Server.house.move_in("Bo")) fails e and e.kind is :signed_out
    expect ann.send(Server.board.today()).due[0].figures.map(it => it.name) == ["Ann", "Cy"]
    expect this_month(ann).has("Bo: Windows 9")

    move_clock(24h * 4)
    ann.send(Server.people.let_back_in(id_of(ann, "Bo")))
    signed_in("Bo").send(Server.house.move_in("Bo"))
    tab = ann.open_tab("/figures")
    expect figure_rows(tab).last() == "Bo 14 7 7 9 1.29"
    tab.click("Away")
    expect tab.is_visible("Bo · Moved out") and tab.is_visible("Mar 11 to Mar 13 · 3 days")
  })
}

test "someone who is moved out before they've moved in has no days away once they arrive"
    with test_tabs {
  play(() => {
    (ann, _) = (organizer(), invited("Di"))
    ann.send(Server.people.move_out(id_of(ann, "Di")))
    expect ann.open_tab("/house").texts(css(".people li:last-child .badge")) == ["Moved out"]

    wait_until(ann, 5)
    ann.send(Server.people.let_back_in(id_of(ann, "Di")))
    signed_in("Di").send(Server.house.move_in("Di"))
    expect figure_rows(ann.open_tab("/figures")) == ["Ann 5 0 5 0 0.00", "Di 1 0 1 0 0.00"]
  })
}

test "someone can't stay by moving in again just as they're being moved out" {
  play(() => {
    simulate(only: [], () => {
      (ann, bo) = (organizer(), moved_in("Bo"))
      moving_out = Server.people.move_out(id_of(ann, "Bo"))
      _ = tasks.map_index(4, i => {
        if i == 0 { ann.post_call(moving_out) } else { bo.post_call(Server.house.move_in("Bo")) }
      })

      expect ann.send(Server.figures.everyone()).map(it => it.name) == ["Ann"]
    })
  })
}

test "if two organizers move each other out at once, one of them is left" {
  play(() => {
    (ann, bo) = (organizer(), moved_in("Bo"))
    (pair, others) = ([ann, bo], [id_of(ann, "Bo"), id_of(ann, "Ann")])
    ann.send(Server.people.set_role(others[0], :organizer))
    replies = simulate(only: [], () => {
      tasks.map_index(2, i => pair[i].post_call(Server.people.move_out(others[i])))
    })

    expect replies.count(reply => reply.status() == 200) == 1
    left = if replies[0].status() == 200 { ann } else { bo }
    expect left.send(Server.people.list()).count(it => it.status is :living_here) == 1
  })
}

test "an organizer invites someone, promotes them, moves them out and lets them back"
    with test_tabs {
  play(() => {
    (tab, since) = (organizer().open_tab("/"), checkpoint())
    tab.click("House")
    tab.type("Their name", "Bo")
    tab.type("Their email", "bo@example.com")
    tab.click("Send invitation")
    badges = css(".people li:last-child .badge")
    expect tab.texts(badges) == ["Invited"]
    anonymous().send(Server.reset.set_password(mailed_code("Bo", since), "a-password"))
    bos = signed_in("Bo").open_tab("/")
    bos.click("Move in today")
    expect bos.is_visible("Figures") and not bos.is_visible("House")

    tab.reload()
    tab.click("Change Bo")
    tab.click("Make an organizer")
    tab.click("Make organizer")
    expect tab.texts(badges) == ["Organizer"]
    tab.click("Change Bo")
    tab.click("Move out")
    tab.click("Move them out")
    expect tab.texts(badges) == ["Moved out"]
    tab.click("Change Bo")
    tab.click("Let back in")
    expect tab.texts(badges) == ["Not moved in yet"]
  })
}
