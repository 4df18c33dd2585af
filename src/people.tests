import server/scenarios { TestClient, anonymous, checkpoint }
import ./account { email_of, mailed_code, signed_in }
import ./main { play }
import ./reset

with scenarios

// Returns someone who has accepted an invitation from Ann.
pub fn invited(name: Str) -> TestClient {
  (ann, since) = (signed_in("Ann"), checkpoint())
  ann.send(Server.people.invite(name, email_of(name)))
  anonymous().send(Server.reset.set_password(mailed_code(name, since), "a-password"))
  signed_in(name)
}

pub fn id_of(organizer: TestClient, name: Str) -> Text {
  everyone = organizer.send(Server.people.list())
  copy (everyone.first_where(it => it.email == email_of(name)) else panic("not listed")).id
}

test "only an organizer sees addresses, invites people or gives roles" {
  play(() => {
    (ann, bo) = (signed_in("Ann"), invited("Bo"))
    expect bo.send(Server.people.list()) fails e and e.kind is :forbidden
    expect bo.send(Server.people.invite("Cy", "cy@example.com")) fails e and e.kind is :forbidden
    promoting = Server.people.set_role(id_of(ann, "Bo"), :organizer)
    expect bo.send(promoting) fails e and e.kind is :forbidden
    ann.send(promoting)
    expect bo.send(Server.people.list()).size == 2
  })
}

test "an organizer can disable another, even the first, but not themselves" {
  play(() => {
    (ann, bo) = (signed_in("Ann"), invited("Bo"))
    ann.send(Server.people.set_role(id_of(ann, "Bo"), :organizer))
    bo.send(Server.people.set_disabled(id_of(bo, "Ann"), true))
    expect ann.send(Server.people.list()) fails e and e.kind is :signed_out
    expect bo.send(Server.people.set_disabled(id_of(bo, "Bo"), true)) fails e
      and e.kind is :forbidden
  })
}

test "an invitation that's withdrawn no longer works" {
  play(() => {
    (ann, since) = (signed_in("Ann"), checkpoint())
    ann.send(Server.people.invite("Bo", "bo@example.com"))
    code = mailed_code("Bo", since)
    ann.send(Server.people.withdraw(id_of(ann, "Bo")))
    expect anonymous().send(Server.reset.set_password(code, "a-password")) fails _
  })
}
