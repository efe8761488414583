import server/scenarios { TestClient, anonymous, checkpoint }
import ./account { mailed_code, signed_in }
import ./main { play }
import ./people
import ./reset

// Returns someone whom the manager has invited, and their account's id.
pub fn invited(name: Str, role: Role = :member) -> (TestClient, Text) {
  (meg, since) = (signed_in("meg"), checkpoint())
  meg.send(Server.people.invite(Profile { name, kind: :volunteer }, "{name}@example.com"))
  anonymous().send(Server.reset.set_password(mailed_code(name, since), "a-password"))
  client = signed_in(name)
  id = id_of(client)
  meg.send(Server.people.set_role(id, role))
  (client, id)
}

pub fn id_of(client: TestClient) -> Text { client.send(Server.account.me()).id }

test "only a manager can list, invite, promote or disable people" with scenarios {
  play(() => {
    ((val, _), (_, wes_id)) = (invited("val"), invited("wes"))
    inviting = Server.people.invite(Profile { name: "cy", kind: :volunteer }, "cy@example.com")
    expect val.send(Server.people.list()) fails e and e.kind is :forbidden
    expect val.send(inviting) fails e and e.kind is :forbidden
    expect val.send(Server.people.set_role(wes_id, :manager)) fails e and e.kind is :forbidden
    expect val.send(Server.people.set_disabled(wes_id, true)) fails e and e.kind is :forbidden
  })
}

test "a manager who is demoted stops being one at once" with scenarios {
  play(() => {
    (ann, ann_id) = invited("ann", :manager)
    expect ann.send(Server.people.list()).size == 2
    signed_in("meg").send(Server.people.set_role(ann_id, :member))
    expect ann.send(Server.people.list()) fails e and e.kind is :forbidden
  })
}

test "a manager can disable another, even the first, but not themselves" with scenarios {
  play(() => {
    ((ann, ann_id), first) = (invited("ann", :manager), signed_in("meg"))
    ann.send(Server.people.set_disabled(id_of(first), true))
    expect first.send(Server.people.list()) fails e and e.kind is :signed_out
    expect ann.send(Server.people.set_disabled(ann_id, true)) fails e and e.kind is :forbidden
  })
}
