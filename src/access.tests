import server/access_test { Customer }
import server/scenarios { anonymous }
import server/two_worlds
import ./account { joined, signed_in }
import ./days { add_day }
import ./main { play }
import ./people { invited }
import ./profile { Profile }

// This finds each export by itself. It fails if a newcomer can see or change anything of another's,
// or if anyone but a manager can use what's only for managers.
test "each route keeps users apart" with scenarios {
  set_time_limit(5m)
  access_test.run(play, set_up_users, [:shared("/_calls/account/join"), :shared("/_calls/reset/*")])
}

// This plays a scene twice, changing only a secret, and fails if any route then sends an outsider
// something different.
test "only a manager can tell what someone's email address is" with scenarios {
  set_time_limit(5m)
  two_worlds.run(play, worlds => {
    (meg, (val, _)) = (signed_in("meg"), invited("val"))
    ann = Profile { name: "Ann", kind: :volunteer }
    _ = worlds.secretly_either(
      owner: meg,
      outsiders: [val, anonymous()],
      () => meg.post_call(Server.people.invite(ann, "ann@example.com")),
      () => meg.post_call(Server.people.invite(ann, "amy@example.com")),
    )
  })
}

// This is called for each of two users, on one server.
fn set_up_users(name: Str) -> Customer {
  (user, signed_out, meg) = (joined(name), joined("old-{name}"), signed_in("meg"))
  expect signed_out.post("/_calls/sign_out", "").status() == 204
  (leaver, leaver_id) = invited("left-{name}", :manager)
  meg.send(Server.people.invite(Profile { name, kind: :farmer }, "new-{name}@example.com"))
  date = if name == access_test.names[0] { "2027-03-06" } else { "2027-03-13" }
  _ = add_day(meg, date, "08:00", "09:00")
  Customer {
    people: [user],
    staff: [copy meg],
    staff_only: ["/_calls/people/*", "/_calls/days/*"],
    refused: [(signed_out, "/_calls/account/me")],
    leavers: [(leaver, meg.new_call(Server.people.set_disabled(leaver_id, true)))],
  }
}
