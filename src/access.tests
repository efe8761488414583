import calls { Edit }
import server/access_test { Customer }
import server/scenarios { anonymous }
import server/two_worlds
import ./account { joined, signed_in }
import ./days { add_day }
import ./main { play }
import ./market { Member }
import ./people { id_of, invited }
import ./profile { Profile }
import ./notes

// This finds each export by itself. It fails if a farmer or a volunteer can act as another, if they
// can use what's only for managers, or if a newcomer can use anything but their own account.
test "each route keeps users apart" with scenarios {
  set_time_limit(5m)
  access_test.run(play, set_up_users, [
    :shared("/_calls/account/join"),
    :shared("/_calls/reset/*"),

    // Everyone who has been let in reads and writes on the same sheets.
    :shared("/_calls/sheets/* /_calls/days/list"),
    :shared_input("/*", "sheet_id"),
    :shared_table("sheets"),

    // Any volunteer may cover any farmer.
    :shared_input("/_calls/covering/*", "farmer_id"),
  ])
}

// This plays a scene twice, changing only a secret, and fails if any route then sends an outsider
// something different.
test "only a manager can tell what someone's email address is" with scenarios {
  set_time_limit(5m)
  two_worlds.run(play, worlds => {
    (meg, (val, _)) = (signed_in("meg"), invited("val"))
    ann = Profile { name: "Ann", kind: :volunteer }
    _ = worlds.secretly_either(
      owner: meg,
      outsiders: [val, anonymous()],
      () => meg.post_call(Server.people.invite(ann, "ann@example.com")),
      () => meg.post_call(Server.people.invite(ann, "amy@example.com")),
    )
  })
}

// This is called for each of two users, on one server.
fn set_up_users(name: Str) -> Customer {
  (newcomer, signed_out, manager) = (joined("new-{name}"), joined("old-{name}"), signed_in("meg"))
  expect signed_out.post("/_calls/sign_out", "").status() == 204
  (leaver, leaver_id) = invited("left-{name}", :manager)
  manager.send(Server.people.invite(Profile { name, kind: :farmer }, "asked-{name}@example.com"))

  date = if name == access_test.names[0] { "2027-03-06" } else { "2027-03-13" }
  meg = Member {
    client: manager,
    id: id_of(manager),
    sheet_id: add_day(manager, date, "08:00", "09:00"),
  }

  (farmer, volunteer) = (meg.lets_in(name, :farmer), meg.lets_in("helper-{name}", :volunteer))
  meg.lets_in("tent-{name}", :volunteer).works(0, 3)
  volunteer.works(0, 3)
  _ = farmer.client.send(Server.notes.save(meg.sheet_id, Edit.of("", "The cash box of {name}")))
  terms = farmer.asks(0)
  farmer.changes(terms, 0, :watch)
  volunteer.covers(terms)
  volunteer.takes_off(volunteer, terms)

  Customer {
    people: [farmer.client, volunteer.client],
    staff: [copy manager],
    staff_only: ["/_calls/people/* /_calls/sample/*", "/_calls/days/* except /_calls/days/list"],
    refused: [(signed_out, "/_calls/account/me"), (newcomer, closed_to_newcomers)],
    leavers: [(leaver, manager.new_call(Server.people.set_disabled(leaver_id, true)))],
  }
}

// `sheets.current` gives a newcomer none, as sheets.tests shows.
const closed_to_newcomers = """
  /_calls/* except /_calls/account/* /_calls/reset/* /_calls/session /_calls/sign_out
  /_calls/sheets/current
  """
