import calls { Edit, Seen }
import server/access_test { Customer }
import server/scenarios { anonymous }
import server/two_worlds
import ./account { joined, signed_in }
import ./days { add_day }
import ./main { play }
import ./market { Member, after_first_shift }
import ./model/hours { hours }
import ./model/person { Kind }
import ./model/sheet { Shift, Spot }
import ./people { id_of, invited }
import ./profile { Profile }
import ./sheets { Terms }
import ./breaks
import ./notes
import ./sample
import ./covering

// This finds each export by itself. It fails if a farmer or a volunteer can act as another, if they
// can use what's only for managers, or if a newcomer can use anything but their own account.
test "each route keeps users apart" with scenarios {
  set_time_limit(5m)
  access_test.run(play, set_up_users, [
    :shared("/_calls/account/join"),
    :shared("/_calls/reset/*"),

    // Everyone who has been let in reads and writes on the same sheets.
    :shared("/_calls/sheets/* /_calls/days/list"),
    :shared_input("/*", "sheet_id"),
    :shared_table("sheets"),

    // Any volunteer may cover any farmer.
    :shared_input("/_calls/covering/*", "farmer_id"),
  ])
}

// This plays a scene twice, changing only a secret, and fails if any route then sends an outsider
// something different.
test "only a manager can tell what someone's email address is" with scenarios {
  set_time_limit(5m)
  two_worlds.run(play, worlds => {
    (meg, (val, _)) = (signed_in("meg"), invited("val"))
    ann = Profile { name: "Ann", kind: :volunteer }
    outsiders = [val, anonymous()]
    _ = worlds.secretly_either(
      owner: meg,
      outsiders: outsiders,
      () => meg.post_call(Server.people.invite(ann, "ann@example.com")),
      () => meg.post_call(Server.people.invite(ann, "amy@example.com")),
    )

    // The test can't make these calls up.
    ann_id = meg.send(Server.people.list()).first_where(it => it.profile == ann)?.id
      else panic("she was just invited")
    _ = add_day(meg, "2027-03-13", "08:00", "09:00")
    day = Seen.of(meg.send(Server.days.list())[0])
    for outsider in outsiders {
      _ = outsider.post_call(
        Server.days.add("ann@example.com", hours("2027-03-20", "08:00", "09:00"))
      )
      _ = outsider.post_call(Server.days.remove(day))
      _ = outsider.post_call(
        Server.covering.withdraw(day.value.id, Spot { slot: 0, farmer_id: ann_id }, ann_id)
      )
      _ = outsider.post_call(Server.people.withdraw(ann_id))
      _ = outsider.post_call(Server.sample.load("UTC"))
    }
  })
}

// This is called for each of two users, on one server.
fn set_up_users(name: Str) -> Customer {
  (newcomer, signed_out, manager) = (joined("new-{name}"), joined("old-{name}"), signed_in("meg"))
  expect signed_out.post("/_calls/sign_out", "").status() == 204
  (leaver, leaver_id) = invited("left-{name}", :manager)
  manager.send(Server.people.invite(Profile { name, kind: :farmer }, "asked-{name}@example.com"))

  // A day can only be added once, so it comes after the people who have to try that call.
  meg = Member { client: manager, id: id_of(manager), sheet_id: "" }
  members = [
    meg.lets_in(name, :farmer),
    meg.lets_in("helper-{name}", :volunteer),
    meg.lets_in("tent-{name}", :volunteer),
  ]
  date = if name == access_test.names[0] { "2027-03-06" } else { "2027-03-13" }
  sheet_id = add_day(manager, date, "08:00", "09:00")
  [farmer, volunteer, at_tent] =
    members.map(member => Member { ..member, sheet_id }) else panic("three were let in")

  all_day = Shift { from: 0, until: 3 }
  for member in [at_tent, volunteer] { member.sets_shift(member.id, none, all_day) }
  volunteer.client.send(Server.covering.end_shift(sheet_id, volunteer.id))
  shorter = Shift { from: 0, until: 2 }
  volunteer.sets_shift(volunteer.id, none, shorter, known_absence: after_first_shift)
  farmer.writes_note("The cash box of {name}")
  farmer.cancels(farmer.asks(1))  // so that the test has a farmer's request to copy
  fill_last_slot(Member { ..meg, sheet_id }, name)
  terms = farmer.asks(0)
  farmer.changes(terms, 0, :sell)
  farmer.changes(Terms { ..terms, need: :sell }, 0, :watch)
  volunteer.covers(terms)
  _ = farmer.keeps(volunteer, farmer.keeps(volunteer, terms, 1), 0)
  volunteer.takes_off(volunteer, terms)

  // The manager who leaves is covering a stall, and so could read its note.
  Member { ..meg, sheet_id }.sets_shift(leaver_id, none, all_day)
  manager.send(Server.covering.cover(Seen.of(terms), leaver_id))
  expect leaver.send(Server.notes.read(sheet_id, farmer.id)) is not none

  Customer {
    people: [farmer.client, volunteer.client, at_tent.client],
    staff: [copy manager],
    staff_only: [
      "/_calls/people/* /_calls/plans/* /_calls/sample/*",
      "/_calls/days/* except /_calls/days/list",
    ],
    refused: [(signed_out, "/_calls/account/me"), (newcomer, closed_to_newcomers)],
    leavers: [(leaver, manager.new_call(Server.people.set_disabled(leaver_id, true)))],
  }
}

// This plan names only people on paper. If a manager's call named one of the users, the test would
// take it to be giving them access, and wouldn't try them on the calls before it.
fn fill_last_slot(meg: Member, name: Str) {
  [farmer_id, volunteer_id] = [Kind.farmer, :volunteer].map(kind => {
    meg.client.send(Server.people.add_on_paper(Profile { name: "paper-{name}", kind }))
  }) else panic("two were added")

  meg.sets_shift(volunteer_id, none, Shift { from: 2, until: 3 })
  meg.client.send(Server.breaks.ask(meg.sheet_id, Spot { slot: 2, farmer_id }, :watch))
  meg.saves(meg.plans())
}

// `sheets.current` gives a newcomer none, as sheets.tests shows.
const closed_to_newcomers = """
  /_calls/* except /_calls/account/* /_calls/reset/* /_calls/session /_calls/sign_out
  /_calls/sheets/current
  """
