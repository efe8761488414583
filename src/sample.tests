import calls { Seen }
import server/scenarios { wait }
import ./account { signed_in }
import ./main { play }
import ./sheets

test "the sample loads once, for the coming Saturday, and its people go with it" with scenarios {
  play(() => {
    (days_later, saturday) = each((0, "2027-03-06"), (5, "2027-03-13"))
    wait(24h * days_later)
    meg = signed_in("meg")
    id = meg.send(Server.sample.load("America/Chicago"))
    expect meg.send(Server.sample.load("UTC")) fails e and e.message.contains("already loaded")
    day = meg.send(Server.sheets.one(id)).day
    expect "{day.date}" == saturday and meg.send(Server.people.list()).size == 12

    meg.send(Server.days.remove(Seen.of(day)))
    expect meg.send(Server.people.list()).size == 1
  })
}
