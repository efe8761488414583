import calls { Seen }
import test_tabs { css }
import server/scenarios { wait }
import ./account { signed_in }
import ./main { play }
import ./sheets

test "the sample loads once, for the coming Saturday, and its people go with it" with scenarios {
  play(() => {
    (days_later, saturday) = each((0, "2027-03-06"), (5, "2027-03-13"))
    wait(24h * days_later)
    meg = signed_in("meg")
    id = meg.send(Server.sample.load("America/Chicago"))
    expect meg.send(Server.sample.load("UTC")) fails e and e.message.contains("already loaded")
    day = meg.send(Server.sheets.one(id)).day
    expect "{day.date}" == saturday and meg.send(Server.people.list()).size == 12

    meg.send(Server.days.remove(Seen.of(day)))
    expect meg.send(Server.people.list()).size == 1
  })
}

test "the coming Saturday goes by the manager's own calendar" with scenarios {
  play(() => {
    // It's 8 pm on Friday in Chicago, or 10 am on Saturday in Auckland.
    (zone_name, since_friday_began_in_utc, saturday) =
      each(("America/Chicago", 26h, "2027-03-06"), ("Pacific/Auckland", 21h, "2027-03-13"))
    wait(24h * 4 - 9h + since_friday_began_in_utc)
    meg = signed_in("meg")
    id = meg.send(Server.sample.load(zone_name))
    expect "{meg.send(Server.sheets.one(id)).day.date}" == saturday
  })
}

test "covering the sample's open requests opens second breaks" with scenarios, test_tabs {
  play(() => {
    tab = signed_in("meg").open_tab("/")
    expect tab.is_visible("The clipboard is empty")
    tab.click("Load a sample market")
    expect tab.is_visible("4 of 7 covered") and tab.count(css(".slot")) == 18
    for line in [
      "Three Sisters Produce at 9:20 am",
      "Thornton Honey at 10:20 am",
      "Stony Hill Goat Cheese at 12:20 pm",
    ] {
      expect tab.has_text(css(".seconds"), "Second breaks open once")
      tab.click("Manage {line}")
      tab.click("Send June Castellano")
    }

    expect tab.is_visible("7 of 7 covered") and tab.has_text(css(".seconds"), "are open")
  })
}
