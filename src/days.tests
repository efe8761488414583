import test_tabs { css }
import server/scenarios { TestClient }
import ./account { joined, signed_in }
import ./main { play }
import ./model/hours { hours }
import ./people { invited }

pub fn add_day(manager: TestClient, date: Str, opens: Str, closes: Str) -> Text {
  manager.send(Server.days.add("Mill Street Market", hours(date, opens, closes)))
}

test "a day can't be added once it has passed, or on top of another" with scenarios {
  play(() => {
    meg = signed_in("meg")
    expect add_day(meg, "2027-03-01", "06:00", "09:00") fails e
      and e.message == "That has already passed."
    _ = add_day(meg, "2027-03-06", "08:00", "14:00")
    for (opens, closes) in [("07:00", "08:20"), ("13:40", "18:00"), ("09:00", "10:00")] {
      expect add_day(meg, "2027-03-06", opens, closes) fails e
        and e.message == "There's already a sheet for those hours."
    }

    _ = add_day(meg, "2027-03-06", "06:00", "08:00")
    _ = add_day(meg, "2027-03-06", "14:00", "18:00")
    _ = add_day(meg, "9999-12-31", "08:00", "23:59")
  })
}

test "only a manager adds or removes a day, and a newcomer can't list them" with scenarios {
  play(() => {
    _ = add_day(signed_in("meg"), "2027-03-06", "08:00", "14:00")
    (val, _) = invited("val")
    removing = Server.days.remove(Seen.of(val.send(Server.days.list())[0]))
    expect val.send(removing) fails e and e.kind is :forbidden
    expect add_day(val, "2027-03-13", "08:00", "14:00") fails e and e.kind is :forbidden
    expect joined("mal").send(Server.days.list()) fails e and e.kind is :forbidden
  })
}

test "a new day starts from the last one, a week on, and can be removed" with scenarios, test_tabs {
  play(() => {
    meg = signed_in("meg")
    _ = add_day(meg, "2027-03-06", "09:00", "13:00")
    tab = meg.open_tab("/days")
    tab.click("Add a market day")
    tab.type("Length of a break", "30 minutes")
    tab.click("Start the sheet")
    tab.visit("/days")
    expect tab.texts(css("td a")) == ["Saturday, March 13, 2027", "Saturday, March 6, 2027"]
    expect tab.texts(css("td .day-hours"))
      == ["9:00 am to 1:00 pm, in 30-minute slots", "9:00 am to 1:00 pm, in 20-minute slots"]

    tab.click("Remove Mar 6, 2027")
    tab.click("Remove the sheet")
    expect tab.texts(css("td a")) == ["Saturday, March 13, 2027"]
  })
}
