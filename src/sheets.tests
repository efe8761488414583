import test_tabs { css }
import server/scenarios { anonymous, becomes_true, wait }
import ./account { joined, signed_in }
import ./days { add_day }
import ./main { play }
import ./market { Market, open_market, wait_until }

test "each slot's breaks follow from who is on duty in it" with scenarios {
  play(() => {
    Market { fay, val, wes, zoe, .. } = open_market()
    val.works(0, 5)
    wes.works(1, 4)
    zoe.works(2, 3)
    expect fay.reads().slots.map(slot => slot.on_duty) == [1, 2, 3, 2, 1, 0]
    expect fay.reads().slots.map(slot => slot.free_places) == [0, 1, 2, 1, 0, 0]
    expect wes.reads().volunteers.map(it => it.shift) == [some(Shift { from: 1, until: 4 })]
  })
}

test "the current sheet is the next to close, or else the last" with scenarios {
  play(() => {
    meg = signed_in("meg")
    expect meg.send(Server.sheets.current()) is none
    later = add_day(meg, "2027-03-01", "12:00", "13:00")
    sooner = add_day(meg, "2027-03-01", "08:00", "10:00")
    expect meg.send(Server.sheets.current())?.day.id == sooner
    wait(each(1h, 5h))
    expect meg.send(Server.sheets.current())?.day.id == later
  })
}

test "nobody sees a sheet until they're let in, or if they're turned away" with scenarios {
  play(() => {
    Market { meg, .. } = open_market()
    reading = Server.sheets.one(meg.sheet_id)
    expect anonymous().send(reading) fails e and e.kind is :signed_out
    for stranger in [joined("Mal"), meg.lets_in("Ned", :off_roster).client] {
      expect stranger.send(reading) fails e and e.kind is :forbidden
      expect stranger.send(Server.sheets.current()) is none
    }
  })
}

test "a sheet offers each person only what they may do" with scenarios {
  play(() => {
    Market { meg, fay, gus, val, wes, .. } = open_market()
    hers = fay.asks(0, :sell)
    expect gus.reads().slots.map(slot => slot.spare_sellers) == [0, 1, 1, 1, 1, 1]
    lines = [meg, fay, gus, val, wes].map(reader => reader.reads().slots[0].lines[0])
    expect lines.map(line => line.candidates.size) == [1, 0, 0, 1, 0]
    expect lines.map(line => line.may_change) == [true, true, false, false, false]

    val.covers(hers)
    wait(65m)
    expect not fay.reads().slots[0].lines[0].may_change and not fay.reads().day.is_over
    wait(2h)
    expect fay.reads().day.is_over
  })
}

// ## Through the page

test "the sheet shows each request, each slot's room, and who is at the tent"
    with scenarios, test_tabs {
  play(() => {
    Market { fay, gus, val, wes, zoe, .. } = open_market()
    val.works(0, 5)
    wes.works(0, 4)
    zoe.works(0, 2)
    (his, hers) = (gus.asks(0), fay.asks(0, :sell))
    val.covers(hers)
    wes.covers(his)
    _ = fay.asks(2)
    wes.takes_off(wes, his)

    tab = zoe.client.open_tab("/")
    expect tab.texts(css(".slot h2"))
      == ["10:00 am", "10:20 am", "10:40 am", "11:00 am", "11:20 am", "11:40 am"]
    expect tab.texts(css(".room"))
      == ["Full", "2 breaks free", "Full", "1 break free", "Nobody to spare", "Nobody on duty"]
    expect tab.texts(css(".tent"))
      == ["Wes, Zoe", "Val, Wes, Zoe", "Val, Wes", "Val, Wes", "Val"].map(it => "At the tent: {it}")
    expect tab.texts(css(".who small")) == ["Gus", "Fay", "Fay · second break"]
    expect tab.texts(css(".line .need")) == ["Watch the table", "Keep selling", "Watch the table"]
    expect tab.texts(css(".outcome")) == ["Needs a volunteer", "Val", "After first breaks"]
    expect tab.texts(css("del")) == ["Wes"] and tab.is_visible("1 of 3 covered")
    expect tab.is_visible("Second breaks open once there's cover for Gus's stall.")

    wes.covers(his)
    expect becomes_true(15s, () => tab.is_visible("2 of 3 covered"))
    expect tab.is_visible("Every first break is covered, so second breaks are open.")
    expect tab.count(css("del")) == 0
  })
}

test "a sheet that's left open follows the clock" with scenarios, test_tabs {
  play(() => {
    Market { fay, .. } = open_market()
    _ = fay.asks(1)
    wait(95m)
    tab = fay.client.open_tab("/")
    expect tab.texts(css(".under_way h2")) == ["10:20 am"] and tab.count(css(".slot")) == 5
    wait(6m)
    expect tab.texts(css(".under_way h2")) == ["10:40 am"]
    expect tab.texts(css(".outcome")) == ["Missed"]
    expect tab.is_visible("Second breaks open once there's cover for Fay's stall.")
    expect tab.has_text(css(".ticket"), "Nobody covered this.")
  })
}

test "a missed break stops offering a change once its sheet has closed" with scenarios, test_tabs {
  play(() => {
    Market { fay, .. } = open_market()
    _ = fay.asks(0)
    wait_until("11:59")
    tab = fay.client.open_tab("/")
    expect tab.texts(css(".ticket p"))
      == ["Nobody covered this. Change it to a later time, or cancel it."]
    wait(2m)
    expect tab.texts(css(".ticket p")) == ["Nobody covered this."]
  })
}

test "a manager sees each shift, who hasn't asked, and who is waiting" with scenarios, test_tabs {
  play(() => {
    Market { meg, fay, val, wes, .. } = open_market()
    val.covers(fay.asks(0))
    val.covers(fay.asks(3))
    wes.works(1, 3)
    _ = (meg.lets_in("Ned", :volunteer), joined("Mal"))
    tab = meg.client.open_tab("/")
    expect tab.texts(css(".duty")) == [
      "Not on duty",
      "10:00 am–12:00 pm · 2 stalls",
      "10:20–11:00 am · 0 stalls",
      "10:00 am–12:00 pm · 0 stalls",
    ]
    expect tab.texts(css(".not-asked")) == ["Gus's stall"]
    expect tab.is_visible("1 person is waiting to be let in")
  })
}

test "a manager runs a break for people who have no phone" with scenarios, test_tabs {
  play(() => {
    Market { meg, .. } = open_market()
    tab = meg.client.open_tab("/")
    tab.click("Ask for 10:20 am")
    tab.type("For which stall?", "Gus's stall")
    tab.click("Keep selling")
    tab.click("Put it on the sheet")
    menu = "Manage Gus's stall at 10:20 am"
    tab.click(menu)
    expect tab.texts(css("[role=menuitem]"))
      == ["Send Val", "Change the request", "Cancel the request"]
    tab.click("Send Val")
    expect meg.lines() == ["1 Gus Val"]

    tab.click(menu)
    tab.click("Take Val off")
    tab.click("Cross the name out")
    expect meg.lines() == ["1 Gus open"]
    tab.click(menu)
    tab.click("Cancel the request")
    tab.click("Cancel the break")
    expect tab.is_visible("Nobody has asked for a break yet.")

    tab.click("Set Zoe's shift")
    tab.click("Go off duty")
    expect meg.reads().slots[0].at_tent == ["Val", "Wes"]
  })
}

test "a manager's menu says when nobody is free to sell" with scenarios, test_tabs {
  play(() => {
    Market { meg, fay, gus, val, .. } = open_market()
    val.covers(fay.asks(1))
    _ = gus.asks(1, :sell)
    (tab, nobody) = (meg.client.open_tab("/"), "Nobody who handles money is free")
    tab.click("Manage Gus's stall at 10:20 am")
    expect tab.texts(css("[role=menuitem]")) == [nobody, "Change the request", "Cancel the request"]
    expect tab.is_disabled(nobody)
  })
}

test "a sheet that has closed shows what was asked for, and tells each person their day"
    with scenarios, test_tabs {
  play(() => {
    Market { meg, fay, gus, wes, .. } = open_market()
    ned = meg.lets_in("Ned", :volunteer)
    wes.covers(fay.asks(0))
    wait_until("12:01")
    told = [
      (fay, "Wes covered for you."),
      (gus, "You didn't ask for one."),
      (ned, "You weren't on duty."),
    ]
    for (reader, news) in told {
      tab = reader.client.open_tab("/")
      expect tab.is_visible("This market is over.") and tab.texts(css(".slot h2")) == ["10:00 am"]
      expect tab.is_visible(news)
    }
  })
}
