// The first tests call the server directly, as anyone could. A race takes a seed, since each one
// runs it in other orders, and `simulate` alone only tries a few in a scene.
import sim
import tasks
import test_tabs { css }
import server/scenarios { becomes_true, wait }
import ./main { play }
import ./market { Market, open_market, wait_until }

test "of two farmers who ask for a slot's last break at once, one gets it" (_seed: sim.Seed)
    with scenarios {
  play(() => {
    Market { fay, gus, zoe, .. } = open_market()
    zoe.works(1, 6)
    farmers = [fay, gus]
    replies = simulate(only: [], () => tasks.map_index(2, i => {
      spot = Spot { slot: 0, farmer_id: farmers[i].id }
      farmers[i].client.post_call(Server.breaks.ask(fay.sheet_id, spot, :watch))
    }))

    expect replies.count(reply => reply.contains("That slot has no break left.")) == 1
    expect fay.lines().size == 1
  })
}

test "a second break is refused until every first one is covered" with scenarios {
  play(() => {
    Market { fay, gus, val, .. } = open_market()
    val.covers(fay.asks(0))
    his = gus.asks(5)
    expect fay.asks(3) fails e and e.code == "seconds_closed"
    val.covers(his)
    _ = fay.asks(3)
  })
}

test "changing a break to selling keeps its volunteer only if they're cleared" with scenarios {
  play(() => {
    Market { fay, gus, val, wes, .. } = open_market()
    (hers, his) = (fay.asks(0), gus.asks(0))
    wes.covers(hers)
    val.covers(his)
    fay.changes(hers, 0, :sell, shown: wes)
    gus.changes(his, 0, :sell)
    expect fay.lines() == ["0 Fay open", "0 Gus Val"]
  })
}

test "a break that has moved can't be claimed from a screen that's behind" with scenarios {
  play(() => {
    Market { fay, val, .. } = open_market()
    hers = fay.asks(0)
    fay.changes(hers, 4, :watch)
    expect val.covers(hers) fails e and e.message == "That request has been moved or canceled."
    expect fay.lines() == ["4 Fay open"]
  })
}

test "only a manager writes for another farmer, and a volunteer can't be one" with scenarios {
  play(() => {
    Market { meg, fay, gus, val, .. } = open_market()
    hers = Terms { sheet_id: fay.sheet_id, spot: Spot { slot: 0, farmer_id: fay.id }, need: :watch }
    writes = [
      Server.breaks.ask(hers.sheet_id, hers.spot, :watch),
      Server.breaks.change(Seen.of(hers), 0, :watch, none, none),
      Server.breaks.cancel(Seen.of(hers)),
    ]
    for write in writes {
      for other in [gus, val] {
        expect other.client.send(write) fails e and e.kind is :forbidden
      }

      meg.client.send(write)
    }

    expect val.asks(0) fails e and e.kind is :forbidden
  })
}

test "a day that has passed takes no requests, and a break that was had stays" with scenarios {
  play(() => {
    Market { fay, gus, val, .. } = open_market()
    hers = fay.asks(0)
    val.covers(hers)
    wait(24h)
    expect gus.asks(5) fails e and e.message == "That slot has already ended."
    expect fay.cancels(hers) fails e and e.code == "already_begun"
  })
}

test "a missed request can be canceled until its sheet closes" with scenarios {
  play(() => {
    Market { fay, .. } = open_market()
    hers = fay.asks(0)
    wait_until("11:59")
    fay.cancels(hers)
    expect fay.lines().is_empty()
  })
}

test "a closed sheet keeps a missed request, whoever cancels it" with scenarios {
  play(() => {
    Market { meg, fay, .. } = open_market()
    hers = fay.asks(0)
    wait_until(each("12:00", "13:00"))
    for writer in [fay, meg] {
      expect writer.cancels(hers) fails e and e.message == "That sheet has closed."
    }

    expect meg.lines() == ["0 Fay missed"]
  })
}

// ## Through the page

test "a farmer asks, sees who is covering, and is then offered a second break"
    with scenarios, test_tabs {
  play(() => {
    Market { fay, val, .. } = open_market()
    tab = fay.client.open_tab("/")
    tab.click("Ask for a break")
    tab.click("Put it on the sheet")
    expect tab.is_visible("Pick a time.")
    tab.click("10:40 am")
    tab.click("Keep selling")
    tab.click("Put it on the sheet")
    expect tab.texts(css(".ticket > :not(div)"))
      == ["10:40–11:00 am", "Keep selling", "Waiting for a volunteer."]
    expect not tab.is_visible("Ask for a second break") and not tab.is_visible("Ask for 11:40 am")

    val.covers(val.reads().slots[2].lines[0].terms)
    expect becomes_true(15s, () => tab.is_visible("Val is covering for you."))
    wait(1s)
    tab.click("Ask for 11:40 am")
    tab.click("Put it on the sheet")
    expect tab.texts(css(".ticket h3")) == ["10:40–11:00 am", "11:40 am–12:00 pm"]
    expect tab.is_visible("A stall gets two breaks at most.")
  })
}

test "a farmer is warned of what a move costs, makes it, and then cancels"
    with scenarios, test_tabs {
  play(() => {
    Market { fay, val, wes, .. } = open_market()
    val.works(0, 2)
    wes.works(0, 5)
    val.covers(fay.asks(0, :sell))
    tab = fay.client.open_tab("/")
    tab.click("Change 10:00 am")
    expect tab.is_disabled(css(".times button", text: "11:40 am")) and tab.count(css(".alert")) == 0
    tab.click("11:00 am")
    expect tab.count(css(".alert")) == 0
    tab.click("Keep Val")
    expect tab.has_text(css(".alert"), "Val will come off it")
    expect tab.has_text(css(".alert"), "Nobody who handles money is free then")
    tab.click("Put it on the sheet")
    expect fay.lines() == ["3 Fay open"]

    tab.click("Cancel 11:00 am")
    tab.click("Cancel the break")
    expect fay.lines().is_empty()
  })
}

test "a farmer is told of a volunteer who signs up while she's moving" with scenarios, test_tabs {
  play(() => {
    Market { fay, val, .. } = open_market()
    hers = fay.asks(0)
    tab = fay.client.open_tab("/")
    tab.click("Change 10:00 am")
    tab.click("11:00 am")
    val.covers(hers)
    expect becomes_true(15s, () => tab.is_visible("Keep Val"))
    expect tab.is_checked("Keep Val")
    tab.click("Keep Val")
    expect tab.has_text(css("dialog"), "Val will come off it")
  })
}

test "a farmer is told if her slot fills while she's deciding" with scenarios, test_tabs {
  play(() => {
    Market { fay, gus, zoe, .. } = open_market()
    zoe.works(1, 6)
    tab = fay.client.open_tab("/")
    tab.click("Ask for 10:00 am")
    _ = gus.asks(0)
    wait(5s)
    tab.click("Put it on the sheet")
    expect tab.has_text(css("dialog"), "That slot has no break left.")
  })
}

test "a farmer is offered no break until a second volunteer comes on duty"
    with scenarios, test_tabs {
  play(() => {
    Market { fay, wes, zoe, .. } = open_market()
    for volunteer in [wes, zoe] { volunteer.goes_home() }
    tab = fay.client.open_tab("/")
    var rooms = List.filled(6, Text("Nobody to spare"))
    expect tab.texts(css(".room")) == rooms and not tab.is_visible("Ask for a break")
    expect tab.is_visible("No break is free just now. More open up as volunteers come on duty.")

    wes.works(2, 3)
    rooms[2] = "1 break free"
    expect becomes_true(15s, () => tab.texts(css(".room")) == rooms)
    expect tab.is_visible("Ask for a break")
  })
}

test "when a volunteer leaves, the farmer who asked last is told that she's on standby"
    with scenarios, test_tabs {
  play(() => {
    Market { fay, gus, zoe, .. } = open_market()
    _ = (fay.asks(1), gus.asks(1))
    zoe.goes_home()
    expect fay.client.open_tab("/").texts(css(".ticket p")) == ["Waiting for a volunteer."]
    expect gus.client.open_tab("/").texts(css(".ticket p"))
      == ["On standby, since too few volunteers are on duty then. Wait, or pick another time."]
  })
}

test "a request is made once, whatever the network does" with scenarios, test_tabs {
  play(() => {
    Market { fay, .. } = open_market()
    tab = fay.client.open_tab("/")
    tab.click("Ask for 10:20 am")
    tab.set_network(each(:lost_request(1), :lost_reply(1), :repeat(5s)))
    tab.click("Put it on the sheet")
    wait(45s)
    expect fay.lines() == ["1 Fay open"] and tab.count(css("dialog")) == 0
  })
}
