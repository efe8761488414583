// The first tests call the server directly, as anyone could. A race takes a seed, since each one
// runs it in other orders, and `simulate` alone only tries a few in a scene.
import sim
import tasks
import test_tabs { css }
import server/scenarios { becomes_true, kill, start, wait }
import ./main { play }
import ./market { Market, open_market, wait_until }
import ./people

test "of three volunteers who claim one request at once, exactly one gets it" (_seed: sim.Seed)
    with scenarios {
  play(() => {
    Market { fay, val, wes, zoe, .. } = open_market()
    (seen, rivals) = (Seen.of(fay.asks(0)), [val, wes, zoe])
    replies = simulate(only: [], () => tasks.map_index(3, i => {
      rivals[i].client.post_call(Server.covering.cover(seen, rivals[i].id))
    }))

    expect replies.count(reply => reply.contains("Someone is already covering that break.")) == 2
    winner = replies.find_where(reply => reply.status() == 200) else panic("nobody got it")
    expect fay.reads().slots[0].lines[0].volunteer?.id == rivals[winner].id
  })
}

test "a volunteer who is sent to two stalls at once is booked at one" (_seed: sim.Seed)
    with scenarios {
  play(() => {
    Market { meg, fay, gus, val, .. } = open_market()
    claims = [(val, fay.asks(0)), (meg, gus.asks(0))]
    replies = simulate(only: [], () => tasks.map_index(2, i => {
      (writer, terms) = claims[i]
      writer.client.post_call(Server.covering.cover(Seen.of(terms), val.id))
    }))

    expect replies.count(reply => reply.contains("Nobody can be at two stalls at once.")) == 1
    expect meg.lines().count(line => line.ends_with("Val")) == 1
  })
}

test "a claim is saved once, even if the server crashes or its disk fails" with scenarios {
  set_time_limit(2m)
  play(() => {
    Market { fay, val, .. } = open_market()
    claiming = Server.covering.cover(Seen.of(fay.asks(0)), val.id)
    same_call = val.client.with_header("idempotency-key", "first-claim")
    _ = simulate(() => same_call.post_call(claiming))
    same_call.send(claiming)
    expect fay.lines() == ["0 Fay Val"]
  })
}

test "a withdrawal reopens the request in its place, and that outlasts a restart" with scenarios {
  play(() => {
    Market { meg, fay, gus, val, wes, .. } = open_market()
    (hers, _) = (fay.asks(1), gus.asks(1))
    val.covers(hers)
    val.takes_off(val, hers)
    before = meg.reads()
    kill()
    start([])
    expect meg.reads() == before and meg.lines() == ["1 Fay open", "1 Gus open"]
    expect meg.lets_in("Hal", :farmer).asks(1) fails e and e.code == "slot_full"
    wes.covers(hers)
    expect meg.lines() == ["1 Fay Wes", "1 Gus open"]
  })
}

test "a withdrawal doesn't give the request's place to one that's on standby" with scenarios {
  play(() => {
    Market { meg, fay, gus, val, wes, .. } = open_market()
    (_, his) = (fay.asks(0, :sell), gus.asks(0))
    wes.covers(his)
    val.works(1, 6)
    expect meg.lines() == ["0 Fay standby", "0 Gus Wes"]
    wes.takes_off(wes, his)
    kill()
    start([])
    expect meg.lines() == ["0 Fay standby", "0 Gus open"]
    wes.covers(his)
  })
}

test "a volunteer can't sell until they're cleared, and can't clear themselves" with scenarios {
  play(() => {
    Market { meg, fay, wes, .. } = open_market()
    hers = fay.asks(0, :sell)
    expect wes.covers(hers) fails e and e.code == "not_cleared"
    expect wes.covers(Terms { ..hers, need: :watch }) fails e and e.code == "changed_elsewhere"
    expect wes.client.send(Server.people.set_cleared(wes.id, true)) fails e and e.kind is :forbidden
    meg.client.send(Server.people.set_cleared(wes.id, true))
    wes.covers(hers)
  })
}

test "losing clearance reopens only the selling breaks that haven't ended" with scenarios {
  play(() => {
    Market { meg, fay, gus, val, .. } = open_market()
    val.covers(fay.asks(0, :sell))
    val.covers(gus.asks(1, :sell))
    val.covers(fay.asks(2, :watch))
    wait(85m)
    meg.client.send(Server.people.set_cleared(val.id, false))
    expect meg.lines() == ["0 Fay Val", "1 Gus open", "2 Fay Val"]
  })
}

test "a disabled volunteer comes off duty, and a disabled farmer holds nobody up" with scenarios {
  play(() => {
    Market { meg, fay, gus, wes, .. } = open_market()
    wes.covers(fay.asks(0))
    _ = gus.asks(1)
    for leaver in [wes, gus] { meg.client.send(Server.people.set_disabled(leaver.id, true)) }
    expect meg.lines() == ["0 Fay open"] and meg.reads().slots[0].at_tent == ["Val", "Zoe"]
  })
}

type Parting =
  | withdrawal
  | no_show
  | shorter_shift
  | gone_home
  | needed_at_tent
  | uncleared
  | struck_off

test "someone who stops being a farmer during her break loses it with her volunteer"
    with scenarios {
  play(() => {
    Market { meg, fay, gus, val, wes, zoe } = open_market()
    wes.covers(gus.asks(0))
    hers = fay.asks(0, :sell)
    val.covers(hers)
    wait(65m)
    meg.makes(fay, each(:off_roster, :volunteer))
    expect meg.lines() == ["0 Gus Wes", "0 Fay Val"]
    match Parting.all[each(0..Parting.all.size)] {
      :withdrawal => val.takes_off(val, hers)
      :no_show => {
        wait(20m)
        meg.takes_off(val, hers)
      }
      :shorter_shift => val.works(1, 6)
      :gone_home => val.client.send(Server.covering.end_shift(val.sheet_id, val.id))
      :needed_at_tent => zoe.works(1, 6)
      :uncleared => meg.client.send(Server.people.set_cleared(val.id, false))
      :struck_off => meg.makes(val, :off_roster)
    }

    expect meg.lines() == ["0 Gus Wes"]
    _ = gus.asks(3)
  })
}

test "a withdrawal from a former farmer's break leaves the volunteer's other stalls"
    with scenarios {
  play(() => {
    Market { meg, fay, gus, val, .. } = open_market()
    hers = fay.asks(0)
    val.covers(hers)
    val.covers(gus.asks(3, :sell))
    wait_until("10:05")
    meg.makes(fay, :off_roster)
    val.takes_off(val, hers)
    expect meg.lines() == ["3 Gus Val"]
  })
}

test "a former farmer keeps the break that she has had, which becomes her first" with scenarios {
  play(() => {
    Market { meg, fay, val, .. } = open_market()
    first = fay.asks(1)
    val.covers(first)
    val.covers(fay.asks(0))
    wait_until("10:25")
    meg.makes(fay, :off_roster)
    val.takes_off(val, first)
    expect meg.lines() == ["0 Fay Val"] and meg.reads().slots[0].lines[0].round is :first
  })
}

test "a sheet that has closed keeps a former farmer's break, even if it's corrected"
    with scenarios {
  play(() => {
    Market { meg, fay, val, .. } = open_market()
    hers = fay.asks(0)
    val.covers(hers)
    wait(24h)
    meg.makes(fay, :off_roster)
    meg.takes_off(val, hers)
    expect meg.lines() == ["0 Fay missed"]
  })
}

test "only a manager writes for another volunteer, and a farmer can't be one" with scenarios {
  play(() => {
    Market { meg, fay, gus, val, wes, .. } = open_market()
    hers = fay.asks(0)
    (all_day, early) = (Shift { from: 0, until: 6 }, Shift { from: 0, until: 1 })
    for other in [fay, wes] {
      expect other.sets_shift(val.id, all_day, early) fails e and e.kind is :forbidden
    }

    meg.sets_shift(val.id, all_day, early)
    writes = [
      Server.covering.cover(Seen.of(hers), val.id),
      Server.covering.withdraw(val.sheet_id, hers.spot, val.id),
      Server.covering.end_shift(val.sheet_id, val.id),
    ]
    for write in writes {
      for other in [fay, wes] {
        expect other.client.send(write) fails e and e.kind is :forbidden
      }

      meg.client.send(write)
    }

    expect gus.works(0, 6) fails e and e.kind is :forbidden
    expect gus.covers(hers) fails e and e.kind is :forbidden
  })
}

test "once a slot has ended, nobody claims in it, and only a manager corrects it" with scenarios {
  play(() => {
    Market { meg, fay, gus, val, wes, .. } = open_market()
    (hers, his) = (fay.asks(0), gus.asks(0))
    val.covers(hers)
    wait(85m)
    expect wes.covers(his) fails e and e.code == "slot_ended"
    expect val.takes_off(val, hers) fails e and e.kind is :forbidden
    meg.takes_off(val, hers)
    expect meg.lines() == ["0 Fay missed", "0 Gus missed"]
  })
}

// ## Through the page

test "a volunteer goes on duty, takes what they may, and withdraws" with scenarios, test_tabs {
  play(() => {
    Market { meg, fay, gus, .. } = open_market()
    _ = (fay.asks(1, :sell), gus.asks(2), meg.lets_in("Hal", :farmer).asks(3))
    tab = meg.lets_in("Ned", :volunteer).client.open_tab("/")
    tab.click("Go on duty")
    tab.type("From", "10:20 am")
    tab.type("Until", "10:20 am")
    tab.click("Save the shift")
    expect tab.has_text(css("dialog"), "A shift has to end after it starts")
    tab.type("Until", "11:00 am")
    tab.click("Save the shift")
    expect tab.is_visible("10:20–11:00 am") and tab.is_visible("Watches only")
    expect tab.texts(css(".offers small")) == ["10:40 am · Watch the table"]
    expect tab.texts(css(".why")) == [
      "That break needs someone who is cleared to handle money.",
      "Only a volunteer who is on duty then can cover it.",
    ]

    tab.click("I'll cover Gus's stall from 10:40 am")
    expect tab.texts(css(".ticket :is(h3, p)"))
      == ["10:40–11:00 am", "Gus's stall, for Gus", "There's no note."]
    tab.click("Withdraw from Gus's stall")
    tab.click("Cross the name out")
    expect tab.count(css(".ticket")) == 0 and tab.texts(css("del")) == ["Ned"]
    expect gus.client.open_tab("/").has_text(css(".ticket"), "You still have your place.")
  })
}

test "a volunteer whose claim arrives second is told who has it" with scenarios, test_tabs {
  play(() => {
    Market { fay, val, wes, .. } = open_market()
    hers = fay.asks(0)
    tab = wes.client.open_tab("/")
    tab.set_network(:late_request(2s))
    tab.click("I'll cover Fay's stall at 10:00 am")
    val.covers(hers)
    expect becomes_true(5s, () => tab.is_visible("Someone is already covering that break."))
    expect becomes_true(5s, () => tab.texts(css(".outcome")) == ["Val"])
    expect tab.count(css(".ticket")) == 0
  })
}

test "the last volunteer at the tent is warned before going home" with scenarios, test_tabs {
  play(() => {
    Market { fay, gus, val, wes, zoe, .. } = open_market()
    val.covers(fay.asks(4))
    wes.covers(gus.asks(4))
    tab = zoe.client.open_tab("/")
    warning = "A break will lose its cover at 11:20 am."
    tab.click("Change your shift")
    tab.type("Until", "11:40 am")
    expect not tab.is_visible(warning)
    tab.type("Until", "11:20 am")
    expect tab.is_visible(warning)
    tab.click("Go off duty")
    tab.click("Go anyway")
    expect tab.texts(css(".outcome")) == ["Val", "On standby"]
      and tab.is_visible("At the tent: Wes")
  })
}

test "a volunteer who is covering is asked before going off duty, and can stay"
    with scenarios, test_tabs {
  play(() => {
    Market { fay, wes, .. } = open_market()
    wes.covers(fay.asks(1))
    tab = wes.client.open_tab("/")
    tab.click("Change your shift")
    tab.click("Go off duty")
    expect tab.is_visible("Go off duty?")
    expect tab.is_visible("A break will lose its cover at 10:20 am.")
    tab.click("Cancel")
    expect fay.lines() == ["1 Fay Wes"] and fay.reads().slots.all(slot => slot.on_duty == 3)
  })
}

test "a shift form that was left open doesn't undo a volunteer's earlier finish"
    with scenarios, test_tabs {
  play(() => {
    Market { meg, val, .. } = open_market()
    office = meg.client.open_tab("/")
    office.click("Set Val's shift")
    val.works(0, 2)
    wait(20s)
    office.type("From", "10:20 am")
    office.click("Save the shift")
    expect val.reads().volunteers[0].shift == Shift { from: 1, until: 2 }
  })
}

test "a volunteer who isn't on duty is offered the rest of the day" with scenarios, test_tabs {
  play(() => {
    Market { meg, .. } = open_market()
    ned = meg.lets_in("Ned", :volunteer)
    worked_earlier = each(false, true)
    if worked_earlier { ned.works(0, 1) }
    wait(105m)
    tab = ned.client.open_tab("/")
    tab.click(if worked_earlier { "Change your shift" } else { "Go on duty" })
    tab.click("Save the shift")
    expect tab.is_visible("10:40 am–12:00 pm") and tab.count(css("dialog")) == 0
  })
}
