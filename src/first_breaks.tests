// How second breaks make room for first ones.
import sim
import tasks
import test_tabs { BrowserTab, css }
import server/scenarios
import ./breaks
import ./main { play }
import ./market { Market, Member, open_market, wait_until }
import ./model/sheet { Spot }
import ./sheets { Terms }

// ## Giving way

// Wes covers Fay's first break at 10:00 and her second at 11:00, and Gus has asked for 11:00.
fn market_sharing_eleven() -> Market {
  market = open_market()
  for slot in [0, 3] { market.wes.covers(market.fay.asks(slot)) }
  _ = market.gus.asks(3)
  market
}

test "a covered second break gives way when a volunteer leaves" with scenarios {
  play(() => {
    Market { meg, zoe, .. } = market_sharing_eleven()
    if each(true, false) { zoe.works(0, 3) } else { meg.makes(zoe, :off_roster) }
    expect meg.lines() == ["0 Fay Wes", "3 Fay standby", "3 Gus open"]
    expect meg.crossed_out() == ["3 Wes"]
  })
}

test "a second break that has begun keeps its volunteer" with scenarios {
  play(() => {
    Market { meg, zoe, .. } = market_sharing_eleven()
    wait_until(each("11:00", "11:05"))
    expect zoe.reads().volunteers[0].needed_in.is_empty()
    zoe.goes_home()
    expect meg.lines() == ["0 Fay Wes", "3 Fay Wes", "3 Gus standby"]
  })
}

test "a second break gives way to one that becomes a first, unless that's going too"
    with scenarios {
  play(() => {
    Market { meg, fay, gus, val, wes, zoe } = open_market()
    his_first = gus.asks(0)
    val.covers(his_first)
    for slot in [0, 3] { wes.covers(fay.asks(slot)) }
    _ = gus.asks(3)
    zoe.works(0, 3)
    expect meg.lines() == ["0 Gus Val", "0 Fay Wes", "3 Fay Wes", "3 Gus standby"]
    if each(true, false) {
      gus.cancels(his_first)
      expect meg.lines() == ["0 Fay Wes", "3 Fay standby", "3 Gus open"]
    } else {
      meg.makes(gus, :off_roster)
      expect meg.lines() == ["0 Fay Wes", "3 Fay Wes"]
    }
  })
}

test "a volunteer is warned of a second break that would give way" with scenarios, test_tabs {
  play(() => {
    Market { fay, zoe, .. } = market_sharing_eleven()
    is_covering_gus = each(false, true)
    if is_covering_gus { zoe.covers(zoe.reads().slots[3].lines[1].terms) }
    tab = zoe.client.open_tab("/")
    tab.click("Change your shift")
    tab.type("Until", "11:20 am")
    expect tab.count(css(".alert")) == 0
    tab.type("Until", "11:00 am")
    loss = if is_covering_gus { "2 breaks will lose their" } else { "A break will lose its" }
    expect tab.texts(css(".alert")) == ["{loss} cover at 11:00 am."]
    tab.click("Save the shift")
    expect tab.texts(css(".outcome")) == ["Wes", "On standby", "Needs a volunteer"]
    expect fay.client.open_tab("/").is_visible(
      "On standby, since first breaks go before second ones. Wait, or pick another time."
    )
  })
}

// ## A second break that becomes a first

data Queue { hal: Member, his_first: Terms, his_second: Terms, fays: Terms }

// Val covers everyone's first break, and Fay's is at 11:00. Gus and then Hal have second breaks
// there. Gus's is on standby, so when Wes withdraws from Hal's, it goes to the front of those.
fn queue_at_eleven(market: Market) -> Queue {
  Market { meg, fay, gus, val, wes, .. } = market
  (hal, ned) = (meg.lets_in("Hal", :farmer), meg.lets_in("Ned", :volunteer))
  ned.works(0, 6)
  (gus_first, his_first, fays) = (gus.asks(0), hal.asks(1), fay.asks(3))
  for first in [gus_first, his_first, fays] { val.covers(first) }
  (_, his_second) = (gus.asks(3), hal.asks(3))
  wes.covers(his_second)
  ned.goes_home()
  wes.takes_off(wes, his_second)
  Queue { hal, his_first, his_second, fays }
}

test "a second break that becomes a first loses its cover before an earlier first does"
    with scenarios {
  play(() => {
    market = open_market()
    Market { meg, wes, zoe, .. } = market
    Queue { hal, his_first, his_second, .. } = queue_at_eleven(market)
    wes.covers(his_second)
    hal.cancels(his_first)
    zoe.works(0, 3)
    expect meg.lines() == ["0 Gus Val", "3 Fay Val", "3 Gus standby", "3 Hal standby"]
    expect meg.reads().slots[3].at_tent == ["Wes"]
  })
}

test "a second break that becomes a first doesn't take an earlier first's place" with scenarios {
  play(() => {
    market = open_market()
    Market { meg, val, wes, .. } = market
    Queue { hal, his_first, fays, .. } = queue_at_eleven(market)
    val.works(0, 3)
    hal.cancels(his_first)
    expect meg.lines() == ["0 Gus Val", "3 Fay open", "3 Gus standby", "3 Hal standby"]
    wes.covers(fays)
  })
}

test "once it's a first, it keeps its place through a withdrawal, and when another break is canceled"
    with scenarios {
  play(() => {
    market = open_market()
    Market { meg, val, wes, .. } = market
    Queue { hal, his_first, his_second, .. } = queue_at_eleven(market)
    wes.covers(his_second)
    hal.cancels(his_first)
    spare = hal.asks(5)
    val.works(0, 3)
    wes.takes_off(wes, his_second)
    hal.cancels(spare)
    expect meg.lines() == ["0 Gus Val", "3 Fay standby", "3 Gus standby", "3 Hal open"]
  })
}

// ## A full sheet

// Only Val and Wes are on duty, for the first few slots.
fn short_market(slot_count: Int) -> Market {
  market = open_market()
  market.zoe.goes_home()
  for volunteer in [market.val, market.wes] { volunteer.works(0, slot_count) }
  market
}

// There are two places, and Wes covers Fay in both.
fn full_market() -> Market {
  market = short_market(2)
  for slot in [0, 1] { market.wes.covers(market.fay.asks(slot)) }
  market
}

test "a farmer who finds the sheet full gets a second break's place" with scenarios {
  play(() => {
    Market { meg, gus, wes, .. } = full_market()
    expect gus.asks(0) fails e and e.code == "slot_full"
    his = gus.asks(1)
    expect meg.lines() == ["0 Fay Wes", "1 Fay standby", "1 Gus open"]
    expect meg.crossed_out() == ["1 Wes"]
    wes.covers(his)
    hal = meg.lets_in("Hal", :farmer)
    for slot in 0..3 { expect hal.asks(slot) fails e and e.code == "slot_full" }
    gus.cancels(his)
    expect meg.lines() == ["0 Fay Wes", "1 Fay open"]
  })
}

test "a second break keeps its place while a later one is free, or once it has begun"
    with scenarios {
  play(() => {
    Market { meg, gus, val, wes, .. } = full_market()
    if each(true, false) {
      for volunteer in [val, wes] { volunteer.works(0, 3) }
    } else {
      wait_until(each("10:20", "10:25"))
    }

    expect gus.asks(1) fails e and e.code == "slot_full"
    expect meg.lines() == ["0 Fay Wes", "1 Fay Wes"]
  })
}

test "a free place in a slot that has begun doesn't keep a first break out" with scenarios {
  play(() => {
    Market { meg, fay, gus, wes, .. } = short_market(3)
    for slot in [1, 2] { wes.covers(fay.asks(slot)) }
    wait_until("10:00")
    _ = gus.asks(2, :sell)
    expect meg.lines() == ["1 Fay Wes", "2 Fay standby", "2 Gus open"]
  })
}

test "a first break moves to a second one's place only if it's missed or on standby"
    with scenarios {
  play(() => {
    Market { meg, fay, gus, wes, .. } = short_market(3)
    his = gus.asks(0)
    wes.covers(his)
    for slot in [1, 2] { wes.covers(fay.asks(slot)) }
    expect gus.changes(his, 2, :watch) fails e and e.code == "slot_full"
    wes.takes_off(wes, his)
    expect gus.changes(his, 2, :watch) fails e and e.code == "slot_full"
    if each(true, false) { wait_until("10:25") } else { wes.works(1, 3) }
    gus.changes(his, 2, :watch)
    expect meg.lines() == ["1 Fay Wes", "2 Fay standby", "2 Gus open"]
  })
}

test "the last second break gives way, unless another has no volunteer" with scenarios {
  play(() => {
    Market { meg, fay, gus, val, wes, zoe } = open_market()
    for volunteer in [val, wes, zoe] { volunteer.works(0, 2) }
    val.covers(fay.asks(0))
    wes.covers(gus.asks(0))
    (hers, his) = (fay.asks(1), gus.asks(1))
    is_hers_covered = each(true, false)
    if is_hers_covered { val.covers(hers) }
    wes.covers(his)
    _ = meg.lets_in("Hal", :farmer).asks(1)
    expect meg.lines()[2..]
      == if is_hers_covered {
        ["1 Fay Val", "1 Gus standby", "1 Hal open"]
      } else {
        ["1 Fay standby", "1 Gus Wes", "1 Hal open"]
      }
  })
}

test "of two farmers who ask for a second break's place at once, one gets it" (_seed: sim.Seed)
    with scenarios {
  play(() => {
    Market { meg, gus, .. } = full_market()
    farmers = [gus, meg.lets_in("Hal", :farmer)]
    replies = simulate(only: [], () => tasks.map_index(2, i => {
      spot = Spot { slot: 1, farmer_id: farmers[i].id }
      farmers[i].client.post_call(Server.breaks.ask(meg.sheet_id, spot, :watch))
    }))

    expect replies.count(reply => reply.contains("That slot has no break left.")) == 1
    winner = if replies[0].status() == 200 { "Gus" } else { "Hal" }
    expect meg.lines() == ["0 Fay Wes", "1 Fay standby", "1 {winner} open"]
  })
}

// ## Through the page

const warning = "The sheet is full, so a second break will go on standby."

fn offered_times(tab: BrowserTab) -> List<Text> { tab.texts(css(".times button:not([disabled])")) }

test "a farmer is offered a second break's place, with a warning" with scenarios, test_tabs {
  play(() => {
    Market { meg, gus, .. } = full_market()
    tab = gus.client.open_tab("/")
    expect not tab.is_visible("Ask for 10:00 am")
    tab.click(each("Ask for a break", "Ask for 10:20 am"))
    expect offered_times(tab) == ["10:20 am"]
    tab.click("10:20 am")
    expect tab.texts(css(".alert")) == [warning]
    tab.click("Put it on the sheet")
    expect tab.texts(css(".outcome")) == ["Wes", "On standby", "Needs a volunteer"]
    expect tab.texts(css("del")) == ["Wes"]

    late = meg.lets_in("Hal", :farmer).client.open_tab("/")
    expect not late.is_visible("Ask for a break") and not late.is_visible("Ask for 10:20 am")
  })
}

test "while a place is free, only that is offered, with no warning" with scenarios, test_tabs {
  play(() => {
    Market { gus, val, wes, .. } = full_market()
    for volunteer in [val, wes] { volunteer.works(0, 3) }
    tab = gus.client.open_tab("/")
    expect not tab.is_visible("Ask for 10:20 am")
    tab.click("Ask for 10:40 am")
    expect offered_times(tab) == ["10:40 am"] and tab.count(css(".alert")) == 0
  })
}

test "a manager is offered a second break's place only for a first one" with scenarios, test_tabs {
  play(() => {
    Market { meg, fay, gus, wes, .. } = short_market(3)
    wes.covers(gus.asks(0))
    for slot in [1, 2] { wes.covers(fay.asks(slot)) }
    expect gus.asks(2) fails e and e.code == "slot_full"
    expect not meg.client.open_tab("/").is_visible("Ask for 10:40 am")

    _ = meg.lets_in("Hal", :farmer)
    tab = meg.client.open_tab("/")
    tab.click("Ask for 10:40 am")
    tab.type("For which stall?", "Gus's stall")
    expect offered_times(tab).is_empty() and not tab.is_visible(warning)
    tab.type("For which stall?", "Hal's stall")
    expect offered_times(tab) == ["10:40 am"] and tab.is_visible(warning)
    tab.click("Put it on the sheet")
    expect meg.lines()[2..] == ["2 Fay standby", "2 Hal open"]
  })
}

test "a missed first break is offered another farmer's second place" with scenarios, test_tabs {
  play(() => {
    Market { meg, fay, gus, wes, .. } = short_market(4)
    his = gus.asks(0)
    wes.covers(his)
    for slot in [1, 2] { wes.covers(fay.asks(slot)) }
    _ = gus.asks(3)
    wes.takes_off(wes, his)
    wait_until("10:25")
    tab = gus.client.open_tab("/")
    tab.click("Change 11:00 am")
    expect offered_times(tab) == ["11:00 am"]
    tab.click("Close")
    tab.click("Change 10:00 am")
    expect offered_times(tab) == ["10:40 am"]
    tab.click("10:40 am")
    expect tab.is_visible(warning)
    tab.click("Put it on the sheet")
    expect meg.lines() == ["1 Fay Wes", "2 Fay standby", "2 Gus open", "3 Gus held"]
  })
}
