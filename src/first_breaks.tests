// How second breaks make room for first ones.
import test_tabs { css }
import server/scenarios
import ./covering
import ./main { play }
import ./market { Market, Member, open_market, wait_until }

fn crossed_out(reader: Member, slot: Int) -> List<Text> {
  reader.reads().slots[slot].lines.flat_map(line => line.crossed_out)
}

// ## Giving way

// Wes covers Fay's first break at 10:00 and her second at 11:00, and Gus has asked for 11:00.
fn market_sharing_eleven() -> Market {
  market = open_market()
  for slot in [0, 3] { market.wes.covers(market.fay.asks(slot)) }
  _ = market.gus.asks(3)
  market
}

test "a covered second break gives way when a volunteer leaves" with scenarios {
  play(() => {
    Market { meg, zoe, .. } = market_sharing_eleven()
    if each(true, false) { zoe.works(0, 3) } else { meg.makes(zoe, :off_roster) }
    expect meg.lines() == ["0 Fay Wes", "3 Fay standby", "3 Gus open"]
    expect crossed_out(meg, 3) == ["Wes"]
  })
}

test "a second break that has begun keeps its volunteer" with scenarios {
  play(() => {
    Market { meg, zoe, .. } = market_sharing_eleven()
    wait_until(each("11:00", "11:05"))
    expect zoe.reads().volunteers[0].needed_in.is_empty()
    zoe.client.send(Server.covering.end_shift(zoe.sheet_id, zoe.id))
    expect meg.lines() == ["0 Fay Wes", "3 Fay Wes", "3 Gus standby"]
  })
}

test "a second break gives way to one that becomes a first, unless that's going too"
    with scenarios {
  play(() => {
    Market { meg, fay, gus, val, wes, zoe } = open_market()
    his_first = gus.asks(0)
    val.covers(his_first)
    for slot in [0, 3] { wes.covers(fay.asks(slot)) }
    _ = gus.asks(3)
    zoe.works(0, 3)
    expect meg.lines() == ["0 Gus Val", "0 Fay Wes", "3 Fay Wes", "3 Gus standby"]
    if each(true, false) {
      gus.cancels(his_first)
      expect meg.lines() == ["0 Fay Wes", "3 Fay standby", "3 Gus open"]
    } else {
      meg.makes(gus, :off_roster)
      expect meg.lines() == ["0 Fay Wes", "3 Fay Wes"]
    }
  })
}

test "a volunteer is warned of a second break that would give way" with scenarios, test_tabs {
  play(() => {
    Market { fay, zoe, .. } = market_sharing_eleven()
    is_covering_gus = each(false, true)
    if is_covering_gus { zoe.covers(zoe.reads().slots[3].lines[1].terms) }
    tab = zoe.client.open_tab("/")
    tab.click("Change your shift")
    tab.type("Until", "11:20 am")
    expect tab.count(css(".alert")) == 0
    tab.type("Until", "11:00 am")
    loss = if is_covering_gus { "2 breaks will lose their" } else { "A break will lose its" }
    expect tab.texts(css(".alert")) == ["{loss} cover at 11:00 am."]
    tab.click("Save the shift")
    expect tab.texts(css(".outcome")) == ["Wes", "On standby", "Needs a volunteer"]
    expect fay.client.open_tab("/").is_visible(
      "On standby, since first breaks go before second ones. Wait, or pick another time."
    )
  })
}
