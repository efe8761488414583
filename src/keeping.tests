// Moving a break with its volunteer still on it.
import calls { Edit, Seen }
import sim
import tasks
import test_tabs { BrowserTab, css }
import server/scenarios { becomes_true, wait }
import ./breaks
import ./covering
import ./forms { open_break_form, save_overtaken }
import ./main { play }
import ./market { Market, Member, open_market, secret, wait_until }
import ./model/request { Need }
import ./model/sheet { Spot }
import ./people
import ./profile { Profile }
import ./sheets { Terms }

fn book(farmer: Member, slot: Int, volunteer: Member, need: Need = :watch) -> Terms {
  terms = farmer.asks(slot, need: need)
  volunteer.covers(terms)
  terms
}

test "a break moves with its volunteer, who can read her note until it ends" with scenarios {
  play(() => {
    Market { fay, gus, wes, zoe, .. } = open_market()
    fay.writes_note(secret)
    _ = book(gus, 0, zoe)
    _ = fay.keeps(wes, book(fay, 1, wes), 2)
    expect fay.lines() == ["0 Gus Zoe", "2 Fay Wes"] and fay.crossed_out().is_empty()
    expect fay.reads().slots[1].free_places == 2
    _ = gus.asks(4)
    expect fay.note_readers() == ["Wes"]
    wait_until("10:45")
    expect fay.note_as_read_by(wes) == secret
    wait_until("11:00")
    expect fay.note_as_read_by(wes) is none
  })
}

test "a volunteer who was kept can withdraw as usual" with scenarios {
  play(() => {
    Market { fay, wes, .. } = open_market()
    wes.takes_off(wes, fay.keeps(wes, book(fay, 1, wes), 2))
    expect fay.lines() == ["2 Fay open"] and fay.crossed_out() == ["2 Wes"]
  })
}

test "a volunteer can only be kept in a slot that hasn't begun" with scenarios {
  play(() => {
    Market { fay, wes, .. } = open_market()
    hers = book(fay, 3, wes)
    wait_until("10:25")
    expect fay.keeps(wes, hers, 1) fails e
      and e.message == "That slot has begun, so Wes can't be kept."
    moved = fay.keeps(wes, hers, 2)
    wait_until("10:45")
    expect fay.keeps(wes, moved, 4) fails e and e.message == "That break has already begun."
    expect fay.lines() == ["2 Fay Wes"]
  })
}

test "a volunteer isn't kept off duty, at two stalls, or to sell uncleared" with scenarios {
  play(() => {
    Market { fay, gus, wes, .. } = open_market()
    wes.works(0, 3)
    (hers, _) = (book(fay, 1, wes), book(gus, 2, wes))
    expect fay.keeps(wes, hers, 3) fails e and e.message == "Wes isn't on duty then."
    expect fay.keeps(wes, hers, 2) fails e and e.message == "Wes is at another stall then."
    expect fay.keeps(wes, hers, 0, need: :sell) fails e
      and e.message == "Wes isn't cleared to handle money."
    expect fay.lines() == ["1 Fay Wes", "2 Gus Wes"]
  })
}

test "a kept move's refusals name him, in their order, and a claim's don't" with scenarios {
  play(() => {
    Market { meg, fay, gus, wes, .. } = open_market()
    (hers, _) = (book(fay, 1, wes), book(gus, 2, wes))
    expect fay.keeps(wes, hers, 2, need: each(:watch, :sell)) fails e
      and e.message == "Wes is at another stall then."
    expect fay.keeps(wes, hers, 3, need: :sell) fails e
      and e.message == "Wes isn't cleared to handle money."
    expect fay.lines() == ["1 Fay Wes", "2 Gus Wes"]
    expect wes.covers(meg.lets_in("Hal", :farmer).asks(2)) fails e
      and e.message == "Nobody can be at two stalls at once."
  })
}

test "a manager keeps the seller for a farmer on paper, and nobody else can" with scenarios {
  play(() => {
    Market { meg, gus, val, .. } = open_market()
    farmer_id = meg.client.send(Server.people.add_on_paper(Profile { name: "Hal", kind: :farmer }))
    his = Terms { sheet_id: meg.sheet_id, spot: Spot { slot: 0, farmer_id }, need: :sell }
    meg.client.send(Server.breaks.ask(his.sheet_id, his.spot, :sell))
    val.covers(his)
    moved = meg.keeps(val, his, 4, need: :sell)
    for other in [gus, val] {
      expect other.keeps(val, moved, 5, need: :sell) fails e and e.kind is :forbidden
    }

    expect meg.lines() == ["4 Hal Val"] and meg.reads().slots[4].lines[0].terms.need is :sell
  })
}

test "a move and a withdrawal that race never leave her moved without him" (_seed: sim.Seed)
    with scenarios {
  play(() => {
    Market { fay, wes, .. } = open_market()
    hers = book(fay, 1, wes)
    replies = simulate(only: [], () => tasks.map_index(2, i => {
      if i == 0 {
        return fay.client.post_call(Server.breaks.change(Seen.of(hers), 2, :watch, wes.id, wes.id))
      }

      wes.client.post_call(Server.covering.withdraw(wes.sheet_id, hers.spot, wes.id))
    }))

    is_too_late = replies[0].contains("That name has already come off the break.")
    expect replies[1].contains("That request has been moved or canceled.") != is_too_late
    expect fay.lines() == [if is_too_late { "1 Fay open" } else { "2 Fay Wes" }]
  })
}

test "a break that moves with its volunteer is last in its new line" with scenarios {
  play(() => {
    Market { fay, gus, val, wes, zoe, .. } = open_market()
    (hers, _) = (book(fay, 1, wes), book(gus, 2, zoe))
    _ = fay.keeps(wes, hers, 2)
    expect fay.reads().slots[2].at_tent == ["Val"]
    val.goes_home()
    expect fay.lines() == ["2 Gus Zoe", "2 Fay standby"]
  })
}

test "a second break moves with its volunteer, but only while they're open" with scenarios {
  play(() => {
    Market { fay, gus, wes, .. } = open_market()
    _ = book(fay, 0, wes)
    second = fay.keeps(wes, book(fay, 3, wes), 4)
    _ = gus.asks(1)
    expect fay.keeps(wes, second, 5) fails e and e.code == "seconds_closed"
    expect fay.lines() == ["0 Fay Wes", "1 Gus open", "4 Fay Wes"]
  })
}

// ## Through the page

fn has_box(tab: BrowserTab) -> Bool { tab.count(css("dialog input[type=checkbox]")) > 0 }

test "the box starts ticked, with no warning, and saves the move with him"
    with scenarios, test_tabs {
  play(() => {
    Market { fay, wes, .. } = open_market()
    _ = book(fay, 1, wes)
    tab = open_break_form(fay, fay, "10:20 am")
    tab.click("10:40 am")
    expect tab.is_checked("Keep Wes") and tab.count(css("dialog .alert")) == 0
    tab.click("Put it on the sheet")
    expect tab.texts(css(".ticket > :not(div)"))
      == ["10:40–11:00 am", "Watch the table", "Wes is covering for you."]
    expect tab.count(css("dialog")) == 0
  })
}

test "with the box unticked, she's warned, and he comes off" with scenarios, test_tabs {
  play(() => {
    Market { fay, gus, wes, zoe, .. } = open_market()
    fay.writes_note(secret)
    _ = (book(gus, 0, zoe), book(fay, 1, wes))
    tab = open_break_form(fay, fay, "10:20 am")
    tab.click("10:40 am")
    tab.click("Keep Wes")
    expect tab.texts(css("dialog .alert"))
      == ["Wes will come off it, and it will need covering again."]
    tab.click("Put it on the sheet")
    expect fay.lines() == ["0 Gus Zoe", "2 Fay open"] and fay.crossed_out() == ["2 Wes"]
    expect fay.note_as_read_by(wes) is none
    expect gus.asks(4) fails e and e.code == "seconds_closed"

    tab.click("Change 10:40 am")
    tab.click("11:00 am")
    expect not has_box(tab)
  })
}

test "there's no box for a break that stays where it is" with scenarios, test_tabs {
  play(() => {
    Market { gus, zoe, .. } = open_market()
    _ = book(gus, 0, zoe)
    tab = gus.client.open_tab("/")
    tab.click("Change 10:00 am")
    if each(false, true) {
      for time in ["10:40 am", "10:00 am"] { tab.click(time) }
    }

    tab.click("Keep selling")
    expect not has_box(tab)
    expect tab.texts(css("dialog .alert"))
      == ["Zoe will come off it unless they're cleared to handle money."]
    tab.click("Put it on the sheet")
    expect gus.lines() == ["0 Gus open"]
  })
}

test "after a refusal, she can untick the box or pick another time" with scenarios, test_tabs {
  play(() => {
    Market { fay, wes, .. } = open_market()
    wes.works(0, 3)
    _ = book(fay, 1, wes)
    tab = open_break_form(fay, fay, "10:20 am")
    tab.click("11:00 am")
    tab.click("Put it on the sheet")
    expect tab.has_text(css("dialog"), "Wes isn't on duty then.") and fay.lines() == ["1 Fay Wes"]
    (button, line) = each(("Keep Wes", "3 Fay open"), ("10:40 am", "2 Fay Wes"))
    tab.click(button)
    tab.click("Put it on the sheet")
    expect fay.lines() == [line] and tab.count(css("dialog")) == 0
  })
}

test "a manager has the same box" with scenarios, test_tabs {
  play(() => {
    Market { meg, fay, val, .. } = open_market()
    _ = book(fay, 0, val, need: :sell)
    tab = open_break_form(meg, fay, "10:00 am")
    tab.click("11:20 am")
    expect tab.is_checked("Keep Val")
    tab.click("Put it on the sheet")
    expect meg.lines() == ["4 Fay Val"]
  })
}

test "the box goes if he withdraws while the form is open" with scenarios, test_tabs {
  play(() => {
    Market { fay, wes, .. } = open_market()
    hers = book(fay, 1, wes)
    tab = open_break_form(fay, fay, "10:20 am")
    tab.click("10:40 am")
    wes.takes_off(wes, hers)
    expect becomes_true(15s, () => not has_box(tab))
    tab.click("Put it on the sheet")
    expect fay.lines() == ["2 Fay open"]
  })
}

test "a save that's overtaken keeps neither him nor his replacement" with scenarios, test_tabs {
  play(() => {
    Market { fay, wes, zoe, .. } = open_market()
    hers = book(fay, 1, wes)
    tab = open_break_form(fay, fay, "10:20 am")
    tab.click("10:40 am")
    save_overtaken(tab, "Put it on the sheet", () => {
      wes.takes_off(wes, hers)
      zoe.covers(hers)
    })

    wait(20s)
    expect tab.has_text(css("dialog"), "That name has already come off the break.")
    expect fay.lines() == ["1 Fay Zoe"] and tab.is_checked("Keep Zoe")
  })
}
