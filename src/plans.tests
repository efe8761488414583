import calls { Edit, Seen }
import sim
import tasks
import test_tabs { css }
import server/scenarios { wait }
import ../share/wording { time_text }
import ./main { play }
import ./market { Market, Member, open_market, secret, wait_until }
import ./covering
import ./people
import ./profile { Profile }
import ./account

// Gives the changes, and then what stays uncovered.
fn PlanView.written(self) -> List<Text> {
  changes = @changes.map(row => {
    was = row.old_time.map(it => ", from {time_text(it)}") else ""
    relieved = row.old_volunteer.map(name => ", for {name}") else ""
    "{time_text(row.time)} {row.stall} {row.need.name}: {row.volunteer}{was}{relieved}"
  })

  changes + @gaps.map(row => "{time_text(row.time)} {row.stall} {row.need.name}: {row.reason.name}")
}

// Fay asks for 10:00, Gus for selling then, and Hal for 10:20.
fn three_open_breaks() -> Market {
  market = open_market()
  _ = (
    market.fay.asks(0),
    market.gus.asks(0, need: :sell),
    market.meg.lets_in("Hal", :farmer).asks(1),
  )
  market
}

test "looking at a plan changes nothing, and only a manager may" with scenarios {
  play(() => {
    Market { meg, fay, val, wes, .. } = three_open_breaks()
    fay.writes_note(secret)
    expect meg.plans().written() == [
      "10:00 am Gus's stall sell: Val",
      "10:00 am Fay's stall watch: Wes",
      "10:20 am Hal's stall watch: Zoe",
    ]
    expect meg.lines() == ["0 Fay open", "0 Gus open", "1 Hal open"]
    expect fay.note_as_read_by(wes) is none and fay.note_readers().is_empty()
    for other in [fay, val] { expect other.plans() fails e and e.kind is :forbidden }
  })
}

test "a plan swaps until the slot begins, and then moves the selling break" with scenarios {
  play(() => {
    Market { meg, fay, gus, val, .. } = open_market()
    val.covers(fay.asks(1))
    _ = gus.asks(1, need: :sell)
    expect meg.plans().written()
      == ["10:20 am Gus's stall sell: Val", "10:20 am Fay's stall watch: Wes, for Val"]
    wait_until("10:25")
    expect meg.plans().written() == ["10:40 am Gus's stall sell: Val, from 10:20 am"]
    expect meg.plans(may_move: false).written() == ["10:20 am Gus's stall sell: begun"]
  })
}

test "of two selling breaks in one slot, the later moves or waits for a seller" with scenarios {
  play(() => {
    Market { meg, fay, gus, .. } = open_market()
    _ = (fay.asks(2, need: :sell), gus.asks(2, need: :sell))
    expect meg.plans().written()
      == ["10:20 am Gus's stall sell: Val, from 10:40 am", "10:40 am Fay's stall sell: Val"]
    expect meg.plans(may_move: false).written()
      == ["10:40 am Fay's stall sell: Val", "10:40 am Gus's stall sell: no_seller"]
  })
}

test "moving a missed break lets a second one be covered" with scenarios {
  play(() => {
    Market { meg, fay, gus, wes, .. } = open_market()
    wes.covers(fay.asks(0))
    _ = (fay.asks(4), gus.asks(0))
    wait_until("10:25")
    expect meg.plans().written()
      == ["10:40 am Gus's stall watch: Zoe, from 10:00 am", "11:20 am Fay's stall watch: Wes"]
    expect meg.plans(may_move: false).written()
      == ["10:00 am Gus's stall watch: begun", "11:20 am Fay's stall watch: held"]
  })
}

test "a break that stays uncovered is given the first reason that fits" with scenarios {
  play(() => {
    Market { meg, fay, gus, val, wes, .. } = open_market()
    for farmer in [fay, gus] { wes.covers(farmer.asks(Int(farmer.id == gus.id))) }
    _ = (fay.asks(4, need: :sell), gus.asks(4, need: :sell))
    val.goes_home()
    expect meg.plans().gaps.map(it => it.reason) == [:no_seller, :standby]
    _ = meg.lets_in("Hal", :farmer).asks(5, need: :sell)
    expect meg.plans().gaps.map(it => it.reason) == [:held, :standby, :no_seller]
    wait_until("11:20")
    expect meg.plans().gaps.map(it => it.reason) == [:begun, :begun, :no_seller]
  })
}

// ## Saving

const has_changed = "The sheet has changed. Look at the new plan."

test "a manager saves a plan, and then there's nothing more to cover" with scenarios {
  play(() => {
    Market { meg, fay, val, wes, .. } = three_open_breaks()
    fay.writes_note(secret)
    shown = meg.plans()
    for other in [fay, val] { expect other.saves(shown) fails e and e.kind is :forbidden }
    meg.saves(shown)
    expect meg.lines() == ["0 Fay Wes", "0 Gus Val", "1 Hal Zoe"]
    expect fay.note_as_read_by(wes) == secret and fay.note_readers() == ["Wes"]
    expect meg.plans().written().is_empty()
    expect meg.saves(meg.plans()) fails e and e.message == "Nothing more can be covered."
    expect meg.saves(shown) fails e and e.message == has_changed

    // They're ordinary covers.
    wes.takes_off(wes, meg.reads().slots[0].lines[0].terms)
    expect meg.lines() == ["0 Fay open", "0 Gus Val", "1 Hal Zoe"]
  })
}

test "a swap crosses out the old name, and passes the note to the new one" with scenarios {
  play(() => {
    Market { meg, fay, gus, val, wes, .. } = open_market()
    fay.writes_note(secret)
    val.covers(fay.asks(1))
    _ = gus.asks(1, need: :sell)
    shown = meg.plans()
    expect fay.note_as_read_by(val) == secret and fay.note_as_read_by(wes) is none
    expect fay.note_readers() == ["Val"]
    meg.saves(shown)
    expect meg.lines() == ["1 Fay Wes", "1 Gus Val"]
    slot = meg.reads().slots[1]
    expect slot.lines[0].crossed_out == ["Val"] and slot.at_tent == ["Zoe"]
    expect fay.note_as_read_by(wes) == secret and fay.note_as_read_by(val) is none
    expect fay.note_readers() == ["Val", "Wes"]
  })
}

test "a second break can be swapped while seconds are closed" with scenarios {
  play(() => {
    Market { meg, fay, gus, val, wes, .. } = open_market()
    wes.covers(fay.asks(0))
    val.covers(fay.asks(3))
    _ = (gus.asks(3, need: :sell), meg.lets_in("Hal", :farmer).asks(0))
    wait_until("10:25")
    shown = meg.plans(may_move: false)
    expect shown.written() == [
      "11:00 am Gus's stall sell: Val",
      "11:00 am Fay's stall watch: Zoe, for Val",
      "10:00 am Hal's stall watch: begun",
    ]
    meg.saves(shown)
    expect meg.lines() == ["0 Fay Wes", "0 Hal missed", "3 Fay Zoe", "3 Gus Val"]
    expect not meg.reads().seconds_are_open
  })
}

test "filling takes no second break's place, and stops when the sheet closes" with scenarios {
  play(() => {
    Market { meg, fay, gus, val, wes, zoe } = open_market()
    zoe.goes_home()
    for volunteer in [val, wes] { volunteer.works(0, 3) }
    his = gus.asks(0)
    wes.covers(his)
    for slot in [1, 2] { wes.covers(fay.asks(slot)) }
    wes.takes_off(wes, his)
    shown = meg.plans()
    wait_until("10:25")
    expect meg.plans().written() == ["10:00 am Gus's stall watch: begun"]
    expect meg.saves(meg.plans()) fails e and e.message == "Nothing more can be covered."
    wait_until("12:00")
    expect meg.plans() fails e and e.message == "That sheet has closed."
    expect meg.saves(shown) fails e and e.message == "That sheet has closed."
    expect meg.lines() == ["0 Gus missed", "1 Fay Wes", "2 Fay Wes"]
  })
}

type Upset = claimed | uncleared | slot_began | other_need

test "a save is stopped, and changes nothing, if the changes would now be different"
    with scenarios {
  play(() => {
    Market { meg, gus, val, zoe, .. } = three_open_breaks()
    (shown, lines) = (meg.plans(), meg.reads().slots[0].lines)
    match each(Upset.claimed, :uncleared, :slot_began, :other_need) {
      :claimed => zoe.covers(lines[0].terms)
      :uncleared => meg.client.send(Server.people.set_cleared(val.id, false))
      :slot_began => wait_until("10:01")
      :other_need => gus.changes(lines[1].terms, 0, :watch)
    }

    before = meg.reads()
    expect meg.saves(shown) fails e and e.message == has_changed
    expect meg.reads() == before and meg.lines()[1..] == ["0 Gus open", "1 Hal open"]
  })
}

type Harmless = note | stall_name | line_order | new_gap

test "an edit that leaves the changes the same doesn't stop a save" with scenarios {
  play(() => {
    Market { meg, fay, gus, val, .. } = three_open_breaks()
    val.works(0, 1)
    shown = meg.plans()
    match each(Harmless.note, :stall_name, :line_order, :new_gap) {
      :note => fay.writes_note(secret)
      :stall_name => {
        was = gus.client.send(Server.account.me()).profile
        named = Profile { ..was, stall: "Apples" }
        _ = meg.client.send(Server.people.update(gus.id, Edit.of(was, named)))
      }
      :line_order => {
        fay.cancels(meg.reads().slots[0].lines[0].terms)
        _ = fay.asks(0)
      }
      :new_gap => { _ = meg.lets_in("Ida", :farmer).asks(5, need: :sell) }
    }

    meg.saves(shown)
    expect meg.lines()[..3].sorted() == ["0 Fay Wes", "0 Gus Val", "1 Hal Zoe"]
  })
}

test "of a claim and a save that are sent together, exactly one succeeds" (_seed: sim.Seed)
    with scenarios {
  play(() => {
    Market { meg, zoe, .. } = three_open_breaks()
    (shown, hers) = (Seen.of(meg.plans().terms), Seen.of(meg.reads().slots[0].lines[0].terms))
    replies = simulate(only: [], () => tasks.map_index(2, i => {
      if i == 0 {
        meg.client.post_call(Server.plans.save(shown))
      } else {
        zoe.client.post_call(Server.covering.cover(hers, zoe.id))
      }
    }))

    if replies[0].status() == 200 {
      expect replies[1].contains("Someone is already covering that break.")
      expect meg.lines() == ["0 Fay Wes", "0 Gus Val", "1 Hal Zoe"]
    } else {
      expect replies[0].contains(has_changed) and replies[1].status() == 200
      expect meg.lines() == ["0 Fay Zoe", "0 Gus open", "1 Hal open"]
    }
  })
}

test "a plan is saved whole or not at all, even if the server crashes or its disk fails"
    with scenarios {
  set_time_limit(2m)
  play(() => {
    Market { meg, .. } = three_open_breaks()
    saving = Server.plans.save(Seen.of(meg.plans().terms))
    same_call = meg.client.with_header("idempotency-key", "first-save")
    _ = simulate(() => same_call.post_call(saving))
    expect meg.lines().count(line => line.ends_with("open")) is 0 | 3
    same_call.send(saving)
    expect meg.lines() == ["0 Fay Wes", "0 Gus Val", "1 Hal Zoe"]
  })
}

// ## Through the page

const move_box = "Move first breaks that can't be covered where they are"

test "a manager looks at a plan, drops it, and then saves it" with scenarios, test_tabs {
  play(() => {
    Market { meg, fay, val, .. } = three_open_breaks()
    for other in [fay, val] {
      expect not other.client.open_tab("/").is_visible("Fill the sheet")
    }

    tab = meg.client.open_tab("/")
    tab.click("Fill the sheet")
    expect tab.is_checked(move_box) and tab.count(css(".gaps")) == 0
    expect tab.texts(css(".changes tbody tr")) == [
      "10:00 am Gus's stall Keep selling Val",
      "10:00 am Fay's stall Watch the table Wes",
      "10:20 am Hal's stall Watch the table Zoe",
    ]
    tab.click(move_box)
    tab.click("Drop the plan")
    expect tab.is_visible("0 of 3 covered")

    tab.click("Fill the sheet")
    expect tab.is_checked(move_box)
    tab.click("Save the plan")
    expect tab.texts(css(".outcome")) == ["Wes", "Val", "Zoe"] and not tab.is_visible(move_box)
    tab.click("Fill the sheet")
    expect tab.is_visible("Nothing more can be covered.") and tab.is_disabled("Save the plan")
  })
}

test "a phone shows old times, old volunteers and reasons, for the box as it's set"
    with scenarios, test_tabs {
  play(() => {
    Market { meg, fay, gus, val, wes, zoe } = open_market()
    wes.covers(fay.asks(0))
    zoe.covers(gus.asks(0))
    _ = gus.asks(5)
    val.covers(fay.asks(3))
    [hal, ida, jo] =
      ["Hal", "Ida", "Jo"].map(name => meg.lets_in(name, :farmer)) else panic("three")
    _ = (hal.asks(3, need: :sell), ida.asks(1), jo.asks(5, need: :sell))
    val.works(0, 5)
    meg.lets_in("Kit", :volunteer).works(5, 6)
    wait_until("10:25")
    tab = meg.client.open_tab("/")
    tab.resize(390, 800)
    tab.click("Fill the sheet")
    expect tab.texts(css(".changes tbody tr")) == [
      "10:40 am (was 10:20 am) Ida's stall Watch the table Zoe",
      "11:00 am Hal's stall Keep selling Val",
      "11:00 am Fay's stall Watch the table Wes (was Val)",
      "11:20 am (was 11:40 am) Jo's stall Keep selling Val",
      "11:40 am Gus's stall Watch the table Kit",
    ]
    tab.click(move_box)
    expect tab.texts(css(".gaps tbody tr")) == [
      "10:20 am Ida's stall Watch the table Its slot has begun.",
      "11:40 am Gus's stall Watch the table First breaks come first.",
      "11:40 am Jo's stall Keep selling Nobody who handles money is free.",
    ]
    tab.click("Save the plan")
    expect meg.lines()[2..] == ["1 Ida open", "3 Fay Wes", "3 Hal Val", "5 Gus held", "5 Jo open"]
  })
}

test "a plan stays as she saw it until her save is stopped, and then she sees the new one"
    with scenarios, test_tabs {
  play(() => {
    Market { meg, zoe, .. } = three_open_breaks()
    tab = meg.client.open_tab("/")
    tab.click("Fill the sheet")
    zoe.covers(meg.reads().slots[0].lines[0].terms)
    wait(each(0s, 1m))
    expect tab.count(css(".changes tbody tr")) == 3
    tab.click("Save the plan")
    expect tab.is_visible(has_changed) and meg.lines() == ["0 Fay Zoe", "0 Gus open", "1 Hal open"]
    expect tab.texts(css(".changes tbody tr"))
      == ["10:00 am Gus's stall Keep selling Val", "10:20 am Hal's stall Watch the table Wes"]
    tab.click("Save the plan")
    expect meg.lines() == ["0 Fay Zoe", "0 Gus Val", "1 Hal Wes"]
  })
}

test "the button goes when the sheet closes, and an open plan is refused"
    with scenarios, test_tabs {
  set_time_limit(2m)
  play(() => {
    Market { meg, .. } = three_open_breaks()
    wait_until("11:39")
    tab = meg.client.open_tab("/")
    tab.click("Fill the sheet")
    wait_until("12:01")
    tab.click(each("Save the plan", move_box))
    expect tab.is_visible("That sheet has closed.")
    tab.click("Drop the plan")
    expect not tab.is_visible("Fill the sheet")
  })
}
