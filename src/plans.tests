import calls { Edit, Seen }
import sim
import tasks
import server/scenarios
import ../share/wording { time_text }
import ./main { play }
import ./market { Market, Member, open_market, wait_until }
import ./covering
import ./notes
import ./people
import ./profile { Profile }
import ./account

// Gives the changes, and then what stays uncovered.
fn PlanView.written(self) -> List<Text> {
  changes = @changes.map(row => {
    was = row.old_time.map(it => ", from {time_text(it)}") else ""
    relieved = row.old_volunteer.map(name => ", for {name}") else ""
    "{time_text(row.time)} {row.stall} {row.need.name}: {row.volunteer}{was}{relieved}"
  })

  changes + @gaps.map(row => "{time_text(row.time)} {row.stall} {row.need.name}: {row.reason.name}")
}

const secret = "The cash box is under the cooler."

fn write_note(farmer: Member) {
  _ = farmer.client.send(Server.notes.save(farmer.sheet_id, Edit.of("", secret)))
}

fn may_read(reader: Member, farmer: Member) -> Bool {
  reader.client.send(Server.notes.read(farmer.sheet_id, farmer.id)) == secret
}

fn readers_of(farmer: Member) -> List<Text> {
  farmer.client.send(Server.notes.readers(farmer.sheet_id))
}

// Fay asks for 10:00, Gus for selling then, and Hal for 10:20.
fn three_open_breaks() -> Market {
  market = open_market()
  _ = (
    market.fay.asks(0),
    market.gus.asks(0, need: :sell),
    market.meg.lets_in("Hal", :farmer).asks(1),
  )
  market
}

test "looking at a plan changes nothing, and only a manager may" with scenarios {
  play(() => {
    Market { meg, fay, val, wes, .. } = three_open_breaks()
    write_note(fay)
    expect meg.plans().written() == [
      "10:00 am Gus's stall sell: Val",
      "10:00 am Fay's stall watch: Wes",
      "10:20 am Hal's stall watch: Zoe",
    ]
    expect meg.lines() == ["0 Fay open", "0 Gus open", "1 Hal open"]
    expect not may_read(wes, fay) and readers_of(fay).is_empty()
    for other in [fay, val] { expect other.plans() fails e and e.kind is :forbidden }
  })
}

test "a plan swaps until the slot begins, and then moves the selling break" with scenarios {
  play(() => {
    Market { meg, fay, gus, val, .. } = open_market()
    val.covers(fay.asks(1))
    _ = gus.asks(1, need: :sell)
    expect meg.plans().written()
      == ["10:20 am Gus's stall sell: Val", "10:20 am Fay's stall watch: Wes, for Val"]
    wait_until("10:25")
    expect meg.plans().written() == ["10:40 am Gus's stall sell: Val, from 10:20 am"]
    expect meg.plans(may_move: false).written() == ["10:20 am Gus's stall sell: begun"]
  })
}

test "of two selling breaks in one slot, the later moves or waits for a seller" with scenarios {
  play(() => {
    Market { meg, fay, gus, .. } = open_market()
    _ = (fay.asks(2, need: :sell), gus.asks(2, need: :sell))
    expect meg.plans().written()
      == ["10:20 am Gus's stall sell: Val, from 10:40 am", "10:40 am Fay's stall sell: Val"]
    expect meg.plans(may_move: false).written()
      == ["10:40 am Fay's stall sell: Val", "10:40 am Gus's stall sell: no_seller"]
  })
}

test "moving a missed break lets a second one be covered" with scenarios {
  play(() => {
    Market { meg, fay, gus, wes, .. } = open_market()
    wes.covers(fay.asks(0))
    _ = (fay.asks(4), gus.asks(0))
    wait_until("10:25")
    expect meg.plans().written()
      == ["10:40 am Gus's stall watch: Zoe, from 10:00 am", "11:20 am Fay's stall watch: Wes"]
    expect meg.plans(may_move: false).written()
      == ["10:00 am Gus's stall watch: begun", "11:20 am Fay's stall watch: held"]
  })
}

test "a break that stays uncovered is given the first reason that fits" with scenarios {
  play(() => {
    Market { meg, fay, gus, val, wes, .. } = open_market()
    for farmer in [fay, gus] { wes.covers(farmer.asks(Int(farmer.id == gus.id))) }
    _ = (fay.asks(4, need: :sell), gus.asks(4, need: :sell))
    val.goes_home()
    expect meg.plans().gaps.map(it => it.reason) == [:no_seller, :standby]
    _ = meg.lets_in("Hal", :farmer).asks(5, need: :sell)
    expect meg.plans().gaps.map(it => it.reason) == [:held, :standby, :no_seller]
    wait_until("11:20")
    expect meg.plans().gaps.map(it => it.reason) == [:begun, :begun, :no_seller]
  })
}

// ## Saving

const has_changed = "The sheet has changed. Look at the new plan."

test "a manager saves a plan, and then there's nothing more to cover" with scenarios {
  play(() => {
    Market { meg, fay, val, wes, .. } = three_open_breaks()
    write_note(fay)
    shown = meg.plans()
    for other in [fay, val] { expect other.saves(shown) fails e and e.kind is :forbidden }
    meg.saves(shown)
    expect meg.lines() == ["0 Fay Wes", "0 Gus Val", "1 Hal Zoe"]
    expect may_read(wes, fay) and readers_of(fay) == ["Wes"]
    expect meg.plans().written().is_empty()
    expect meg.saves(meg.plans()) fails e and e.message == "Nothing more can be covered."
    expect meg.saves(shown) fails e and e.message == has_changed

    // They're ordinary covers.
    wes.takes_off(wes, meg.reads().slots[0].lines[0].terms)
    expect meg.lines() == ["0 Fay open", "0 Gus Val", "1 Hal Zoe"]
  })
}

test "a swap crosses out the old name, and passes the note to the new one" with scenarios {
  play(() => {
    Market { meg, fay, gus, val, wes, .. } = open_market()
    write_note(fay)
    val.covers(fay.asks(1))
    _ = gus.asks(1, need: :sell)
    shown = meg.plans()
    expect may_read(val, fay) and not may_read(wes, fay) and readers_of(fay) == ["Val"]
    meg.saves(shown)
    expect meg.lines() == ["1 Fay Wes", "1 Gus Val"]
    slot = meg.reads().slots[1]
    expect slot.lines[0].crossed_out == ["Val"] and slot.at_tent == ["Zoe"]
    expect may_read(wes, fay) and not may_read(val, fay) and readers_of(fay) == ["Val", "Wes"]
  })
}

test "a second break can be swapped while seconds are closed" with scenarios {
  play(() => {
    Market { meg, fay, gus, val, wes, .. } = open_market()
    wes.covers(fay.asks(0))
    val.covers(fay.asks(3))
    _ = (gus.asks(3, need: :sell), meg.lets_in("Hal", :farmer).asks(0))
    wait_until("10:25")
    shown = meg.plans(may_move: false)
    expect shown.written() == [
      "11:00 am Gus's stall sell: Val",
      "11:00 am Fay's stall watch: Zoe, for Val",
      "10:00 am Hal's stall watch: begun",
    ]
    meg.saves(shown)
    expect meg.lines() == ["0 Fay Wes", "0 Hal missed", "3 Fay Zoe", "3 Gus Val"]
    expect not meg.reads().seconds_are_open
  })
}

test "filling takes no second break's place, and stops when the sheet closes" with scenarios {
  play(() => {
    Market { meg, fay, gus, val, wes, zoe } = open_market()
    zoe.goes_home()
    for volunteer in [val, wes] { volunteer.works(0, 3) }
    his = gus.asks(0)
    wes.covers(his)
    for slot in [1, 2] { wes.covers(fay.asks(slot)) }
    wes.takes_off(wes, his)
    shown = meg.plans()
    wait_until("10:25")
    expect meg.plans().written() == ["10:00 am Gus's stall watch: begun"]
    expect meg.saves(meg.plans()) fails e and e.message == "Nothing more can be covered."
    wait_until("12:00")
    expect meg.plans() fails e and e.message == "That sheet has closed."
    expect meg.saves(shown) fails e and e.message == "That sheet has closed."
    expect meg.lines() == ["0 Gus missed", "1 Fay Wes", "2 Fay Wes"]
  })
}

type Upset = claimed | uncleared | slot_began | other_need

test "a save is stopped, and changes nothing, if the changes would now be different"
    with scenarios {
  play(() => {
    Market { meg, gus, val, zoe, .. } = three_open_breaks()
    (shown, lines) = (meg.plans(), meg.reads().slots[0].lines)
    match each(Upset.claimed, :uncleared, :slot_began, :other_need) {
      :claimed => zoe.covers(lines[0].terms)
      :uncleared => meg.client.send(Server.people.set_cleared(val.id, false))
      :slot_began => wait_until("10:01")
      :other_need => gus.changes(lines[1].terms, 0, :watch)
    }

    before = meg.reads()
    expect meg.saves(shown) fails e and e.message == has_changed
    expect meg.reads() == before and meg.lines()[1..] == ["0 Gus open", "1 Hal open"]
  })
}

type Harmless = note | stall_name | line_order | new_gap

test "an edit that leaves the changes the same doesn't stop a save" with scenarios {
  play(() => {
    Market { meg, fay, gus, val, .. } = three_open_breaks()
    val.works(0, 1)
    shown = meg.plans()
    match each(Harmless.note, :stall_name, :line_order, :new_gap) {
      :note => write_note(fay)
      :stall_name => {
        was = gus.client.send(Server.account.me()).profile
        named = Profile { ..was, stall: "Apples" }
        _ = meg.client.send(Server.people.update(gus.id, Edit.of(was, named)))
      }
      :line_order => {
        fay.cancels(meg.reads().slots[0].lines[0].terms)
        _ = fay.asks(0)
      }
      :new_gap => { _ = meg.lets_in("Ida", :farmer).asks(5, need: :sell) }
    }

    meg.saves(shown)
    expect meg.lines()[..3].sorted() == ["0 Fay Wes", "0 Gus Val", "1 Hal Zoe"]
  })
}

test "of a claim and a save that are sent together, exactly one succeeds" (_seed: sim.Seed)
    with scenarios {
  play(() => {
    Market { meg, zoe, .. } = three_open_breaks()
    (shown, hers) = (Seen.of(meg.plans().terms), Seen.of(meg.reads().slots[0].lines[0].terms))
    replies = simulate(only: [], () => tasks.map_index(2, i => {
      if i == 0 {
        meg.client.post_call(Server.plans.save(shown))
      } else {
        zoe.client.post_call(Server.covering.cover(hers, zoe.id))
      }
    }))

    if replies[0].status() == 200 {
      expect replies[1].contains("Someone is already covering that break.")
      expect meg.lines() == ["0 Fay Wes", "0 Gus Val", "1 Hal Zoe"]
    } else {
      expect replies[0].contains(has_changed) and replies[1].status() == 200
      expect meg.lines() == ["0 Fay Zoe", "0 Gus open", "1 Hal open"]
    }
  })
}

test "a plan is saved whole or not at all, even if the server crashes or its disk fails"
    with scenarios {
  set_time_limit(2m)
  play(() => {
    Market { meg, .. } = three_open_breaks()
    saving = Server.plans.save(Seen.of(meg.plans().terms))
    same_call = meg.client.with_header("idempotency-key", "first-save")
    _ = simulate(() => same_call.post_call(saving))
    expect meg.lines().count(line => line.ends_with("open")) is 0 | 3
    same_call.send(saving)
    expect meg.lines() == ["0 Fay Wes", "0 Gus Val", "1 Hal Zoe"]
  })
}
