import calls { Edit }
import server/scenarios
import ../share/wording { time_text }
import ./main { play }
import ./market { Market, Member, open_market, wait_until }
import ./notes

// Gives the changes, and then what stays uncovered.
fn PlanView.written(self) -> List<Text> {
  changes = @changes.map(row => {
    was = row.old_time.map(it => ", from {time_text(it)}") else ""
    relieved = row.old_volunteer.map(name => ", for {name}") else ""
    "{time_text(row.time)} {row.stall} {row.need.name}: {row.volunteer}{was}{relieved}"
  })

  changes + @gaps.map(row => "{time_text(row.time)} {row.stall} {row.need.name}: {row.reason.name}")
}

const secret = "The cash box is under the cooler."

fn write_note(farmer: Member) {
  _ = farmer.client.send(Server.notes.save(farmer.sheet_id, Edit.of("", secret)))
}

fn may_read(reader: Member, farmer: Member) -> Bool {
  reader.client.send(Server.notes.read(farmer.sheet_id, farmer.id)) == secret
}

fn readers_of(farmer: Member) -> List<Text> {
  farmer.client.send(Server.notes.readers(farmer.sheet_id))
}

// Fay asks for 10:00, Gus for selling then, and Hal for 10:20.
fn three_open_breaks() -> Market {
  market = open_market()
  _ = (
    market.fay.asks(0),
    market.gus.asks(0, need: :sell),
    market.meg.lets_in("Hal", :farmer).asks(1),
  )
  market
}

test "looking at a plan changes nothing, and only a manager may" with scenarios {
  play(() => {
    Market { meg, fay, val, wes, .. } = three_open_breaks()
    write_note(fay)
    expect meg.plans().written() == [
      "10:00 am Gus's stall sell: Val",
      "10:00 am Fay's stall watch: Wes",
      "10:20 am Hal's stall watch: Zoe",
    ]
    expect meg.lines() == ["0 Fay open", "0 Gus open", "1 Hal open"]
    expect not may_read(wes, fay) and readers_of(fay).is_empty()
    for other in [fay, val] { expect other.plans() fails e and e.kind is :forbidden }
  })
}

test "a plan swaps until the slot begins, and then moves the selling break" with scenarios {
  play(() => {
    Market { meg, fay, gus, val, .. } = open_market()
    val.covers(fay.asks(1))
    _ = gus.asks(1, need: :sell)
    expect meg.plans().written()
      == ["10:20 am Gus's stall sell: Val", "10:20 am Fay's stall watch: Wes, for Val"]
    wait_until("10:25")
    expect meg.plans().written() == ["10:40 am Gus's stall sell: Val, from 10:20 am"]
    expect meg.plans(may_move: false).written() == ["10:20 am Gus's stall sell: begun"]
  })
}

test "of two selling breaks in one slot, the later moves or waits for a seller" with scenarios {
  play(() => {
    Market { meg, fay, gus, .. } = open_market()
    _ = (fay.asks(2, need: :sell), gus.asks(2, need: :sell))
    expect meg.plans().written()
      == ["10:20 am Gus's stall sell: Val, from 10:40 am", "10:40 am Fay's stall sell: Val"]
    expect meg.plans(may_move: false).written()
      == ["10:40 am Fay's stall sell: Val", "10:40 am Gus's stall sell: no_seller"]
  })
}

test "moving a missed break lets a second one be covered" with scenarios {
  play(() => {
    Market { meg, fay, gus, wes, .. } = open_market()
    wes.covers(fay.asks(0))
    _ = (fay.asks(4), gus.asks(0))
    wait_until("10:25")
    expect meg.plans().written()
      == ["10:40 am Gus's stall watch: Zoe, from 10:00 am", "11:20 am Fay's stall watch: Wes"]
    expect meg.plans(may_move: false).written()
      == ["10:00 am Gus's stall watch: begun", "11:20 am Fay's stall watch: held"]
  })
}

test "a break that stays uncovered is given the first reason that fits" with scenarios {
  play(() => {
    Market { meg, fay, gus, val, wes, .. } = open_market()
    for farmer in [fay, gus] { wes.covers(farmer.asks(Int(farmer.id == gus.id))) }
    _ = (fay.asks(4, need: :sell), gus.asks(4, need: :sell))
    val.goes_home()
    expect meg.plans().gaps.map(it => it.reason) == [:no_seller, :standby]
    _ = meg.lets_in("Hal", :farmer).asks(5, need: :sell)
    expect meg.plans().gaps.map(it => it.reason) == [:held, :standby, :no_seller]
    wait_until("11:20")
    expect meg.plans().gaps.map(it => it.reason) == [:begun, :begun, :no_seller]
  })
}
