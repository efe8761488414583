import ./hours { early, hours }

// There are four slots, and Val, Wes and Zoe are on duty for all of them.
pub fn staffed_sheet() -> Sheet {
  var sheet = Sheet("Mill Street Market", hours("2027-03-06", "08:00", "09:20"))
  for id in ["val", "wes", "zoe"] { sheet.set_shift(id, Shift { from: 0, until: 4 }, early) }
  sheet
}

pub fn spot(slot: Int, farmer_id: Str) -> Spot { Spot { slot, farmer_id } }
pub fn cleared(id: Str) -> Volunteer { Volunteer { id, handles_money: true } }

pub fn ask(edit sheet: Sheet, slot: Int, farmer_id: Str, need: Need = :watch) {
  sheet.ask(spot(slot, farmer_id), need, early)
}

pub fn book(edit sheet: Sheet, slot: Int, farmer_id: Str, volunteer_id: Str, need: Need = :watch) {
  ask(edit sheet, slot, farmer_id, need: need)
  sheet.cover(spot(slot, farmer_id), cleared(volunteer_id), early)
}

test "a second break waits for every first one, including her own, and there's no third" {
  var sheet = staffed_sheet()
  sheet.ask(spot(0, "fay"), :watch, early)
  expect sheet.ask(spot(2, "fay"), :watch, early) fails Refusal.seconds_closed
  sheet.ask(spot(3, "gus"), :watch, early)
  sheet.cover(spot(0, "fay"), cleared("val"), early)
  expect sheet.ask(spot(2, "fay"), :watch, early) fails Refusal.seconds_closed
  sheet.cover(spot(3, "gus"), cleared("val"), early)
  book(edit sheet, 2, "fay", "val")
  expect sheet.request_at(spot(2, "fay")).round is :second
  expect sheet.ask(spot(1, "fay"), :watch, early) fails Refusal.has_two_breaks
}

test "when a first break reopens, covered second ones stand, and open ones can't be claimed" {
  var sheet = staffed_sheet()
  book(edit sheet, 0, "fay", "val")
  book(edit sheet, 0, "gus", "wes")
  book(edit sheet, 2, "fay", "val")
  sheet.ask(spot(2, "gus"), :watch, early)
  sheet.withdraw(spot(0, "fay"), "val")
  expect sheet.request_at(spot(2, "fay")).volunteer_id == "val"
  expect sheet.cover(spot(2, "gus"), cleared("wes"), early) fails Refusal.seconds_closed
  sheet.cover(spot(0, "fay"), cleared("zoe"), early)
  sheet.cover(spot(2, "gus"), cleared("wes"), early)
}

test "a withdrawal that comes late doesn't take off the next volunteer" {
  var sheet = staffed_sheet()
  book(edit sheet, 0, "fay", "wes")
  expect sheet.withdraw(spot(0, "fay"), "val") fails Refusal.not_covering
}

test "a reopened request stays ahead of one on standby, whichever was asked for first" {
  (covered, other) = each(("fay", "gus"), ("gus", "fay"))
  var sheet = staffed_sheet()
  for id in ["fay", "gus"] { sheet.ask(spot(0, id), :watch, early) }
  sheet.cover(spot(0, covered), cleared("val"), early)
  sheet.end_shift("zoe", early)
  expect sheet.cover(spot(0, other), cleared("wes"), early) fails Refusal.on_standby
  sheet.withdraw(spot(0, covered), "val")
  expect sheet.cover(spot(0, other), cleared("wes"), early) fails Refusal.on_standby
  sheet.cover(spot(0, covered), cleared("wes"), early)
}

test "a change of shift reopens the breaks outside it, and leaves the past alone" {
  var sheet = staffed_sheet()
  for index, farmer_id in ["fay", "gus", "hal", "ida"] { book(edit sheet, index, farmer_id, "val") }
  now = sheet.opens_at() + 25m
  sheet.set_shift("val", Shift { from: 2, until: 3 }, now)
  expect sheet.slots.map(slot => slot.crew.has("val")) == [true, false, true, false]
  expect sheet.slots.map(slot => slot.line[0].is_covered()) == [true, false, true, false]
  expect sheet.set_shift("ned", Shift { from: 0, until: 1 }, now) fails Refusal.slot_ended
}

test "each absence differs from the last, whether a volunteer goes home or their shift runs out" {
  var sheet = staffed_sheet()
  expect sheet.absence("wes", early) is none and sheet.absence("ned", early) is not none
  sheet.end_shift("wes", early)
  gone_home = sheet.absence("wes", early)
  expect gone_home is not none and sheet.absence("wes", sheet.closes_at()) == gone_home

  sheet.set_shift("wes", Shift { from: 0, until: 1 }, early)
  end = sheet.slots[0].period.ends_at
  expect sheet.absence("wes", end - 1ms) is none
  expect sheet.absence("wes", end) is some(run_out) and gone_home != run_out
}

test "a slot or a shift that isn't on the sheet is refused" {
  var sheet = staffed_sheet()
  outside = each(-1, 4, Int.max_value())
  expect sheet.ask(spot(outside, "fay"), :watch, early) fails Refusal.no_such_slot
  expect sheet.cover(spot(outside, "fay"), cleared("val"), early) fails Refusal.no_such_slot
  expect sheet.set_shift("val", Shift { from: outside, until: 4 }, early) fails Refusal.empty_shift
  expect sheet.set_shift("val", Shift { from: 0, until: 5 }, early) fails Refusal.empty_shift
}

test "a sheet from before lists were kept starts each with the names on her requests" {
  var sheet = staffed_sheet()
  book(edit sheet, 0, "fay", "wes")
  sheet.withdraw(spot(0, "fay"), "wes")
  sheet.cover(spot(0, "fay"), cleared("val"), early)
  book(edit sheet, 0, "gus", "zoe")
  book(edit sheet, 2, "fay", "val")
  upgraded = Sheet.upgrade(SheetV1 { title: sheet.title, date: sheet.date, slots: sheet.slots })
  expect upgraded.readers_of("fay") == ["wes", "val"]
    and upgraded == Sheet { ..sheet, shifts_set: Map() }
}

// ## Changes

test "a first break that was missed holds up second ones until it's moved and covered" {
  var sheet = staffed_sheet()
  book(edit sheet, 0, "fay", "val")
  sheet.ask(spot(0, "gus"), :sell, early)
  now = sheet.opens_at() + 20m
  expect sheet.ask(spot(3, "fay"), :watch, now) fails Refusal.seconds_closed
  sheet.move(spot(0, "gus"), 1, now)
  expect sheet.spots_of("gus") == [spot(1, "gus")]
  sheet.cover(spot(1, "gus"), cleared("val"), now)
  sheet.ask(spot(3, "fay"), :watch, now)
}

test "a move takes the volunteer off, unless it's refused" {
  var sheet = staffed_sheet()
  book(edit sheet, 0, "fay", "val")
  for id in ["gus", "hal"] { sheet.ask(spot(1, id), :watch, early) }
  expect sheet.move(spot(0, "fay"), 1, early) fails Refusal.slot_full
  expect sheet.request_at(spot(0, "fay")).volunteer_id == "val"
  sheet.move(spot(0, "fay"), 2, early)
  expect sheet.request_at(spot(2, "fay")).volunteer_id is none
}

test "a volunteer who is kept isn't crossed out, and those who were stay so" {
  var sheet = staffed_sheet()
  book(edit sheet, 0, "fay", "wes")
  sheet.withdraw(spot(0, "fay"), "wes")
  sheet.cover(spot(0, "fay"), cleared("val"), early)
  sheet.ask(spot(2, "gus"), :watch, early)
  (hers, his) = (sheet.request_at(spot(0, "fay")), sheet.request_at(spot(2, "gus")))
  sheet.move(spot(0, "fay"), 2, early, kept_id: "val")
  expect sheet.slots[0].line.is_empty() and sheet.slots[2].line == [his, hers]
  expect hers.crossed_out == ["wes"] and sheet.readers_of("fay") == ["wes", "val"]
}

test "keeping a volunteer is refused by the first reason that fits, and changes nothing" {
  var sheet = staffed_sheet()
  sheet.set_shift("wes", Shift { from: 2, until: 4 }, early)
  book(edit sheet, 3, "fay", "wes")
  book(edit sheet, 0, "gus", "val")
  book(edit sheet, 2, "hal", "wes")
  (before, begun) = (copy sheet, sheet.slots[1].period.starts_at)
  (to, now, kept_id, refusal) = each<(Int, Moment, Text, Refusal)>(
    (4, early, "zoe", :no_such_slot),
    (0, begun, "zoe", :slot_ended),
    (0, early, "zoe", :slot_full),
    (0, early, "wes", :slot_full),
    (3, early, "wes", :already_in_slot),
    (1, begun, "zoe", :not_covering),
    (1, begun, "wes", :slot_begun),
    (1, begun - 1ms, "wes", :off_duty),
    (2, early, "wes", :busy),
  )
  wanted = Amendment { slot: to, need: each(:watch, :sell), kept_id }
  expect sheet.change(spot(3, "fay"), wanted, false, now) fails e and e == refusal
  expect sheet == before
}

test "a break that's changed to selling as it moves can only keep someone who is cleared" {
  var sheet = staffed_sheet()
  book(edit sheet, 0, "fay", "val")
  (before, hers) = (copy sheet, spot(0, "fay"))
  wanted = Amendment { slot: 1, need: :sell, kept_id: "val" }
  expect sheet.change(hers, wanted, false, early) fails Refusal.not_cleared
  expect sheet == before
  sheet.change(hers, wanted, true, early)
  expect sheet.request_at(spot(1, "fay")) == Request { ..before.request_at(hers), need: :sell }
}

test "a change takes off only a volunteer who was shown, and any other refusal comes first" {
  var sheet = staffed_sheet()
  book(edit sheet, 0, "fay", "wes")
  for id in ["gus", "hal"] { sheet.ask(spot(1, id), :watch, early) }
  (before, hers) = (copy sheet, spot(0, "fay"))
  (slot, need, refusal) = each<(Int, Need, Refusal)>(
    (2, :watch, :just_signed_up),
    (0, :sell, :just_signed_up),
    (1, :watch, :slot_full),
  )
  wanted = Amendment { slot, need, shown_id: each<Text?>(none, "zoe") }
  expect sheet.change(hers, wanted, false, early) fails e and e == refusal
  expect sheet.change(hers, wanted, false, sheet.opens_at()) fails Refusal.already_begun
  expect sheet == before
}

test "the volunteer from her other break can't be kept, and nor can anyone on an open one" {
  var sheet = staffed_sheet()
  book(edit sheet, 0, "fay", "val")
  sheet.ask(spot(1, "fay"), :watch, early)
  if each(false, true) { sheet.cover(spot(1, "fay"), cleared("wes"), early) }
  expect sheet.move(spot(1, "fay"), 2, early, kept_id: "val") fails Refusal.not_covering
}

test "a second break can't be moved while they're closed, and is the first if that's canceled" {
  var sheet = staffed_sheet()
  book(edit sheet, 0, "fay", "val")
  sheet.ask(spot(2, "fay"), :watch, early)
  sheet.ask(spot(0, "gus"), :watch, early)
  expect sheet.move(spot(2, "fay"), 3, early) fails Refusal.seconds_closed
  sheet.cancel(spot(0, "fay"), early)
  expect sheet.request_at(spot(2, "fay")).round is :first
}

test "a covered break that has begun can't be changed or canceled" {
  var sheet = staffed_sheet()
  book(edit sheet, 0, "fay", "val")
  now = sheet.opens_at() + each(0s, 1h)
  expect sheet.cancel(spot(0, "fay"), now) fails Refusal.already_begun
  expect sheet.move(spot(0, "fay"), 3, now) fails Refusal.already_begun
  expect sheet.set_need(spot(0, "fay"), :sell, true, now) fails Refusal.already_begun
}

// ## Whole days, generated

type Index = Int where 0 <= it < 4
type Farmer = fay | gus | hal
type Helper = val | wes | zoe | ned

type Step =
  | ask(Index, Farmer, Need)
  | book(Index, Farmer, Need, Helper)
  | cover(Index, Farmer, Helper)
  | withdraw(Index, Farmer, Helper)
  | change(Index, Farmer, Index, Need)
  | keep(Index, Farmer, Index, Need)
  | cancel(Index, Farmer)
  | shift(Helper, Index, Index)
  | go_home(Helper)
  | clear(Helper)
  | unclear(Helper)
  | strike_off(Farmer)
  | wait

data MarketDay { sheet: Sheet, now: Moment, sellers: Set<Text> }

fn MarketDay.cover(edit self, at: Spot, helper: Helper) {
  @sheet.cover(at, Volunteer { id: helper.name, handles_money: @sellers.has(helper.name) }, @now)
}

fn MarketDay.take_step(edit self, step: Step) {
  match step {
    :ask(slot, farmer, need) => @sheet.ask(spot(slot, farmer.name), need, @now)
    :book(slot, farmer, need, helper) => {
      @sheet.ask(spot(slot, farmer.name), need, @now)
      @cover(spot(slot, farmer.name), helper)
    }
    :cover(slot, farmer, helper) => @cover(spot(slot, farmer.name), helper)
    :withdraw(slot, farmer, helper) => @sheet.withdraw(spot(slot, farmer.name), helper.name)
    :change(slot, farmer, to, need) => {
      hers = spot(slot, farmer.name)
      shown_id = @sheet.request_at(hers).volunteer_id
      handles_money = shown_id is some(id) and @sellers.has(id)
      @sheet.change(hers, Amendment { slot: to, need, shown_id }, handles_money, @now)
    }
    :keep(slot, farmer, to, need) => {
      hers = spot(slot, farmer.name)
      id = @sheet.request_at(hers).volunteer_id else return
      @sheet.change(hers, Amendment { slot: to, need, kept_id: id }, @sellers.has(id), @now)
      expect @sheet.request_at(spot(to, farmer.name)).volunteer_id == id
    }
    :cancel(slot, farmer) => @sheet.cancel(spot(slot, farmer.name), @now)
    :shift(helper, from, last) =>
      @sheet.set_shift(helper.name, Shift { from, until: last + 1 }, @now)
    :go_home(helper) => @sheet.end_shift(helper.name, @now)
    :clear(helper) => @sellers.add(helper.name)
    :unclear(helper) => {
      @sellers.swap_remove(helper.name)
      @sheet.reopen_selling(helper.name, @now)
    }
    :strike_off(farmer) => {
      had = @sheet.spots_of(farmer.name).filter(hers => @sheet.is_settled(hers, @now))
      @sheet.cancel_all(farmer.name, @now)
      expect @sheet.spots_of(farmer.name) == had
    }
    :wait => @now += 7m
  }
}

test "whatever happens, a farmer has one first break, no place is wasted, and sellers are cleared" (
  steps: List<Step>,
) {
  staffed = staffed_sheet()
  var day = MarketDay { sheet: staffed, now: staffed.opens_at() - 10m, sellers: Set() }
  for id in ["val", "wes"] { day.sellers.add(id) }
  for step in steps {
    day.take_step(step) catch _ {}
    MarketDay { sheet, now, sellers } = day
    requests = sheet.slots.flat_map(slot => slot.line)
    for farmer in Farmer.all {
      hers = requests.filter(request => request.farmer_id == farmer.name)
      expect hers.size <= 2 and hers.count(request => request.round is :first) == min(hers.size, 1)
    }

    for slot in sheet.slots {
      placed = List.filled_by(slot.line.size, at => slot.is_on_standby(at)).count(it => not it)
      expect placed == min(slot.line.size, max(0, slot.crew.size - 1))
      selling = slot.line.filter(it => it.need is :sell).filter_map(it => it.volunteer_id)
      expect now >= slot.period.ends_at or selling.all(id => sellers.has(id))
    }
  }
}
