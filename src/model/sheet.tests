import ./hours { hours }

const early = Moment.epoch()

// There are four slots, and Val, Wes and Zoe are on duty for all of them.
pub fn staffed_sheet() -> Sheet {
  var sheet = Sheet("Mill Street Market", hours("2027-03-06", "08:00", "09:20"))
  for id in ["val", "wes", "zoe"] { sheet.set_shift(id, Shift { from: 0, until: 4 }, early) }
  sheet
}

pub fn spot(slot: Int, farmer_id: Str) -> Spot { Spot { slot, farmer_id } }
pub fn cleared(id: Str) -> Volunteer { Volunteer { id, handles_money: true } }

fn book(edit sheet: Sheet, slot: Int, farmer_id: Str, volunteer_id: Str, need: Need = :watch) {
  sheet.ask(spot(slot, farmer_id), need, early)
  sheet.cover(spot(slot, farmer_id), cleared(volunteer_id), early)
}

test "a second break waits for every first one, including her own, and there's no third" {
  var sheet = staffed_sheet()
  sheet.ask(spot(0, "fay"), :watch, early)
  expect sheet.ask(spot(2, "fay"), :watch, early) fails Refusal.seconds_closed
  sheet.ask(spot(3, "gus"), :watch, early)
  sheet.cover(spot(0, "fay"), cleared("val"), early)
  expect sheet.ask(spot(2, "fay"), :watch, early) fails Refusal.seconds_closed
  sheet.cover(spot(3, "gus"), cleared("val"), early)
  book(edit sheet, 2, "fay", "val")
  expect sheet.request_at(spot(2, "fay")).round is :second
  expect sheet.ask(spot(1, "fay"), :watch, early) fails Refusal.has_two_breaks
}

test "when a first break reopens, covered second ones stand, and open ones can't be claimed" {
  var sheet = staffed_sheet()
  book(edit sheet, 0, "fay", "val")
  book(edit sheet, 0, "gus", "wes")
  book(edit sheet, 2, "fay", "val")
  sheet.ask(spot(2, "gus"), :watch, early)
  sheet.withdraw(spot(0, "fay"), "val")
  expect sheet.request_at(spot(2, "fay")).volunteer_id == "val"
  expect sheet.cover(spot(2, "gus"), cleared("wes"), early) fails Refusal.seconds_closed
  sheet.cover(spot(0, "fay"), cleared("zoe"), early)
  sheet.cover(spot(2, "gus"), cleared("wes"), early)
}

test "a withdrawal that comes late doesn't take off the next volunteer" {
  var sheet = staffed_sheet()
  book(edit sheet, 0, "fay", "wes")
  expect sheet.withdraw(spot(0, "fay"), "val") fails Refusal.not_covering
}

test "a change of shift reopens the breaks outside it, and leaves the past alone" {
  var sheet = staffed_sheet()
  for index, farmer_id in ["fay", "gus", "hal", "ida"] { book(edit sheet, index, farmer_id, "val") }
  now = sheet.opens_at() + 25m
  sheet.set_shift("val", Shift { from: 2, until: 3 }, now)
  expect sheet.slots.map(slot => slot.crew.has("val")) == [true, false, true, false]
  expect sheet.slots.map(slot => slot.line[0].is_covered()) == [true, false, true, false]
  expect sheet.set_shift("ned", Shift { from: 0, until: 1 }, now) fails Refusal.slot_ended
}

test "a slot or a shift that isn't on the sheet is refused" {
  var sheet = staffed_sheet()
  outside = each(-1, 4, Int.max_value())
  expect sheet.ask(spot(outside, "fay"), :watch, early) fails Refusal.no_such_slot
  expect sheet.cover(spot(outside, "fay"), cleared("val"), early) fails Refusal.no_such_slot
  expect sheet.set_shift("val", Shift { from: outside, until: 4 }, early) fails Refusal.empty_shift
  expect sheet.set_shift("val", Shift { from: 0, until: 5 }, early) fails Refusal.empty_shift
}
