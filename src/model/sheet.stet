// One market day's sheet. Its slots keep their own rules, and this has those that span the day.
part sheet_changes
part sheet_promises
part sheet_spec
part sheet_upgrade

import time { Date }
import server/store
import ../../share/absences { Absence }
import ./hours { Hours }
import ./refusal { Refusal }
import ./request { Need, Request, Round, Volunteer }
import ./slot { Slot }

pub type Title = Text
  where not it.is_blank() and it.char_count() <= 60, "Name the market in up to 60 characters."

pub type Sheet {
  pub readonly title: Title,
  pub readonly date: Date,
  pub readonly slots: List<Slot>,

  // By farmer, everyone who has been put against a break of hers, and so could have read her note.
  readers: Map<Text, List<Text>> = Map(),

  // By volunteer, how many times their shift has been set. Only `absence` reads it.
  shifts_set: Map<Text, Int> = Map(),
}
  claim @slots.size > 0
  // Each slot ends after it starts, and the next starts there.
  claim every slot in @slots { slot.period.starts_at < slot.period.ends_at }
  claim every i in 1..@slots.size { @slots[i - 1].period.ends_at == @slots[i].period.starts_at }
  // No farmer has two first breaks, or two second ones.
  // allow(slow-guard): A sheet never has more than two requests for each farmer who was let in.
  claim every i, slot in @slots {
    every request in slot.line {
      every j, other in @slots {
        i == j or not other.has_break(request.farmer_id, request.round)
      }
    }
  }
  // Each farmer who has asked has a first break.
  // allow(slow-guard): They're the same few requests.
  claim every slot in @slots {
    every request in slot.line {
      any other in @slots { other.has_break(request.farmer_id, :first) }
    }
  }
  // Whoever is covering a farmer is on her list.
  // allow(slow-guard): They're the same few requests.
  claim every slot in @slots {
    every request in slot.line { lists_volunteer(@readers, request) }
  }
  // Only a claim or a swap changes a list.
  claim every method except [cover, hand_over] { identical(@readers, old @readers) }
  // A sheet's times never change, and only a change of shift puts someone on or off duty.
  claim every method { @keeps_times(old self) }
  claim every method except [set_shift, end_shift] { @keeps_crews(old self) }
  // Only these add a request to a slot, or a name to a request.
  claim every method except [ask, cover, hand_over, move, change] { @adds_nothing(old self) }

pub fn Sheet.new(title: Title, hours: Hours) -> Sheet {
  Sheet { title, date: hours.date, slots: hours.periods().map(period => Slot(period)) }
}

pub fn Sheet.opens_at(self) -> Moment { @slots[0].period.starts_at }
pub fn Sheet.closes_at(self) -> Moment { @slots[@slots.size - 1].period.ends_at }

// ## Finding a request

// A farmer has at most one request in a slot, so this names one. `slot` counts from 0.
pub data Spot { slot: Int, farmer_id: Text }

// Returns the request's position in its slot's line.
fn Sheet.position_of(self, spot: Spot) -> Int {
  slot = @slots.get(spot.slot) else fail Refusal.no_such_slot
  slot.find_farmer(spot.farmer_id) else fail Refusal.request_gone
}

pub fn Sheet.request_at(self, spot: Spot) -> Request {
  at = @position_of(spot)
  @slots[spot.slot].line[at]
}

pub fn Sheet.spots_of(self, farmer_id: Str) -> List<Spot> {
  claim every spot in result { spot.farmer_id == farmer_id }

  var spots = List<Spot>()
  for index, slot in @slots {
    if slot.find_farmer(farmer_id) is not none { spots.push(Spot { slot: index, farmer_id }) }
  }

  spots
}

// ## Asking

pub fn Sheet.seconds_are_open(self) -> Bool {
  claim result == every slot in @slots {
    every request in slot.line {
      if request.round is :first { request.volunteer_id is not none }
    }
  }

  not @slots.any(slot => slot.line.any(request => request.holds_up_seconds()))
}

fn Sheet.count_asked(self, farmer_id: Str) -> Int {
  claim result
    == Int(has_break(@slots, farmer_id, :first)) + Int(has_break(@slots, farmer_id, :second))

  proof counts_each_round(self, farmer_id, @slots.size)
  @slots.count(slot => slot.line.any(request => request.farmer_id == farmer_id))
}

proof fn counts_each_round(sheet: Sheet, farmer_id: Str, size: Int) {
  require 0 <= size <= sheet.slots.size

  spec slots = sheet.slots[..size]
  claim slots.count(slot => slot.line.any(request => request.farmer_id == farmer_id))
    == Int(has_break(slots, farmer_id, :first)) + Int(has_break(slots, farmer_id, :second))
  claim slots.count(slot => slot.has_break(farmer_id, :first))
    == Int(has_break(slots, farmer_id, :first))

  if size > 0 { counts_each_round(sheet, farmer_id, size - 1) }
}

// Returns why this farmer can't ask for another break, whichever slot she picks.
pub fn Sheet.ask_refusal(self, farmer_id: Str) -> Refusal? {
  asked = @count_asked(farmer_id)
  if asked >= 2 { return :has_two_breaks }
  if asked == 1 and not @seconds_are_open() { return :seconds_closed }
  none
}

// Her first break may take a second one's place if the sheet is full, and she has no place for it.
fn Sheet.may_displace(self, farmer_id: Str, now: Moment) -> Bool {
  @slots.all(slot => slot.period.has_begun(now) or slot.free_places() == 0)
    and not @slots.any(slot => has_first_placed(slot, farmer_id, now))
}

fn has_first_placed(slot: Slot, farmer_id: Str, now: Moment) -> Bool {
  at = slot.find_farmer(farmer_id) else return false
  is_missed = slot.period.has_ended(now) and not slot.line[at].is_covered()
  slot.line[at].round is :first and not is_missed and not slot.is_on_standby(at)
}

// Returns the full slots that her first break may be asked for in, or moved to.
pub fn Sheet.slots_giving_way(self, farmer_id: Str, now: Moment) -> List<Int> {
  if not @may_displace(farmer_id, now) { return [] }
  List.filled_by(@slots.size, index => index).filter(index => {
    slot = @slots[index]
    slot.free_places() == 0 and slot.add_refusal(farmer_id, now, may_displace: true) is none
  })
}

pub fn Sheet.ask(edit self, spot: Spot, need: Need, now: Moment) {
  spec has_asked = any slot in old @slots {
    any request in slot.line { request.farmer_id == spot.farmer_id }
  }

  claim succeeds
    == ((old self).has_room_for(spot, now, not has_asked)
      and not has_break(old @slots, spot.farmer_id, :second)
      and (not has_asked or old @seconds_are_open()))

  // It joins the back of the line, and it's her first break just if she had none.
  spec asked = Request {
    farmer_id: spot.farmer_id,
    need,
    round: if has_asked { :second } else { :first },
  }

  claim if fails { identical(self, old self) }
  claim if succeeds {
    every i, was in old @slots {
      if i == spot.slot { @slots[i].has_added(asked, was, now) } else { @slots[i].line == was.line }
    }
  }

  claim @adds_only_open(old self)
  claim @keeps_firsts(spot.farmer_id, old self)

  if @ask_refusal(spot.farmer_id) is some(refusal) { fail refusal }
  round = if @count_asked(spot.farmer_id) == 0 { Round.first } else { Round.second }
  if not (0 <= spot.slot < @slots.size) { fail Refusal.no_such_slot }
  request = Request { farmer_id: spot.farmer_id, need, round }
  may_displace = round is :first and @may_displace(spot.farmer_id, now)
  @slots[spot.slot].add(request, now, may_displace: may_displace)
}

// ## Covering

// A shift runs from the start of the slot `from` to the start of the slot `until`.
pub data Shift { from: Int, until: Int }

// Leaves the slots that have ended as they were.
pub fn Sheet.set_shift(edit self, volunteer_id: Str, shift: Shift, now: Moment) {
  claim succeeds
    == (0 <= shift.from < shift.until <= @slots.size
      and now < @slots[shift.until - 1].period.ends_at)
  claim every i, was in old @slots {
    if fails or now >= was.period.ends_at {
      identical(@slots[i], was)
    } else if shift.from <= i < shift.until {
      @slots[i].is_joined_by(volunteer_id, was)
    } else {
      @slots[i].is_left_by(volunteer_id, was, now)
    }
  }

  if not (0 <= shift.from < shift.until <= @slots.size) { fail Refusal.empty_shift }
  if @slots[shift.until - 1].period.has_ended(now) { fail Refusal.slot_ended }
  for index, edit slot in @slots {
    if slot.period.has_ended(now) { continue }
    is_on_duty = shift.from <= index < shift.until
    if is_on_duty { slot.join(volunteer_id) } else { slot.leave(volunteer_id, now) }
  }

  @shifts_set.get_or_insert(volunteer_id, 0) += 1
}

pub fn Sheet.end_shift(edit self, volunteer_id: Str, now: Moment) {
  claim every i, was in old @slots {
    if now >= was.period.ends_at {
      identical(@slots[i], was)
    } else {
      @slots[i].is_left_by(volunteer_id, was, now)
    }
  }

  for edit slot in @slots {
    if not slot.period.has_ended(now) { slot.leave(volunteer_id, now) }
  }
}

// Someone who has left and come back has several stretches on duty.
pub fn Sheet.latest_shift(self, volunteer_id: Str) -> Shift? {
  last = try @slots.find_last_where(slot => slot.crew.has(volunteer_id))
  last_off = @slots[..last].find_last_where(slot => not slot.crew.has(volunteer_id))
  Shift { from: if last_off is some(index) { index + 1 } else { 0 }, until: last + 1 }
}

// A volunteer is off duty once none of their shift is left, whether they went home or it ran out.
// They can only come back by having it set, so that count tells one absence from the next.
pub fn Sheet.absence(self, volunteer_id: Str, now: Moment) -> Absence? {
  is_on_duty = @slots.any(slot => slot.crew.has(volunteer_id) and not slot.period.has_ended(now))
  if is_on_duty { none } else { Absence(@shifts_set.get(volunteer_id) else 0) }
}

pub fn Sheet.cover_refusal(self, spot: Spot, volunteer: Volunteer, now: Moment) -> Refusal? {
  at = @position_of(spot) catch refusal { return refusal }
  slot = @slots[spot.slot]
  if slot.cover_refusal(at, volunteer, now) is some(refusal) { return refusal }
  if slot.line[at].round is :second and not @seconds_are_open() { return :seconds_closed }
  none
}

pub fn Sheet.cover(edit self, spot: Spot, volunteer: Volunteer, now: Moment) {
  claim succeeds == (old self).is_fair_claim(spot, volunteer, now)
  claim if fails { identical(self, old self) }
  claim if succeeds {
    @edits_only(
      spot,
      old self,
      (was, request) => request == Request { ..was, volunteer_id: volunteer.id },
    )
  }

  // The name joins the end of her list, unless it's there already, and no other list changes.
  claim every id: Text {
    was = (old self).readers_of(id)
    is_new = succeeds and id == spot.farmer_id and not was.has(volunteer.id)
    @readers_of(id) == if is_new { was + [volunteer.id] } else { was }
  }

  if @cover_refusal(spot, volunteer, now) is some(refusal) { fail refusal }
  at = @position_of(spot)
  @slots[spot.slot].cover(at, volunteer, now)
  add_reader(edit @readers, spot.farmer_id, volunteer.id)
}

// This is half of a swap. It frees the volunteer at `spot`, even while second breaks are closed.
pub fn Sheet.hand_over(edit self, spot: Spot, volunteer_id: Str, now: Moment) {
  claim if fails { identical(self, old self) }
  claim if succeeds {
    now < @slots[spot.slot].period.starts_at
      and @edits_only(
        spot,
        old self,
        (was, request) => request.volunteer_id == volunteer_id and request.is_handed_over(was),
      )
  }

  // The lists change as they do for a claim.
  claim every id: Text {
    was = (old self).readers_of(id)
    is_new = succeeds and id == spot.farmer_id and not was.has(volunteer_id)
    @readers_of(id) == if is_new { was + [volunteer_id] } else { was }
  }

  at = @position_of(spot)
  @slots[spot.slot].hand_over(at, volunteer_id, now)
  prove @slots[spot.slot].line[at].farmer_id == spot.farmer_id
  prove every i, slot in @slots {
    every j, request in slot.line {
      (i == spot.slot and j == at) or lists_volunteer(@readers, request)
    }
  }

  add_reader(edit @readers, spot.farmer_id, volunteer_id)
}

fn add_reader(edit readers: Map<Text, List<Text>>, farmer_id: Str, volunteer_id: Str) {
  edit hers = readers.get_or_insert(farmer_id, [])
  if not hers.has(volunteer_id) { hers.push(volunteer_id) }
}

pub fn Sheet.readers_of(self, farmer_id: Str) -> List<Text> { @readers.get(farmer_id) else [] }

// This names the volunteer, so that a screen that's behind can't take off the one who replaced
// them.
pub fn Sheet.withdraw(edit self, spot: Spot, volunteer_id: Str) {
  claim succeeds == ((old self).request(spot)?.volunteer_id == volunteer_id)
  claim if fails { identical(self, old self) }
  claim if succeeds {
    @edits_only(spot, old self, (was, request) => request.is_reopened(was))
  }

  at = @position_of(spot)
  if @slots[spot.slot].line[at].volunteer_id != volunteer_id { fail Refusal.not_covering }
  @slots[spot.slot].reopen(at)
}

pub fn Sheet.is_covering(self, volunteer_id: Str, farmer_id: Str, now: Moment) -> Bool {
  @slots.any(slot => {
    not slot.period.has_ended(now)
      and slot.line.any(it => it.farmer_id == farmer_id and it.volunteer_id == volunteer_id)
  })
}
