// The words that a sheet's claims are written in. These are never built, and they find requests
// for themselves, so that a slip in the code can't change a claim along with it.
part of sheet

spec fn has_break(slots: [Slot], farmer_id: Str, round: Round) -> Bool {
  any slot in slots { slot.has_break(farmer_id, round) }
}

spec fn Sheet.position(self, spot: Spot) -> Int? {
  (try @slots.get(spot.slot)).line.find_where(request => request.farmer_id == spot.farmer_id)
}

pub spec fn Sheet.request(self, spot: Spot) -> Request? {
  at = try @position(spot)
  @slots[spot.slot].line[at]
}

// The request is there, and it isn't a covered break that has begun.
spec fn Sheet.may_change(self, spot: Spot, now: Moment) -> Bool {
  @request(spot) is some(request)
    and (request.volunteer_id is none or now < @slots[spot.slot].period.starts_at)
}

// `is_stranded` says that it's a first break, and is new, missed or on standby.
spec fn Sheet.has_room_for(self, spot: Spot, now: Moment, is_stranded: Bool) -> Bool {
  is_full = every slot in @slots {
    now >= slot.period.starts_at or slot.line.size + 1 >= slot.crew.size
  }

  @slots.get(spot.slot) is some(slot)
    and slot.has_room_for(spot.farmer_id, now, is_stranded and is_full)
}

spec fn Sheet.has_room_to_move(self, spot: Spot, to: Int, now: Moment) -> Bool {
  at = @position(spot) else return false
  slot = @slots[spot.slot]
  is_stranded = slot.line[at].round is :first
    and slot.line[at].volunteer_id is none
    and (now >= slot.period.ends_at or not slot.has_place(at))
  @has_room_for(Spot { ..spot, slot: to }, now, is_stranded)
}

// They're on this very break, and are free to go with it.
spec fn Sheet.may_keep(self, spot: Spot, to: Int, volunteer_id: Str, now: Moment) -> Bool {
  @request(spot)?.volunteer_id == volunteer_id
    and @slots.get(to) is some(slot)
    and slot.may_keep(volunteer_id, now)
}

// Her volunteer stays just if they're kept or the break doesn't move, and they may still take it.
spec fn keeps_volunteer(spot: Spot, wanted: Amendment, handles_money: Bool) -> Bool {
  (wanted.kept_id is not none or wanted.slot == spot.slot)
    and (wanted.need is :watch or handles_money)
}

// The break may stay in its slot or move to the new one, along with any volunteer who is kept. One
// who comes off it is the one whom the form had shown.
spec fn Sheet.may_amend(
  self,
  spot: Spot,
  wanted: Amendment,
  handles_money: Bool,
  now: Moment,
) -> Bool {
  to = wanted.slot
  may_stay = to == spot.slot and @slots.get(to) is some(own) and now < own.period.ends_at
  may_move =
    @has_room_to_move(spot, to, now) and (@request(spot)?.round == :first or @seconds_are_open())
  is_allowed = if wanted.kept_id is some(id) {
    may_move and @may_keep(spot, to, id, now) and (wanted.need is :watch or handles_money)
  } else {
    may_stay or may_move
  }

  takes_off_nobody_unseen = keeps_volunteer(spot, wanted, handles_money)
    or @request(spot)?.volunteer_id is not some(id)
    or wanted.shown_id == id
  @may_change(spot, now) and is_allowed and takes_off_nobody_unseen
}

// While any first break needs cover, only a first break can be claimed.
pub spec fn Sheet.is_fair_claim(self, spot: Spot, volunteer: Volunteer, now: Moment) -> Bool {
  at = @position(spot) else return false
  slot = @slots[spot.slot]
  slot.is_fair_claim(at, volunteer, now) and (slot.line[at].round is :first or @seconds_are_open())
}

spec fn lists_volunteer(readers: Map<Text, List<Text>>, request: Request) -> Bool {
  request.volunteer_id is not some(id) or readers.get(request.farmer_id)?.has(id) == true
}

// ## What a change leaves alone

spec fn Sheet.keeps_times(self, before: Sheet) -> Bool {
  @slots.size == before.slots.size
    and every i, was in before.slots { @slots[i].period == was.period }
}

spec fn Sheet.keeps_crews(self, before: Sheet) -> Bool {
  @slots.size == before.slots.size
    and every i, was in before.slots { identical(@slots[i].crew, was.crew) }
}

// Every request is where it was. The one at `spot` has changed as `is_edit` says, and no other has.
pub spec fn Sheet.edits_only(
  self,
  spot: Spot,
  before: Sheet,
  is_edit: fn(Request, Request) -> Bool,
) -> Bool {
  @slots.size == before.slots.size and every i, slot in before.slots {
    @slots[i].line.size == slot.line.size and every at, was in slot.line {
      if i == spot.slot and was.farmer_id == spot.farmer_id {
        is_edit(was, @slots[i].line[at])
      } else {
        @slots[i].line[at] == was
      }
    }
  }
}

// The request at `spot` has gone, and the rest of its line has closed up.
spec fn Sheet.has_dropped(self, spot: Spot, before: Sheet) -> Bool {
  at = before.position(spot) else return false
  line = before.slots[spot.slot].line
  @slots.get(spot.slot) is some(slot) and slot.line == line[..at] + line[at + 1..]
}

// The request at `spot` is now last in the slot `to`. Apart from its need it's as it was, with the
// same volunteer and the same names crossed out, and no other request has changed.
pub spec fn Sheet.has_carried(self, spot: Spot, to: Int, need: Need, before: Sheet) -> Bool {
  was = before.request(spot) else return false
  @slots.size == before.slots.size
    and 0 <= to < @slots.size
    and to != spot.slot
    and @has_dropped(spot, before)
    and @slots[to].line == before.slots[to].line + [Request { ..was, need }]
    and every i, slot in before.slots { i == spot.slot or i == to or @slots[i].line == slot.line }
}

// The request was in this slot, and hasn't since been claimed or made a second break.
spec fn was_in(slot: Slot, request: Request) -> Bool {
  any was in slot.line {
    request.farmer_id == was.farmer_id
      and (request.volunteer_id is none or request.volunteer_id == was.volunteer_id)
      and (request.round is :first or was.round is :second)
  }
}

pub spec fn Sheet.adds_nothing(self, before: Sheet) -> Bool {
  @slots.size == before.slots.size and every i, slot in @slots {
    every request in slot.line { was_in(before.slots[i], request) }
  }
}

// A request that's new to its slot has no volunteer, and isn't a second break that has to wait.
pub spec fn Sheet.adds_only_open(self, before: Sheet) -> Bool {
  @slots.size == before.slots.size and every i, slot in @slots {
    every request in slot.line {
      was_in(before.slots[i], request)
        or (request.volunteer_id is none and (request.round is :first or before.seconds_are_open()))
    }
  }
}

// Every other farmer's requests are as they were.
spec fn Sheet.keeps_others(self, farmer_id: Str, before: Sheet) -> Bool {
  @slots.size == before.slots.size and every i, was in before.slots {
    every request in was.line {
      request.farmer_id == farmer_id or @slots[i].line.has(request)
    }
  }
}

// Nobody else's request has changed, unless it gave way in the full slot that she has moved to.
spec fn Sheet.only_displaces(self, spot: Spot, to: Int, before: Sheet, now: Moment) -> Bool {
  @slots.size == before.slots.size and every i, slot in before.slots {
    every at, was in slot.line {
      was.farmer_id == spot.farmer_id
        or @slots[i].line.has(was)
        or (i == to
          and to != spot.slot
          and slot.line.size + 1 >= slot.crew.size
          and at < @slots[i].line.size
          and @slots[i].has_given_way(at, was, now))
    }
  }
}

// No other farmer's first break has lost its volunteer or its place.
pub spec fn Sheet.keeps_firsts(self, farmer_id: Str, before: Sheet) -> Bool {
  @slots.size == before.slots.size
    and every i, was in before.slots { @slots[i].keeps_firsts(farmer_id, was) }
}
