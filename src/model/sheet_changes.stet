// Changing and canceling requests, whether a farmer's plans have changed or the roster has.
part of sheet

// A break that a farmer has had stays on the sheet, or she could cancel it and ask for a first
// again.
pub fn Sheet.is_settled(self, spot: Spot, now: Moment) -> Bool {
  request = @request_at(spot) catch _ { return false }
  request.is_covered() and @slots[spot.slot].period.has_begun(now)
}

// `kept_id` names the volunteer to take along, so that a screen that's behind can't keep the one
// who replaced them. Whatever would refuse the move without them comes first.
fn Sheet.move_refusal(self, spot: Spot, to: Int, now: Moment, kept_id: Text?) -> Refusal? {
  request = @request_at(spot) catch refusal { return refusal }
  if @is_settled(spot, now) { return :already_begun }
  if request.round is :second and not @seconds_are_open() { return :seconds_closed }
  slot = @slots.get(to) else return :no_such_slot
  may_displace = request.round is :first and @may_displace(spot.farmer_id, now)
  if slot.add_refusal(spot.farmer_id, now, may_displace: may_displace) is some(refusal) {
    return refusal
  }

  id = kept_id else return none
  if request.volunteer_id != id { return :not_covering }
  slot.keep_refusal(id, now)
}

// The request joins the back of the other slot's line. Unless its volunteer is kept, it needs
// covering afresh.
pub fn Sheet.move(edit self, spot: Spot, to: Int, now: Moment, kept_id: Text? = none) {
  spec moved = (old self).request(spot)
  claim succeeds
    == ((old self).may_change(spot, now)
      and (old self).has_room_to_move(spot, to, now)
      and (moved?.round == :first or old @seconds_are_open())
      and (kept_id is not some(id) or (old self).may_keep(spot, to, id, now)))
  claim if fails { identical(self, old self) }
  claim if succeeds { @has_dropped(spot, old self) }
  claim if succeeds {
    every i, was in old @slots { i == spot.slot or i == to or @slots[i].line == was.line }
  }

  claim if succeeds {
    moved is some(was)
      and @slots[to].line.last() is some(last)
      and (if kept_id is none { last.is_reopened(was) } else { last == was })
      and @slots[to].has_added(last, old @slots[to], now)
  }

  claim @keeps_firsts(spot.farmer_id, old self)

  if @move_refusal(spot, to, now, kept_id) is some(refusal) { fail refusal }
  at = @position_of(spot)
  var request = @request_at(spot)
  may_displace = request.round is :first and @may_displace(spot.farmer_id, now)
  if kept_id is none { request.reopen() }
  @slots[to].add(request, now, may_displace: may_displace)
  @slots[spot.slot].remove(at)
  prove every i, was in old @slots {
    every id: Text {
      every round: Round {
        is_moved = id == spot.farmer_id and round == request.round
        @slots[i].has_break(id, round) == if is_moved { i == to } else { was.has_break(id, round) }
      }
    }
  }
}

// `handles_money` is about whoever is covering the request now.
pub fn Sheet.set_need(edit self, spot: Spot, need: Need, handles_money: Bool, now: Moment) {
  claim succeeds == ((old self).may_change(spot, now) and now < @slots[spot.slot].period.ends_at)
  claim if fails { identical(self, old self) }
  claim if succeeds {
    @edits_only(spot, old self, (was, request) => {
      changed = Request { ..was, need }
      if need is :watch or handles_money {
        request == changed
      } else {
        request.is_reopened(changed)
      }
    })
  }

  claim if (old self).request(spot)?.volunteer_id is none or need is :watch or handles_money {
    every i, was in old @slots { @slots[i].keeps_order(was) }
  }

  at = @position_of(spot)
  if @is_settled(spot, now) { fail Refusal.already_begun }
  if @slots[spot.slot].period.has_ended(now) { fail Refusal.slot_ended }
  if need is :sell and not handles_money { @slots[spot.slot].reopen(at) }
  @slots[spot.slot].set_need(at, need)
}

pub fn Sheet.change(
  edit self,
  spot: Spot,
  to: Int,
  need: Need,
  handles_money: Bool,
  now: Moment,
  kept_id: Text? = none,
) {
  spec may_stay = to == spot.slot and (old @slots).get(to) is some(own) and now < own.period.ends_at
  spec may_move = (old self).has_room_to_move(spot, to, now)
    and ((old self).request(spot)?.round == :first or old @seconds_are_open())
  spec is_allowed = if kept_id is some(id) {
    may_move and (old self).may_keep(spot, to, id, now) and (need is :watch or handles_money)
  } else {
    may_stay or may_move
  }

  claim succeeds == ((old self).may_change(spot, now) and is_allowed)
  claim if fails { identical(self, old self) }
  claim if succeeds and kept_id is not none { @has_carried(spot, to, need, old self) }

  // Nobody else's request changes, unless it gives way in a full slot that she has moved to.
  claim every i, slot in old @slots {
    every at, was in slot.line {
      was.farmer_id == spot.farmer_id
        or @slots[i].line.has(was)
        or (i == to
          and to != spot.slot
          and slot.line.size + 1 >= slot.crew.size
          and at < @slots[i].line.size
          and @slots[i].has_given_way(at, was, now))
    }
  }

  // Her volunteer stays just if they're kept or the break doesn't move, and they may still take it.
  spec keeps_volunteer =
    (kept_id is not none or to == spot.slot) and (need is :watch or handles_money)
  claim if succeeds {
    @request(Spot { ..spot, slot: to })?.volunteer_id
      == if keeps_volunteer { (old self).request(spot)?.volunteer_id } else { none }
  }

  claim if succeeds { @request(Spot { ..spot, slot: to })?.need == need }
  claim if succeeds and to != spot.slot {
    every request in @slots[spot.slot].line { request.farmer_id != spot.farmer_id }
  }

  claim kept_id is not none or @adds_only_open(old self)
  claim to == spot.slot or @keeps_firsts(spot.farmer_id, old self)

  if kept_id is not none and need is :sell and not handles_money {
    fail @move_refusal(spot, to, now, kept_id) else Refusal.not_cleared
  }

  if to != spot.slot or kept_id is not none { @move(spot, to, now, kept_id: kept_id) }
  prove to == spot.slot
    or every request in @slots[spot.slot].line { request.farmer_id != spot.farmer_id }
  @set_need(Spot { ..spot, slot: to }, need, handles_money, now)
}

pub fn Sheet.cancel(edit self, spot: Spot, now: Moment) {
  claim succeeds == ((old self).may_change(spot, now) and now < old @closes_at())
  claim if fails { identical(self, old self) }
  claim if succeeds { @has_dropped(spot, old self) }

  // Her second break becomes her first, and only that can cost anyone else a volunteer.
  claim if succeeds {
    every i, was in old @slots {
      i == spot.slot
        or if was.has_break(spot.farmer_id, :second) {
          @slots[i].has_line(was.line_promoting(spot.farmer_id), now)
            and @slots[i].puts_firsts_first(now)
        } else {
          @slots[i].line == was.line
        }
    }
  }

  if @is_settled(spot, now) { fail Refusal.already_begun }
  if now >= @closes_at() { fail Refusal.sheet_closed }
  second_slot = @slots.find_where(slot => slot.has_break(spot.farmer_id, :second))
  @remove(spot)
  if second_slot is some(index) and index != spot.slot { @slots[index].give_way(now) }
}

fn Sheet.remove(edit self, spot: Spot) {
  claim succeeds == ((old self).request(spot) is not none)
  claim if fails { identical(self, old self) }
  claim if succeeds { @has_dropped(spot, old self) }
  claim if succeeds {
    every i, was in old @slots { i == spot.slot or @slots[i].is_promoted(spot.farmer_id, was) }
  }

  claim @keeps_others(spot.farmer_id, old self)

  at = @position_of(spot)
  @slots[spot.slot].remove(at)

  // She has one break left at most, so that's now her first.
  spec left = @slots
  for index, edit slot in @slots {
    invariant every i in 0..index { @slots[i].is_promoted(spot.farmer_id, left[i]) }

    slot.make_first(spot.farmer_id)
  }

  prove every i, slot in old @slots {
    every id: Text {
      id == spot.farmer_id or @slots[i].has_break(id, :first) == slot.has_break(id, :first)
    }
  }
}

// This is for someone who is no longer a farmer. Her second break may be her first for a moment,
// but nobody gives way to it, since it's going too or has begun.
pub fn Sheet.cancel_all(edit self, farmer_id: Str, now: Moment) {
  claim @keeps_others(farmer_id, old self)

  for spot in @spots_of(farmer_id) {
    invariant @adds_nothing(old self) and @keeps_others(farmer_id, old self)

    if @is_settled(spot, now) { continue }
    @remove(spot) catch _ { panic("the request was just found") }
  }
}

// This is for someone who is no longer cleared to handle money.
pub fn Sheet.reopen_selling(edit self, volunteer_id: Str, now: Moment) {
  claim every i, slot in old @slots {
    @slots[i].line.size == slot.line.size and every at, was in slot.line {
      is_theirs = was.volunteer_id == volunteer_id and was.need is :sell
      if is_theirs and now < slot.period.ends_at {
        @slots[i].line[at].is_reopened(was)
      } else {
        @slots[i].line[at] == was
      }
    }
  }

  for edit slot in @slots {
    at = slot.find_volunteer(volunteer_id) else continue
    if slot.line[at].need is :sell and not slot.period.has_ended(now) { slot.reopen(at) }
  }
}
