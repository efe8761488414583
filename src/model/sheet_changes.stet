// Changing and canceling requests, whether a farmer's plans have changed or the roster has.
part of sheet

// A break that a farmer has had stays on the sheet, or she could cancel it and ask for a first
// again.
pub fn Sheet.is_settled(self, spot: Spot, now: Moment) -> Bool {
  request = @request_at(spot) catch _ { return false }
  request.is_covered() and @slots[spot.slot].period.has_begun(now)
}

// A move that the sheet allows. `request` is as it will be in its new line.
data Move { request: Request, may_displace: Bool }

// `kept_id` names the volunteer to take along, so that a screen that's behind can't keep the one
// who replaced them. Whatever would refuse the move without them comes first.
fn Sheet.check_move(self, spot: Spot, to: Int, now: Moment, kept_id: Text?) -> Move {
  var request = @request_at(spot)
  if @is_settled(spot, now) { fail Refusal.already_begun }
  if request.round is :second and not @seconds_are_open() { fail Refusal.seconds_closed }
  slot = @slots.get(to) else fail Refusal.no_such_slot
  may_displace = request.round is :first and @may_displace(spot.farmer_id, now)
  if slot.add_refusal(spot.farmer_id, now, may_displace: may_displace) is some(refusal) {
    fail refusal
  }

  if kept_id is some(id) {
    if request.volunteer_id != id { fail Refusal.not_covering }
    if slot.keep_refusal(id, now) is some(refusal) { fail refusal }
  } else {
    request.reopen()
  }

  Move { request, may_displace }
}

// The request joins the back of the other slot's line. Unless its volunteer is kept, it needs
// covering afresh.
pub fn Sheet.move(edit self, spot: Spot, to: Int, now: Moment, kept_id: Text? = none) {
  spec moved = (old self).request(spot)
  claim succeeds
    == ((old self).may_change(spot, now)
      and (old self).has_room_to_move(spot, to, now)
      and (moved?.round == :first or old @seconds_are_open())
      and (kept_id is not some(id) or (old self).may_keep(spot, to, id, now)))
  claim if fails { identical(self, old self) }
  claim if succeeds { @has_dropped(spot, old self) }
  claim if succeeds {
    every i, was in old @slots { i == spot.slot or i == to or @slots[i].line == was.line }
  }

  claim if succeeds {
    moved is some(was)
      and @slots[to].line.last() is some(last)
      and (if kept_id is none { last.is_reopened(was) } else { last == was })
      and @slots[to].has_added(last, old @slots[to], now)
  }

  claim @keeps_firsts(spot.farmer_id, old self)

  Move { request, may_displace } = @check_move(spot, to, now, kept_id)
  prove lists_volunteer(@readers, request)
  at = @position_of(spot)
  @slots[to].add(request, now, may_displace: may_displace)
  @slots[spot.slot].remove(at)
  prove every i, was in old @slots {
    every id: Text {
      every round: Round {
        is_moved = id == spot.farmer_id and round == request.round
        @slots[i].has_break(id, round) == if is_moved { i == to } else { was.has_break(id, round) }
      }
    }
  }
}

fn Sheet.check_set_need(self, spot: Spot, now: Moment) {
  _ = @position_of(spot)
  if @is_settled(spot, now) { fail Refusal.already_begun }
  if @slots[spot.slot].period.has_ended(now) { fail Refusal.slot_ended }
}

// `handles_money` is about whoever is covering the request now.
pub fn Sheet.set_need(edit self, spot: Spot, need: Need, handles_money: Bool, now: Moment) {
  claim succeeds == ((old self).may_change(spot, now) and now < @slots[spot.slot].period.ends_at)
  claim if fails { identical(self, old self) }
  claim if succeeds {
    @edits_only(spot, old self, (was, request) => {
      changed = Request { ..was, need }
      if need is :watch or handles_money {
        request == changed
      } else {
        request.is_reopened(changed)
      }
    })
  }

  claim if (old self).request(spot)?.volunteer_id is none or need is :watch or handles_money {
    every i, was in old @slots { @slots[i].keeps_order(was) }
  }

  @check_set_need(spot, now)
  at = @position_of(spot)
  if need is :sell and not handles_money { @slots[spot.slot].reopen(at) }
  @slots[spot.slot].set_need(at, need)
}

// What a break is to be changed to.
pub data Amendment {
  slot: Int,
  need: Need,
  shown_id: Text? = none,  // the volunteer whom the form had on the break
  kept_id: Text? = none,   // the one who is to move with it
}

// Whatever would refuse the change on a break that had no volunteer comes first.
fn Sheet.check_change(self, spot: Spot, wanted: Amendment, handles_money: Bool, now: Moment) {
  claim succeeds == @may_amend(spot, wanted, handles_money, now)

  is_moving = wanted.slot != spot.slot or wanted.kept_id is not none
  if is_moving {
    _ = @check_move(spot, wanted.slot, now, wanted.kept_id)
  } else {
    @check_set_need(spot, now)
  }

  volunteer_id = @request_at(spot).volunteer_id else return
  may_take_it = wanted.need is :watch or handles_money
  if wanted.kept_id is not none and not may_take_it { fail Refusal.not_cleared }
  comes_off = wanted.kept_id is none and (is_moving or not may_take_it)
  if comes_off and volunteer_id != wanted.shown_id { fail Refusal.just_signed_up }
}

// `handles_money` is about whoever is covering the request now.
pub fn Sheet.change(edit self, spot: Spot, wanted: Amendment, handles_money: Bool, now: Moment) {
  claim succeeds == (old self).may_amend(spot, wanted, handles_money, now)
  claim if fails { identical(self, old self) }

  // Her request is as she wanted it, and has left its old slot if it moved.
  spec target = Spot { ..spot, slot: wanted.slot }
  spec volunteer_id = (old self).request(spot)?.volunteer_id
  claim if succeeds { @request(target)?.need == wanted.need }
  claim if succeeds {
    @request(target)?.volunteer_id
      == if keeps_volunteer(spot, wanted, handles_money) { volunteer_id } else { none }
  }

  claim if succeeds and wanted.slot != spot.slot {
    every request in @slots[spot.slot].line { request.farmer_id != spot.farmer_id }
  }

  // Only keeping a volunteer puts a name in a slot.
  claim wanted.kept_id is not none or @adds_only_open(old self)
  claim if succeeds and wanted.kept_id is not none {
    @has_carried(spot, wanted.slot, wanted.need, old self)
  }

  // It costs other farmers nothing, unless a second break gives way.
  claim @only_displaces(spot, wanted.slot, old self, now)
  claim wanted.slot == spot.slot or @keeps_firsts(spot.farmer_id, old self)

  @check_change(spot, wanted, handles_money, now)
  Amendment { slot: to, need, kept_id, .. } = wanted
  if to != spot.slot { @move(spot, to, now, kept_id: kept_id) }
  prove @only_displaces(spot, to, old self, now) and @keeps_firsts(spot.farmer_id, old self)
  prove to == spot.slot
    or every request in @slots[spot.slot].line { request.farmer_id != spot.farmer_id }
  @set_need(Spot { ..spot, slot: to }, need, handles_money, now)
}

pub fn Sheet.cancel(edit self, spot: Spot, now: Moment) {
  claim succeeds == ((old self).may_change(spot, now) and now < old @closes_at())
  claim if fails { identical(self, old self) }
  claim if succeeds { @has_dropped(spot, old self) }

  // Her second break becomes her first, and only that can cost anyone else a volunteer.
  claim if succeeds {
    every i, was in old @slots {
      i == spot.slot
        or if was.has_break(spot.farmer_id, :second) {
          @slots[i].has_line(was.line_promoting(spot.farmer_id), now)
            and @slots[i].puts_firsts_first(now)
        } else {
          @slots[i].line == was.line
        }
    }
  }

  if @is_settled(spot, now) { fail Refusal.already_begun }
  if now >= @closes_at() { fail Refusal.sheet_closed }
  second_slot = @slots.find_where(slot => slot.has_break(spot.farmer_id, :second))
  @remove(spot)
  if second_slot is some(index) and index != spot.slot { @slots[index].give_way(now) }
}

fn Sheet.remove(edit self, spot: Spot) {
  claim succeeds == ((old self).request(spot) is not none)
  claim if fails { identical(self, old self) }
  claim if succeeds { @has_dropped(spot, old self) }
  claim if succeeds {
    every i, was in old @slots { i == spot.slot or @slots[i].is_promoted(spot.farmer_id, was) }
  }

  claim @keeps_others(spot.farmer_id, old self)

  at = @position_of(spot)
  @slots[spot.slot].remove(at)

  // She has one break left at most, so that's now her first.
  spec left = @slots
  for index, edit slot in @slots {
    invariant every i in 0..index { @slots[i].is_promoted(spot.farmer_id, left[i]) }

    slot.make_first(spot.farmer_id)
  }

  prove every i, slot in old @slots {
    every id: Text {
      id == spot.farmer_id or @slots[i].has_break(id, :first) == slot.has_break(id, :first)
    }
  }
}

// This is for someone who is no longer a farmer. Her second break may be her first for a moment,
// but nobody gives way to it, since it's going too or has begun.
pub fn Sheet.cancel_all(edit self, farmer_id: Str, now: Moment) {
  claim @keeps_others(farmer_id, old self)

  for spot in @spots_of(farmer_id) {
    invariant @adds_nothing(old self) and @keeps_others(farmer_id, old self)

    if @is_settled(spot, now) { continue }
    @remove(spot) catch _ { panic("the request was just found") }
  }
}

// This is for someone who is no longer cleared to handle money.
pub fn Sheet.reopen_selling(edit self, volunteer_id: Str, now: Moment) {
  claim every i, slot in old @slots {
    @slots[i].line.size == slot.line.size and every at, was in slot.line {
      is_theirs = was.volunteer_id == volunteer_id and was.need is :sell
      if is_theirs and now < slot.period.ends_at {
        @slots[i].line[at].is_reopened(was)
      } else {
        @slots[i].line[at] == was
      }
    }
  }

  for edit slot in @slots {
    at = slot.find_volunteer(volunteer_id) else continue
    if slot.line[at].need is :sell and not slot.period.has_ended(now) { slot.reopen(at) }
  }
}
