// The words that filling's claims are written in, and what follows from them. None of it is built.
part of filling

// This is all that filling may do to a sheet, in one step or in many.
pub spec fn is_filling(sheet: Sheet, before: Sheet, now: Moment) -> Bool {
  sheet.slots.size == before.slots.size
    and (sheet.seconds_are_open() or not before.seconds_are_open())
    and every i, was in before.slots {
      fills_slot(sheet.slots[i], was, sheet.seconds_are_open(), now)
    }
}

// Only an uncovered first break leaves the slot, and nothing is written there once it has begun.
pub spec fn fills_slot(slot: Slot, was: Slot, are_firsts_covered: Bool, now: Moment) -> Bool {
  slot.period == was.period
    and every earlier in was.line { earlier.holds_up_seconds() or is_kept(earlier, slot) }
    and every request in slot.line {
      was.line.has(request)
        or (now < slot.period.starts_at
          and (request.round is :first or may_write_second(request, was, are_firsts_covered))
          and every earlier in was.line {
            earlier.farmer_id != request.farmer_id or follows(request, earlier, slot, was)
          })
    }
}

// It's still in this slot, and is still covered if it was.
spec fn is_kept(earlier: Request, slot: Slot) -> Bool {
  any kept in slot.line {
    kept.farmer_id == earlier.farmer_id
      and kept.round == earlier.round
      and kept.need == earlier.need
      and (kept.volunteer_id is not none or earlier.volunteer_id is none)
  }
}

spec fn may_write_second(request: Request, was: Slot, are_firsts_covered: Bool) -> Bool {
  any earlier in was.line {
    earlier.farmer_id == request.farmer_id
      and earlier.round is :second
      and (earlier.volunteer_id is not none or are_firsts_covered)
  }
}

// Any volunteer that it had was watching, and is crossed out because they've gone to sell.
spec fn follows(request: Request, earlier: Request, slot: Slot, was: Slot) -> Bool {
  holder = earlier.volunteer_id else return true
  request.need is :watch
    and request.crossed_out.has(holder)
    and every id in earlier.crossed_out { request.crossed_out.has(id) }
    and is_new_seller(holder, slot, was)
}

spec fn is_new_seller(volunteer_id: Text, slot: Slot, was: Slot) -> Bool {
  any sold in slot.line {
    sold.need is :sell and sold.volunteer_id == volunteer_id and every earlier in was.line {
      earlier.farmer_id != sold.farmer_id or earlier.volunteer_id is none
    }
  }
}

// Every farmer has the breaks that she had, wherever they now are.
pub spec fn has_same_breaks(sheet: Sheet, before: Sheet) -> Bool {
  every id: Text {
    every round: Round {
      sheet.slots.any(it => it.has_break(id, round))
        == before.slots.any(it => it.has_break(id, round))
    }
  }
}

pub spec fn is_finished(sheet: Sheet, roster: Roster, may_move: Bool, now: Moment) -> Bool {
  next_step(sheet, roster, may_move, now) is none
}

// In the slots that haven't begun, there's no break that anyone could put their name against.
pub spec fn has_nothing_to_claim(sheet: Sheet, roster: Roster, now: Moment) -> Bool {
  every slot in sheet.slots {
    is_stuck(slot, :first, roster, now)
      and (not sheet.seconds_are_open() or is_stuck(slot, :second, roster, now))
  }
}

spec fn is_stuck(slot: Slot, round: Round, roster: Roster, now: Moment) -> Bool {
  now >= slot.period.starts_at or every at, request in slot.line {
    request.round != round or every id: Text {
      not slot.is_fair_claim(at, Volunteer { id, handles_money: roster.cleared.has(id) }, now)
    }
  }
}

// A step is in a slot that hasn't begun, and only takes an uncovered first break to a free place.
spec fn Step.is_sound(self, sheet: Sheet, now: Moment) -> Bool {
  0 <= @to < sheet.slots.size
    and now < sheet.slots[@to].period.starts_at
    and sheet.request(@spot) is some(request)
    and request.volunteer_id is none
    and (@to == @spot.slot
      or (request.round is :first and sheet.slots[@to].line.size + 1 < sheet.slots[@to].crew.size))
}

// ## Two fillings make one

proof fn filling_adds_up(first: Sheet, second: Sheet, third: Sheet, now: Moment) {
  require is_filling(second, first, now), is_filling(third, second, now)
  claim is_filling(third, first, now)

  prove every i, was in first.slots {
    fills_slot(third.slots[i], was, third.seconds_are_open(), now)
  } by {
    slots_add_up(
      was,
      second.slots[i],
      third.slots[i],
      second.seconds_are_open(),
      third.seconds_are_open(),
      now,
    )
  }
}

proof fn slots_add_up(
  first: Slot,
  second: Slot,
  third: Slot,
  were_covered: Bool,
  are_covered: Bool,
  now: Moment,
) {
  require fills_slot(second, first, were_covered, now), fills_slot(third, second, are_covered, now)
  require are_covered or not were_covered
  claim fills_slot(third, first, are_covered, now)

  prove every earlier in first.line { earlier.holds_up_seconds() or is_kept(earlier, third) }
  prove every id: Text {
    if is_new_seller(id, second, first) { is_new_seller(id, third, first) }
  }

  prove every id: Text {
    if is_new_seller(id, third, second) { is_new_seller(id, third, first) }
  }

  prove every request in third.line {
    first.line.has(request)
      or request.round is :first
      or may_write_second(request, first, are_covered)
  }

  prove every request in third.line {
    first.line.has(request) or every earlier in first.line {
      earlier.farmer_id != request.farmer_id or follows(request, earlier, third, first)
    }
  }
}

// ## What farmers and volunteers can count on

pub proof fn filling_does_no_harm(sheet: Sheet, before: Sheet, now: Moment) {
  require is_filling(sheet, before, now)

  // A covered break keeps its cover and its time.
  claim every i, was in before.slots {
    every earlier in was.line {
      earlier.volunteer_id is none or any kept in sheet.slots[i].line {
        kept.farmer_id == earlier.farmer_id and kept.volunteer_id is not none
      }
    }
  }

  // In a slot that has begun, everyone is at the stall that they were at, and nobody else is.
  claim every i, was in before.slots {
    now < was.period.starts_at
      or (every it in sheet.slots[i].line { was.line.has(it) }
        and every it in was.line { it.volunteer_id is none or sheet.slots[i].line.has(it) })
  }

  // While any first break is left uncovered, each covered second break already had cover.
  spec is_first_left = any slot in sheet.slots {
    any it in slot.line { it.round is :first and it.volunteer_id is none }
  }

  claim not is_first_left or every i, slot in sheet.slots {
    every it in slot.line {
      it.round is :first or it.volunteer_id is none or any earlier in before.slots[i].line {
        earlier.farmer_id == it.farmer_id and earlier.volunteer_id is not none
      }
    }
  }
}
