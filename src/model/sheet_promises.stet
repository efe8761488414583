// What farmers and volunteers can count on, in their own terms. Nothing calls these. They're proved
// of every sheet, from the claims on its type and its methods.
part of sheet

spec fn includes(slot: Slot, moment: Moment) -> Bool {
  slot.period.starts_at <= moment < slot.period.ends_at
}

// `State.rules` keeps two sheets apart by their hours, so this is what keeps their slots apart.
pub proof fn slots_are_within_hours(sheet: Sheet) {
  claim every slot in sheet.slots {
    sheet.opens_at() <= slot.period.starts_at and slot.period.ends_at <= sheet.closes_at()
  }
}

pub proof fn nobody_is_at_two_stalls(sheet: Sheet, volunteer_id: Str, moment: Moment) {
  claim every i, one in sheet.slots {
    every j, other in sheet.slots {
      if includes(one, moment) and includes(other, moment) { i == j }
    }
  }

  claim every slot in sheet.slots { slot.line.count(it => it.volunteer_id == volunteer_id) <= 1 }

  prove every slot in sheet.slots {
    slot.line.count(it => it.volunteer_id == volunteer_id) <= 1
  } by {
    covers_one_stall(slot, volunteer_id)
  }
}

proof fn covers_one_stall(slot: Slot, volunteer_id: Str) {
  claim slot.line.count(it => it.volunteer_id == volunteer_id) <= 1
}

// These count slots, since no farmer is in one slot's line twice.
pub proof fn has_one_first_break_and_two_at_most(sheet: Sheet, farmer_id: Text) {
  spec breaks = sheet.slots.count(slot => slot.line.any(it => it.farmer_id == farmer_id))
  claim breaks <= 2
  claim sheet.slots.count(slot => slot.has_break(farmer_id, :first)) == min(breaks, 1)

  counts_each_round(sheet, farmer_id, sheet.slots.size)
}

// Whoever comes second is refused, and the request stays with whoever came first.
pub fn one_of_two_claims_wins(
  edit sheet: Sheet,
  spot: Spot,
  first: Volunteer,
  second: Volunteer,
  now: Moment,
  later: Moment,
) -> Bool fails nothing {
  claim result

  sheet.cover(spot, first, now) catch _ { return true }
  sheet.cover(spot, second, later) catch _ {
    request = sheet.request_at(spot) catch _ { return false }
    return request.volunteer_id == first.id
  }

  false
}

// However many volunteers have left, no open request has a place while one before it has none.
pub proof fn nobody_jumps_the_line(slot: Slot, earlier: Int, later: Int) {
  require 0 <= earlier < slot.line.size, 0 <= later < slot.line.size
  claim if slot.goes_before(earlier, later) and slot.is_on_standby(earlier) {
    slot.line[later].volunteer_id is not none or slot.is_on_standby(later)
  }
}

pub fn withdrawal_keeps_the_place(edit sheet: Sheet, spot: Spot, volunteer_id: Str) {
  claim if succeeds {
    (old sheet).position(spot) is some(at)
      and sheet.position(spot) == at
      and sheet.slots[spot.slot].keeps_place(at)
  }

  sheet.withdraw(spot, volunteer_id)
}
