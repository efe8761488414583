// What filling a sheet would change, and what it would leave uncovered. The changes are found by
// comparing the two sheets, so that none can be made without being shown.
import ./filling { Roster, fill, has_nothing_to_claim, has_same_breaks, is_filling, is_finished }
import ./request { Need, Request }
import ./sheet { Sheet, Spot }
import ./slot { Slot }

// A break gets this volunteer. `spot` is where it ends up, which is in `old_slot` unless it moves.
pub data Change {
  spot: Spot,
  need: Need,
  volunteer_id: Text,
  old_slot: Int,
  old_volunteer_id: Text?,
}

pub data Plan { filled: Sheet, changes: List<Change> }

pub fn Plan.new(sheet: Sheet, roster: Roster, may_move: Bool, now: Moment) -> Plan {
  claim succeeds == (now < sheet.closes_at())
  claim if succeeds {
    is_filling(result.filled, sheet, now)
      and has_same_breaks(result.filled, sheet)
      and are_changes(result.changes, sheet, result.filled)
      and is_finished(result.filled, roster, may_move, now)
      and has_nothing_to_claim(result.filled, roster, now)
  }

  claim if succeeds and is_finished(sheet, roster, may_move, now) { result.changes.is_empty() }

  var filled = copy sheet
  fill(edit filled, roster, may_move, now)

  // This order doesn't depend on the lines, so two plans with the same changes are equal.
  changes = changes_between(sheet, filled).sorted_by(it => (it.spot.slot, it.spot.farmer_id[..]))
  Plan { filled, changes }
}

// Each change is true of the two sheets, and every request that differs has one.
pub spec fn are_changes(changes: [Change], before: Sheet, after: Sheet) -> Bool {
  every change in changes { change.is_between(before, after) } and every i in 0..after.slots.size {
    every request in after.slots[i].line { is_accounted_for(request, i, changes, before) }
  }
}

spec fn Change.is_between(self, before: Sheet, after: Sheet) -> Bool {
  after.request(@spot) is some(request)
    and request.need == @need
    and request.volunteer_id == @volunteer_id
    and before.request(Spot { ..@spot, slot: @old_slot }) is some(was)
    and was.round == request.round
    and was.volunteer_id == @old_volunteer_id
}

spec fn is_accounted_for(request: Request, index: Int, changes: [Change], before: Sheet) -> Bool {
  before.slots.get(index) is some(was)
    and (was.line.has(request) or any change in changes {
      change.spot.slot == index and change.spot.farmer_id == request.farmer_id
    })
}

fn changes_between(before: Sheet, after: Sheet) -> List<Change> {
  require before.slots.size == after.slots.size
  claim are_changes(result, before, after)
  claim if identical(before, after) { result.is_empty() }

  var changes = List<Change>()
  for index, slot in after.slots {
    invariant every change in changes { change.is_between(before, after) }
    invariant every i in 0..index {
      every it in after.slots[i].line { is_accounted_for(it, i, changes, before) }
    }

    for at, request in slot.line {
      invariant every change in changes { change.is_between(before, after) }
      invariant every i in 0..index {
        every it in after.slots[i].line { is_accounted_for(it, i, changes, before) }
      }

      invariant every i in 0..at { is_accounted_for(slot.line[i], index, changes, before) }

      if not before.slots[index].line.has(request) {
        changes.push(change_to(before, index, request))
      }
    }
  }

  changes
}

fn change_to(before: Sheet, index: Int, request: Request) -> Change {
  Request { farmer_id, round, need, .. } = request
  old_slot = before.slots.find_where(slot => slot.has_break(farmer_id, round))
    else panic("filling adds no request")
  was = before.slots[old_slot].line.first_where(it => it.farmer_id == farmer_id)
  Change {
    spot: Spot { slot: index, farmer_id },
    need,
    volunteer_id: request.volunteer_id else panic("filling covers all that it changes"),
    old_slot,
    old_volunteer_id: was?.volunteer_id,
  }
}

// ## What stays uncovered

pub type Reason = begun | standby | held | no_seller

pub data Gap { spot: Spot, need: Need, reason: Reason }

pub fn Plan.gaps(self, now: Moment) -> List<Gap> {
  seconds_are_open = @filled.seconds_are_open()
  var gaps = List<Gap>()
  for index, slot in @filled.slots {
    for at, request in slot.line {
      if request.is_covered() { continue }
      spot = Spot { slot: index, farmer_id: request.farmer_id }
      gaps.push(Gap { spot, need: request.need, reason: reason(slot, at, seconds_are_open, now) })
    }
  }

  gaps
}

fn reason(slot: Slot, at: Int, seconds_are_open: Bool, now: Moment) -> Reason {
  if slot.period.has_begun(now) { return :begun }
  if slot.is_on_standby(at) { return :standby }
  if slot.line[at].round is :second and not seconds_are_open { :held } else { :no_seller }
}
