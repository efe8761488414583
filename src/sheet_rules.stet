// What `State.rules` asks of the sheets. These look at the result of a change, whatever made it, so
// they don't call the methods that make changes, whose mistakes they would share.
import ./model/filling { fills_slot, is_filling }
import ./model/request { Need, Request }
import ./model/sheet { Sheet, Spot }
import ./model/slot { Slot }
import ./state { State }

// Whoever is still to go on duty is a volunteer, and whoever is still to sell is cleared.
pub fn fits_roster(db: State, sheet: Sheet, now: Moment) -> Bool {
  sheet.slots.all(slot => now >= slot.period.ends_at or slot_fits_roster(db, slot))
}

fn slot_fits_roster(db: State, slot: Slot) -> Bool {
  sellers = slot.line.filter(it => it.need is :sell).filter_map(it => it.volunteer_id)
  slot.crew.all(id => db.people.get(id)?.kind == :volunteer)
    and sellers.all(id => db.people.get(id)?.is_cleared == true)
}

// Until a sheet closes, every uncovered request on it is a farmer's.
pub fn only_farmers_wait(db: State, sheet: Sheet, now: Moment) -> Bool {
  now >= sheet.closes_at() or sheet.slots.all(slot => {
    slot.line.all(it => it.volunteer_id is not none or db.people.get(it.farmer_id)?.kind == :farmer)
  })
}

// Tests each slot of a sheet that has been edited, as it was and as it is.
pub fn all_edits(was: Sheet?, sheet: Sheet?, rule: fn(Slot, Slot) -> Bool) -> Bool {
  old_sheet = was else return true
  new_sheet = sheet else return true
  old_sheet.slots.size == new_sheet.slots.size
    and every index, slot in new_sheet.slots { rule(old_sheet.slots[index], slot) }
}

fn request_of(slot: Slot, farmer_id: Str) -> Request? {
  slot.line.first_where(request => request.farmer_id == farmer_id)
}

pub fn keeps_claims(was: Slot, slot: Slot) -> Bool {
  slot.line.all(request => {
    holder = request_of(was, request.farmer_id)?.volunteer_id
    holder is none or request.volunteer_id is none or request.volunteer_id == holder
  })
}

pub fn only_swaps(was: Sheet?, sheet: Sheet?, now: Moment) -> Bool {
  all_edits(was, sheet, (a, b) => replaces_only_by_swap(a, b, now))
}

// Whoever has been replaced was watching, in a slot that hasn't begun, and has moved over to a
// selling break that had nobody.
fn replaces_only_by_swap(was: Slot, slot: Slot, now: Moment) -> Bool {
  slot.line.all(request => {
    holder = request_of(was, request.farmer_id)?.volunteer_id else return true
    request.volunteer_id is none
      or request.volunteer_id == holder
      or (now < slot.period.starts_at
        and request.need is :watch
        and request.crossed_out.has(holder)
        and has_begun_selling(was, slot, holder))
  })
}

fn has_begun_selling(was: Slot, slot: Slot, volunteer_id: Str) -> Bool {
  slot.line.any(request => {
    request.need is :sell
      and request.volunteer_id == volunteer_id
      and request_of(was, request.farmer_id)?.volunteer_id is none
  })
}

fn as_asked(request: Request) -> Request {
  Request { ..request, volunteer_id: none, crossed_out: [] }
}

pub fn keeps_requests(was: Slot, slot: Slot) -> Bool {
  was.line.map(as_asked) == slot.line.map(as_asked)
}

pub fn has_firsts_covered(sheet: Sheet) -> Bool {
  sheet.slots.all(slot => slot.line.all(it => it.round is :second or it.volunteer_id is not none))
}

// No second break has been added to the slot, or claimed.
pub fn holds_seconds_back(was: Slot, slot: Slot) -> Bool {
  slot.line.filter(request => request.round is :second).all(request => {
    earlier = request_of(was, request.farmer_id) else return false
    request.volunteer_id is none or request.volunteer_id == earlier.volunteer_id
  })
}

pub fn leaves_seconds_till_last(was: Sheet?, sheet: Sheet?) -> Bool {
  are_firsts_covered = sheet is some(edited) and has_firsts_covered(edited)
  all_edits(was, sheet, (a, b) => covers_seconds_last(a, b, are_firsts_covered))
}

// No second break has been added to the slot. One that had nobody has only been given someone if
// every first break on the sheet is now covered.
fn covers_seconds_last(was: Slot, slot: Slot, are_firsts_covered: Bool) -> Bool {
  slot.line.filter(request => request.round is :second).all(request => {
    earlier = request_of(was, request.farmer_id) else return false
    request.volunteer_id is none or earlier.volunteer_id is not none or are_firsts_covered
  })
}

// These are left after first breaks and covered second ones. Each that's lacking puts a first break
// on standby.
fn spare_places(slot: Slot) -> Int {
  max(0, slot.crew.size - 1)
    - slot.line.count(it => it.round is :first or it.volunteer_id is not none)
}

// An earlier release may have saved first breaks behind a covered second, but no more may join
// them.
pub fn puts_firsts_first(was: Slot, slot: Slot, now: Moment) -> Bool {
  now >= slot.period.starts_at
    or spare_places(slot) >= min(0, spare_places(was))
    or slot.line.all(it => it.round is :first or it.volunteer_id is none)
}

// The change keeps the rules about claims and second breaks, without what's allowed for filling.
pub spec fn is_plain_change(was: Sheet, sheet: Sheet) -> Bool {
  all_edits(was, sheet, keeps_claims)
    and (has_firsts_covered(was) or all_edits(was, sheet, holds_seconds_back))
}

// Most changes add nothing to a sheet, and this spares each of their proofs a long search.
pub proof fn adding_nothing_keeps_rules(was: Sheet, sheet: Sheet) {
  claim if sheet.adds_nothing(was) {
    all_edits(was, sheet, keeps_claims) and all_edits(was, sheet, holds_seconds_back)
  }

  claim if sheet.adds_only_open(was) { is_plain_change(was, sheet) }
}

pub proof fn claiming_keeps_rules(was: Sheet, sheet: Sheet, spot: Spot, volunteer_id: Text) {
  require was.request(spot) is some(asked)
    and asked.volunteer_id is none
    and (asked.round is :first or was.seconds_are_open())
  require sheet.edits_only(spot, was, (a, b) => b == Request { ..a, volunteer_id })
  claim is_plain_change(was, sheet)

  prove has_firsts_covered(was) == was.seconds_are_open()
  prove every i, slot in sheet.slots {
    every at, request in slot.line {
      request_of(was.slots[i], request.farmer_id) == was.slots[i].line[at]
    }
  }
}

pub proof fn carrying_keeps_rules(was: Sheet, sheet: Sheet, spot: Spot, to: Int, need: Need) {
  require sheet.has_carried(spot, to, need, was)
  require was.request(spot)?.round == :first or was.seconds_are_open()
  claim is_plain_change(was, sheet)

  prove has_firsts_covered(was) == was.seconds_are_open()
  prove every i, slot in sheet.slots {
    every request in slot.line {
      is_moved = i == to and request.farmer_id == spot.farmer_id
      request_of(was.slots[i], request.farmer_id) == if is_moved { none } else { request }
    }
  }
}

pub proof fn filling_keeps_rules(was: Sheet, sheet: Sheet, now: Moment) {
  require is_filling(sheet, was, now)
  claim only_swaps(was, sheet, now) and leaves_seconds_till_last(was, sheet)

  prove has_firsts_covered(sheet) == sheet.seconds_are_open()
  prove every i, slot in sheet.slots {
    replaces_only_by_swap(was.slots[i], slot, now)
      and covers_seconds_last(was.slots[i], slot, has_firsts_covered(sheet))
  } by {
    filled_slot_keeps_rules(was.slots[i], slot, has_firsts_covered(sheet), now)
  }
}

proof fn filled_slot_keeps_rules(was: Slot, slot: Slot, are_firsts_covered: Bool, now: Moment) {
  require fills_slot(slot, was, are_firsts_covered, now)
  claim replaces_only_by_swap(was, slot, now)
  claim covers_seconds_last(was, slot, are_firsts_covered)
}

pub fn is_own_writing(
  db: State,
  old_sheet: Sheet,
  was: Slot,
  slot: Slot,
  user_id: Str,
  now: Moment,
) -> Bool {
  was.crew.filter(id => id != user_id) == slot.crew.filter(id => id != user_id)
    and keeps_what_others_asked(db, was, slot, user_id)
    and slot.line.all(request => {
      holder = request_of(was, request.farmer_id)?.volunteer_id
      if request.volunteer_id == holder { return true }
      if request.volunteer_id is some(id) {
        return id == user_id
          or (request.farmer_id == user_id and brings_volunteer(old_sheet, slot, request, now))
      }

      holder == user_id
        or request.farmer_id == user_id
        or empties_tent(was, slot, user_id)
        or (request.round is :second and crowds_out_seconds(was, slot, user_id, now))
    })
}

// The same break had the same volunteer before, and neither its old slot nor this one has begun.
fn brings_volunteer(old_sheet: Sheet, slot: Slot, request: Request, now: Moment) -> Bool {
  now < slot.period.starts_at and old_sheet.slots.any(from => {
    earlier = request_of(from, request.farmer_id) else return false
    now < from.period.starts_at
      and earlier.round == request.round
      and earlier.volunteer_id == request.volunteer_id
  })
}

fn empties_tent(was: Slot, slot: Slot, user_id: Str) -> Bool {
  at_tent = was.crew.filter(id => was.line.all(request => request.volunteer_id != id))
  at_tent.size == 1 and at_tent.has(user_id) and not slot.crew.has(user_id)
}

// The user has left the slot or brought a first break to it, and it has no place to spare.
fn crowds_out_seconds(was: Slot, slot: Slot, user_id: Str, now: Moment) -> Bool {
  has_left = was.crew.has(user_id) and not slot.crew.has(user_id)
  has_new_first = slot.has_break(user_id, :first) and not was.has_break(user_id, :first)
  now < slot.period.starts_at and (has_left or has_new_first) and spare_places(slot) <= 0
}

// A former farmer's request may go when its volunteer comes off it. If she has another, that one is
// then her first, as every sheet requires.
fn keeps_what_others_asked(db: State, was: Slot, slot: Slot, user_id: Str) -> Bool {
  var expected = List<Request>()
  for request in was.line.filter(it => it.farmer_id != user_id) {
    is_former = db.people.get(request.farmer_id)?.kind != :farmer
    match request_of(slot, request.farmer_id)?.round {
      none if is_former and loses_volunteer(was, slot, request, user_id) => {}
      some(:first) if is_former => expected.push(Request { ..request, round: :first })
      else => expected.push(request)
    }
  }

  slot.line.filter(it => it.farmer_id != user_id).map(as_asked) == expected.map(as_asked)
}

// An earlier release may have taken the volunteer off, and left the request to go later.
fn loses_volunteer(was: Slot, slot: Slot, request: Request, user_id: Str) -> Bool {
  holder = request.volunteer_id else return not request.crossed_out.is_empty()
  holder == user_id or empties_tent(was, slot, user_id)
}
