// What `State.rules` asks of the sheets, with a section for each rule and its exceptions. These
// look at the result of a change, whatever made it, so they don't call the methods that make
// changes, whose mistakes they would share.
part sheet_rules_proofs

import ./model/filling { fills_slot, is_filling }
import ./model/request { Need, Request }
import ./model/sheet { Sheet, Spot }
import ./model/slot { Slot }
import ./state { State }

// Tests each sheet that has been edited, as it was and as it is, but none that's added or removed.
fn all_edits(before: State, after: State, rule: fn(Sheet, Sheet) -> Bool) -> Bool {
  after.sheets.all_changes(before.sheets, (_, was, sheet) => {
    was is not some(old_sheet) or sheet is not some(new_sheet) or rule(old_sheet, new_sheet)
  })
}

fn all_slots(was: Sheet, sheet: Sheet, rule: fn(Slot, Slot) -> Bool) -> Bool {
  was.slots.size == sheet.slots.size
    and every index, slot in sheet.slots { rule(was.slots[index], slot) }
}

fn request_of(slot: Slot, farmer_id: Str) -> Request? {
  slot.line.first_where(request => request.farmer_id == farmer_id)
}

fn as_asked(request: Request) -> Request {
  Request { ..request, volunteer_id: none, crossed_out: [] }
}

// These are left after first breaks and covered second ones. Each that's lacking puts a first break
// on standby.
fn spare_places(slot: Slot) -> Int {
  max(0, slot.crew.size - 1)
    - slot.line.count(it => it.round is :first or it.volunteer_id is not none)
}

// ## No two market days overlap

// Otherwise a volunteer could be booked on two sheets at once.
pub fn days_are_apart(before: State, after: State) -> Bool {
  after.sheets.all_new_values(
    before.sheets,
    sheet => (sheet.opens_at(), sheet.closes_at()),
    ((from, until)) => after.count_open_during(from, until) == 1,
  )
}

// ## Only a manager writes for someone else

// This is for anyone but a manager, so they can't add or remove a sheet either.
pub fn writes_only_own(before: State, after: State, user_id: Str, now: Moment) -> Bool {
  after.sheets.all_changes(before.sheets, (_, was, sheet) => {
    old_sheet = was else return false
    new_sheet = sheet else return false
    all_slots(old_sheet, new_sheet, (a, b) => is_own_writing(after, old_sheet, a, b, user_id, now))
  })
}

fn is_own_writing(
  db: State,
  old_sheet: Sheet,
  was: Slot,
  slot: Slot,
  user_id: Str,
  now: Moment,
) -> Bool {
  was.crew.filter(id => id != user_id) == slot.crew.filter(id => id != user_id)
    and keeps_what_others_asked(db, was, slot, user_id)
    and slot.line.all(request => {
      holder = request_of(was, request.farmer_id)?.volunteer_id
      if request.volunteer_id == holder { return true }
      if request.volunteer_id is some(id) {
        return id == user_id
          or (request.farmer_id == user_id and brings_volunteer(old_sheet, slot, request, now))
      }

      holder == user_id
        or request.farmer_id == user_id
        or empties_tent(was, slot, user_id)
        or (request.round is :second and crowds_out_seconds(was, slot, user_id, now))
    })
}

// The same break had the same volunteer before, and neither its old slot nor this one has begun.
fn brings_volunteer(old_sheet: Sheet, slot: Slot, request: Request, now: Moment) -> Bool {
  now < slot.period.starts_at and old_sheet.slots.any(from => {
    earlier = request_of(from, request.farmer_id) else return false
    now < from.period.starts_at
      and earlier.round == request.round
      and earlier.volunteer_id == request.volunteer_id
  })
}

fn empties_tent(was: Slot, slot: Slot, user_id: Str) -> Bool {
  at_tent = was.crew.filter(id => was.line.all(request => request.volunteer_id != id))
  at_tent.size == 1 and at_tent.has(user_id) and not slot.crew.has(user_id)
}

// The user has left the slot or brought a first break to it, and it has no place to spare.
fn crowds_out_seconds(was: Slot, slot: Slot, user_id: Str, now: Moment) -> Bool {
  has_left = was.crew.has(user_id) and not slot.crew.has(user_id)
  has_new_first = slot.has_break(user_id, :first) and not was.has_break(user_id, :first)
  now < slot.period.starts_at and (has_left or has_new_first) and spare_places(slot) <= 0
}

// A former farmer's request may go when its volunteer comes off it. If she has another, that one is
// then her first, as every sheet requires.
fn keeps_what_others_asked(db: State, was: Slot, slot: Slot, user_id: Str) -> Bool {
  var expected = List<Request>()
  for request in was.line.filter(it => it.farmer_id != user_id) {
    is_former = db.people.get(request.farmer_id)?.kind != :farmer
    match request_of(slot, request.farmer_id)?.round {
      none if is_former and loses_volunteer(was, slot, request, user_id) => {}
      some(:first) if is_former => expected.push(Request { ..request, round: :first })
      else => expected.push(request)
    }
  }

  slot.line.filter(it => it.farmer_id != user_id).map(as_asked) == expected.map(as_asked)
}

// An earlier release may have taken the volunteer off, and left the request to go later.
fn loses_volunteer(was: Slot, slot: Slot, request: Request, user_id: Str) -> Bool {
  holder = request.volunteer_id else return not request.crossed_out.is_empty()
  holder == user_id or empties_tent(was, slot, user_id)
}

// ## Only a swap replaces one name with another

pub fn only_swaps_replace(before: State, after: State, is_manager: Bool, now: Moment) -> Bool {
  all_edits(before, after, (was, sheet) => keeps_names(was, sheet, is_manager, now))
}

fn keeps_names(was: Sheet, sheet: Sheet, is_manager: Bool, now: Moment) -> Bool {
  all_slots(was, sheet, (a, b) => slot_keeps_names(a, b, is_manager, now))
}

// A request keeps its volunteer or loses them, unless a manager's plan makes a swap.
fn slot_keeps_names(was: Slot, slot: Slot, is_manager: Bool, now: Moment) -> Bool {
  slot.line.all(request => {
    holder = request_of(was, request.farmer_id)?.volunteer_id else return true
    request.volunteer_id is none
      or request.volunteer_id == holder
      or (is_manager and is_swap(was, slot, request, holder, now))
  })
}

// Whoever has been replaced was watching, in a slot that hasn't begun, and has moved over to a
// selling break that had nobody.
fn is_swap(was: Slot, slot: Slot, request: Request, replaced_id: Str, now: Moment) -> Bool {
  now < slot.period.starts_at
    and request.need is :watch
    and request.crossed_out.has(replaced_id)
    and slot.line.any(other => {
      other.need is :sell
        and other.volunteer_id == replaced_id
        and request_of(was, other.farmer_id)?.volunteer_id is none
    })
}

// ## Second breaks wait for every first one

pub fn seconds_wait(before: State, after: State, is_manager: Bool) -> Bool {
  all_edits(before, after, (was, sheet) => holds_seconds_back(was, sheet, is_manager))
}

fn holds_seconds_back(was: Sheet, sheet: Sheet, is_manager: Bool) -> Bool {
  if has_firsts_covered(was) { return true }
  are_firsts_covered = has_firsts_covered(sheet)
  all_slots(was, sheet, (a, b) => slot_holds_seconds_back(a, b, is_manager, are_firsts_covered))
}

// No second break has been added to the slot, or given a volunteer. But a manager's plan may swap
// one that was covered, and may cover the last first break and then second ones, all in one change.
fn slot_holds_seconds_back(
  was: Slot,
  slot: Slot,
  is_manager: Bool,
  are_firsts_covered: Bool,
) -> Bool {
  slot.line.filter(request => request.round is :second).all(request => {
    earlier = request_of(was, request.farmer_id) else return false
    request.volunteer_id is none
      or request.volunteer_id == earlier.volunteer_id
      or (is_manager and (earlier.volunteer_id is not none or are_firsts_covered))
  })
}

fn has_firsts_covered(sheet: Sheet) -> Bool {
  sheet.slots.all(slot => slot.line.all(it => it.round is :second or it.volunteer_id is not none))
}

// ## A covered second break gives way to a first

pub fn seconds_give_way(before: State, after: State, now: Moment) -> Bool {
  all_edits(before, after, (was, sheet) => {
    all_slots(was, sheet, (a, b) => puts_firsts_first(a, b, now))
  })
}

// An earlier release may have saved first breaks behind a covered second, but no more may join
// them.
fn puts_firsts_first(was: Slot, slot: Slot, now: Moment) -> Bool {
  now >= slot.period.starts_at
    or spare_places(slot) >= min(0, spare_places(was))
    or slot.line.all(it => it.round is :first or it.volunteer_id is none)
}

// ## A closed sheet keeps its requests

// Only the names against them can change, as when a manager takes off someone who never came.
pub fn closed_sheets_keep_requests(before: State, after: State, now: Moment) -> Bool {
  all_edits(before, after, (was, sheet) => {
    now < was.closes_at()
      or all_slots(was, sheet, (a, b) => a.line.map(as_asked) == b.line.map(as_asked))
  })
}

// ## Only volunteers cover, and only cleared ones sell

// This can be broken by editing a sheet, or by editing a person.
pub fn sheets_fit_roster(before: State, after: State, now: Moment) -> Bool {
  sheets_fit = after.sheets.all_changes(before.sheets, (_, _, sheet) => {
    sheet is not some(edited) or fits_roster(after, edited, now)
  })

  sheets_fit and after.people.all_old_rows(before.people, _ => {
    after.sheets_after(now).all(((_, sheet)) => fits_roster(after, sheet, now))
  })
}

// Whoever is still to go on duty is a volunteer, and whoever is still to sell is cleared.
fn fits_roster(db: State, sheet: Sheet, now: Moment) -> Bool {
  sheet.slots.all(slot => now >= slot.period.ends_at or slot_fits_roster(db, slot))
}

fn slot_fits_roster(db: State, slot: Slot) -> Bool {
  sellers = slot.line.filter(it => it.need is :sell).filter_map(it => it.volunteer_id)
  slot.crew.all(id => db.people.get(id)?.kind == :volunteer)
    and sellers.all(id => db.people.get(id)?.is_cleared == true)
}

// ## Only farmers wait for cover

// This too can be broken by editing a sheet or a person. An earlier release may have saved a sheet
// that breaks it, which has to stay usable.
pub fn only_farmers_wait(before: State, after: State, now: Moment) -> Bool {
  sheets_have_farmers = after.sheets.all_changes(before.sheets, (_, was, sheet) => {
    sheet is not some(edited)
      or waiting_are_farmers(after, edited, now)
      or (was is some(old_sheet) and not waiting_are_farmers(before, old_sheet, now))
  })

  sheets_have_farmers and after.people.all_old_rows(before.people, _ => {
    after.sheets_after(now).all(((_, sheet)) => waiting_are_farmers(after, sheet, now))
  })
}

// Until a sheet closes, every uncovered request on it is a farmer's.
fn waiting_are_farmers(db: State, sheet: Sheet, now: Moment) -> Bool {
  now >= sheet.closes_at() or sheet.slots.all(slot => {
    slot.line.all(it => it.volunteer_id is not none or db.people.get(it.farmer_id)?.kind == :farmer)
  })
}
