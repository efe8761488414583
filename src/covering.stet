// What volunteers write on a sheet, or a manager writes for them.
import calls { Edit, Seen }
import server/backend { Now, User }
import ../share/absences { Absence }
import ./access
import ./model/refusal { Refusal }
import ./model/request { Request, Volunteer }
import ./model/sheet { Sheet, Shift, Spot }
import ./people
import ./roles { Role }
import ./sheet_rules
import ./sheets { Terms }
import ./state { State }

// `known_absence` is the spell off duty that the form knows the volunteer to be in, if any. The
// save is refused if they've begun another. `change` can't show that, since a draft follows the
// saved shift, and a shift that has run out isn't changed at all.
export mutation set_shift(
  user: User,
  edit db: State,
  now: Now,
  sheet_id: Text,
  volunteer_id: Text,
  known_absence: Absence?,
  change: Edit<Shift?>,
) -> Shift? {
  claim db.adds_to_no_sheet(old db)

  access.check_writes_as(db, user, volunteer_id, :volunteer)
  saved = access.sheet(db, user, sheet_id)
  (name, absence) = (db.name_of(volunteer_id), saved.absence(volunteer_id, now))
  if absences.gone_refusal(name, absence, known_absence) is some(refusal) { fail refusal }
  shift = change.over(saved.latest_shift(volunteer_id))
    else fail calls.invalid(Refusal.empty_shift.message)
  access.write_on(edit db, user, sheet_id, sheet => sheet.set_shift(volunteer_id, shift, now))
  people.cancel_for_former_farmers(edit db, now, sheet_id)
  access.sheet(db, user, sheet_id).latest_shift(volunteer_id)
}

export mutation end_shift(
  user: User,
  edit db: State,
  now: Now,
  sheet_id: Text,
  volunteer_id: Text,
) {
  claim db.adds_to_no_sheet(old db)

  access.check_writes_as(db, user, volunteer_id, :volunteer)
  access.write_on(edit db, user, sheet_id, sheet => sheet.end_shift(volunteer_id, now))
  people.cancel_for_former_farmers(edit db, now, sheet_id)
}

// Changes take effect one at a time, so of two claims, the later finds the request covered.
export mutation cover(user: User, edit db: State, now: Now, seen: Seen<Terms>, volunteer_id: Text) {
  claim db.sheets.differs_only_at(old db.sheets, seen.value.sheet_id)

  // The name is saved, and it's the roster that says who may sell, whatever the page sent. The
  // last line is for the proofs of `State.rules`.
  spec as_listed = Volunteer {
    id: volunteer_id,
    handles_money: (old db).people.row(volunteer_id)?.is_cleared == true,
  }

  claim if succeeds {
    db.edits_sheet(old db, seen.value.sheet_id, (was, saved) => {
      was.is_fair_claim(seen.value.spot, as_listed, now)
        and saved.edits_only(seen.value.spot, was, (a, b) => b == Request { ..a, volunteer_id })
        and sheet_rules.is_plain_change(was, saved)
    })
  }

  Terms { sheet_id, spot, .. } = seen.value
  access.check_writes_as(db, user, volunteer_id, :volunteer)
  _ = access.request_as_seen(db, user, seen)
  volunteer = Volunteer { id: volunteer_id, handles_money: db.handles_money(volunteer_id) }
  access.write_on(edit db, user, sheet_id, sheet => {
    spec was = sheet
    sheet.cover(spot, volunteer, now)
    proof sheet_rules.claiming_keeps_rules(was, sheet, spot, volunteer_id)
  })
}

export mutation withdraw(
  user: User,
  edit db: State,
  now: Now,
  sheet_id: Text,
  spot: Spot,
  volunteer_id: Text,
) {
  claim db.adds_to_no_sheet(old db)
  claim db.sheets.differs_only_at(old db.sheets, sheet_id)
  claim if succeeds {
    db.edits_sheet(old db, sheet_id, (was, saved) => {
      was.request(spot)?.volunteer_id == volunteer_id
        and only_reopens(old db, was, saved, spot)
        and spares_current_farmers(old db, was, saved, spot)
    })
  }

  // Anyone but a manager can only take off their own name, and only until the break ends.
  claim if succeeds and user.role < Role.manager.rank() {
    volunteer_id == user.id
      and (old db).sheets.row(sheet_id) is some(was)
      and now < was.slots[spot.slot].period.ends_at
  }

  if access.sheet(db, user, sheet_id).slots.get(spot.slot) is some(slot)
      and access.withdrawal_refusal(user, volunteer_id, slot.period, now) is some(reason) {
    fail calls.forbidden(reason)
  }

  access.write_on(edit db, user, sheet_id, sheet => sheet.withdraw(spot, volunteer_id))
  people.cancel_for_former_farmers(edit db, now, sheet_id)
}

// ## What a withdrawal promises

// The request reopens where it stands and no other changes, unless a former farmer's is to go.
spec fn only_reopens(db: State, was: Sheet, saved: Sheet, spot: Spot) -> Bool {
  saved.edits_only(spot, was, (earlier, request) => request.is_reopened(earlier))
    or not db.is_farmer(spot.farmer_id)
    or db.has_former_farmer_waiting(was)
}

// Even if a former farmer's request goes, no current farmer's changes but the one at `spot`.
spec fn spares_current_farmers(db: State, was: Sheet, saved: Sheet, spot: Spot) -> Bool {
  saved.slots.size == was.slots.size and every i, slot in was.slots {
    every earlier in slot.line {
      if db.is_farmer(earlier.farmer_id) {
        if i == spot.slot and earlier.farmer_id == spot.farmer_id {
          any request in saved.slots[i].line { request.is_reopened(earlier) }
        } else {
          saved.slots[i].line.has(earlier)
        }
      }
    }
  }
}
