// What volunteers write on a sheet, or a manager writes for them.
import calls { Seen }
import server/backend { Now, User }
import ./access
import ./model/request { Volunteer }
import ./model/sheet { Shift, Spot }
import ./sheets { Terms }
import ./state { State }

export mutation set_shift(
  user: User,
  edit db: State,
  now: Now,
  sheet_id: Text,
  volunteer_id: Text,
  shift: Shift,
) {
  access.check_writes_as(db, user, volunteer_id, :volunteer)
  access.write_on(edit db, user, sheet_id, sheet => sheet.set_shift(volunteer_id, shift, now))
}

export mutation end_shift(
  user: User,
  edit db: State,
  now: Now,
  sheet_id: Text,
  volunteer_id: Text,
) {
  access.check_writes_as(db, user, volunteer_id, :volunteer)
  access.write_on(edit db, user, sheet_id, sheet => sheet.end_shift(volunteer_id, now))
}

// Changes take effect one at a time, so of two claims, the later finds the request covered.
export mutation cover(user: User, edit db: State, now: Now, seen: Seen<Terms>, volunteer_id: Text) {
  Terms { sheet_id, spot, .. } = seen.value
  access.check_writes_as(db, user, volunteer_id, :volunteer)
  _ = access.request_as_seen(db, user, seen)
  volunteer = Volunteer { id: volunteer_id, handles_money: db.handles_money(volunteer_id) }
  access.write_on(edit db, user, sheet_id, sheet => sheet.cover(spot, volunteer, now))
}

export mutation withdraw(
  user: User,
  edit db: State,
  now: Now,
  sheet_id: Text,
  spot: Spot,
  volunteer_id: Text,
) {
  if access.sheet(db, user, sheet_id).slots.get(spot.slot) is some(slot)
      and access.withdrawal_refusal(user, volunteer_id, slot.period, now) is some(reason) {
    fail calls.forbidden(reason)
  }

  access.write_on(edit db, user, sheet_id, sheet => sheet.withdraw(spot, volunteer_id))
}
