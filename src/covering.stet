// What volunteers write on a sheet, or a manager writes for them.
import server/backend { Now, User }
import ./access
import ./model/sheet { Shift }
import ./state { State }

export mutation set_shift(
  user: User,
  edit db: State,
  now: Now,
  sheet_id: Text,
  volunteer_id: Text,
  shift: Shift,
) {
  access.check_writes_as(db, user, volunteer_id, :volunteer)
  access.write_on(edit db, user, sheet_id, sheet => sheet.set_shift(volunteer_id, shift, now))
}

export mutation end_shift(
  user: User,
  edit db: State,
  now: Now,
  sheet_id: Text,
  volunteer_id: Text,
) {
  access.check_writes_as(db, user, volunteer_id, :volunteer)
  access.write_on(edit db, user, sheet_id, sheet => sheet.end_shift(volunteer_id, now))
}
