// Farmers' notes. Each farmer has one for each sheet, and `access.note` says who may read it.
import calls { Edit }
import server/backend { Now, User }
import server/private_rows { Private }
import ./access
import ./model/note { Note, NoteText }
import ./state { State }

// Gives none both when there's no note and when the user may not read it.
export query read(user: User, db: State, now: Now, sheet_id: Text, farmer_id: Text) -> NoteText? {
  _ = access.sheet(db, user, sheet_id)
  access.note(db, user, sheet_id, farmer_id, now)
}

// Gives the user's note from the latest earlier market, so that she needn't type it every week.
export query from_last_time(user: User, db: State, now: Now, sheet_id: Text) -> NoteText? {
  opens_at = access.sheet(db, user, sheet_id).opens_at()
  earlier = db.sheets.all_by(it => it.closing).through(opens_at).keys()
  last_id = try earlier.last_where(id => db.notes.has((id, user.id)))
  access.note(db, user, last_id, user.id, now)
}

export mutation save(
  user: User,
  edit db: State,
  now: Now,
  sheet_id: Text,
  change: Edit<NoteText>,
) -> NoteText {
  access.check_writes_as(db, user, user.id, :farmer)
  _ = access.sheet(db, user, sheet_id)
  text = change.over(access.note(db, user, sheet_id, user.id, now) else "")
  db.notes.put((sheet_id, user.id), Private(user.id, Note { text }))
  text
}
