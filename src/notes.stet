// Farmers' notes. Each farmer has one for each sheet, and `access.note` says who may read it.
import calls { Edit }
import server/backend { Now, User }
import server/private_rows { Private }
import server/store
import ./access
import ./model/note { Note, NoteText }
import ./model/sheet { Sheet }
import ./state { SheetIndexes, State }

// Gives none both when there's no note and when the user may not read it.
export query read(user: User, db: State, now: Now, sheet_id: Text, farmer_id: Text) -> NoteText? {
  spec is_allowed = access.may_read_note(db, user.id, sheet_id, farmer_id, now)
  claim succeeds == access.may_read_sheet(db, user, sheet_id)
  claim if succeeds {
    result == if is_allowed { access.written_note(db, sheet_id, farmer_id) } else { none }
  }

  // Anyone else who is given her note is on her list.
  claim if succeeds and result is not none and user.id != farmer_id {
    db.sheets.row(sheet_id) is some(sheet) and sheet.readers_of(farmer_id).has(user.id)
  }

  _ = access.sheet(db, user, sheet_id)
  access.note(db, user, sheet_id, farmer_id, now)
}

// Gives the names of those who could have read the user's own note, earliest first.
export query readers(user: User, db: State, sheet_id: Text) -> List<Text> {
  claim succeeds == access.may_read_sheet(db, user, sheet_id)
  claim if succeeds {
    db.sheets.row(sheet_id) is some(sheet)
      and result == sheet.readers_of(user.id).map(id => db.name_of(id))
  }

  access.own_readers(db, user, sheet_id).map(id => db.name_of(id))
}

// Gives the user's note from the latest earlier market, so that she needn't type it every week.
export query from_last_time(user: User, db: State, now: Now, sheet_id: Text) -> NoteText? {
  claim if succeeds and result is not none {
    any id: Text { result == access.written_note(db, id, user.id) }
  }

  opens_at = access.sheet(db, user, sheet_id).opens_at()
  earlier = closed_by(db.sheets, opens_at)
  last_id = try earlier.last_where(id => db.notes.has((id, user.id)))
  access.note(db, user, last_id, user.id, now)
}

// This is given just the sheets, so a proof can tell that its answer doesn't depend on any note.
fn closed_by(
  sheets: store.Table<Text, Sheet, store.InMemory, SheetIndexes>,
  moment: Moment,
) -> List<Text> {
  sheets.all_by(it => it.closing).through(moment).keys()
}

export mutation save(
  user: User,
  edit db: State,
  now: Now,
  sheet_id: Text,
  change: Edit<NoteText>,
) -> NoteText {
  claim if succeeds { access.written_note(db, sheet_id, user.id) == result }

  access.check_writes_as(db, user, user.id, :farmer)
  _ = access.sheet(db, user, sheet_id)
  text = change.over(access.note(db, user, sheet_id, user.id, now) else "")
  db.notes.put((sheet_id, user.id), Private(user.id, Note { text }))
  text
}
