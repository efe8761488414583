// The market days, each of which has a sheet.
import calls { Seen }
import fields
import time { Date, TimeOfDay }
import server/backend { Now, Staff, Tx, User }
import ./access
import ./model/hours { Hours }
import ./model/sheet { Sheet, Title }
import ./sample
import ./state { State }

pub data Day {
  key id: Text,
  title: Text,
  date: Date,
  opens: TimeOfDay,
  closes: TimeOfDay,
  slot_minutes: Int,
  is_over: Bool,
  is_sample: Bool,
}

pub Day is fields.Fields

pub fn Day.new(id: Str, sheet: Sheet, now: Moment) -> Day {
  first = sheet.slots[0].period
  Day {
    id,
    title: sheet.title,
    date: sheet.date,
    opens: first.from,
    closes: sheet.slots[sheet.slots.size - 1].period.until,
    slot_minutes: (first.ends_at - first.starts_at).ms() / 60_000,
    is_over: now >= sheet.closes_at(),
    is_sample: id == sample.sheet_id,
  }
}

// Gives the latest day first.
export query list(user: User, db: State, now: Now) -> List<Day> {
  access.all_sheets(db, user).map(((id, sheet)) => Day(id, sheet, now))
}

export mutation add(_: Staff, edit db: State, edit tx: Tx, title: Title, hours: Hours) -> Text {
  id = tx.new_id()
  insert(edit db, id, Sheet(title, hours), tx.now)
  id
}

pub fn insert(edit db: State, id: Str, take sheet: Sheet, now: Moment) {
  if now >= sheet.closes_at() {
    fail calls.invalid("That has already passed.", field: "date")
  }

  if db.count_open_during(sheet.opens_at(), sheet.closes_at()) > 0 {
    fail calls.invalid("There's already a sheet for those hours.", field: "date")
  }

  db.sheets.insert(id, sheet)
}

export mutation remove(_: Staff, edit db: State, now: Now, seen: Seen<Day>) {
  id = seen.value.id
  sheet = db.sheets.get(id) else return
  seen.check_unchanged(Day(id, sheet, now))
  db.sheets.remove(id)
  for key in db.notes.all().under(id).keys() { db.notes.remove(key) }
  if id == sample.sheet_id { sample.remove_people(edit db, now) }
}
