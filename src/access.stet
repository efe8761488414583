// Who may see and do what. Queries and mutations get their rows from these functions, and don't
// test the user themselves.
import calls { CallError, Seen }
import server/backend { User }
import server/private_rows
import ./model/hours { Period }
import ./model/note { NoteText }
import ./model/person { Kind, Person }
import ./model/refusal { Refusal }
import ./model/request { Request }
import ./model/sheet { Sheet }
import ./roles { Role }
import ./sheet_rules
import ./sheets { Terms }
import ./state { State }

pub fn own_person(db: State, user: User) -> Person {
  db.people.get(user.id) else panic("every account is saved with a person")
}

pub fn is_let_in(db: State, user: User) -> Bool {
  roles.is_manager(user.role) or own_person(db, user).kind is :farmer | :volunteer
}

fn check_let_in(db: State, user: User) {
  if not is_let_in(db, user) {
    fail calls.forbidden("Ask the market manager to let you in.")
  }
}

// ## Sheets
// Everyone who has been let in may read every sheet.

pub spec fn may_read_sheet(db: State, user: User, id: Str) -> Bool {
  kind = db.people.row(user.id)?.kind
  (user.role >= Role.manager.rank() or kind == :farmer or kind == :volunteer)
    and db.sheets.row(id) is not none
}

// Gives the latest sheet first, each with its id.
pub fn all_sheets(db: State, user: User) -> List<(Text, Sheet)> {
  check_let_in(db, user)
  db.sheets.all_by(it => it.closing).reversed().to_list()
}

pub fn sheet(db: State, user: User, id: Str) -> Sheet {
  claim succeeds == may_read_sheet(db, user, id)
  claim if succeeds {
    db.sheets.row(id) is some(saved) and identical(result, saved)
  }

  check_let_in(db, user)
  db.sheets.get(id) else fail calls.not_found("That sheet has been removed.")
}

pub fn current_sheet(db: State, user: User, now: Moment) -> (Text, Sheet)? {
  if not is_let_in(db, user) { return none }
  if db.sheets_after(now).first() is some(next) { return next }
  db.sheets.all_by(it => it.closing).reversed().limit(1).to_list().first()
}

// ## Writing on a sheet

pub fn writes_for(user: User, person_id: Str) -> Bool {
  person_id == user.id or roles.is_manager(user.role)
}

const not_your_line = "Only a manager can write on the sheet for someone else."

pub fn check_writes_for(db: State, user: User, person_id: Str) {
  check_let_in(db, user)
  if not writes_for(user, person_id) { fail calls.forbidden(not_your_line) }
}

pub fn check_writes_as(db: State, user: User, person_id: Str, kind: Kind) {
  check_writes_for(db, user, person_id)
  if db.people.get(person_id)?.kind != kind {
    fail calls.forbidden("That's only for someone who is on the roster as a {kind.name}.")
  }
}

pub fn withdrawal_refusal(user: User, volunteer_id: Str, period: Period, now: Moment) -> Text? {
  if not writes_for(user, volunteer_id) { return not_your_line }
  if period.has_ended(now) and not roles.is_manager(user.role) {
    return "That break has ended, so only a manager can take a name off it."
  }

  none
}

// Fails if the request has been moved, changed or canceled since the user saw it.
pub fn request_as_seen(db: State, user: User, seen: Seen<Terms>) -> Request {
  terms = seen.value
  saved = sheet(db, user, terms.sheet_id)
  request = saved.request_at(terms.spot) catch refusal { fail explain(refusal) }
  seen.check_unchanged(Terms { ..terms, need: request.need })
  request
}

// Saves a change to a sheet, or else tells the user why the sheet refused it.
pub fn write_on(edit db: State, user: User, id: Str, write: fn(edit Sheet) fails Refusal) {
  var edited = sheet(db, user, id)
  spec was = edited
  write(edit edited) catch refusal { fail explain(refusal) }
  proof sheet_rules.writing_no_name_keeps_rules(was, edited)
  db.sheets.put(id, edited)
}

pub fn explain(refusal: Refusal) -> CallError {
  calls.invalid(refusal.message).with_code(refusal.name)
}

// ## Notes

pub spec fn may_read_note(
  db: State,
  user_id: Str,
  sheet_id: Str,
  farmer_id: Str,
  now: Moment,
) -> Bool {
  is_covering = db.sheets.row(sheet_id) is some(saved) and any slot in saved.slots {
    now < slot.period.ends_at and any request in slot.line {
      request.farmer_id == farmer_id and request.volunteer_id == user_id
    }
  }

  user_id == farmer_id or is_covering
}

// What this farmer wrote for this sheet.
pub spec fn written_note(db: State, sheet_id: Str, farmer_id: Str) -> NoteText? {
  stored = try db.notes.row((sheet_id, farmer_id))
  stored.read(private_rows.read_as(farmer_id))?.text
}

// This is the only code that can look inside a note, as the claim in main.stet shows.
pub fn note(db: State, user: User, sheet_id: Str, farmer_id: Str, now: Moment) -> NoteText? {
  spec is_allowed = may_read_note(db, user.id, sheet_id, farmer_id, now)
  claim result == if is_allowed { written_note(db, sheet_id, farmer_id) } else { none }

  may_read =
    user.id == farmer_id or (try db.sheets.get(sheet_id)).is_covering(user.id, farmer_id, now)
  if not may_read { return none }
  stored = try db.notes.get((sheet_id, farmer_id))
  stored.read(private_rows.read_as(farmer_id))?.text
}

// This is the only code outside a sheet that can look at its lists, as main.stet shows too.
pub fn own_readers(db: State, user: User, sheet_id: Str) -> List<Text> {
  sheet(db, user, sheet_id).readers_of(user.id)
}
