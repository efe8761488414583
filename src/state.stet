// What the server saves, and the rules that every change has to follow.
import server/members
import server/private_rows { Private }
import server/saved_state
import server/store
import ./model/note { Note }
import ./model/person { Person }
import ./model/sheet { Sheet }
import ./roles { Role }
import ./sheet_rules

pub data SheetIndexes { closing: store.Index<Moment> }

pub SheetIndexes is store.Indexes<Text, Sheet> {
  fn add_keys(edit self, _id: Text, sheet: Sheet) { @closing.add(sheet.closes_at()) }
}

pub type State {
  pub people: store.Table<Text, Person> = store.Table(),  // by account id, if they have one
  pub sheets: store.Table<Text, Sheet, store.InMemory, SheetIndexes> = store.Table(),
  pub notes: store.Table<(Text, Text), Private<Note>> = store.Table(),  // by sheet and farmer
}

pub State is store.Tables

pub fn State.name_of(self, id: Str) -> Text { @people.get(id)?.name else "Someone who has left" }

pub fn State.stall_of(self, id: Str) -> Text {
  stall = @people.get(id)?.stall else ""
  if stall.is_blank() { "{@name_of(id)}'s stall" } else { stall }
}

pub fn State.handles_money(self, id: Str) -> Bool { @people.get(id)?.handles_money() == true }

// The sheets that haven't closed by `moment`, with their ids, soonest first.
pub fn State.sheets_after(self, moment: Moment) -> List<(Text, Sheet)> {
  @sheets.all_by(it => it.closing).after(moment).to_list()
}

pub fn State.count_open_during(self, from: Moment, until: Moment) -> Int {
  @sheets_after(from).count(((_, sheet)) => sheet.opens_at() < until)
}

// Both states have this sheet, and `is_edit` holds of it as it was and as it's now saved.
pub spec fn State.edits_sheet(
  self,
  before: State,
  id: Text,
  is_edit: fn(Sheet, Sheet) -> Bool,
) -> Bool {
  before.sheets.row(id) is some(was) and @sheets.row(id) is some(saved) and is_edit(was, saved)
}

pub spec fn State.adds_to_no_sheet(self, before: State) -> Bool {
  every id: Text {
    if @sheets.row(id) is some(sheet) {
      before.sheets.row(id) is some(was) and sheet.adds_nothing(was)
    }
  }
}

// Whoever was listed is as they were, and so is every sheet.
pub spec fn State.only_adds_people(self, before: State) -> Bool {
  identical(@sheets, before.sheets) and every id: Text {
    before.people.row(id) is none or @people.row(id) == before.people.row(id)
  }
}

pub spec fn State.is_farmer(self, id: Str) -> Bool { @people.row(id)?.kind == :farmer }

// Every current farmer's requests are as they were.
pub spec fn State.keeps_farmers_requests(self, sheet: Sheet, before: Sheet) -> Bool {
  sheet.slots.size == before.slots.size and every i, slot in before.slots {
    every was in slot.line {
      not @is_farmer(was.farmer_id) or sheet.slots[i].line.has(was)
    }
  }
}

pub spec fn State.has_former_farmer_waiting(self, sheet: Sheet) -> Bool {
  any slot in sheet.slots {
    any request in slot.line {
      request.volunteer_id is none and @people.row(request.farmer_id)?.kind != :farmer
    }
  }
}

pub const database = saved_state.Database<State>.new()

// Users sign in with an email address that they've shown is theirs. Their session is in a cookie.
pub const store_options: saved_state.Options = saved_state.Options {
  members: members.Options {
    token_transport: :cookie,
    names: :confirmed_emails,
    top_role: Role.manager.rank(),  // A manager who leaves can be removed by another.
  },
}

pub State is saved_state.Stored {
  keeps_members = true
  keeps_jobs = true
  staff_role = Role.manager.rank()

  // This runs after every change, and if a rule is broken, nothing is saved. A rule that's followed
  // by `proved require` is also proved for every mutation.
  fn rules(before: State, after: State, edit tx: saved_state.Tx) {
    // A new table won't compile until it's listed here.
    State { people: _, sheets: _, notes: _ } = after
    (user_id, now, is_manager) = (tx.user_id, tx.now, roles.is_manager(tx.role))
    proof sheet_rules.sheets_with_no_new_name_keep_rules(before, after)

    kept_roster = tx.keeps_rule(
      "only a manager lets people in or clears them",
      is_manager or is_just_joining(before, after, user_id),
    )
    proved require kept_roster

    kept_notes =
      tx.keeps_rule("only a farmer writes her note", writes_own_notes(before, after, user_id))
    proved require kept_notes

    tx.guard_rule("no two market days overlap", sheet_rules.days_are_apart(before, after))
    tx.guard_rule(
      "only a manager writes for someone else",
      is_manager or sheet_rules.writes_only_own(before, after, user_id, now),
    )

    kept_names = tx.keeps_rule(
      "only a swap replaces one name with another",
      sheet_rules.only_swaps_replace(before, after, is_manager, now),
    )
    proved require kept_names

    kept_seconds = tx.keeps_rule(
      "second breaks wait for every first one",
      sheet_rules.seconds_wait(before, after, is_manager),
    )
    proved require kept_seconds

    tx.guard_rule(
      "a covered second break gives way to a first",
      sheet_rules.seconds_give_way(before, after, now),
    )
    tx.guard_rule(
      "a closed sheet keeps its requests",
      sheet_rules.closed_sheets_keep_requests(before, after, now),
    )
    tx.guard_rule(
      "only volunteers cover, and only cleared ones sell",
      sheet_rules.sheets_fit_roster(before, after, now),
    )
    tx.guard_rule("only farmers wait for cover", sheet_rules.only_farmers_wait(before, after, now))
  }
}

// The roster's only change is that the user has joined it, as a newcomer who isn't cleared.
fn is_just_joining(before: State, after: State, user_id: Str) -> Bool {
  after.people.all_changes(before.people, (id, was, person) => {
    id == user_id and was is none and person?.kind == :newcomer and person?.is_cleared == false
  })
}

// A sheet's notes go when it does, and the sample's come with it.
fn writes_own_notes(before: State, after: State, user_id: Str) -> Bool {
  after.notes.all_changes(before.notes, ((sheet_id, farmer_id), _, _) => {
    farmer_id == user_id or after.sheets.has(sheet_id) != before.sheets.has(sheet_id)
  })
}
