// What the server saves, and the rules that every change has to follow.
import server/members
import server/private_rows { Private }
import server/saved_state
import server/store
import ./model/note { Note }
import ./model/person { Person }
import ./model/sheet { Sheet }
import ./roles { Role }
import ./sheet_rules { all_edits, only_farmers_wait }

pub data SheetIndexes { closing: store.Index<Moment> }

pub SheetIndexes is store.Indexes<Text, Sheet> {
  fn add_keys(edit self, _id: Text, sheet: Sheet) { @closing.add(sheet.closes_at()) }
}

pub type State {
  pub people: store.Table<Text, Person> = store.Table(),  // by account id, if they have one
  pub sheets: store.Table<Text, Sheet, store.InMemory, SheetIndexes> = store.Table(),
  pub notes: store.Table<(Text, Text), Private<Note>> = store.Table(),  // by sheet and farmer
}

pub State is store.Tables

pub fn State.name_of(self, id: Str) -> Text { @people.get(id)?.name else "Someone who has left" }

pub fn State.stall_of(self, id: Str) -> Text {
  stall = @people.get(id)?.stall else ""
  if stall.is_blank() { "{@name_of(id)}'s stall" } else { stall }
}

pub fn State.handles_money(self, id: Str) -> Bool { @people.get(id)?.handles_money() == true }

// The sheets that haven't closed by `moment`, with their ids, soonest first.
pub fn State.sheets_after(self, moment: Moment) -> List<(Text, Sheet)> {
  @sheets.all_by(it => it.closing).after(moment).to_list()
}

pub fn State.count_open_during(self, from: Moment, until: Moment) -> Int {
  @sheets_after(from).count(((_, sheet)) => sheet.opens_at() < until)
}

// Both states have this sheet, and `is_edit` holds of it as it was and as it's now saved.
pub spec fn State.edits_sheet(
  self,
  before: State,
  id: Text,
  is_edit: fn(Sheet, Sheet) -> Bool,
) -> Bool {
  before.sheets.row(id) is some(was) and @sheets.row(id) is some(saved) and is_edit(was, saved)
}

pub spec fn State.adds_to_no_sheet(self, before: State) -> Bool {
  every id: Text {
    if @sheets.row(id) is some(sheet) {
      before.sheets.row(id) is some(was) and sheet.adds_nothing(was)
    }
  }
}

// Whoever was listed is as they were, and so is every sheet.
pub spec fn State.only_adds_people(self, before: State) -> Bool {
  identical(@sheets, before.sheets) and every id: Text {
    before.people.row(id) is none or @people.row(id) == before.people.row(id)
  }
}

pub spec fn State.is_farmer(self, id: Str) -> Bool { @people.row(id)?.kind == :farmer }

// Every current farmer's requests are as they were.
pub spec fn State.keeps_farmers_requests(self, sheet: Sheet, before: Sheet) -> Bool {
  sheet.slots.size == before.slots.size and every i, slot in before.slots {
    every was in slot.line {
      not @is_farmer(was.farmer_id) or sheet.slots[i].line.has(was)
    }
  }
}

pub spec fn State.has_former_farmer_waiting(self, sheet: Sheet) -> Bool {
  any slot in sheet.slots {
    any request in slot.line {
      request.volunteer_id is none and @people.row(request.farmer_id)?.kind != :farmer
    }
  }
}

pub const database = saved_state.Database<State>.new()

// Users sign in with an email address that they've shown is theirs. Their session is in a cookie.
pub const store_options: saved_state.Options = saved_state.Options {
  members: members.Options {
    token_transport: :cookie,
    names: :confirmed_emails,
    top_role: Role.manager.rank(),  // A manager who leaves can be removed by another.
  },
}

pub State is saved_state.Stored {
  keeps_members = true
  keeps_jobs = true
  staff_role = Role.manager.rank()

  // This runs after every change, and if a rule is broken, nothing is saved. A rule that's followed
  // by `proved require` is also proved for every mutation.
  fn rules(before: State, after: State, edit tx: saved_state.Tx) {
    State { people, sheets, notes } = after
    is_manager = roles.is_manager(tx.role)

    is_just_joining = people.all_changes(before.people, (id, was, person) => {
      id == tx.user_id and was is none and person?.kind == :newcomer and person?.is_cleared == false
    })

    kept_roster =
      tx.keeps_rule("only a manager lets people in or clears them", is_manager or is_just_joining)
    proved require kept_roster

    // A sheet's notes go when it does, and the sample's come with it.
    is_own_note = notes.all_changes(before.notes, ((sheet_id, farmer_id), _, _) => {
      farmer_id == tx.user_id or sheets.has(sheet_id) != before.sheets.has(sheet_id)
    })

    kept_notes = tx.keeps_rule("only a farmer writes her note", is_own_note)
    proved require kept_notes

    // Otherwise a volunteer could be booked on two sheets at once.
    are_apart = sheets.all_new_values(
      before.sheets,
      sheet => (sheet.opens_at(), sheet.closes_at()),
      ((from, until)) => after.count_open_during(from, until) == 1,
    )
    tx.guard_rule("no two market days overlap", are_apart)

    is_own_writing = sheets.all_changes(before.sheets, (_, was, sheet) => {
      was is some(old_sheet)
        and sheet is not none
        and all_edits(
          was,
          sheet,
          (a, b) => sheet_rules.is_own_writing(after, old_sheet, a, b, tx.user_id, tx.now),
        )
    })

    tx.guard_rule("only a manager writes for someone else", is_manager or is_own_writing)

    // Most changes add no name to a sheet, which settles the next two rules.
    prove every id: Text {
      before.sheets.row(id) is not some(was)
        or sheets.row(id) is not some(sheet)
        or not (sheet.adds_nothing(was) or sheet.adds_only_open(was))
        or sheet_rules.is_plain_change(was, sheet)
    } by {
      if before.sheets.row(id) is some(was) and sheets.row(id) is some(sheet) {
        sheet_rules.adding_nothing_keeps_rules(was, sheet)
      }
    }

    keeps_claims = sheets.all_changes(before.sheets, (_, was, sheet) => {
      all_edits(was, sheet, sheet_rules.keeps_claims)
        or (is_manager and sheet_rules.only_swaps(was, sheet, tx.now))
    })

    kept_claims = tx.keeps_rule("only a swap replaces one name with another", keeps_claims)
    proved require kept_claims

    // A manager's plan may cover the last first break and then second ones, all in one change.
    seconds_wait = sheets.all_changes(before.sheets, (_, was, sheet) => {
      (was is some(old_sheet) and sheet_rules.has_firsts_covered(old_sheet))
        or all_edits(was, sheet, sheet_rules.holds_seconds_back)
        or (is_manager and sheet_rules.leaves_seconds_till_last(was, sheet))
    })

    kept_seconds = tx.keeps_rule("second breaks wait for every first one", seconds_wait)
    proved require kept_seconds

    seconds_give_way = sheets.all_changes(before.sheets, (_, was, sheet) => {
      all_edits(was, sheet, (a, b) => sheet_rules.puts_firsts_first(a, b, tx.now))
    })

    tx.guard_rule("a covered second break gives way to a first", seconds_give_way)

    keeps_record = sheets.all_changes(before.sheets, (_, was, sheet) => {
      (was is some(old_sheet) and tx.now < old_sheet.closes_at())
        or all_edits(was, sheet, sheet_rules.keeps_requests)
    })

    tx.guard_rule("a closed sheet keeps its requests", keeps_record)

    // This can be broken by editing a sheet, or by editing a person.
    sheets_fit = sheets.all_changes(before.sheets, (_, _, sheet) => {
      sheet is not some(edited) or sheet_rules.fits_roster(after, edited, tx.now)
    })

    people_fit = people.all_old_rows(before.people, _ => {
      after.sheets_after(tx.now).all(((_, sheet)) => sheet_rules.fits_roster(after, sheet, tx.now))
    })

    tx.guard_rule("only volunteers cover, and only cleared ones sell", sheets_fit and people_fit)

    // So can this. An earlier release may have saved a sheet that breaks it, which has to stay
    // usable.
    sheets_have_farmers = sheets.all_changes(before.sheets, (_, was, sheet) => {
      sheet is not some(edited)
        or only_farmers_wait(after, edited, tx.now)
        or (was is some(old_sheet) and not only_farmers_wait(before, old_sheet, tx.now))
    })

    people_are_farmers = people.all_old_rows(before.people, _ => {
      after.sheets_after(tx.now).all(((_, sheet)) => only_farmers_wait(after, sheet, tx.now))
    })

    tx.guard_rule("only farmers wait for cover", sheets_have_farmers and people_are_farmers)
  }
}
