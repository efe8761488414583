// The roster, which managers keep. They can demote or disable each other, but nobody can change
// their own account, so a manager is always left.
//
// Nothing here sets a password or an address, since whoever can do that can sign in as anyone, and
// read what's private to them. People choose their own passwords, by a link that's mailed to them.
import calls { Edit }
import server/backend { After, Staff, Tx }
import server/members
import server/password_reset
import ./account_mail
import ./model/person { Kind, Person }
import ./model/sheet { Sheet }
import ./profile { Profile }
import ./roles { Role }
import ./state { database, State }

// If the role went to whoever joined first, a stranger could take over a new server. If no manager
// can sign in, a new ADMIN_EMAIL adds another, who can then disable the old ones.
pub fn add_first_manager() {
  members.add_admin_from_env_with(
    "ADMIN_EMAIL",
    "ADMIN_PASSWORD",
    database,
    Role.manager.rank(),
    (draft, manager) => {
      if not roles.is_manager(draft.tx.role) { panic("this change is the new manager's own") }
      draft.state.people.insert(manager.id, Person { name: "Market manager", kind: :off_roster })
    },
  )
}

pub data Account { email: Text, is_manager: Bool, is_invited: Bool, is_disabled: Bool }

// Someone who is only on paper has no account.
pub data Listing { key id: Text, profile: Profile, account: Account?, is_me: Bool }

export query list(staff: Staff) -> List<Listing> {
  database.state().people.all().to_list().map(((id, person)) => Listing {
    id,
    profile: Profile(person),
    account: database.members().get(id).map(member => account_of(member)),
    is_me: id == staff.id,
  })
}

fn account_of(member: members.Member) -> Account {
  Account {
    email: member.name,
    is_manager: roles.is_manager(member.role),
    is_invited: member.invited,
    is_disabled: member.disabled,
  }
}

fn find(db: State, id: Str) -> Person {
  db.people.get(id) else fail calls.not_found("That person is no longer listed.")
}

export mutation let_in(_: Staff, edit db: State, edit tx: Tx, id: Text, kind: Kind) {
  saved = find(db, id)
  if saved.kind is not :newcomer {
    fail calls.invalid("Another manager has already answered them.")
  }

  save_person(edit db, tx.now, id, Person { ..saved, kind })
}

export mutation set_cleared(_: Staff, edit db: State, edit tx: Tx, id: Text, is_cleared: Bool) {
  saved = find(db, id)
  if saved.kind is not :volunteer { fail calls.invalid("Only a volunteer can be cleared.") }
  save_person(edit db, tx.now, id, Person { ..saved, is_cleared })
}

export mutation update(
  _: Staff,
  edit db: State,
  edit tx: Tx,
  id: Text,
  change: Edit<Profile>,
) -> Profile {
  edited = change.over(Profile(find(db, id))).to_person()
  save_person(edit db, tx.now, id, edited)
  Profile(edited)
}

// This is for someone who has no email. A manager writes on the sheet for them.
export mutation add_on_paper(_: Staff, edit db: State, edit tx: Tx, profile: Profile) -> Text {
  claim db.only_adds_people(old db)

  id = tx.new_id()
  db.people.insert(id, profile.to_person())
  id
}

// Adds a member, and mails them a link. Until they've used it, inviting them again with the same
// profile sends a new one.
//
// Checking the mail settings needs a port, which a transaction can't use. So this returns `After`,
// and Invitation's `save` is the transaction.
export mutation invite(_: Staff, profile: Profile, email: Text) -> After<Invitation, ()> {
  account_mail.check_can_send()
  After(Invitation { profile, email })
}

data Invitation { profile: Profile, email: Text }

const already_invited = "has already been invited at that address. Their menu can send a new link."

Invitation is backend.Change {
  fn save(self, staff: Staff, edit db: State, edit tx: Tx) {
    claim db.only_adds_people(old db)

    member = password_reset.invite(edit tx, @email, members.as_staff(staff), database)
    match db.people.get(member.id) {
      none => db.people.insert(member.id, @profile.to_person())
      some(listed) if Profile(listed) == @profile => {}
      some(listed) => fail calls.invalid("{listed.name} {already_invited}", field: "email")
    }
  }
}

// Removes the account of someone who hasn't accepted, which ends their link and frees their
// address.
export mutation withdraw(staff: Staff, edit db: State, edit tx: Tx, id: Text) {
  members.withdraw_invitation(edit tx, id, members.as_staff(staff), database)
  take_off_roster(edit db, tx.now, id)
}

export mutation set_role(staff: Staff, edit _db: State, edit tx: Tx, id: Text, role: Role) {
  members.set_role(edit tx, id, role.rank(), members.as_staff(staff), database)
}

// For someone who has left. They're signed out and can't sign in.
export mutation set_disabled(
  staff: Staff,
  edit db: State,
  edit tx: Tx,
  id: Text,
  is_disabled: Bool,
) {
  if is_disabled {
    members.disable(edit tx, id, members.as_staff(staff), database)
    take_off_roster(edit db, tx.now, id)
  } else {
    members.enable(edit tx, id, members.as_staff(staff), database)
  }
}

// Their row stays, since their name may be on old sheets.
pub fn take_off_roster(edit db: State, now: Moment, id: Str) {
  save_person(edit db, now, id, Person { ..find(db, id), kind: :off_roster, is_cleared: false })
}

// Also takes them off whatever they may no longer do, on the sheets that are still open.
fn save_person(edit db: State, now: Moment, id: Str, person: Person) {
  claim db.adds_to_no_sheet(old db)

  db.people.put(id, person)
  for (sheet_id, _) in db.sheets_after(now) {
    invariant db.adds_to_no_sheet(old db)

    _ = db.sheets.update(sheet_id, sheet => take_off_sheet(edit sheet, now, id, person))
    cancel_for_former_farmers(edit db, now, sheet_id)
  }
}

fn take_off_sheet(edit sheet: Sheet, now: Moment, id: Str, person: Person) {
  claim sheet.adds_nothing(old sheet)

  if person.kind is not :farmer { sheet.cancel_all(id, now) }
  if person.kind is not :volunteer { sheet.end_shift(id, now) }
  if not person.handles_money() { sheet.reopen_selling(id, now) }
}

// Someone who is no longer a farmer keeps a break that has begun, but only while it's covered. So
// this follows each change that can take a volunteer off one.
pub fn cancel_for_former_farmers(edit db: State, now: Moment, sheet_id: Str) {
  claim db.sheets.differs_only_at(old db.sheets, sheet_id)
  claim db.edits_sheet(old db, sheet_id, (was, saved) => {
    saved.adds_nothing(was)
      and (old db).keeps_farmers_requests(saved, was)
      and (identical(saved, was) or (old db).has_former_farmer_waiting(was))
  })

  var sheet = db.sheets.get(sheet_id) else panic("the sheet has just been changed")
  if now >= sheet.closes_at() { return }
  spec before = sheet
  for request in sheet.slots.flat_map(slot => slot.line) {
    invariant sheet.adds_nothing(before) and db.keeps_farmers_requests(sheet, before)
    invariant identical(sheet, before) or db.has_former_farmer_waiting(before)

    if request.is_covered() or db.people.get(request.farmer_id)?.kind == :farmer { continue }
    sheet.cancel_all(request.farmer_id, now)
  }

  db.sheets.put(sheet_id, sheet)
}
