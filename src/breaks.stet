// What farmers write on a sheet, or a manager writes for them.
import calls { CallError, Seen }
import server/backend { Now, User }
import ./access
import ./model/refusal { Refusal }
import ./model/request { Need }
import ./model/sheet { Amendment, Sheet, Spot }
import ./sheet_rules
import ./sheets { Terms }
import ./state { State }

export mutation ask(user: User, edit db: State, now: Now, sheet_id: Text, spot: Spot, need: Need) {
  claim db.sheets.differs_only_at(old db.sheets, sheet_id)
  claim if succeeds {
    db.edits_sheet(old db, sheet_id, (was, saved) => {
      saved.adds_only_open(was)
        and saved.keeps_firsts(spot.farmer_id, was)
        and saved.request(spot)?.need == need
    })
  }

  access.check_writes_as(db, user, spot.farmer_id, :farmer)
  access.write_on(edit db, user, sheet_id, sheet => sheet.ask(spot, need, now))
}

// `shown_id` is the volunteer whom the form had on the break, and `kept_id` is the one who is to
// move with it, if there is one.
export mutation change(
  user: User,
  edit db: State,
  now: Now,
  seen: Seen<Terms>,
  slot: Int,
  need: Need,
  shown_id: Text?,
  kept_id: Text?,
) {
  spec from = seen.value.spot
  spec to = Spot { ..from, slot }
  claim db.sheets.differs_only_at(old db.sheets, seen.value.sheet_id)
  claim if fails { identical(db, old db) }

  // The last of these is for the proofs of `State.rules`.
  claim if succeeds {
    db.edits_sheet(old db, seen.value.sheet_id, (was, saved) => {
      is_saved_as_asked(db, saved, to, need)
        and spares_whoever_was_not_shown(was, saved, from, to, shown_id)
        and (kept_id is not some(id) or takes_volunteer_along(was, saved, from, to, need, id, now))
        and (kept_id is not none or saved.adds_only_open(was))
        and (to == from or saved.keeps_firsts(from.farmer_id, was))
        and sheet_rules.is_plain_change(was, saved)
    })
  }

  Terms { sheet_id, spot, .. } = seen.value
  access.check_writes_as(db, user, spot.farmer_id, :farmer)
  request = access.request_as_seen(db, user, seen)
  handles_money = request.volunteer_id is some(id) and db.handles_money(id)
  wanted = Amendment { slot, need, shown_id, kept_id }
  var sheet = access.sheet(db, user, sheet_id)
  spec was = sheet
  sheet.change(spot, wanted, handles_money, now) catch refusal {
    fail explain_naming(db, refusal, request.volunteer_id)
  }

  proof sheet_rules.writing_no_name_keeps_rules(was, sheet)
  proof if kept_id is not none {
    sheet_rules.carrying_keeps_rules(was, sheet, spot, slot, need)
  }

  db.sheets.put(sheet_id, sheet)
}

// A change to a covered break is refused in words that name its volunteer.
fn explain_naming(db: State, refusal: Refusal, volunteer_id: Text?) -> CallError {
  id = volunteer_id else return access.explain(refusal)
  CallError { ..access.explain(refusal), message: refusal.naming(db.name_of(id)) }
}

export mutation cancel(user: User, edit db: State, now: Now, seen: Seen<Terms>) {
  claim db.adds_to_no_sheet(old db)

  Terms { sheet_id, spot, .. } = seen.value
  access.check_writes_for(db, user, spot.farmer_id)
  _ = access.request_as_seen(db, user, seen)
  access.write_on(edit db, user, sheet_id, sheet => sheet.cancel(spot, now))
}

// ## What a change promises

// It's the roster that says whether her volunteer may sell.
spec fn is_saved_as_asked(db: State, saved: Sheet, to: Spot, need: Need) -> Bool {
  saved.request(to) is some(changed)
    and changed.need == need
    and (need is :watch
      or changed.volunteer_id is not some(seller_id)
      or db.people.row(seller_id)?.is_cleared == true)
}

// Whoever was on the break is still on it, unless the form had shown them there.
spec fn spares_whoever_was_not_shown(
  was: Sheet,
  saved: Sheet,
  from: Spot,
  to: Spot,
  shown_id: Text?,
) -> Bool {
  was.request(from)?.volunteer_id is not some(id)
    or shown_id == id
    or saved.request(to)?.volunteer_id == id
}

// They were on that very break, and are with it at its new time. That never sends them to a slot
// that has begun, or holds up anyone's second break, or changes who could have read a note.
spec fn takes_volunteer_along(
  was: Sheet,
  saved: Sheet,
  from: Spot,
  to: Spot,
  need: Need,
  kept_id: Text,
  now: Moment,
) -> Bool {
  was.request(from)?.volunteer_id == kept_id
    and saved.has_carried(from, to.slot, need, was)
    and now < saved.slots[to.slot].period.starts_at
    and (saved.seconds_are_open() or not was.seconds_are_open())
    and every id: Text { saved.readers_of(id) == was.readers_of(id) }
}
