// What farmers write on a sheet, or a manager writes for them.
import calls { CallError, Seen }
import server/backend { Now, User }
import ./access
import ./model/refusal { Refusal }
import ./model/request { Need }
import ./model/sheet { Amendment, Spot }
import ./sheet_rules
import ./sheets { Terms }
import ./state { State }

export mutation ask(user: User, edit db: State, now: Now, sheet_id: Text, spot: Spot, need: Need) {
  claim db.sheets.differs_only_at(old db.sheets, sheet_id)
  claim if succeeds {
    (old db).sheets.row(sheet_id) is some(before)
      and db.sheets.row(sheet_id) is some(saved)
      and saved.adds_only_open(before)
      and saved.keeps_firsts(spot.farmer_id, before)
      and saved.request(spot)?.need == need
  }

  access.check_writes_as(db, user, spot.farmer_id, :farmer)
  access.write_on(edit db, user, sheet_id, sheet => sheet.ask(spot, need, now))
}

// `shown_id` is the volunteer whom the form had on the break, and `kept_id` is the one who is to
// move with it, if there is one.
export mutation change(
  user: User,
  edit db: State,
  now: Now,
  seen: Seen<Terms>,
  slot: Int,
  need: Need,
  shown_id: Text?,
  kept_id: Text?,
) {
  // The proofs of `State.rules` rely on these.
  claim db.sheets.differs_only_at(old db.sheets, seen.value.sheet_id)
  claim if succeeds {
    (old db).sheets.row(seen.value.sheet_id) is some(before)
      and db.sheets.row(seen.value.sheet_id) is some(saved)
      and sheet_rules.is_plain_change(before, saved)
      and (kept_id is not none or saved.adds_only_open(before))
  }

  // Whoever was on the break is still on it, unless the form had shown them there.
  claim if succeeds {
    (old db).sheets.row(seen.value.sheet_id) is some(before)
      and db.sheets.row(seen.value.sheet_id) is some(saved)
      and (before.request(seen.value.spot)?.volunteer_id is not some(holder_id)
        or shown_id == holder_id
        or saved.request(Spot { ..seen.value.spot, slot })?.volunteer_id == holder_id)
  }

  // She keeps the volunteer who was on that break, at its new time, or nothing changes.
  claim if fails { identical(db, old db) }
  claim if succeeds and kept_id is not none {
    (old db).sheets.row(seen.value.sheet_id) is some(before)
      and db.sheets.row(seen.value.sheet_id) is some(saved)
      and before.request(seen.value.spot)?.volunteer_id == kept_id
      and saved.has_carried(seen.value.spot, slot, need, before)
  }

  // Keeping someone never sends them to a slot that has begun, or holds up anyone's second break,
  // or changes who could have read a note.
  claim if succeeds and kept_id is not none {
    (old db).sheets.row(seen.value.sheet_id) is some(before)
      and db.sheets.row(seen.value.sheet_id) is some(saved)
      and now < saved.slots[slot].period.starts_at
      and (saved.seconds_are_open() or not before.seconds_are_open())
      and every id: Text { saved.readers_of(id) == before.readers_of(id) }
  }

  claim if succeeds and slot != seen.value.spot.slot {
    (old db).sheets.row(seen.value.sheet_id) is some(before)
      and db.sheets.row(seen.value.sheet_id) is some(saved)
      and saved.keeps_firsts(seen.value.spot.farmer_id, before)
  }

  // It's saved as she asked, and it's the roster that says whether her volunteer may sell.
  claim if succeeds {
    db.sheets.row(seen.value.sheet_id) is some(saved)
      and saved.request(Spot { ..seen.value.spot, slot }) is some(changed)
      and changed.need == need
      and (need is :watch
        or changed.volunteer_id is not some(seller_id)
        or db.people.row(seller_id)?.is_cleared == true)
  }

  Terms { sheet_id, spot, .. } = seen.value
  access.check_writes_as(db, user, spot.farmer_id, :farmer)
  request = access.request_as_seen(db, user, seen)
  handles_money = request.volunteer_id is some(id) and db.handles_money(id)
  wanted = Amendment { slot, need, shown_id, kept_id }
  var sheet = access.sheet(db, user, sheet_id)
  spec was = sheet
  sheet.change(spot, wanted, handles_money, now) catch refusal {
    fail explain_naming(db, refusal, request.volunteer_id)
  }

  proof sheet_rules.adding_nothing_keeps_rules(was, sheet)
  proof if kept_id is not none {
    sheet_rules.carrying_keeps_rules(was, sheet, spot, slot, need)
  }

  db.sheets.put(sheet_id, sheet)
}

// A change to a covered break is refused in words that name its volunteer.
fn explain_naming(db: State, refusal: Refusal, volunteer_id: Text?) -> CallError {
  id = volunteer_id else return access.explain(refusal)
  CallError { ..access.explain(refusal), message: refusal.naming(db.name_of(id)) }
}

export mutation cancel(user: User, edit db: State, now: Now, seen: Seen<Terms>) {
  Terms { sheet_id, spot, .. } = seen.value
  access.check_writes_for(db, user, spot.farmer_id)
  _ = access.request_as_seen(db, user, seen)
  access.write_on(edit db, user, sheet_id, sheet => sheet.cancel(spot, now))
}
