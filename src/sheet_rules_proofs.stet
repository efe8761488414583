// Two of the rules are also proved for every mutation: that only a swap replaces a name, and that
// second breaks wait. This shows that each kind of change keeps them. None of it is built.
part of sheet_rules

// The change keeps both rules, whoever makes it, so it needs neither of a manager's exceptions.
pub spec fn is_plain_change(was: Sheet, sheet: Sheet) -> Bool {
  every is_manager: Bool {
    holds_seconds_back(was, sheet, is_manager)
      and every now: Moment { keeps_names(was, sheet, is_manager, now) }
  }
}

// The change keeps both rules if a manager makes it.
pub spec fn is_managers_change(was: Sheet, sheet: Sheet, now: Moment) -> Bool {
  keeps_names(was, sheet, true, now) and holds_seconds_back(was, sheet, true)
}

// Most changes put no name against a request, and this spares each of their proofs a long search.
pub proof fn writing_no_name_keeps_rules(was: Sheet, sheet: Sheet) {
  claim if sheet.adds_nothing(was) or sheet.adds_only_open(was) { is_plain_change(was, sheet) }

  prove has_firsts_covered(was) == was.seconds_are_open()
  prove every slot in was.slots {
    every request in slot.line { request_of(slot, request.farmer_id) == request }
  }
}

// This says the same of every sheet at once.
pub proof fn sheets_with_no_new_name_keep_rules(before: State, after: State) {
  claim every id: Text {
    before.sheets.row(id) is not some(was)
      or after.sheets.row(id) is not some(sheet)
      or not (sheet.adds_nothing(was) or sheet.adds_only_open(was))
      or is_plain_change(was, sheet)
  } by {
    if before.sheets.row(id) is some(was) and after.sheets.row(id) is some(sheet) {
      writing_no_name_keeps_rules(was, sheet)
    }
  }
}

pub proof fn claiming_keeps_rules(was: Sheet, sheet: Sheet, spot: Spot, volunteer_id: Text) {
  require was.request(spot) is some(asked)
    and asked.volunteer_id is none
    and (asked.round is :first or was.seconds_are_open())
  require sheet.edits_only(spot, was, (a, b) => b == Request { ..a, volunteer_id })
  claim is_plain_change(was, sheet)

  prove has_firsts_covered(was) == was.seconds_are_open()
  prove every i, slot in sheet.slots {
    every at, request in slot.line {
      request_of(was.slots[i], request.farmer_id) == was.slots[i].line[at]
    }
  }
}

pub proof fn carrying_keeps_rules(was: Sheet, sheet: Sheet, spot: Spot, to: Int, need: Need) {
  require sheet.has_carried(spot, to, need, was)
  require was.request(spot)?.round == :first or was.seconds_are_open()
  claim is_plain_change(was, sheet)

  prove has_firsts_covered(was) == was.seconds_are_open()
  prove every i, slot in sheet.slots {
    every request in slot.line {
      is_moved = i == to and request.farmer_id == spot.farmer_id
      request_of(was.slots[i], request.farmer_id) == if is_moved { none } else { request }
    }
  }
}

pub proof fn filling_keeps_rules(was: Sheet, sheet: Sheet, now: Moment) {
  require is_filling(sheet, was, now)
  claim is_managers_change(was, sheet, now)

  prove has_firsts_covered(sheet) == sheet.seconds_are_open()
  prove every i, slot in sheet.slots {
    slot_keeps_names(was.slots[i], slot, true, now)
      and slot_holds_seconds_back(was.slots[i], slot, true, has_firsts_covered(sheet))
  } by {
    filled_slot_keeps_rules(was.slots[i], slot, has_firsts_covered(sheet), now)
  }
}

proof fn filled_slot_keeps_rules(was: Slot, slot: Slot, are_firsts_covered: Bool, now: Moment) {
  require fills_slot(slot, was, are_firsts_covered, now)
  claim slot_keeps_names(was, slot, true, now)
  claim slot_holds_seconds_back(was, slot, true, are_firsts_covered)
}
