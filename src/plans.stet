// A manager's plan to fill a sheet in one go.
import calls { Seen }
import fields
import time { TimeOfDay }
import server/backend { Now, Staff, User }
import ../share/wording { nothing_to_cover }
import ./access
import ./model/filling { Roster, has_same_breaks, is_filling }
import ./model/plan { Change, Gap, Plan, Reason, are_changes }
import ./model/request { Need }
import ./model/sheet { Sheet, Spot }
import ./sheet_rules
import ./state { State }

pub data PlanView { terms: PlanTerms, changes: List<ChangeRow>, gaps: List<GapRow> }

// What a manager agrees to when she saves. It has no names and nothing that stays uncovered, since
// those may change without stopping her.
pub data PlanTerms { key sheet_id: Text, key may_move: Bool, changes: List<Change> }

pub data ChangeRow {
  id: Text,
  time: TimeOfDay,
  stall: Text,
  need: Need,
  volunteer: Text,
  old_time: TimeOfDay?,
  old_volunteer: Text?,
}

pub data GapRow { id: Text, time: TimeOfDay, stall: Text, need: Need, reason: Reason }

pub ChangeRow is fields.Fields
pub GapRow is fields.Fields

export query preview(
  staff: Staff,
  db: State,
  now: Now,
  sheet_id: Text,
  may_move: Bool,
) -> PlanView {
  sheet = access.sheet(db, User.of_staff(staff), sheet_id)
  planned = plan_for(db, sheet, may_move, now)
  PlanView {
    terms: PlanTerms { sheet_id, may_move, changes: planned.changes },
    changes: planned.changes
      .map(change => change_row(db, sheet, change))
      .sorted_by(row => (row.time, row.need is :watch, row.stall[..])),
    gaps: planned.gaps(now).map(gap => gap_row(db, sheet, gap)),
  }
}

// The plan is worked out again, so nothing that the page sends is written on the sheet.
export mutation save(staff: Staff, edit db: State, now: Now, seen: Seen<PlanTerms>) {
  claim db.sheets.differs_only_at(old db.sheets, seen.value.sheet_id)
  claim if fails { identical(db, old db) }
  claim if succeeds {
    db.edits_sheet(old db, seen.value.sheet_id, (was, saved) => {
      now < was.closes_at()
        and is_filling(saved, was, now)
        and has_same_breaks(saved, was)
        and are_changes(seen.value.changes, was, saved)
    })
  }

  // The proofs of `State.rules` rely on this.
  claim if succeeds {
    db.edits_sheet(old db, seen.value.sheet_id, (was, saved) => {
      sheet_rules.is_managers_change(was, saved, now)
    })
  }

  PlanTerms { sheet_id, may_move, .. } = seen.value
  sheet = access.sheet(db, User.of_staff(staff), sheet_id)
  planned = plan_for(db, sheet, may_move, now)
  seen.check_unchanged(
    PlanTerms { sheet_id, may_move, changes: planned.changes },
    message: "The sheet has changed. Look at the new plan.",
  )
  if planned.changes.is_empty() { fail calls.invalid(nothing_to_cover) }
  proof sheet_rules.filling_keeps_rules(sheet, planned.filled, now)
  db.sheets.put(sheet_id, planned.filled)
}

// Nothing calls this. It proves that filling again at once finds nothing to do.
pub fn saving_leaves_nothing(
  staff: Staff,
  edit db: State,
  now: Now,
  seen: Seen<PlanTerms>,
) -> Bool {
  claim if succeeds { result }

  save(staff, edit db, now, seen)
  preview(staff, db, now, seen.value.sheet_id, seen.value.may_move).changes.is_empty()
}

fn plan_for(db: State, sheet: Sheet, may_move: Bool, now: Moment) -> Plan {
  roster = Roster(db.people.all().to_list())
  Plan(sheet, roster, may_move, now) catch refusal { fail access.explain(refusal) }
}

fn change_row(db: State, sheet: Sheet, change: Change) -> ChangeRow {
  Change { spot, need, volunteer_id, old_slot, old_volunteer_id } = change
  ChangeRow {
    id: row_id(spot),
    time: sheet.slots[spot.slot].period.from,
    stall: db.stall_of(spot.farmer_id),
    need,
    volunteer: db.name_of(volunteer_id),
    old_time: if old_slot == spot.slot { none } else { sheet.slots[old_slot].period.from },
    old_volunteer: old_volunteer_id.map(id => db.name_of(id)),
  }
}

fn gap_row(db: State, sheet: Sheet, gap: Gap) -> GapRow {
  Gap { spot, need, reason } = gap
  time = sheet.slots[spot.slot].period.from
  GapRow { id: row_id(spot), time, stall: db.stall_of(spot.farmer_id), need, reason }
}

fn row_id(spot: Spot) -> Text { "{spot.slot} {spot.farmer_id}" }
