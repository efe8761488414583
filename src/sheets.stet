// A sheet as one person sees it. The page offers only what this says that they may do.
import time { TimeOfDay }
import server/backend { Now, User }
import ../share/absences { Absence }
import ./access
import ./days { Day }
import ./model/request { Need, Round }
import ./model/sheet { Shift, Spot }
import ./sheet_reading { Reading }
import ./state { State }

pub data SheetView {
  day: Day,
  slots: List<SlotView>,
  seconds_are_open: Bool,

  // These are the people whom the user may write for, which for a manager is everyone.
  farmers: List<FarmerView>,
  volunteers: List<VolunteerView>,
}

pub type Phase = ahead | under_way | ended

pub data SlotView {
  key index: Int,
  from: TimeOfDay,
  until: TimeOfDay,
  phase: Phase,
  on_duty: Int,
  free_places: Int,
  at_tent: List<Text>,
  spare_sellers: Int,  // cleared volunteers at the tent, less the selling requests that need one
  lines: List<Line>,
}

// What someone agrees to when they claim, change or cancel a request. The page sends this back, and
// is refused if it's out of date.
pub data Terms { key sheet_id: Text, key spot: Spot, need: Need }

pub data Named { key id: Text, name: Text }

// A second break is `held` while a first one needs cover.
pub type Status = open | covered | standby | held | missed

pub data Line {
  terms: Terms,
  farmer: Text,
  stall: Text,
  round: Round,
  status: Status,
  volunteer: Named?,
  crossed_out: List<Text>,
  candidates: List<Named>,  // whom the user could put against it now
  why_not: Text?,           // why the user, who is a volunteer, can't take it
  may_withdraw: Bool,
  may_change: Bool,
}

pub data FarmerView {
  key id: Text,
  stall: Text,
  why_not_ask: Text?,

  // These slots are full, but her first break may be asked for in one, or moved there.
  slots_giving_way: List<Int>,
}

pub data VolunteerView {
  key id: Text,
  name: Text,
  handles_money: Bool,
  shift: Shift?,         // their latest stretch on duty
  absence: Absence?,     // none while they're on duty
  needed_in: List<Int>,  // the slot of each break that would lose its cover if they left
}

export query one(user: User, db: State, now: Now, id: Text) -> SheetView {
  Reading { user, id, sheet: access.sheet(db, user, id), now }.whole(db)
}

// Gives the sheet that's open or is next, or else the last one.
export query current(user: User, db: State, now: Now) -> SheetView? {
  (id, sheet) = try access.current_sheet(db, user, now)
  Reading { user, id, sheet, now }.whole(db)
}
