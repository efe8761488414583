// Works out what sheets.stet sends. It asks the same questions as the mutations do, so that the
// page's buttons agree with the server.
import server/backend { User }
import ./access
import ./days { Day }
import ./model/person { Kind }
import ./model/request { Volunteer }
import ./model/sheet { Sheet, Spot }
import ./model/slot { Slot }
import ./sheets {
  FarmerView, Line, Named, Phase, SheetView, SlotView, Status, Terms, VolunteerView,
}
import ./state { State }

// One user's reading of one sheet.
pub data Reading { user: User, id: Text, sheet: Sheet, now: Moment }

pub fn Reading.whole(self, db: State) -> SheetView {
  SheetView {
    day: Day(@id, @sheet, @now),
    slots: List.filled_by(@sheet.slots.size, index => @slot_view(db, index)),
    seconds_are_open: @sheet.seconds_are_open(),
    farmers: @charges(db, :farmer).map(id => @farmer_view(db, id)),
    volunteers: @charges(db, :volunteer).map(id => @volunteer_view(db, id)),
  }
}

// The ids of the people of one kind whom the user may write for, in order of name.
fn Reading.charges(self, db: State, kind: Kind) -> List<Text> {
  ids = db.people.all().keys().filter(id => access.writes_for(@user, id))
  ids.filter(id => db.people.get(id)?.kind == kind).sorted_by(id => db.name_of(id))
}

fn Reading.farmer_view(self, db: State, id: Str) -> FarmerView {
  why_not_ask = @sheet.ask_refusal(id).map(refusal => Text(refusal.message))
  slots_giving_way = @sheet.slots_giving_way(id, @now)
  FarmerView { id, stall: db.stall_of(id), why_not_ask, slots_giving_way }
}

fn Reading.volunteer_view(self, db: State, id: Str) -> VolunteerView {
  var needed_in = List<Int>()
  for index, slot in @sheet.slots { needed_in.grow_by(slot.losses_without(id, @now), index) }

  VolunteerView {
    id,
    name: db.name_of(id),
    handles_money: db.handles_money(id),
    shift: @sheet.latest_shift(id),
    absence: @sheet.absence(id, @now),
    needed_in,
  }
}

fn Reading.slot_view(self, db: State, index: Int) -> SlotView {
  slot = @sheet.slots[index]
  at_tent = slot.crew.keys().filter(id => slot.find_volunteer(id) is none)
  selling_wanted = slot.line.count(request => request.need is :sell and not request.is_covered())
  SlotView {
    index,
    from: slot.period.from,
    until: slot.period.until,
    phase: @phase_of(slot),
    on_duty: slot.crew.size,
    free_places: slot.free_places(),
    at_tent: at_tent.map(id => db.name_of(id)).sorted(),
    spare_sellers: at_tent.count(id => db.handles_money(id)) - selling_wanted,
    lines: List.filled_by(slot.line.size, at => @line(db, index, at)),
  }
}

fn Reading.phase_of(self, slot: Slot) -> Phase {
  if slot.period.has_ended(@now) { return :ended }
  if slot.period.has_begun(@now) { :under_way } else { :ahead }
}

fn Reading.line(self, db: State, index: Int, at: Int) -> Line {
  slot = @sheet.slots[index]
  request = slot.line[at]
  spot = Spot { slot: index, farmer_id: request.farmer_id }
  Line {
    terms: Terms { sheet_id: @id, spot, need: request.need },
    farmer: db.name_of(request.farmer_id),
    stall: db.stall_of(request.farmer_id),
    round: request.round,
    status: @status_of(slot, at),
    volunteer: request.volunteer_id.map(id => Named { id, name: db.name_of(id) }),
    crossed_out: request.crossed_out
      .filter(id => request.volunteer_id != id)
      .map(id => db.name_of(id)),
    candidates: @candidates(db, spot),
    why_not: if db.people.get(@user.id)?.kind == :volunteer {
      @why_not(db, spot, @user.id)
    } else {
      none
    },
    may_withdraw: request.volunteer_id is some(id)
      and access.withdrawal_refusal(@user, id, slot.period, @now) is none,
    may_change: access.writes_for(@user, request.farmer_id)
      and not @sheet.is_settled(spot, @now)
      and @now < @sheet.closes_at(),
  }
}

fn Reading.status_of(self, slot: Slot, at: Int) -> Status {
  if slot.line[at].is_covered() { return :covered }
  if slot.period.has_ended(@now) { return :missed }
  if slot.is_on_standby(at) { return :standby }
  if slot.line[at].round is :second and not @sheet.seconds_are_open() { :held } else { :open }
}

fn Reading.candidates(self, db: State, spot: Spot) -> List<Named> {
  @sheet.slots[spot.slot].crew
    .filter(id => access.writes_for(@user, id) and @why_not(db, spot, id) is none)
    .map(id => Named { id, name: db.name_of(id) })
    .sorted_by(named => named.name[..])
}

fn Reading.why_not(self, db: State, spot: Spot, id: Str) -> Text? {
  volunteer = Volunteer { id, handles_money: db.handles_money(id) }
  @sheet.cover_refusal(spot, volunteer, @now).map(refusal => Text(refusal.message))
}
