// The market that most scenes begin with.
import calls { Edit, Seen }
import time
import server/scenarios { TestClient, wait }
import ../share/absences { Absence }
import ./account { joined, signed_in }
import ./days { add_day }
import ./model/note { NoteText }
import ./model/person { Kind }
import ./model/request { Need }
import ./model/sheet { Shift, Spot }
import ./notes
import ./people { id_of }
import ./plans { PlanView }
import ./profile { Profile }
import ./sheets { SheetView, Terms, VolunteerView }
import ./covering
import ./breaks

pub data Member { client: TestClient, id: Text, sheet_id: Text }

// Meg is the manager. Fay and Gus are farmers. Val, Wes and Zoe are volunteers who are on duty all
// day, and only Val handles money.
pub data Market { meg: Member, fay: Member, gus: Member, val: Member, wes: Member, zoe: Member }

// A scene starts just after 9:00. The sheet is for that day, and has six slots from 10:00 to 12:00.
pub fn open_market() -> Market {
  client = signed_in("meg")
  meg = Member {
    client,
    id: id_of(client),
    sheet_id: add_day(client, "2027-03-01", "10:00", "12:00"),
  }

  market = Market {
    meg,
    fay: meg.lets_in("Fay", :farmer),
    gus: meg.lets_in("Gus", :farmer),
    val: meg.lets_in("Val", :volunteer),
    wes: meg.lets_in("Wes", :volunteer),
    zoe: meg.lets_in("Zoe", :volunteer),
  }

  client.send(Server.people.set_cleared(market.val.id, true))
  for volunteer in [market.val, market.wes, market.zoe] { volunteer.works(0, 6) }
  market
}

pub fn wait_until(clock: Str) {
  moment = time.parse("2027-03-01T{clock}:00Z") else panic("that isn't a time of day")
  wait(moment - Clock.now())
}

pub fn Member.lets_in(self, name: Str, kind: Kind) -> Member {
  client = joined(name)
  id = id_of(client)
  @client.send(Server.people.let_in(id, kind))
  Member { client, id, sheet_id: @sheet_id }
}

pub fn Member.makes(self, other: Member, kind: Kind) {
  profile = other.client.send(Server.account.me()).profile
  _ = @client.send(Server.people.update(other.id, Edit.of(profile, Profile { ..profile, kind })))
}

pub fn Member.reads(self) -> SheetView { @client.send(Server.sheets.one(@sheet_id)) }

pub fn Member.as_volunteer(self) -> VolunteerView? {
  @reads().volunteers.first_where(it => it.id == @id)
}

// Sets their own shift, from a form that they've just opened.
pub fn Member.works(self, from: Int, until: Int) {
  own = @as_volunteer()
  @sets_shift(@id, own?.shift, Shift { from, until }, known_absence: own?.absence)
}

// These are the absences of a volunteer whose shift has never been set, and has been set once.
const before_first_shift = Absence(0)
pub const after_first_shift = Absence(1)

pub fn Member.sets_shift(
  self,
  volunteer_id: Str,
  was: Shift?,
  shift: Shift,
  known_absence: Absence? = before_first_shift,
) {
  change = Edit.of(was, some(shift))
  _ = @client.send(Server.covering.set_shift(@sheet_id, volunteer_id, known_absence, change))
}

pub fn Member.goes_home(self) { @client.send(Server.covering.end_shift(@sheet_id, @id)) }

pub fn Member.asks(self, slot: Int, need: Need = :watch) -> Terms {
  spot = Spot { slot, farmer_id: @id }
  @client.send(Server.breaks.ask(@sheet_id, spot, need))
  Terms { sheet_id: @sheet_id, spot, need }
}

pub fn Member.covers(self, terms: Terms) {
  @client.send(Server.covering.cover(Seen.of(terms), @id))
}

pub fn Member.takes_off(self, volunteer: Member, terms: Terms) {
  @client.send(Server.covering.withdraw(@sheet_id, terms.spot, volunteer.id))
}

pub fn Member.changes(self, terms: Terms, slot: Int, need: Need, shown: Member? = none) {
  @client.send(Server.breaks.change(Seen.of(terms), slot, need, shown?.id, none))
}

// Moves a break with its volunteer, and returns it as it then is.
pub fn Member.keeps(
  self,
  volunteer: Member,
  terms: Terms,
  slot: Int,
  need: Need = :watch,
) -> Terms {
  @client.send(Server.breaks.change(Seen.of(terms), slot, need, volunteer.id, volunteer.id))
  Terms { ..terms, spot: Spot { ..terms.spot, slot }, need }
}

pub fn Member.cancels(self, terms: Terms) { @client.send(Server.breaks.cancel(Seen.of(terms))) }

pub fn Member.plans(self, may_move: Bool = true) -> PlanView {
  @client.send(Server.plans.preview(@sheet_id, may_move))
}

pub fn Member.saves(self, plan: PlanView) { @client.send(Server.plans.save(Seen.of(plan.terms))) }

// Gives each request's slot, farmer, and volunteer or status, as in "0 Fay Val" or "2 Gus open".
pub fn Member.lines(self) -> List<Text> {
  @reads().slots.flat_map(slot => slot.lines).map(line => {
    "{line.terms.spot.slot} {line.farmer} {line.volunteer?.name else line.status.name}"
  })
}

// Gives the slot and the name of each volunteer who is crossed out, as in "3 Wes".
pub fn Member.crossed_out(self) -> List<Text> {
  @reads().slots.flat_map(slot => slot.lines).flat_map(line => {
    line.crossed_out.map(name => "{line.terms.spot.slot} {name}")
  })
}

// ## Notes

pub const secret: NoteText = "The cash box is under the blue cooler."

// She mustn't have written one on this sheet yet.
pub fn Member.writes_note(self, text: NoteText) {
  _ = @client.send(Server.notes.save(@sheet_id, Edit.of("", text)))
}

pub fn Member.note_as_read_by(self, reader: Member) -> NoteText? {
  reader.client.send(Server.notes.read(@sheet_id, @id))
}

// Gives the names of those who could have read her note.
pub fn Member.note_readers(self) -> List<Text> { @client.send(Server.notes.readers(@sheet_id)) }
