// Covers all that can be covered on a sheet, one break at a time, as a manager would by hand.
import extra/text_order
import ./person { Person }
import ./refusal { Refusal }
import ./request { Need, Round, Volunteer }
import ./sheet { Sheet, Spot }
import ./slot { Slot }

// What filling has to know about people, by their ids.
pub data Roster {
  volunteers: List<Text>,  // in order of name
  cleared: Set<Text>,
}

pub fn Roster.new(people: [(Text, Person)]) -> Roster {
  volunteers = people.filter(((_, person)) => person.kind is :volunteer)
  Roster {
    volunteers: volunteers
      .sorted_by(((id, person)) => (text_order.sort_key(person.name), id))
      .map(((id, _)) => id),
    cleared: Set.of(people.filter(((_, person)) => person.handles_money()).map(((id, _)) => id)),
  }
}

pub fn fill(edit sheet: Sheet, roster: Roster, now: Moment) {
  if now >= sheet.closes_at() { fail Refusal.sheet_closed }
  while next_step(sheet, roster, now) is some(spot) {
    staff(edit sheet, spot, roster, now) catch _ { panic("the step was just found") }
  }
}

// ## Which break is next

fn next_step(sheet: Sheet, roster: Roster, now: Moment) -> Spot? {
  round = if sheet.seconds_are_open() { Round.second } else { Round.first }
  next_in_place(sheet, round, roster, now)
}

fn next_in_place(sheet: Sheet, round: Round, roster: Roster, now: Moment) -> Spot? {
  for index, slot in sheet.slots {
    if slot.period.has_begun(now) { continue }
    positions = waiting(slot, round)
    if positions.is_empty() { continue }
    can_sell = has_seller(slot, roster)
    for at in positions {
      request = slot.line[at]
      if (request.need is :watch or can_sell) and not slot.is_on_standby(at) {
        return Spot { slot: index, farmer_id: request.farmer_id }
      }
    }
  }

  none
}

// Returns the positions of the uncovered requests, selling before watching, and then by the line.
fn waiting(slot: Slot, round: Round) -> List<Int> {
  List
    .filled_by(slot.line.size, at => at)
    .filter(at => slot.line[at].round == round and not slot.line[at].is_covered())
    .sorted_by(at => (slot.line[at].need is :watch, slot.turn(at)))
}

fn has_seller(slot: Slot, roster: Roster) -> Bool {
  slot.crew.any(id => roster.cleared.has(id) and slot.find_volunteer(id) is none)
}

// ## Who covers it

fn staff(edit sheet: Sheet, spot: Spot, roster: Roster, now: Moment) {
  need = sheet.request_at(spot).need
  id = pick(sheet, spot.slot, need, roster) else panic("the step was just found")
  sheet.cover(spot, Volunteer { id, handles_money: roster.cleared.has(id) }, now)
}

// Chooses someone from the tent, and keeps those who are cleared for selling if it can.
fn pick(sheet: Sheet, index: Int, need: Need, roster: Roster) -> Text? {
  slot = sheet.slots[index]
  stalls = count_stalls(sheet)
  roster.volunteers
    .filter(id => slot.crew.has(id) and slot.find_volunteer(id) is none)
    .filter(id => need is :watch or roster.cleared.has(id))
    .min_by(id => (roster.cleared.has(id), stalls.get(id) else 0))
}

fn count_stalls(sheet: Sheet) -> Map<Text, Int> {
  var stalls = Map<Text, Int>()
  for slot in sheet.slots {
    for request in slot.line {
      if request.volunteer_id is some(id) { stalls.get_or_insert(id, 0) += 1 }
    }
  }

  stalls
}
