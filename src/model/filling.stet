// Covers all that can be covered on a sheet, one break at a time, as a manager would by hand.
part filling_spec

import extra/text_order
import ./person { Person }
import ./refusal { Refusal }
import ./request { Need, Request, Round, Volunteer }
import ./sheet { Sheet, Spot }
import ./slot { Slot }

// What filling has to know about people, by their ids.
pub data Roster {
  volunteers: List<Text>,  // in order of name
  cleared: Set<Text>,
  farmers: Set<Text>,
}

pub fn Roster.new(people: [(Text, Person)]) -> Roster {
  volunteers = people.filter(((_, person)) => person.kind is :volunteer)
  Roster {
    volunteers: volunteers
      .sorted_by(((id, person)) => (text_order.sort_key(person.name), id))
      .map(((id, _)) => id),
    cleared: ids_where(people, person => person.handles_money()),
    farmers: ids_where(people, person => person.kind is :farmer),
  }
}

fn ids_where(people: [(Text, Person)], fits: fn(Person) -> Bool) -> Set<Text> {
  Set.of(people.filter(((_, person)) => fits(person)).map(((id, _)) => id))
}

// `may_move` lets it move the first breaks that can't be covered where they are.
pub fn fill(edit sheet: Sheet, roster: Roster, may_move: Bool, now: Moment) {
  claim succeeds == (now < old sheet.closes_at())
  claim is_filling(sheet, old sheet, now) and has_same_breaks(sheet, old sheet)
  claim if succeeds { is_finished(sheet, roster, may_move, now) }
  claim if is_finished(old sheet, roster, may_move, now) { identical(sheet, old sheet) }

  // Doing nothing would meet some of those, so this says that it leaves no work undone.
  claim if succeeds { has_nothing_to_claim(sheet, roster, now) }

  if now >= sheet.closes_at() { fail Refusal.sheet_closed }
  while next_step(sheet, roster, may_move, now) is some(step) {
    invariant is_filling(sheet, old sheet, now) and has_same_breaks(sheet, old sheet)
    invariant if is_finished(old sheet, roster, may_move, now) { identical(sheet, old sheet) }

    spec was = sheet
    take_step(edit sheet, step, roster, now) catch _ { panic("the step was just found") }
    proof filling_adds_up(old sheet, was, sheet, now)
  }
}

// ## Which break is next

// The request at `spot` is to be covered in the slot `to`, which may be its own.
data Step { spot: Spot, to: Int }

fn next_step(sheet: Sheet, roster: Roster, may_move: Bool, now: Moment) -> Step? {
  claim if result is some(step) {
    step.is_sound(sheet, now)
  } else {
    has_nothing_to_claim(sheet, roster, now)
  }

  if sheet.seconds_are_open() { return next_in_place(sheet, :second, roster, now) }
  if next_in_place(sheet, :first, roster, now) is some(step) { return step }
  if may_move { next_move(sheet, roster, now) } else { none }
}

fn next_in_place(sheet: Sheet, round: Round, roster: Roster, now: Moment) -> Step? {
  claim if result is some(step) { step.is_sound(sheet, now) }
  claim if result is none {
    every slot in sheet.slots { is_stuck(slot, round, roster, now) }
  }

  for index, slot in sheet.slots {
    invariant every i in 0..index { is_stuck(sheet.slots[i], round, roster, now) }

    if slot.period.has_begun(now) { continue }
    positions = waiting(slot, round)
    if positions.is_empty() { continue }
    can_sell = has_seller(slot, roster)
    for at in positions {
      request = slot.line[at]
      if (request.need is :watch or can_sell) and not slot.is_on_standby(at) {
        return Step { spot: Spot { slot: index, farmer_id: request.farmer_id }, to: index }
      }
    }
  }

  none
}

fn next_move(sheet: Sheet, roster: Roster, now: Moment) -> Step? {
  claim if result is some(step) { step.is_sound(sheet, now) }

  for_watching = List.filled_by(sheet.slots.size, index => index).filter(index => {
    not sheet.slots[index].period.has_begun(now) and sheet.slots[index].free_places() > 0
  })

  for_selling = for_watching.filter(index => has_seller(sheet.slots[index], roster))
  for index, slot in sheet.slots {
    for at in waiting(slot, :first) {
      Request { farmer_id, need, .. } = slot.line[at]

      // An earlier release may have left a former farmer's request behind.
      if not roster.farmers.has(farmer_id) { continue }
      choices = if need is :watch { for_watching[..] } else { for_selling[..] }
      nearest = choices
        .filter(to => sheet.slots[to].find_farmer(farmer_id) is none)
        .min_by(to => ((to - index).abs(), to))
      if nearest is some(to) { return Step { spot: Spot { slot: index, farmer_id }, to } }
    }
  }

  none
}

// Returns the positions of the uncovered requests, selling before watching, and then by the line.
fn waiting(slot: Slot, round: Round) -> List<Int> {
  claim every at: Int {
    result.has(at)
      == (0 <= at < slot.line.size
        and slot.line[at].round == round
        and slot.line[at].volunteer_id is none)
  }

  List
    .filled_by(slot.line.size, at => at)
    .filter(at => slot.line[at].round == round and not slot.line[at].is_covered())
    .sorted_by(at => (slot.line[at].need is :watch, slot.turn(at)))
}

// Someone who is cleared is at the tent, or is watching and could be swapped.
fn has_seller(slot: Slot, roster: Roster) -> Bool {
  slot.crew.any(id => {
    roster.cleared.has(id) and not slot.line.any(it => it.need is :sell and it.volunteer_id == id)
  })
}

// ## Who covers it

fn take_step(edit sheet: Sheet, step: Step, roster: Roster, now: Moment) {
  proved require step.is_sound(sheet, now)
  claim if succeeds {
    is_filling(sheet, old sheet, now) and has_same_breaks(sheet, old sheet)
  }

  if step.to != step.spot.slot { sheet.move(step.spot, step.to, now) }
  spec moved = sheet
  prove is_filling(moved, old sheet, now)
  staff(edit sheet, Spot { ..step.spot, slot: step.to }, roster, now)
  proof filling_adds_up(old sheet, moved, sheet, now)
}

fn staff(edit sheet: Sheet, spot: Spot, roster: Roster, now: Moment) {
  proved require 0 <= spot.slot < sheet.slots.size and now < sheet.slots[spot.slot].period.starts_at
  claim if succeeds {
    is_filling(sheet, old sheet, now) and has_same_breaks(sheet, old sheet)
  }

  need = sheet.request_at(spot).need
  if pick(sheet, spot.slot, need, roster) is some(id) {
    sheet.cover(spot, Volunteer { id, handles_money: roster.cleared.has(id) }, now)
  } else {
    if need is :watch { panic("someone is always at the tent") }
    swap(edit sheet, spot, roster, now)
  }
}

// Someone from the tent takes over a table, which frees a cleared volunteer to sell at `spot`.
fn swap(edit sheet: Sheet, spot: Spot, roster: Roster, now: Moment) {
  proved require sheet.request(spot)?.need == :sell
  claim if succeeds {
    is_filling(sheet, old sheet, now) and has_same_breaks(sheet, old sheet)
  }

  watched = last_watched(sheet.slots[spot.slot], roster) else panic("the slot has a seller")
  seller_id = watched.volunteer_id else panic("it's covered")
  relief_id = pick(sheet, spot.slot, :watch, roster) else panic("someone is always at the tent")
  sheet.hand_over(Spot { ..spot, farmer_id: watched.farmer_id }, relief_id, now)
  sheet.cover(spot, Volunteer { id: seller_id, handles_money: true }, now)
}

// Returns the last break in line that a cleared volunteer is only watching.
fn last_watched(slot: Slot, roster: Roster) -> Request? {
  claim if result is some(request) { slot.line.has(request) }

  watched = List.filled_by(slot.line.size, at => at).filter(at => {
    slot.line[at].need is :watch
      and slot.line[at].volunteer_id is some(id)
      and roster.cleared.has(id)
  })

  slot.line[try watched.max_by(at => slot.turn(at))]
}

// Chooses someone from the tent, and keeps those who are cleared for selling if it can.
fn pick(sheet: Sheet, index: Int, need: Need, roster: Roster) -> Text? {
  slot = sheet.slots[index]
  stalls = count_stalls(sheet)
  roster.volunteers
    .filter(id => slot.crew.has(id) and slot.find_volunteer(id) is none)
    .filter(id => need is :watch or roster.cleared.has(id))
    .min_by(id => (roster.cleared.has(id), stalls.get(id) else 0))
}

fn count_stalls(sheet: Sheet) -> Map<Text, Int> {
  var stalls = Map<Text, Int>()
  for slot in sheet.slots {
    for request in slot.line {
      if request.volunteer_id is some(id) { stalls.get_or_insert(id, 0) += 1 }
    }
  }

  stalls
}
