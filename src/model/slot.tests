import ./hours { early, hours }
import ./request { Need, Round }

fn slot_with(crew: [Str]) -> Slot {
  var slot = Slot(hours("2027-03-06", "08:00", "08:20").periods()[0])
  for id in crew { slot.join(id) }
  slot
}

fn ask(edit slot: Slot, farmer_id: Str, need: Need = :watch, round: Round = :first) {
  slot.add(Request { farmer_id, need, round }, early)
}

fn claim_for(edit slot: Slot, at: Int, id: Str, handles_money: Bool = false) {
  slot.cover(at, Volunteer { id, handles_money }, early)
}

// Gives the line as in "fay:val gus:open hal:standby".
fn written(slot: Slot) -> Text {
  List
    .filled_by(slot.line.size, at => {
      state = if slot.is_on_standby(at) { "standby" } else { "open" }
      "{slot.line[at].farmer_id}:{slot.line[at].volunteer_id else state}"
    })
    .join(" ")
}

test "a slot takes one request fewer than it has volunteers" {
  var (nobody, alone) = (slot_with([]), slot_with(["val", "val"]))
  expect ask(edit nobody, "fay") fails Refusal.slot_full
  expect ask(edit alone, "fay") fails Refusal.slot_full

  var slot = slot_with(["val", "wes", "zoe"])
  ask(edit slot, "fay")
  expect ask(edit slot, "fay") fails Refusal.already_in_slot
  ask(edit slot, "gus")
  expect ask(edit slot, "hal") fails Refusal.slot_full
}

test "a claim needs a volunteer who is on duty, free, and cleared if it's to sell" {
  var slot = slot_with(["val", "wes", "zoe"])
  ask(edit slot, "fay", need: :sell)
  ask(edit slot, "gus")
  expect claim_for(edit slot, 1, "ned") fails Refusal.off_duty
  expect claim_for(edit slot, 0, "wes") fails Refusal.not_cleared
  claim_for(edit slot, 0, "val", handles_money: true)
  expect claim_for(edit slot, 0, "zoe", handles_money: true) fails Refusal.already_covered
  expect claim_for(edit slot, 1, "val") fails Refusal.busy
  claim_for(edit slot, 1, "wes")
  expect written(slot) == "fay:val gus:wes"
}

test "a slot is open until the instant that it ends" {
  var slot = slot_with(["val", "wes", "zoe"])
  ask(edit slot, "fay")
  (end, val) = (slot.period.ends_at, Volunteer { id: "val", handles_money: false })
  expect slot.add_refusal("gus", end - 1ms) is none
    and slot.cover_refusal(0, val, end - 1ms) is none
  expect slot.add_refusal("gus", end) == :slot_ended
  expect slot.cover_refusal(0, val, end) == :slot_ended
}

test "a reopened request keeps its place, and nobody else can take that" {
  var slot = slot_with(["val", "wes", "zoe"])
  ask(edit slot, "fay")
  ask(edit slot, "gus")
  for _ in 0..2 {
    claim_for(edit slot, 0, "val")
    slot.reopen(0)
  }

  expect written(slot) == "fay:open gus:open" and slot.line[0].crossed_out == ["val"]
  expect ask(edit slot, "hal") fails Refusal.slot_full
}

test "when her volunteer goes home, the first in line stays first" {
  var slot = slot_with(["val", "wes", "zoe"])
  ask(edit slot, "fay")
  ask(edit slot, "gus")
  claim_for(edit slot, 0, "val")
  slot.leave("val", early)
  expect written(slot) == "fay:open gus:standby"
  expect claim_for(edit slot, 1, "wes") fails Refusal.on_standby
  slot.join("ned")
  expect written(slot) == "fay:open gus:open"
}

test "when the tent's volunteer goes home, the last in line reopens, and a second break is last" {
  round = each(Round.first, Round.second)
  var slot = slot_with(["val", "wes", "zoe"])
  ask(edit slot, "fay", round: round)
  ask(edit slot, "gus")
  claim_for(edit slot, 0, "val")
  claim_for(edit slot, 1, "wes")
  slot.leave("ned", early)
  expect written(slot) == "fay:val gus:wes"
  slot.leave("zoe", early)
  expect written(slot)
    == if round is :first { "fay:val gus:standby" } else { "fay:standby gus:wes" }
}

test "when one of two volunteers at the tent goes home, no break reopens" {
  var slot = slot_with(["val", "wes", "zoe", "ned"])
  ask(edit slot, "fay")
  ask(edit slot, "gus")
  claim_for(edit slot, 0, "val")
  claim_for(edit slot, 1, "wes")
  slot.leave("ned", early)
  expect written(slot) == "fay:val gus:wes"
}

test "a first break gets the last place, though a second one was asked for before it" {
  var slot = slot_with(["val", "wes", "zoe"])
  ask(edit slot, "fay", round: :second)
  ask(edit slot, "gus")
  slot.leave("zoe", early)
  expect written(slot) == "fay:standby gus:open"
}

test "a reopened request only gives way if it's a second break and a first one is on standby" {
  round = each(Round.first, Round.second)
  var slot = slot_with(["val", "wes", "zoe"])
  ask(edit slot, "fay")
  ask(edit slot, "gus", round: round)
  claim_for(edit slot, 1, "val")
  slot.leave("zoe", early)
  slot.reopen(1)
  expect written(slot)
    == if round is :first { "fay:standby gus:open" } else { "fay:open gus:standby" }

  // Asking afresh puts him at the back again.
  slot.remove(1)
  slot.join("zoe")
  ask(edit slot, "gus")
  slot.leave("zoe", early)
  expect written(slot) == "fay:open gus:standby"
}

test "when a first break's volunteer goes home, only the last second break gives way" {
  var slot = slot_with(["val", "wes", "zoe", "ned"])
  for id in ["fay", "gus"] { ask(edit slot, id, round: :second) }
  ask(edit slot, "hal", need: :sell)
  for at, id in ["wes", "zoe", "val"] { claim_for(edit slot, at, id, handles_money: id == "val") }
  now = slot.period.starts_at - each(1ms, 0s)
  slot.leave("val", now)
  expect written(slot)
    == if now < slot.period.starts_at {
      "fay:wes gus:standby hal:open"
    } else {
      "fay:wes gus:zoe hal:standby"
    }
}

// An earlier release could save this, with Gus's first break behind Fay's covered second.
fn slot_saved_with_gus_behind() -> Slot {
  hers = Request { farmer_id: "fay", need: :watch, round: :second, volunteer_id: "wes" }
  his = Request { farmer_id: "gus", need: :watch, round: :first }
  Slot { ..slot_with(["val", "wes"]), line: [hers, his] }
}

test "nobody gives way when someone who wasn't on duty stays off it" {
  var slot = slot_saved_with_gus_behind()
  slot.leave("zoe", early)
  expect written(slot) == "fay:wes gus:standby"
}

// ## One slot's day, generated

type Position = Int where 0 <= it < 4
type Step = ask(Round) | cover(Position) | reopen(Position) | remove(Position) | join | leave

// Each step brings a new farmer or volunteer, who is called `name`.
fn take_step(edit slot: Slot, step: Step, name: Str) {
  spare = slot.crew.keys().first_where(id => slot.find_volunteer(id) is none) else "nobody"
  match step {
    :cover(at) | :reopen(at) | :remove(at) if at >= slot.line.size => {}
    :ask(round) => ask(edit slot, name, round: round)
    :cover(at) => claim_for(edit slot, at, spare)
    :reopen(at) => slot.reopen(at)
    :remove(at) => slot.remove(at)
    :join => slot.join(name)
    :leave => slot.leave(spare, early)
  }
}

test "only a volunteer's leaving puts a first break on standby" (steps: List<Step>) {
  var slot = slot_with(["val", "wes", "zoe", "ned"])
  for id in ["fay", "gus", "hal"] { ask(edit slot, id) }
  claim_for(edit slot, 2, "val")
  for index, step in steps {
    was = copy slot
    take_step(edit slot, step, "{index}") catch _ {}
    for at, request in was.line {
      if step is :leave or request.round is :second or was.is_on_standby(at) { continue }
      if slot.find_farmer(request.farmer_id) is some(hers) { expect not slot.is_on_standby(hers) }
    }
  }
}
