// Drawn market days, on which the real server has to agree with plain_market.tests.
import calls { Seen }
import sim
import tasks
import server/scenarios { wait }
import ./account { signed_in }
import ./covering
import ./days { add_day }
import ./main { play }
import ./market { Member }
import ./model/person { Kind }
import ./model/plan { Change }
import ./model/sheet { Shift, Spot }
import ./people { id_of }
import ./plain_market { PlainMarket, Planned, Step, Who, Wish, slot_count }
import ./plans { PlanTerms }
import ./sheets { Terms }

data RealMarket { meg: Member, members: List<Member> }

// The slots are from 10:00 to 11:20. This returns at about 9:50, with nobody on duty.
fn RealMarket.new(plain: PlainMarket) -> RealMarket {
  client = signed_in("meg")
  meg = Member {
    client,
    id: id_of(client),
    sheet_id: add_day(client, "2027-03-01", "10:00", "11:20"),
  }

  members = Who.all.map(who => meg.lets_in(who.name, plain.kinds[Int(who)]))
  wait(50m)
  RealMarket { meg, members }
}

fn RealMarket.member(self, who: Who) -> Member { @members[Int(who)] }

fn RealMarket.terms(self, wish: Wish) -> Terms {
  spot = Spot { slot: wish.slot, farmer_id: @member(wish.farmer).id }
  Terms { sheet_id: @meg.sheet_id, spot, need: wish.need }
}

fn RealMarket.plan_terms(self, may_move: Bool, lines: [Planned]) -> PlanTerms {
  changes = lines.map(it => Change {
    spot: @terms(it.wish).spot,
    need: it.wish.need,
    volunteer_id: @member(it.volunteer).id,
    old_slot: it.old_slot,
    old_volunteer_id: it.old_volunteer.map(who => @member(who).id),
  })

  PlanTerms {
    sheet_id: @meg.sheet_id,
    may_move,
    changes: changes.sorted_by(it => (it.spot.slot, it.spot.farmer_id[..])),
  }
}

fn RealMarket.send(self, step: Step) {
  match step {
    :ask(wish) => { _ = @member(wish.farmer).asks(wish.slot, wish.need) }
    :change(wish, shown, slot, need) =>
      @member(wish.farmer).changes(@terms(wish), slot, need, shown: shown.map(who => @member(who)))
    :keep(wish, who, slot, need) => {
      _ = @member(wish.farmer).keeps(@member(who), @terms(wish), slot, need: need)
    }
    :cancel(wish) => @member(wish.farmer).cancels(@terms(wish))
    :cover(wish, who) => @member(who).covers(@terms(wish))
    :withdraw(wish, who) => @member(who).takes_off(@member(who), @terms(wish))
    :shift(who, was, from, until) => {
      (member, absence) = (@member(who), @member(who).as_volunteer()?.absence)
      member.sets_shift(member.id, was, Shift { from, until }, known_absence: absence)
    }
    :go_home(who) =>
      @member(who).client.send(Server.covering.end_shift(@meg.sheet_id, @member(who).id))
    :set_cleared(who, is_cleared) =>
      @meg.client.send(Server.people.set_cleared(@member(who).id, is_cleared))
    :set_kind(who, kind) => @meg.makes(@member(who), kind)
    :fill(may_move, seen) =>
      @meg.client.send(Server.plans.save(Seen.of(@plan_terms(may_move, seen))))
  }
}

// Returns false if the step is refused. Breaking one of `State.rules` isn't a way to refuse it.
fn RealMarket.take_step(self, step: Step) -> Bool {
  @send(step) catch refusal {
    expect refusal.kind is :invalid | :forbidden or refusal.code == "changed_elsewhere"
    return false
  }

  true
}

// Gives the names of those who are cleared, and then a line for each slot. That ends with the
// farmers whom it would make room for, and a volunteer's name for each break that needs them to
// stay.
fn RealMarket.written(self) -> List<Text> {
  sheet = @meg.reads()
  cleared = sheet.volunteers.filter(it => it.handles_money).map(it => it.name)
  cleared + sheet.slots.map(slot => {
    lines = slot.lines.map(it => {
      "{it.farmer} {it.terms.need.name} {it.round.name} {it.status.name} {it.volunteer?.name else "-"}"
    })

    offered = sheet.farmers.filter(it => it.slots_giving_way.has(slot.index)).map(it => it.stall)
    needed =
      sheet.volunteers.flat_map(it => it.needed_in.filter(i => i == slot.index).map(_ => it.name))
    "{lines.join(", ")}; {slot.free_places} free; tent: {slot.at_tent.join(" ")}"
      + "; offered: {offered.join(" ")}; needs: {needed.join(" ")}"
  })
}

fn written(plain: PlainMarket) -> List<Text> {
  cleared = plain.cleared.map(who => Text(who.name)).sorted()
  cleared + List.filled_by(slot_count, slot => {
    lines = plain.line(slot).map(it => {
      round = if it.is_second { "second" } else { "first" }
      "{it.wish.farmer.name} {it.wish.need.name} {round} {plain.status(it)} {it.volunteer?.name else "-"}"
    })

    at_tent = plain.at_tent(slot).map(who => Text(who.name)).sorted()
    offered = plain.farmers()
      .filter(who => plain.slots_giving_way(who).has(slot))
      .map(who => "{who.name}'s stall")
      .sorted()
    needed =
      Who.all.flat_map(who => List.filled(plain.losses_without(who, slot), Text(who.name))).sorted()
    "{lines.join(", ")}; {plain.free_places(slot)} free; tent: {at_tent.join(" ")}"
      + "; offered: {offered.join(" ")}; needs: {needed.join(" ")}"
  })
}

fn take_in_both(real: RealMarket, edit plain: PlainMarket, step: Step) {
  is_allowed = plain.take_step(step)
  expect (step, real.take_step(step)) == (step, is_allowed)
  expect real.written() == written(plain)
}

fn staff_both(real: RealMarket, edit plain: PlainMarket) {
  for who in [Who.val, :wes, :zoe, :ned] {
    take_in_both(real, edit plain, :shift(who, none, 0, slot_count))
  }

  for who in [Who.val, :ned] { take_in_both(real, edit plain, :set_cleared(who, true)) }
}

test "all day, the server allows and shows just what the plain model does" (_seed: sim.Seed)
    with scenarios {
  set_time_limit(2m)
  play(() => {
    var plain = PlainMarket {}
    real = RealMarket(plain)
    staff_both(real, edit plain)

    // These are the steps before the market opens, in each slot, and after it has closed.
    for step_count in [40, 20, 20, 20, 15, 5] {
      for _ in 0..step_count { take_in_both(real, edit plain, plain.draw_step()) }
      kind = sim.one_of([Kind.farmer, :volunteer, :off_roster])
      take_in_both(real, edit plain, :set_kind(sim.one_of(Who.all), kind))
      wait(20m)
      plain.under_way += 1
    }
  })
}

// There are four places, in two to four slots, and Fay and Gus take all that they can.
fn crowd_both(real: RealMarket, edit plain: PlainMarket) {
  from = Sim.below(3)
  for (who, start) in [(Who.val, from), (Who.wes, from), (Who.zoe, slot_count - from)] {
    if start < slot_count {
      take_in_both(real, edit plain, :shift(who, none, start, slot_count))
    }
  }

  for farmer in [Who.fay, :gus, :fay, :gus] {
    free = List.filled_by(slot_count, slot => slot).filter(slot => plain.free_places(slot) > 0)
    wish = Wish { slot: sim.one_of(free), farmer, need: :watch }
    take_in_both(real, edit plain, :ask(wish))
    take_in_both(real, edit plain, :cover(wish, sim.one_of(plain.at_tent(wish.slot))))
  }
}

test "they agree when two more farmers come to a full sheet" (_seed: sim.Seed) with scenarios {
  set_time_limit(2m)
  play(() => {
    var plain = PlainMarket {}
    plain.kinds[Int(Who.ned)] = :farmer
    real = RealMarket(plain)
    crowd_both(real, edit plain)
    for _ in 0..slot_count {
      for _ in 0..6 {
        take_in_both(real, edit plain, plain.draw_first_break())
        take_in_both(real, edit plain, plain.draw_step())
      }

      wait(20m)
      plain.under_way += 1
    }
  })
}

// Whether taking the steps one at a time, in some order, gives the same answers and the same sheet.
// If so, this returns the market that they leave.
fn explained(plain: PlainMarket, answered: [(Step, Bool)], shown: [Text]) -> PlainMarket? {
  if answered.is_empty() {
    return if written(plain) == shown { plain } else { none }
  }

  for at, (step, was_allowed) in answered {
    var next = copy plain
    if next.take_step(step) != was_allowed { continue }
    if explained(next, answered[..at] + answered[at + 1..], shown) is some(found) { return found }
  }

  none
}

test "whatever four people write at once, it's as if they took turns" (_seed: sim.Seed)
    with scenarios {
  set_time_limit(2m)
  play(() => {
    var plain = PlainMarket {}
    real = RealMarket(plain)
    staff_both(real, edit plain)
    for _ in 0..15 {
      steps = List.filled_by(4, _ => plain.draw_step())
      answered = tasks.map_index(4, i => (steps[i], real.take_step(steps[i])))
      shown = real.written()
      plain = explained(plain, answered, shown) else panic("no order of the steps explains that")
    }
  })
}

fn compare_plans(real: RealMarket, plain: PlainMarket, may_move: Bool) {
  var filled = copy plain
  lines = filled.fill(may_move)
  shown = real.meg.plans(may_move: may_move)
  expect shown.terms == real.plan_terms(may_move, lines)
  uncovered = filled.breaks.filter(it => it.volunteer is none).sorted_by(it => it.wish.slot)
  expect shown.gaps.map(it => "{it.stall} {it.reason.name}")
    == uncovered.map(it => "{it.wish.farmer.name}'s stall {filled.why_uncovered(it)}")
}

test "they agree on each plan, and once one is saved there's nothing to add" (_seed: sim.Seed)
    with scenarios {
  set_time_limit(2m)
  play(() => {
    var plain = PlainMarket {}
    real = RealMarket(plain)
    staff_both(real, edit plain)
    take_in_both(real, edit plain, :set_cleared(:ned, false))
    for round_count in [4, 2, 1, 1] {
      for _ in 0..round_count {
        for _ in 0..4 {
          for step in plain.draw_tangle() { take_in_both(real, edit plain, step) }
          for may_move in [false, true] { compare_plans(real, plain, may_move) }
        }

        :fill(may_move, seen) = plain.draw_fill() else panic("it draws a fill")
        take_in_both(real, edit plain, :fill(may_move, seen))
        expect real.meg.plans(may_move: may_move).changes.is_empty()
      }

      wait(20m)
      plain.under_way += 1
    }
  })
}
