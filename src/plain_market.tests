// A plain model of one market day, written from the documents. It shares none of the server's
// rules, and keeps all of the day's breaks in one list.
import sim
import ./model/person { Kind }
import ./model/request { Need }
import ./model/sheet { Shift }

pub const slot_count = 4

pub type Who = fay | gus | hal | val | wes | zoe | ned

// A request, as someone saw it on their screen.
pub data Wish { slot: Int, farmer: Who, need: Need }

// A line of a plan: the break as it would be, with the slot and the volunteer that it had.
pub data Planned { wish: Wish, volunteer: Who, old_slot: Int, old_volunteer: Who? }

pub type Step =
  | ask(Wish)
  | change(Wish, shown: Who?, slot: Int, need: Need)
  | keep(Wish, Who, slot: Int, need: Need)
  | cancel(Wish)
  | cover(Wish, Who)
  | withdraw(Wish, Who)
  | shift(Who, was: Shift?, from: Int, until: Int)
  | go_home(Who)
  | set_cleared(Who, Bool)
  | set_kind(Who, Kind)
  | fill(may_move: Bool, seen: List<Planned>)

// Each time that a break is put at the front of its line, it gets a `turn` below all the others. A
// second break gives that up when it becomes a first.
pub data Break { wish: Wish, is_second: Bool, volunteer: Who? = none, turn: Int = 0 }

pub data PlainMarket {
  kinds: List<Kind> = Who.all.map(who => if Int(who) < 3 { Kind.farmer } else { Kind.volunteer }),
  cleared: List<Who> = [],
  duty: List<(Int, Who)> = [],
  breaks: List<Break> = [],  // in the order that they joined their lines
  under_way: Int = -1,       // The slots before this one have ended.
}

// ## The rules

// Returns false, and changes nothing, if the step is refused.
pub fn PlainMarket.take_step(edit self, step: Step) -> Bool {
  is_allowed = match step {
    :ask(wish) => @ask(wish)
    :change(wish, shown, slot, need) => @change_as_shown(wish, shown, Wish { ..wish, slot, need })
    :keep(wish, who, slot, need) => @keep(wish, who, Wish { ..wish, slot, need })
    :cancel(wish) => @kind_of(wish.farmer) != :off_roster and @cancel(wish)
    :cover(wish, who) => @cover(wish, who)
    :withdraw(wish, who) => @withdraw(wish, who)
    :shift(who, was, from, until) =>
      was == @shift_of(who) and from < until and until > @under_way and @work(who, from, until)
    :go_home(who) => @work(who, 0, 0)
    :set_cleared(who, is_cleared) => @set_cleared(who, is_cleared)
    :set_kind(who, kind) => @set_kind(who, kind)
    :fill(may_move, seen) => @save_plan(may_move, seen)
  }

  for hers in @breaks.filter(it => @kind_of(it.wish.farmer) != :farmer) { _ = @cancel(hers.wish) }
  for slot in @under_way + 1..slot_count { @give_way(slot) }
  is_allowed
}

fn PlainMarket.kind_of(self, who: Who) -> Kind { @kinds[Int(who)] }
pub fn PlainMarket.farmers(self) -> List<Who> { Who.all.filter(who => @kind_of(who) == :farmer) }
fn PlainMarket.find(self, wish: Wish) -> Int? { @breaks.find_where(it => it.wish == wish) }

fn PlainMarket.volunteer_on(self, wish: Wish) -> Who? { @breaks[try @find(wish)].volunteer }

pub fn PlainMarket.line(self, slot: Int) -> List<Break> {
  @breaks.filter(it => it.wish.slot == slot)
}

fn PlainMarket.crew(self, slot: Int) -> List<Who> { Who.all.filter(who => @duty.has((slot, who))) }

// Gives their latest stretch on duty.
fn PlainMarket.shift_of(self, who: Who) -> Shift? {
  var latest: Shift? = none
  for slot in 0..slot_count {
    if not @duty.has((slot, who)) { continue }
    from = if latest is some(stretch) and stretch.until == slot { stretch.from } else { slot }
    latest = Shift { from, until: slot + 1 }
  }

  latest
}

pub fn PlainMarket.at_tent(self, slot: Int) -> List<Who> {
  @crew(slot).filter(who => @line(slot).all(it => it.volunteer != who))
}

pub fn PlainMarket.free_places(self, slot: Int) -> Int {
  max(0, @crew(slot).size - 1 - @line(slot).size)
}

fn PlainMarket.is_held(self, is_second: Bool) -> Bool {
  is_second and @breaks.any(it => not it.is_second and it.volunteer is none)
}

fn PlainMarket.has_begun(self, booked: Break) -> Bool {
  booked.volunteer is not none and booked.wish.slot <= @under_way
}

fn PlainMarket.has_room(self, wish: Wish, is_second: Bool) -> Bool {
  wish.slot >= @under_way
    and (@free_places(wish.slot) > 0
      or (not is_second and @slots_giving_way(wish.farmer).has(wish.slot)))
    and @line(wish.slot).all(it => it.wish.farmer != wish.farmer)
}

// Gives the full slots in which her first break may have a second one's place.
pub fn PlainMarket.slots_giving_way(self, farmer: Who) -> List<Int> {
  to_begin = List.filled_by(slot_count, slot => slot).filter(slot => slot > @under_way)
  if to_begin.any(slot => @free_places(slot) > 0) { return [] }
  first = @breaks.first_where(it => it.wish.farmer == farmer and not it.is_second)
  if first is some(hers) and @status(hers) is not "missed" | "standby" { return [] }
  to_begin
    .filter(slot => @line(slot).count(it => not it.is_second) < @crew(slot).size - 1)
    .filter(slot => @line(slot).all(it => it.wish.farmer != farmer))
}

pub fn PlainMarket.status(self, booked: Break) -> Text {
  slot = booked.wish.slot
  if booked.volunteer is not none { return "covered" }
  if slot < @under_way { return "missed" }
  waiting = @line(slot).filter(it => it.volunteer is none).sorted_by(it => (it.is_second, it.turn))
  if waiting.find(booked) is some(ahead) and ahead + 1 >= @at_tent(slot).size { return "standby" }
  if @is_held(booked.is_second) { "held" } else { "open" }
}

fn PlainMarket.ask(edit self, wish: Wish) -> Bool {
  asked = @breaks.count(it => it.wish.farmer == wish.farmer)
  if @kind_of(wish.farmer) != :farmer or not @has_room(wish, asked > 0) { return false }
  if asked == 2 or @is_held(asked == 1) { return false }
  @breaks.push(Break { wish, is_second: asked == 1 })
  true
}

fn PlainMarket.change(edit self, wish: Wish, wanted: Wish) -> Bool {
  at = @find(wish) else return false
  is_second = @breaks[at].is_second
  if @kind_of(wish.farmer) != :farmer or @has_begun(@breaks[at]) { return false }
  if wanted.slot < @under_way { return false }
  if wanted.slot == wish.slot {
    @breaks[at].wish = wanted
    @reopen_uncleared()
  } else {
    if @is_held(is_second) or not @has_room(wanted, is_second) { return false }
    _ = @breaks.remove(at)
    @breaks.push(Break { wish: wanted, is_second })
  }

  true
}

// The only volunteer who may come off the break is the one whom her form had there.
fn PlainMarket.change_as_shown(edit self, wish: Wish, shown: Who?, wanted: Wish) -> Bool {
  var changed = copy self
  if not changed.change(wish, wanted) { return false }
  holder = @volunteer_on(wish)
  if holder is not none and holder != shown and changed.volunteer_on(wanted) is none {
    return false
  }

  @breaks = changed.breaks
  true
}

fn PlainMarket.keep(edit self, wish: Wish, who: Who, wanted: Wish) -> Bool {
  at = @find(wish) else return false
  if @breaks[at].volunteer != who or wanted.slot <= @under_way { return false }
  if not @at_tent(wanted.slot).has(who) { return false }
  if wanted.need is :sell and not @cleared.has(who) { return false }
  if not @change(wish, wanted) { return false }
  @breaks[@breaks.size - 1].volunteer = who
  true
}

fn PlainMarket.cancel(edit self, wish: Wish) -> Bool {
  at = @find(wish) else return false
  if @has_begun(@breaks[at]) or @under_way >= slot_count { return false }
  _ = @breaks.remove(at)
  for edit other in @breaks {
    if other.wish.farmer == wish.farmer and other.is_second {
      (other.is_second, other.turn) = (false, 0)
    }
  }

  true
}

fn PlainMarket.cover(edit self, wish: Wish, who: Who) -> Bool {
  at = @find(wish) else return false
  if @status(@breaks[at]) != "open" or not @at_tent(wish.slot).has(who) { return false }
  if wish.need is :sell and not @cleared.has(who) { return false }
  @breaks[at].volunteer = who
  true
}

// A volunteer may withdraw whatever the request has been changed to.
fn PlainMarket.withdraw(edit self, wish: Wish, who: Who) -> Bool {
  at = @breaks.find_where(it => Wish { ..it.wish, need: wish.need } == wish) else return false
  if @breaks[at].volunteer != who or wish.slot < @under_way { return false }
  @reopen(at)
  true
}

fn PlainMarket.reopen(edit self, at: Int) {
  @breaks[at].volunteer = none
  if @status(@breaks[at]) == "standby" {
    @breaks[at].turn = (@breaks.map(it => it.turn).min() else 0) - 1
  }
}

fn PlainMarket.work(edit self, who: Who, from: Int, until: Int) -> Bool {
  if @kind_of(who) != :volunteer { return false }
  for slot in max(0, @under_way)..slot_count {
    @duty.retain(it => it != (slot, who))
    if from <= slot < until { @duty.push((slot, who)) } else { @do_without(who, slot) }
  }

  true
}

fn PlainMarket.do_without(edit self, who: Who, slot: Int) {
  for edit booked in @breaks {
    if booked.wish.slot == slot and booked.volunteer == who { booked.volunteer = none }
  }

  if not @at_tent(slot).is_empty() { return }
  covered =
    @line(slot).filter(it => it.volunteer is not none).sorted_by(it => (it.is_second, it.turn))
  if covered.last() is some(last) and @find(last.wish) is some(at) { @breaks[at].volunteer = none }
}

fn PlainMarket.give_way(edit self, slot: Int) {
  seconds = @line(slot).filter(it => it.is_second and it.volunteer is not none)
  for second in seconds.sorted_by(it => it.turn).reversed() {
    is_needed = @line(slot).any(it => not it.is_second and @status(it) == "standby")
    if is_needed and @find(second.wish) is some(at) { @breaks[at].volunteer = none }
  }
}

pub fn PlainMarket.losses_without(self, who: Who, slot: Int) -> Int {
  var left = copy self
  _ = left.take_step(:go_home(who))
  @line(slot).count(it => it.volunteer is not none)
    - left.line(slot).count(it => it.volunteer is not none)
}

fn PlainMarket.set_cleared(edit self, who: Who, is_cleared: Bool) -> Bool {
  if @kind_of(who) != :volunteer { return false }
  @cleared.retain(it => it != who)
  if is_cleared { @cleared.push(who) }
  @reopen_uncleared()
  true
}

fn PlainMarket.reopen_uncleared(edit self) {
  for at, booked in copy @breaks {
    if booked.wish.need is :watch or booked.wish.slot < @under_way { continue }
    if booked.volunteer is some(who) and not @cleared.has(who) { @reopen(at) }
  }
}

fn PlainMarket.set_kind(edit self, who: Who, kind: Kind) -> Bool {
  if kind != :volunteer { _ = (@work(who, 0, 0), @set_cleared(who, false)) }
  @kinds[Int(who)] = kind
  true
}

// ## Filling

fn PlainMarket.save_plan(edit self, may_move: Bool, seen: [Planned]) -> Bool {
  var filled = copy self
  lines = filled.fill(may_move)
  if lines.is_empty() or lines.size != seen.size or not lines.all(it => seen.has(it)) {
    return false
  }

  @breaks = filled.breaks
  true
}

// Returns the plan's lines, in the order that they were written.
pub fn PlainMarket.fill(edit self, may_move: Bool) -> List<Planned> {
  var lines = List<Planned>()
  while @fill_one(may_move) is some(more) { lines += more }
  lines
}

fn PlainMarket.fill_one(edit self, may_move: Bool) -> List<Planned>? {
  uncovered = @breaks
    .filter(it => it.volunteer is none)
    .sorted_by(it => (it.wish.slot, it.wish.need is :watch, it.turn))
  (firsts, seconds) =
    (uncovered.filter(it => not it.is_second), uncovered.filter(it => it.is_second))
  var tries = firsts.map(it => (it.wish, it.wish.slot))
  for first in firsts {
    if not may_move { break }
    slots = List.filled_by(slot_count, slot => slot).filter(slot => @free_places(slot) > 0)
    tries += slots.sorted_by(slot => (slot - first.wish.slot).abs()).map(slot => (first.wish, slot))
  }

  if firsts.is_empty() { tries += seconds.map(it => (it.wish, it.wish.slot)) }
  for (wish, slot) in tries {
    var tried = copy self
    lines = tried.fill_at(wish, slot) else continue
    @breaks = tried.breaks
    return lines
  }

  none
}

// This may leave the market half changed if it returns none.
fn PlainMarket.fill_at(edit self, asked: Wish, slot: Int) -> List<Planned>? {
  wish = Wish { ..asked, slot }
  if slot <= @under_way or not @change(asked, wish) { return none }
  var lines = List<Planned>()
  if @choose(wish) is none {
    watched = try @line(slot)
      .filter(it => it.wish.need is :watch and it.volunteer is some(who) and @cleared.has(who))
      .sorted_by(it => (it.is_second, it.turn))
      .last()
    relief = try @choose(watched.wish)
    @breaks[try @find(watched.wish)].volunteer = relief
    lines.push(Planned {
      wish: watched.wish,
      volunteer: relief,
      old_slot: slot,
      old_volunteer: watched.volunteer,
    })
  }

  volunteer = try @choose(wish)
  if not @cover(wish, volunteer) { return none }
  lines + [Planned { wish, volunteer, old_slot: asked.slot, old_volunteer: none }]
}

fn PlainMarket.choose(self, wish: Wish) -> Who? {
  sellers = @at_tent(wish.slot).filter(who => @cleared.has(who))
  others = @at_tent(wish.slot).filter(who => not @cleared.has(who))
  remaining = if wish.need is :sell or others.is_empty() { sellers } else { others }
  remaining.min_by(who => (@breaks.count(it => it.volunteer == who), who.name))
}

pub fn PlainMarket.why_uncovered(self, booked: Break) -> Text {
  if booked.wish.slot <= @under_way { return "begun" }
  if @status(booked) == "open" { "no_seller" } else { @status(booked) }
}

// ## Drawing steps
// Most steps are about a request that's there and someone of the right kind, or few would do
// anything.

fn PlainMarket.draw_person(self, kind: Kind) -> Who {
  fitting = Who.all.filter(who => @kind_of(who) == kind)
  if fitting.is_empty() or Sim.below(12) == 0 { sim.one_of(Who.all) } else { sim.one_of(fitting) }
}

// Later slots are likelier, so that lines form in them.
fn draw_slot() -> Int { max(Sim.below(slot_count), Sim.below(slot_count)) }

// Draws any step but a change of someone's kind.
pub fn PlainMarket.draw_step(self) -> Step {
  fresh = Wish { slot: draw_slot(), farmer: @draw_person(:farmer), need: sim.one_of(Need.all) }
  booked = sim.one_of(@breaks + [Break { wish: fresh, is_second: false }])
  who = @draw_person(:volunteer)
  shown = sim.one_of([booked.volunteer, booked.volunteer, none, some(who)])
  match Sim.below(28) {
    0..=4 => :ask(fresh)
    5..=12 => :cover(booked.wish, who)
    13 => :change(booked.wish, shown, fresh.slot, fresh.need)
    14 => :change(booked.wish, shown, booked.wish.slot, fresh.need)
    15 => :cancel(booked.wish)
    16 => :withdraw(booked.wish, sim.one_of([who, booked.volunteer else who]))
    17 | 18 => :shift(who, @shift_of(who), 0, slot_count)
    19 => :shift(who, @shift_of(who), Sim.below(slot_count), draw_slot() + 1)
    20 => :go_home(who)
    21 => @draw_fill()
    22..=24 => {
      covered = sim.one_of(@breaks.filter(it => it.volunteer is not none) + [booked])
      kept = if Sim.below(6) == 0 { who } else { covered.volunteer else who }
      :keep(covered.wish, kept, fresh.slot, sim.one_of([covered.wish.need, fresh.need]))
    }
    else => :set_cleared(who, Sim.below(3) > 0)
  }
}

pub fn PlainMarket.draw_fill(self) -> Step {
  var filled = copy self
  may_move = Sim.below(3) > 0
  :fill(may_move, filled.fill(may_move))
}

// A farmer asks for her first break, or moves the one that she has.
pub fn PlainMarket.draw_first_break(self) -> Step {
  wish = Wish { slot: draw_slot(), farmer: @draw_person(:farmer), need: sim.one_of(Need.all) }
  first = @breaks.first_where(it => it.wish.farmer == wish.farmer and not it.is_second)
  if first is some(hers) {
    :change(hers.wish, hers.volunteer, wish.slot, wish.need)
  } else {
    :ask(wish)
  }
}

// Someone who is cleared is often sent to watch, and a selling break then joins that slot.
pub fn PlainMarket.draw_tangle(self) -> List<Step> {
  :change(hers, shown, slot, _) =
    @draw_first_break() else return [@draw_first_break(), @draw_step()]
  if Sim.below(2) == 0 { return [@draw_step(), @draw_step(), @draw_step()] }
  watched = Wish { ..hers, slot, need: :watch }
  selling = match @draw_first_break() {
    :change(wish, holder, _, _) => Step.change(wish, holder, slot, :sell)
    else => :ask(Wish { slot, farmer: @draw_person(:farmer), need: :sell })
  }

  [:change(hers, shown, slot, :watch), :cover(watched, sim.one_of(@cleared + [Who.val])), selling]
}
