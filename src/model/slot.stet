// One slot of a sheet: the volunteers on duty, and the line of requests for a break.
import server/store
import ./hours { Period }
import ./refusal { Refusal }
import ./request { Need, Request, Round, Volunteer }

type Precedence = Int where it >= 0

// Only this file can change a Slot, and everything in it is proved to keep these claims.
pub type Slot {
  pub readonly period: Period,
  pub readonly crew: Set<Text> = Set(),
  pub readonly line: List<Request> = [],  // in the order that they were asked for

  // By farmer, the requests that `reopen` has put at the front. The latest has the highest number.
  moved_up: Map<Text, Precedence> = Map(),
}
  // Nobody is booked at two stalls at once.
  // allow(slow-guard): A line never outgrows the farmers whom a manager has let in.
  claim every i, a in @line {
    every j, b in @line {
      i == j or a.volunteer_id is none or a.volunteer_id != b.volunteer_id
    }
  }
  // No farmer is in the line twice.
  // allow(slow-guard): It's the same short line.
  claim every i, a in @line {
    every j, b in @line { i == j or a.farmer_id != b.farmer_id }
  }
  // Whoever is covering is on duty.
  claim every request in @line {
    if request.volunteer_id is some(id) { @crew.has(id) }
  }
  // If anyone is on duty, someone is left at the information tent.
  claim @crew.size == 0 or @line.count(request => request.volunteer_id is not none) < @crew.size
  claim every method { @period == old @period }
  claim every method { @orders_new_firsts(old self) }
  claim every method except [add, reopen, make_first] { identical(@moved_up, old @moved_up) }

pub Slot is store.Row

pub fn Slot.new(period: Period) -> Slot { Slot { period } }

fn count_covered(line: [Request]) -> Int { line.count(request => request.is_covered()) }

pub fn Slot.places(self) -> Int { max(0, @crew.size - 1) }
pub fn Slot.free_places(self) -> Int { max(0, @places() - @line.size) }

// These return a position in the line.
pub fn Slot.find_farmer(self, id: Str) -> Int? { @line.find_where(it => it.farmer_id == id) }
pub fn Slot.find_volunteer(self, id: Str) -> Int? { @line.find_where(it => it.volunteer_id == id) }

pub fn Slot.has_break(self, farmer_id: Str, round: Round) -> Bool {
  @line.any(it => it.farmer_id == farmer_id and it.round == round)
}

// ## Asking

// `may_displace` says that the request is a first break which the sheet has no other place for.
pub spec fn Slot.has_room_for(self, farmer_id: Str, now: Moment, may_displace: Bool) -> Bool {
  has_place_for_first = @line.count(it => it.round is :first) + 1 < @crew.size
  now < @period.ends_at
    and (@line.size + 1 < @crew.size
      or (may_displace and now < @period.starts_at and has_place_for_first))
    and every other in @line { other.farmer_id != farmer_id }
}

pub fn Slot.add_refusal(self, farmer_id: Str, now: Moment, may_displace: Bool = false) -> Refusal? {
  if @period.has_ended(now) { return :slot_ended }
  if @find_farmer(farmer_id) is not none { return :already_in_slot }
  displaces = may_displace
    and not @period.has_begun(now)
    and @line.count(it => it.round is :first) < @places()
  if @free_places() == 0 and not displaces { return :slot_full }
  none
}

pub spec fn Slot.may_keep(self, volunteer_id: Str, now: Moment) -> Bool {
  now < @period.starts_at
    and @crew.has(volunteer_id)
    and every other in @line { other.volunteer_id != volunteer_id }
}

// Returns why this volunteer can't come along with a break that moves here.
pub fn Slot.keep_refusal(self, volunteer_id: Str, now: Moment) -> Refusal? {
  if @period.has_begun(now) { return :slot_begun }
  if not @crew.has(volunteer_id) { return :off_duty }
  if @find_volunteer(volunteer_id) is not none { return :busy }
  none
}

// A request that has a volunteer brings them along.
pub fn Slot.add(edit self, request: Request, now: Moment, may_displace: Bool = false) {
  require not may_displace or (request.round is :first and not request.is_covered())
  claim succeeds
    == ((old self).has_room_for(request.farmer_id, now, may_displace)
      and (request.volunteer_id is not some(id) or (old self).may_keep(id, now)))
  claim if fails { identical(self, old self) } else { @has_added(request, old self, now) }
  claim @keeps_firsts(request.farmer_id, old self)
  claim every at in 0..@line.size {
    @precedence(at) == if at < old @line.size { (old self).precedence(at) } else { 0 }
  }

  claim if succeeds {
    every id: Text {
      every round: Round {
        @has_break(id, round)
          == ((old self).has_break(id, round)
            or (id == request.farmer_id and round == request.round))
      }
    }
  }

  if @add_refusal(request.farmer_id, now, may_displace: may_displace) is some(refusal) {
    fail refusal
  }

  if request.volunteer_id is some(id) and @keep_refusal(id, now) is some(refusal) { fail refusal }
  _ = @moved_up.swap_remove(request.farmer_id)  // She may have been in this line before.
  @line.push(request)
  @give_way(now)
}

// The request is at the back of the line, with a volunteer or a place for one. Nobody has given way
// if a place was free.
pub spec fn Slot.has_added(self, request: Request, was: Slot, now: Moment) -> Bool {
  @has_line(was.line + [request], now)
    and (request.volunteer_id is not none or @has_place(was.line.size))
    and @puts_firsts_first(now)
    and (@line == was.line + [request] or was.line.size + 1 >= was.crew.size)
}

pub fn Slot.remove(edit self, at: Int) {
  require 0 <= at < @line.size
  claim @keeps_firsts(old @line[at].farmer_id, old self)

  _ = @line.remove(at)
  prove every i, request in old @line {
    i == at
      or (@line[i - Int(i > at)] == request
        and (@has_place(i - Int(i > at)) or not (old self).has_place(i)))
  } by {
    if i != at { nobody_falls_back(self, old self, at, i, old @line.size) }
  }
}

// Once the request at `gone` has been removed, no more are ahead of the one that was at `at`.
proof fn nobody_falls_back(slot: Slot, was: Slot, gone: Int, at: Int, size: Int) {
  require 0 <= gone < was.line.size, 0 <= at < was.line.size, at != gone, 0 <= size <= was.line.size
  require slot.line == was.line[..gone] + was.line[gone + 1..],
    identical(slot.moved_up, was.moved_up)
  claim slot.count_ahead(at - Int(at > gone), size - Int(size > gone)) <= was.count_ahead(at, size)

  if size > 0 { nobody_falls_back(slot, was, gone, at, size - 1) }
}

pub fn Slot.set_need(edit self, at: Int, need: Need) { @line[at].need = need }

// This is the line with her request, if she has one here, as a first break.
pub spec fn Slot.line_promoting(self, farmer_id: Str) -> [Request] {
  @line.map(it => if it.farmer_id == farmer_id { Request { ..it, round: :first } } else { it })
}

// Nothing has changed but that her request, if she has one here, is now a first break.
pub spec fn Slot.is_promoted(self, farmer_id: Str, was: Slot) -> Bool {
  @period == was.period
    and identical(@crew, was.crew)
    and @line.size == was.line.size
    and every at, request in was.line {
      @line[at]
        == if request.farmer_id == farmer_id {
          Request { ..request, round: :first }
        } else {
          request
        }
    }
}

pub fn Slot.make_first(edit self, farmer_id: Str) {
  claim @is_promoted(farmer_id, old self)
  claim every at, was in old @line {
    (was.farmer_id == farmer_id and was.round is :second)
      or @precedence(at) == (old self).precedence(at)
  }

  at = @find_farmer(farmer_id) else return
  if @line[at].round is :first { return }
  @line[at].round = :first
  _ = @moved_up.swap_remove(farmer_id)  // That only put her ahead of other second breaks.
}

// ## Covering

fn Slot.precedence(self, at: Int) -> Int {
  require 0 <= at < @line.size

  @moved_up.get(@line[at].farmer_id) else 0
}

// First breaks go before second ones, each in the order of asking unless one has been moved up.
pub spec fn Slot.goes_before(self, a: Int, b: Int) -> Bool {
  require 0 <= a < @line.size, 0 <= b < @line.size

  if @line[a].round != @line[b].round { return @line[a].round is :first }
  if @precedence(a) == @precedence(b) { a < b } else { @precedence(a) > @precedence(b) }
}

// A second break that has just become a first passes no first break that was asked for before it.
// Only one that a withdrawal has put at the front passes it in turn.
spec fn Slot.orders_new_firsts(self, was: Slot) -> Bool {
  every at, request in @line {
    if request.round is :first and was.has_break(request.farmer_id, :second) {
      every i, other in @line {
        other.round is :second or @goes_before(i, at) == (i < at or @precedence(i) > 0)
      }
    }
  }
}

// Each position in the line is as far ahead as it was, and is covered if it was.
pub spec fn Slot.keeps_order(self, was: Slot) -> Bool {
  @line.size == was.line.size and every at, request in was.line {
    @line[at].round == request.round
      and @line[at].volunteer_id == request.volunteer_id
      and @precedence(at) == was.precedence(at)
      and @has_place(at) == was.has_place(at)
  }
}

// Of the line's first `size` requests, these are covered or go before the one at `at`.
spec fn Slot.count_ahead(self, at: Int, size: Int) -> Int {
  require 0 <= at < @line.size, 0 <= size <= @line.size

  range_list(0, size).count(i => @line[i].volunteer_id is not none or @goes_before(i, at))
}

// A volunteer is left for this request, after the tent and those that are ahead of it.
pub spec fn Slot.has_place(self, at: Int) -> Bool {
  require 0 <= at < @line.size

  1 + @count_ahead(at, @line.size) < @crew.size
}

pub spec fn Slot.is_fair_claim(self, at: Int, volunteer: Volunteer, now: Moment) -> Bool {
  require 0 <= at < @line.size

  now < @period.ends_at
    and @line[at].volunteer_id is none
    and @has_place(at)
    and (@line[at].need is :watch or volunteer.handles_money)
    and @crew.has(volunteer.id)
    and every other in @line { other.volunteer_id != volunteer.id }
}

// A line can be longer than its slot's places once volunteers have left, or the sheet is full.
pub fn Slot.is_on_standby(self, at: Int) -> Bool {
  require 0 <= at < @line.size
  claim result == (@line[at].volunteer_id is none and not @has_place(at))

  if @line[at].is_covered() { return false }
  own_turn = @turn(at)
  var ahead = 0
  for i, other in @line {
    if other.is_covered() or @turn(i) < own_turn { ahead += 1 }
  }

  ahead >= @places()
}

// The lowest goes first.
pub fn Slot.turn(self, at: Int) -> (Bool, Int, Int) {
  require 0 <= at < @line.size

  (@line[at].round is :second, -@precedence(at), at)
}

pub fn Slot.cover_refusal(self, at: Int, volunteer: Volunteer, now: Moment) -> Refusal? {
  require 0 <= at < @line.size

  if @period.has_ended(now) { return :slot_ended }
  if @line[at].is_covered() { return :already_covered }
  if @line[at].need is :sell and not volunteer.handles_money { return :not_cleared }
  if not @crew.has(volunteer.id) { return :off_duty }
  if @find_volunteer(volunteer.id) is not none { return :busy }
  if @is_on_standby(at) { return :on_standby }
  none
}

pub fn Slot.cover(edit self, at: Int, volunteer: Volunteer, now: Moment) {
  require 0 <= at < @line.size
  claim succeeds == (old self).is_fair_claim(at, volunteer, now)
  claim if fails { identical(self, old self) }

  // It writes one name, and nothing else.
  spec asked = old @line[at]
  claim identical(@crew, old @crew)
  claim if succeeds {
    @line == (old @line).with_item_at(at, Request { ..asked, volunteer_id: volunteer.id })
  }

  if @cover_refusal(at, volunteer, now) is some(refusal) { fail refusal }
  @line[at].volunteer_id = volunteer.id
}

// Someone from the tent takes over a table. It's never uncovered, so it keeps its place in line.
pub fn Slot.hand_over(edit self, at: Int, volunteer_id: Str, now: Moment) {
  require 0 <= at < @line.size
  claim if fails { identical(self, old self) }
  claim identical(@crew, old @crew) and @line.size == old @line.size
  claim every i, request in old @line { i == at or @line[i] == request }
  claim if succeeds {
    now < @period.starts_at
      and @line[at].volunteer_id == volunteer_id
      and @line[at].is_handed_over(old @line[at])
  }

  if @period.has_begun(now) { fail Refusal.already_begun }
  if not @line[at].is_covered() { fail Refusal.not_covering }
  if @line[at].need is :sell { fail Refusal.not_cleared }
  if not @crew.has(volunteer_id) { fail Refusal.off_duty }
  if @find_volunteer(volunteer_id) is not none { fail Refusal.busy }
  @line[at].reopen()
  @line[at].volunteer_id = volunteer_id
}

// It isn't on standby, unless it's a second break, which can't be claimed while a first one waits.
pub spec fn Slot.keeps_place(self, at: Int) -> Bool {
  require 0 <= at < @line.size

  first_waits = any other in @line { other.round is :first and other.volunteer_id is none }
  @has_place(at) or (@line[at].round is :second and first_waits)
}

pub fn Slot.reopen(edit self, at: Int) {
  require 0 <= at < @line.size

  // The request is open again, in the same place, and no other is touched.
  claim @line.size == old @line.size
  claim @line[at].is_reopened(old @line[at])
  claim every i, request in old @line { i == at or @line[i] == request }
  claim if old @line[at].volunteer_id is not none { @keeps_place(at) }

  // It only passes others if one of them is on standby, and it takes nobody's place.
  claim every i in 0..@line.size {
    @precedence(i) == (old self).precedence(i) or (i == at and @line.size >= @crew.size)
  }

  claim every i in 0..@line.size { i == at or @has_place(i) or not (old self).has_place(i) }

  if not @line[at].is_covered() { return }
  @line[at].reopen()
  proof counts_ahead(self, at, @line.size)
  if not @is_on_standby(at) { return }

  // An earlier request was on standby, and would take its place, so this one goes to the front.
  @moved_up[@line[at].farmer_id] = (@moved_up.values().max() else 0) + 1
  proof counts_ahead(self, at, @line.size)
}

// A request isn't ahead of itself, and only covered ones are ahead of the one at the front.
proof fn counts_ahead(slot: Slot, at: Int, size: Int) {
  require 0 <= at < slot.line.size, 0 <= size <= slot.line.size
  require slot.line[at].volunteer_id is none

  spec is_front = every i, other in slot.line { other.is_covered() or not slot.goes_before(i, at) }
  claim slot.count_ahead(at, size) <= size - Int(at < size)
  claim if is_front {
    slot.count_ahead(at, size) == count_covered(slot.line[..size])
  }

  if size > 0 { counts_ahead(slot, at, size - 1) }
}

// ## Giving way

// Until the slot begins, no first break is on standby while a second one is covered.
pub spec fn Slot.puts_firsts_first(self, now: Moment) -> Bool {
  has_covered_second = any other in @line {
    other.round is :second and other.volunteer_id is not none
  }

  now >= @period.starts_at or not has_covered_second or every at, request in @line {
    request.round is :second or request.volunteer_id is not none or @has_place(at)
  }
}

// It was a covered second break, behind all that still are, and no place is left for it.
pub spec fn Slot.has_given_way(self, at: Int, was: Request, now: Moment) -> Bool {
  require 0 <= at < @line.size

  now < @period.starts_at
    and was.round is :second
    and was.volunteer_id is not none
    and @line[at].is_reopened(was)
    and @line.count(it => it.round is :first or it.volunteer_id is not none) + 1 >= @crew.size
    and every i, other in @line { other.volunteer_id is none or @goes_before(i, at) }
}

// The slot has this line, apart from any second breaks that have given way.
pub spec fn Slot.has_line(self, line: [Request], now: Moment) -> Bool {
  @line.size == line.size
    and every at, was in line { @line[at] == was or @has_given_way(at, was, now) }
}

// Every other farmer's first break is as it was, and none is newly on standby.
pub spec fn Slot.keeps_firsts(self, farmer_id: Str, was: Slot) -> Bool {
  every at, request in was.line {
    request.round is :second or request.farmer_id == farmer_id or any i, kept in @line {
      kept == request and (kept.volunteer_id is not none or @has_place(i) or not was.has_place(at))
    }
  }
}

// This follows each change that can put a first break on standby.
pub fn Slot.give_way(edit self, now: Moment) {
  claim @puts_firsts_first(now)
  claim @has_line(old @line, now) and identical(@crew, old @crew)

  if @period.has_begun(now) { return }
  while @line.count(it => it.round is :first or it.is_covered()) > @places() {
    at = @last_covered() else return
    if @line[at].round is :first { return }
    @line[at].reopen()
  }
}

fn Slot.last_covered(self) -> Int? {
  covered = List.filled_by(@line.size, at => at).filter(at => @line[at].is_covered())
  covered.max_by(at => @turn(at))
}

// ## Going on and off duty

pub spec fn Slot.is_joined_by(self, volunteer_id: Str, was: Slot) -> Bool {
  @line == was.line and every id: Text { @crew.has(id) == (id == volunteer_id or was.crew.has(id)) }
}

pub fn Slot.join(edit self, volunteer_id: Str) {
  claim @is_joined_by(volunteer_id, old self)

  @crew.add(volunteer_id)
}

// Either they're covering it, or they're alone at the tent and it's the last covered break in line.
spec fn Slot.needs(self, at: Int, volunteer_id: Str) -> Bool {
  require 0 <= at < @line.size

  holder = @line[at].volunteer_id else return false
  is_alone_at_tent = @crew.has(volunteer_id)
    and @line.all(it => it.volunteer_id != volunteer_id)
    and @line.count(it => it.volunteer_id is not none) == @crew.size - 1
  is_last = every i, other in @line { other.volunteer_id is none or not @goes_before(at, i) }
  holder == volunteer_id or (is_alone_at_tent and is_last)
}

pub spec fn Slot.is_left_by(self, volunteer_id: Str, was: Slot, now: Moment) -> Bool {
  @line.size == was.line.size
    and every id: Text { @crew.has(id) == (id != volunteer_id and was.crew.has(id)) }
    and (if was.crew.has(volunteer_id) { @puts_firsts_first(now) } else { @line == was.line })
    and every at, request in was.line {
      if was.needs(at, volunteer_id) {
        @line[at].is_reopened(request)
      } else {
        @line[at] == request or @has_given_way(at, request, now)
      }
    }
}

pub fn Slot.leave(edit self, volunteer_id: Str, now: Moment) {
  // Just the break that can't do without them reopens, and any that then have to give way. No
  // farmer loses her place in line.
  claim @is_left_by(volunteer_id, old self, now)

  if not @crew.has(volunteer_id) { return }
  @take_off_duty(volunteer_id)
  @give_way(now)
}

fn Slot.take_off_duty(edit self, volunteer_id: Str) {
  claim count_covered(@line) >= count_covered(old @line) - 1

  // The slot loses a place, so unlike a withdrawal, this doesn't move the request up to keep it.
  if @depends_on(volunteer_id) is some(at) { @line[at].reopen() }
  @crew.swap_remove(volunteer_id)
}

// Returns the position of the break that would reopen if this volunteer left. That's the one
// they're covering, or if they're alone at the tent, the last in line, whose volunteer takes over.
fn Slot.depends_on(self, volunteer_id: Str) -> Int? {
  if @find_volunteer(volunteer_id) is some(at) { return at }
  if not @crew.has(volunteer_id) or count_covered(@line) < @places() { return none }
  @last_covered()
}

// Returns how many breaks would lose their cover if this volunteer left.
pub fn Slot.losses_without(self, volunteer_id: Str, now: Moment) -> Int {
  if not @crew.has(volunteer_id) or @period.has_ended(now) { return 0 }
  if @free_places() > 0 { return Int(@find_volunteer(volunteer_id) is not none) }
  var left = copy self
  left.leave(volunteer_id, now)
  count_covered(@line) - count_covered(left.line)
}
