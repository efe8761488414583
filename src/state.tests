// These tests break each rule in `State.rules` on purpose. The mutations never do, so nothing else
// would notice if a rule were weakened or removed.
import ./model/hours { early, hours }
import ./model/refusal { Refusal }
import ./model/request { Need }
import ./model/sheet { Amendment, Shift, cleared, spot, staffed_sheet }

// Returns the rule that stops `user_id` from making this edit, or none. Meg is the manager.
fn broken_rule(
  before: State,
  user_id: Str,
  make_edit: fn(edit State),
  now: Moment = early,
) -> Text? {
  role = if user_id == "meg" { Role.manager } else { Role.member }
  var after = copy before, tx = saved_state.fake_tx(user_id, now, role.rank())
  make_edit(edit after)
  saved_state.run_rules(before, after, edit tx)
  tx.broken_rule.map(rule => "{rule.text()}")
}

test "only a manager lets people in or clears them" {
  rule = "only a manager lets people in or clears them"
  newcomer = Person { name: "Val", kind: :newcomer }
  promoted = each(Person { ..newcomer, kind: :volunteer }, Person { ..newcomer, is_cleared: true })
  expect broken_rule(State {}, "val", db => db.people.put("val", newcomer)) is none
  expect broken_rule(State {}, "meg", db => db.people.put("val", promoted)) is none
  expect broken_rule(State {}, "val", db => db.people.put("val", promoted)) == rule
  expect broken_rule(State {}, "wes", db => db.people.put("val", newcomer)) == rule
}

test "no two market days overlap" {
  var before = State {}
  before.sheets.put("am", Sheet("Morning", hours("2027-03-06", "08:00", "12:00")))
  midday = Sheet("Midday", hours("2027-03-06", "11:40", "14:00"))
  afternoon = Sheet("Afternoon", hours("2027-03-06", "12:00", "14:00"))
  expect broken_rule(before, "meg", db => db.sheets.put("pm", afternoon)) is none
  expect broken_rule(before, "meg", db => db.sheets.put("pm", midday))
    == "no two market days overlap"
}

// Val is cleared, and is selling for Fay. Gus has asked for selling too, and has nobody yet.
fn market() -> State {
  var db = State {}, sheet = staffed_sheet()
  for id in ["val", "wes", "zoe"] {
    db.people.put(id, Person { name: "Someone", kind: :volunteer, is_cleared: id == "val" })
  }

  for id in ["fay", "gus", "hal"] { db.people.put(id, Person { name: "Someone", kind: :farmer }) }
  sheet.ask(spot(0, "fay"), :sell, early)
  sheet.cover(spot(0, "fay"), cleared("val"), early)
  sheet.ask(spot(1, "gus"), :sell, early)
  db.sheets.put("sat", sheet)
  db
}

fn State.write(edit self, write: fn(edit Sheet) fails Refusal) {
  _ = @sheets.update("sat", sheet => write(edit sheet))
}

// Returns the rule that stops `user_id` from writing this on the market's sheet, or none.
fn broken_by(
  user_id: Str,
  write: fn(edit Sheet) fails Refusal,
  before: State = market(),
  now: Moment = early,
) -> Text? {
  broken_rule(before, user_id, db => db.write(write), now: now)
}

test "only a manager writes for someone else" {
  rule = "only a manager writes for someone else"
  expect broken_by(each("hal", "meg"), it => it.ask(spot(2, "hal"), :watch, early)) is none
  expect broken_by("fay", it => it.ask(spot(2, "hal"), :watch, early)) == rule
  expect broken_by("fay", it => it.cancel(spot(1, "gus"), early)) == rule
  expect broken_by("wes", it => it.cover(spot(1, "gus"), cleared("val"), early)) == rule
  expect broken_by("wes", it => it.withdraw(spot(0, "fay"), "val")) == rule
  expect broken_by("wes", it => it.end_shift("zoe", early)) == rule
  expect broken_rule(market(), "wes", db => db.sheets.remove("sat")) == rule
}

test "a farmer may bring the volunteer who was on her break to a new slot, and nobody else" {
  rule = "only a manager writes for someone else"
  moving = broken_by(each("fay", "meg"), it => it.move(spot(0, "fay"), 2, early, kept_id: "val"))
  expect moving is none
  expect broken_by(each("gus", "val"), it => it.move(spot(0, "fay"), 2, early, kept_id: "val"))
    == rule
  (farmer_id, from, volunteer_id) = each(("fay", 0, "wes"), ("gus", 1, "val"))
  choosing = broken_by(farmer_id, sheet => {
    wanted = Amendment { slot: 2, need: :watch, shown_id: "val" }
    sheet.change(spot(from, farmer_id), wanted, false, early)
    sheet.cover(spot(2, farmer_id), cleared(volunteer_id), early)
  })

  expect choosing == rule
}

test "a farmer can't bring a volunteer to her other break, or once either slot has begun" {
  rule = "only a manager writes for someone else"
  var before = market()
  before.write(sheet => {
    sheet.cover(spot(1, "gus"), cleared("val"), early)
    sheet.ask(spot(3, "fay"), :watch, early)
  })

  copying = broken_by("fay", sheet => {
    sheet.move(spot(3, "fay"), 2, early)
    sheet.cover(spot(2, "fay"), cleared("val"), early)
  }, before: before)

  expect copying == rule
  before.write(sheet => sheet.move(spot(0, "fay"), 2, early, kept_id: "val"))
  (farmer_id, from, to, begun) = each(("fay", 2, 0, 0), ("gus", 1, 3, 1))
  late = broken_by(
    farmer_id,
    it => it.move(spot(from, farmer_id), to, early, kept_id: "val"),
    before: before,
    now: staffed_sheet().slots[begun].period.starts_at,
  )

  expect late == rule
}

fn broken_once_fay_has_left(user_id: Str, write: fn(edit Sheet) fails Refusal) -> Text? {
  var before = market()
  before.people.put("fay", Person { name: "Fay", kind: :off_roster })
  broken_by(user_id, write, before: before)
}

test "a former farmer's request may go with its volunteer, and nothing else is excused" {
  rule = "only a manager writes for someone else"
  hers = spot(0, "fay")
  expect broken_once_fay_has_left("val", it => it.cancel(hers, early)) is none
  expect broken_once_fay_has_left(each("wes", "gus"), it => it.cancel(hers, early)) == rule
  expect broken_once_fay_has_left("val", it => it.set_need(hers, :watch, true, early)) == rule
  expect broken_once_fay_has_left("val", it => it.move(hers, 2, early)) == rule

  // Wes is still at the tent, so Zoe's leaving doesn't take Val off.
  leaving = broken_once_fay_has_left("zoe", sheet => {
    sheet.end_shift("zoe", early)
    sheet.cancel(hers, early)
  })

  expect leaving == rule
}

test "a former farmer's request may go late, if an earlier release took its volunteer off" {
  var before = market()
  for id in ["fay", "gus"] {
    before.people.put(id, Person { name: "Someone", kind: :off_roster })
  }

  before.write(sheet => sheet.withdraw(spot(0, "fay"), "val"))
  gone = each(spot(0, "fay"), spot(1, "gus"))
  rule = broken_by("wes", it => it.cancel(gone, early), before: before)
  expect rule == if gone.slot == 0 { none } else { "only a manager writes for someone else" }
}

test "a claim never replaces another" {
  rule = broken_by("meg", sheet => {
    sheet.withdraw(spot(0, "fay"), "val")
    sheet.set_need(spot(0, "fay"), :watch, false, early)
    sheet.cover(spot(0, "fay"), cleared("wes"), early)
  })

  expect rule == "only a swap replaces one name with another"
}

// Val is watching Hal's table, in the same slot as Gus's selling break, which is open.
fn tangled_market() -> State {
  var db = market()
  db.write(sheet => {
    sheet.ask(spot(1, "hal"), :watch, early)
    sheet.cover(spot(1, "hal"), cleared("val"), early)
  })

  db
}

test "a name is only replaced if its volunteer moves over to sell, before the slot begins" {
  rule = "only a swap replaces one name with another"
  begun = staffed_sheet().slots[1].period.starts_at
  (need, moves_over, now, expected) = each<(Need, Bool, Moment, Text?)>(
    (:sell, true, early, none),
    (:sell, false, early, rule),
    (:watch, true, early, rule),
    (:sell, true, begun, rule),
  )
  broken = broken_by("meg", sheet => {
    sheet.set_need(spot(1, "gus"), need, false, early)
    sheet.hand_over(spot(1, "hal"), "wes", early)
    if moves_over { sheet.cover(spot(1, "gus"), cleared("val"), early) }
  }, before: tangled_market(), now: now)

  expect broken == expected
}

test "second breaks wait for every first one" {
  rule = broken_by("meg", sheet => {
    sheet.cover(spot(1, "gus"), cleared("val"), early)
    sheet.ask(spot(3, "fay"), :watch, early)
    sheet.withdraw(spot(1, "gus"), "val")
  })

  expect rule == "second breaks wait for every first one"
}

// Fay has asked for a second break, which has to wait, since Gus's first has reopened.
fn waiting_market() -> State {
  var db = market()
  db.write(sheet => {
    sheet.cover(spot(1, "gus"), cleared("val"), early)
    sheet.ask(spot(3, "fay"), :watch, early)
    sheet.withdraw(spot(1, "gus"), "val")
  })

  db
}

test "a second break isn't claimed or moved while a first one waits" {
  is_moved = each(false, true)
  rule = broken_by("meg", sheet => {
    sheet.cover(spot(1, "gus"), cleared("val"), early)
    hers = spot(3, "fay")
    if is_moved { sheet.move(hers, 2, early) } else { sheet.cover(hers, cleared("val"), early) }
    sheet.withdraw(spot(1, "gus"), "val")
  }, before: waiting_market())

  expect rule == "second breaks wait for every first one"
}

test "a manager may cover the last first break and a second one at once, but not add one" {
  (user_id, is_moved) = each(("meg", false), ("meg", true), ("val", false))
  rule = broken_by(user_id, sheet => {
    sheet.cover(spot(1, "gus"), cleared("val"), early)
    hers = spot(3, "fay")
    if is_moved { sheet.move(hers, 2, early) } else { sheet.cover(hers, cleared("val"), early) }
  }, before: waiting_market())

  is_allowed = user_id == "meg" and not is_moved
  expect rule == if is_allowed { none } else { "second breaks wait for every first one" }
}

// Wes is covering Fay's second break, in the same slot as Gus's first, which is open.
fn crowded_market() -> State {
  var db = market()
  db.write(sheet => {
    sheet.cover(spot(1, "gus"), cleared("val"), early)
    sheet.ask(spot(1, "fay"), :watch, early)
    sheet.cover(spot(1, "fay"), cleared("wes"), early)
    sheet.withdraw(spot(1, "gus"), "val")
  })

  db
}

test "a covered second break gives way to a first, but only before its slot begins" {
  begun = staffed_sheet().slots[1].period.starts_at
  (now, as_if, expected) = each<(Moment, Moment, Text?)>(
    (early, early, none),
    (begun, begun, none),
    (early, begun, "a covered second break gives way to a first"),
    (begun, early, "only a manager writes for someone else"),
  )
  rule = broken_by("zoe", it => it.end_shift("zoe", as_if), before: crowded_market(), now: now)
  expect rule == expected
}

test "a second break can't be made to give way while there's a place for it" {
  rule = broken_by(
    each("gus", "zoe"),
    it => it.withdraw(spot(1, "fay"), "wes"),
    before: crowded_market(),
  )

  expect rule == "only a manager writes for someone else"
}

test "a closed sheet keeps its requests" {
  closing = staffed_sheet().closes_at()
  now = closing - each(0s, 1ms)
  canceling = broken_by(each("gus", "meg"), it => it.cancel(spot(1, "gus"), early), now: now)
  expect canceling == if now == closing { "a closed sheet keeps its requests" } else { none }
  correcting = broken_by("meg", it => it.withdraw(spot(0, "fay"), "val"), now: now)
  expect correcting is none
}

test "only volunteers cover, and only cleared ones sell" {
  rule = "only volunteers cover, and only cleared ones sell"
  expect broken_by("val", it => it.cover(spot(1, "gus"), cleared("val"), early)) is none
  expect broken_by("wes", it => it.cover(spot(1, "gus"), cleared("wes"), early)) == rule
  expect broken_by("mal", it => it.set_shift("mal", Shift { from: 0, until: 1 }, early)) == rule
  uncleared = Person { name: "Val", kind: :volunteer }
  expect broken_rule(market(), "meg", db => db.people.put("val", uncleared)) == rule
  gone = Person { name: "Wes", kind: :off_roster }
  expect broken_rule(market(), "meg", db => db.people.put("wes", gone)) == rule
}

test "only farmers wait for cover" {
  rule = "only farmers wait for cover"
  expect broken_by("val", it => it.ask(spot(2, "val"), :watch, early)) == rule
  gone = Person { name: "Someone", kind: :off_roster }
  expect broken_rule(market(), "meg", db => db.people.put("gus", gone)) == rule
  expect broken_rule(market(), "meg", db => db.people.put("fay", gone)) is none

  // A sheet that already breaks the rule can still be written on.
  var before = market()
  before.people.put("gus", gone)
  asking = broken_by("hal", it => it.ask(spot(2, "hal"), :watch, early), before: before)
  expect asking is none
}

test "only a farmer writes her note" {
  key: (Text, Text) = ("sat", "fay")
  written = Private("fay", Note { text: "Eggs are $7." })
  expect broken_rule(market(), "fay", db => db.notes.put(key, written)) is none
  expect broken_rule(market(), each("val", "meg"), db => db.notes.put(key, written))
    == "only a farmer writes her note"
}
