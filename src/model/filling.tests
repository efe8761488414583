import ./hours { early, hours }
import ./sheet { Shift, ask, book, cleared, spot }

// Each volunteer's id is their name, and those whose names end in "$" are cleared.
pub fn roster_of(names: [Str]) -> Roster {
  volunteers = names.map(name => {
    (Text(name), Person { name, kind: :volunteer, is_cleared: name.ends_with("$") })
  })

  Roster { ..Roster(volunteers), farmers: Set.of(["fay", "gus", "hal", "ida"]) }
}

// There are six slots, and everyone is on duty for all of them.
pub fn sheet_for(roster: Roster) -> Sheet {
  var sheet = Sheet("Mill Street Market", hours("2027-03-06", "10:00", "12:00"))
  for id in roster.volunteers { sheet.set_shift(id, Shift { from: 0, until: 6 }, early) }
  sheet
}

pub fn start_of(sheet: Sheet, slot: Int) -> Moment { sheet.slots[slot].period.starts_at }

// Gives each request's slot, farmer and volunteer once the sheet is filled, as in "0 fay val".
fn filled(
  take sheet: Sheet,
  roster: Roster,
  may_move: Bool = true,
  now: Moment = early,
) -> List<Text> {
  fill(edit sheet, roster, may_move, now)
  var lines = List<Text>()
  for index, slot in sheet.slots {
    for it in slot.line {
      lines.push("{index} {it.farmer_id} {it.volunteer_id else "-"}")
    }
  }

  lines
}

test "selling goes before watching, which goes to someone who isn't cleared if it can" {
  roster = roster_of(["ann$", "val$", "wes", "zoe$"])
  var sheet = sheet_for(roster)
  ask(edit sheet, 0, "fay")
  ask(edit sheet, 0, "gus")
  ask(edit sheet, 0, "hal", need: :sell)
  ask(edit sheet, 1, "ida")
  expect filled(sheet, roster) == ["0 fay wes", "0 gus val$", "0 hal ann$", "1 ida wes"]
}

test "the fewest stalls go first, counting ended ones and the plan so far" {
  roster = roster_of(["val", "wes", "zoe"])
  var sheet = sheet_for(roster)
  book(edit sheet, 0, "fay", "val")
  for (slot, farmer_id) in [(4, "gus"), (3, "hal"), (2, "ida")] { ask(edit sheet, slot, farmer_id) }
  expect filled(sheet, roster, now: start_of(sheet, 1))
    == ["0 fay val", "2 ida wes", "3 hal zoe", "4 gus val"]
}

test "names go as in a dictionary, and two with one name go by id" {
  names: List<(Text, person.PersonName)> = [
    ("a", "Zoe"), ("e", "bo"), ("c", "Émile"), ("d", "Cy"), ("b", "bo"),
  ]
  roster = Roster(names.map(((id, name)) => (id, Person { name, kind: :volunteer })))
  expect roster.volunteers == ["b", "e", "d", "c", "a"]
}

test "a request that a withdrawal put at the front of its line is helped first" {
  roster = roster_of(["ann", "val", "wes"])
  var sheet = sheet_for(roster)
  ask(edit sheet, 0, "fay")
  book(edit sheet, 0, "gus", "wes")
  sheet.end_shift("ann", early)
  sheet.withdraw(spot(0, "gus"), "wes")
  sheet.set_shift("ann", Shift { from: 0, until: 6 }, early)
  expect filled(sheet, roster) == ["0 fay val", "0 gus ann"]
}

test "second breaks are covered just if the plan covers every first one" {
  roster = roster_of(["val", "wes"])
  var sheet = sheet_for(roster)
  book(edit sheet, 0, "fay", "val")
  ask(edit sheet, 1, "fay")
  need = each(Need.watch, :sell)
  ask(edit sheet, 2, "gus", need: need)
  expect filled(sheet, roster)[1..]
    == if need is :watch { ["1 fay val", "2 gus wes"] } else { ["1 fay -", "2 gus -"] }
}

test "no name is written in a slot that has begun, and a closed sheet isn't filled" {
  roster = roster_of(["val", "wes"])
  var sheet = sheet_for(roster)
  ask(edit sheet, 5, "fay")
  expect filled(sheet, roster, now: start_of(sheet, 5) - 1ms) == ["5 fay val"]
  expect filled(sheet, roster, now: start_of(sheet, 5)) == ["5 fay -"]
  expect filled(sheet, roster, now: sheet.closes_at()) fails Refusal.sheet_closed
}

// ## Moving

test "a break moves to the nearest slot where it can be covered, and the earlier on a tie" {
  roster = roster_of(["val$", "wes", "zoe"])
  var sheet = sheet_for(roster)
  for farmer_id in ["fay", "gus"] { ask(edit sheet, 2, farmer_id, need: :sell) }
  expect filled(sheet, roster, may_move: false) == ["2 fay val$", "2 gus -"]
  expect filled(sheet, roster) == ["1 gus val$", "2 fay val$"]
  expect filled(sheet, roster, now: start_of(sheet, 1)) == ["2 fay val$", "3 gus val$"]

  // The slots on each side have a free place, but nobody who could sell.
  book(edit sheet, 1, "hal", "val$", need: :sell)
  ask(edit sheet, 3, "ida", need: :sell)
  expect filled(sheet, roster) == ["0 gus val$", "1 hal val$", "2 fay val$", "3 ida val$"]
}

test "a missed break passes over a full slot, and the slot of her second break" {
  roster = roster_of(["val", "wes", "zoe"])
  var sheet = sheet_for(roster)
  book(edit sheet, 0, "fay", "val")
  ask(edit sheet, 3, "fay")
  sheet.withdraw(spot(0, "fay"), "val")
  for farmer_id in ["gus", "hal"] { ask(edit sheet, 2, farmer_id) }
  expect filled(sheet, roster, now: start_of(sheet, 1))
    == ["2 gus val", "2 hal wes", "3 fay val", "4 fay zoe"]
}

test "a break on standby is covered where it is, once the one ahead of it has moved" {
  roster = roster_of(["val$", "wes", "zoe"])
  var sheet = sheet_for(roster)
  ask(edit sheet, 0, "fay", need: :sell)
  ask(edit sheet, 0, "gus")
  sheet.set_shift("val$", Shift { from: 3, until: 6 }, early)
  expect filled(sheet, roster, may_move: false) == ["0 fay -", "0 gus -"]
  expect filled(sheet, roster) == ["0 gus wes", "3 fay val$"]
}

test "a place that one move frees goes to an earlier break that had nowhere to go" {
  roster = roster_of(["val$", "wes", "zoe"])
  var sheet = sheet_for(roster)
  ask(edit sheet, 3, "gus", need: :sell)
  book(edit sheet, 0, "fay", "wes")
  sheet.cover(spot(3, "gus"), cleared("val$"), early)
  ask(edit sheet, 5, "fay")
  sheet.withdraw(spot(0, "fay"), "wes")
  sheet.set_shift("val$", Shift { from: 5, until: 6 }, early)
  sheet.set_shift("zoe", Shift { from: 3, until: 6 }, early)
  ask(edit sheet, 4, "hal")
  expect filled(sheet, roster, now: start_of(sheet, 1))
    == ["3 fay zoe", "4 hal wes", "5 fay wes", "5 gus val$"]
}

test "a former farmer's request isn't moved" {
  roster = roster_of(["val", "wes"])
  var sheet = sheet_for(roster)
  ask(edit sheet, 0, "gone")
  expect filled(sheet, roster, now: start_of(sheet, 1)) == ["0 gone -"]
}

// ## Swaps

test "of several cleared volunteers who are watching, the last in line moves over" {
  roster = roster_of(["ann$", "val$", "wes", "yan", "zoe"])
  var sheet = sheet_for(roster)
  book(edit sheet, 0, "fay", "wes")
  is_second = each(false, true)
  book(edit sheet, 1, if is_second { "fay" } else { "ida" }, "val$")
  book(edit sheet, 1, "gus", "ann$")
  ask(edit sheet, 1, "hal", need: :sell)

  // A second break is behind a first one, though it was asked for earlier.
  expect filled(sheet, roster)[1..]
    == if is_second {
      ["1 fay yan", "1 gus ann$", "1 hal val$"]
    } else {
      ["1 ida val$", "1 gus yan", "1 hal ann$"]
    }
}

test "nobody is swapped while someone cleared is at the tent" {
  roster = roster_of(["ann$", "val$", "wes"])
  var sheet = sheet_for(roster)
  book(edit sheet, 1, "fay", "ann$")
  ask(edit sheet, 1, "gus", need: :sell)
  expect filled(sheet, roster) == ["1 fay ann$", "1 gus val$"]
}

test "a moved break and a second break can each be given a swap" {
  roster = roster_of(["val$", "wes", "zoe"])
  var sheet = sheet_for(roster)
  book(edit sheet, 2, "fay", "val$")
  book(edit sheet, 4, "hal", "val$")
  ask(edit sheet, 4, "fay", need: :sell)
  ask(edit sheet, 0, "gus", need: :sell)
  expect filled(sheet, roster, now: start_of(sheet, 1))
    == ["2 fay wes", "2 gus val$", "4 hal zoe", "4 fay val$"]
}

test "a swapped break keeps its place in line, with the old name crossed out" {
  roster = roster_of(["ann", "val$", "wes", "zoe"])
  var sheet = sheet_for(roster)
  ask(edit sheet, 1, "gus", need: :sell)
  ask(edit sheet, 1, "hal")
  book(edit sheet, 1, "fay", "val$")
  sheet.end_shift("ann", early)
  fill(edit sheet, roster, false, early)
  expect sheet.request_at(spot(1, "fay")).crossed_out == ["val$"]
  expect sheet.readers_of("fay") == ["val$", "wes"]

  // A withdrawal would have put hers ahead of Hal's, which is on standby. It's still the last.
  sheet.end_shift("zoe", early)
  expect sheet.slots[1].line.map(it => it.volunteer_id else "-") == ["val$", "-", "-"]
}
