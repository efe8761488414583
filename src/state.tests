// These tests break each rule in `State.rules` on purpose. The mutations never do, so nothing else
// would notice if a rule were weakened or removed.
import ./model/hours { hours }

// Returns the rule that stops `user_id` from making this edit, or none. Meg is the manager.
fn broken_rule(before: State, user_id: Str, make_edit: fn(edit State)) -> Text? {
  role = if user_id == "meg" { Role.manager } else { Role.member }
  var after = copy before, tx = saved_state.fake_tx(user_id, Moment.epoch(), role.rank())
  make_edit(edit after)
  saved_state.run_rules(before, after, edit tx)
  tx.broken_rule.map(rule => "{rule.text()}")
}

test "only a manager lets people in or clears them" {
  rule = "only a manager lets people in or clears them"
  newcomer = Person { name: "Val", kind: :newcomer }
  promoted = each(Person { ..newcomer, kind: :volunteer }, Person { ..newcomer, is_cleared: true })
  expect broken_rule(State {}, "val", db => db.people.put("val", newcomer)) is none
  expect broken_rule(State {}, "meg", db => db.people.put("val", promoted)) is none
  expect broken_rule(State {}, "val", db => db.people.put("val", promoted)) == rule
  expect broken_rule(State {}, "wes", db => db.people.put("val", newcomer)) == rule
}

test "no two market days overlap" {
  var before = State {}
  before.sheets.put("am", Sheet("Morning", hours("2027-03-06", "08:00", "12:00")))
  midday = Sheet("Midday", hours("2027-03-06", "11:40", "14:00"))
  afternoon = Sheet("Afternoon", hours("2027-03-06", "12:00", "14:00"))
  expect broken_rule(before, "meg", db => db.sheets.put("pm", afternoon)) is none
  expect broken_rule(before, "meg", db => db.sheets.put("pm", midday))
    == "no two market days overlap"
}
