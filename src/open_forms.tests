// Someone else may change a value while a form for it is open. Add each form that edits a saved
// value here.
import calls { Edit }
import test_tabs { BrowserTab }
import server/scenarios { wait }
import ./covering
import ./forms { save_overtaken }
import ./main { play }
import ./market { Market, open_market }
import ./people

// Makes the other change before the save is pressed, or while it's on its way.
fn save_after(tab: BrowserTab, button: Str, other_change: fn()) {
  if each(false, true) {
    save_overtaken(tab, button, other_change)
  } else {
    other_change()
    wait(20s)
    tab.click(button)
  }

  wait(20s)
}

test "saving a shift doesn't undo another change to it" with scenarios, test_tabs {
  play(() => {
    Market { meg, val, .. } = open_market()
    going_home = Server.covering.end_shift(val.sheet_id, val.id)
    (was_on_duty, goes_home) = each((true, false), (true, true), (false, false))
    if not was_on_duty { val.client.send(going_home) }
    tab = meg.client.open_tab("/")
    tab.click("Set Val's shift")
    tab.type("From", "10:20 am")
    save_after(tab, "Save the shift", () => {
      if goes_home { val.client.send(going_home) } else { val.works(0, 2) }
    })

    expect meg.reads().slots[5].at_tent == ["Wes", "Zoe"]
  })
}

test "saving a break doesn't undo another change to it" with scenarios, test_tabs {
  play(() => {
    Market { meg, fay, .. } = open_market()
    (hers, tab) = (fay.asks(0), fay.client.open_tab("/"))
    tab.click("Change 10:00 am")
    tab.click("11:00 am")
    save_after(tab, "Put it on the sheet", () => meg.changes(hers, 0, :sell))
    expect meg.reads().slots.flat_map(slot => slot.lines).map(line => line.terms.need) == [:sell]
  })
}

test "saving a note doesn't undo another change to it" with scenarios, test_tabs {
  play(() => {
    Market { fay, .. } = open_market()
    tab = fay.client.open_tab("/")
    tab.click("Write a note")
    tab.type("Your note", "Eggs are $7.")
    save_after(tab, "Save the note", () => fay.writes_note("Eggs are $8."))
    expect fay.note_as_read_by(fay) == "Eggs are $8."
  })
}

test "saving a person doesn't undo another change to them" with scenarios, test_tabs {
  play(() => {
    Market { meg, val, .. } = open_market()
    tab = meg.client.open_tab("/people")
    tab.click("More for Val")
    tab.click("Edit")
    tab.type("Name", "Valerie")
    save_after(tab, "Save", () => meg.client.send(Server.people.set_cleared(val.id, false)))
    expect not val.reads().volunteers[0].handles_money
  })
}

test "saving a plan doesn't undo a claim, or save a plan that wasn't shown"
    with scenarios, test_tabs {
  play(() => {
    Market { meg, fay, gus, zoe, .. } = open_market()
    (hers, _) = (fay.asks(0), gus.asks(1))
    tab = meg.client.open_tab("/")
    tab.click("Fill the sheet")
    save_after(tab, "Save the plan", () => zoe.covers(hers))
    expect tab.is_visible("The sheet has changed. Look at the new plan.")
    expect meg.lines() == ["0 Fay Zoe", "1 Gus open"]
  })
}
