// A shift form that's open while the shift changes, or the day goes by.
import sim
import test_tabs { BrowserTab, css }
import server/scenarios { wait }
import ./covering
import ./forms { errors, save_overtaken }
import ./main { play }
import ./market { Market, Member, open_market, wait_until }
import ./model/sheet { Shift }

const gone = "Wes has gone off duty."

fn open_form(writer: Member, wes: Member) -> BrowserTab {
  tab = writer.client.open_tab("/")
  tab.click(if writer.id == wes.id { "Change your shift" } else { "Set Wes's shift" })
  tab
}

fn slots_on_duty(wes: Member) -> List<Int> {
  wes.reads().slots.filter(slot => slot.at_tent.has("Wes")).map(slot => slot.index)
}

// ## Going off duty

type Editing = before | afterwards | not_at_all

test "a save is stopped once if he has gone off duty since the form was opened"
    with scenarios, test_tabs {
  set_time_limit(2m)
  play(() => {
    Market { meg, wes, .. } = open_market()
    (writer, other, ended) = each((meg, wes, 0), (meg, wes, 2), (wes, meg, 0))
    if ended > 0 { wait_until("10:45") }
    (tab, editing) = (open_form(writer, wes), each(Editing.before, :afterwards, :not_at_all))
    if editing is :before { tab.type("Until", "11:40 am") }
    other.client.send(Server.covering.end_shift(wes.sheet_id, wes.id))
    wait(20s)
    if editing is :afterwards { tab.type("Until", "11:40 am") }
    tab.click("Save the shift")
    expect errors(tab) == [gone]
    expect meg.reads().slots[ended..]
      .all(it => it.free_places == 1 and it.at_tent == ["Val", "Zoe"])

    tab.click("Save the shift")
    expect slots_on_duty(wes) == List.filled_by(if editing is :not_at_all { 6 } else { 5 }, i => i)
  })
}

test "so is one that's on its way when he goes" with scenarios, test_tabs {
  play(() => {
    Market { meg, wes, .. } = open_market()
    tab = open_form(meg, wes)
    tab.type("Until", "11:40 am")
    save_overtaken(tab, "Save the shift", () => wes.goes_home())
    wait(20s)
    expect errors(tab) == [gone] and slots_on_duty(wes).is_empty()
    tab.click("Save the shift")
    expect slots_on_duty(wes) == [0, 1, 2, 3, 4]
  })
}

test "so is one from a screen that never saw him come and go" with scenarios, test_tabs {
  play(() => {
    Market { meg, wes, .. } = open_market()
    wes.goes_home()
    tab = open_form(meg, wes)
    tab.set_network(:offline)
    wes.works(0, 6)
    wes.goes_home()
    tab.set_network(:ok)
    tab.click("Save the shift")
    expect errors(tab) == [gone] and slots_on_duty(wes).is_empty()
    tab.click("Save the shift")
    expect slots_on_duty(wes) == [0, 1, 2, 3, 4, 5]
  })
}

test "a shift that runs out under an open form takes a second press to extend"
    with scenarios, test_tabs {
  play(() => {
    Market { wes, .. } = open_market()
    wes.works(0, 1)
    wait_until("10:19")
    tab = open_form(wes, wes)
    tab.type("Until", "11:00 am")
    wait_until("10:21")
    tab.click("Save the shift")
    expect errors(tab) == [gone] and slots_on_duty(wes) == [0]
    tab.click("Save the shift")
    expect slots_on_duty(wes) == [0, 1, 2] and tab.is_visible("10:00–11:00 am")
  })
}

test "a form that's opened after he has left puts him back at once" with scenarios, test_tabs {
  play(() => {
    Market { meg, wes, .. } = open_market()
    tab = open_form(meg, wes)
    wes.goes_home()
    wait(20s)
    tab.click("Close")
    tab.click("Set Wes's shift")
    tab.type("Until", "11:40 am")
    tab.click("Save the shift")
    expect wes.reads().volunteers[0].shift == Shift { from: 0, until: 5 }
  })
}

// ## Naming times

// Gives what the form says that each field was changed to.
fn named_times(tab: BrowserTab) -> List<Text> {
  errors(tab).filter_map(error => error.cut_text("“").1?.cut_text("”").0)
}

test "a form whose volunteer has gone home names no slot's number" with scenarios, test_tabs {
  play(() => {
    Market { meg, wes, .. } = open_market()
    wait_until("10:45")
    tab = open_form(meg, wes)
    tab.type("Until", "11:40 am")
    wes.goes_home()
    wait(20s)
    tab.click("Save the shift")
    expect errors(tab) == [gone] and slots_on_duty(wes) == [0, 1]
  })
}

test "a start that has passed is named by the clock" with scenarios, test_tabs {
  play(() => {
    Market { meg, wes, .. } = open_market()
    wait_until("10:45")
    wes.works(3, 6)
    tab = open_form(meg, wes)
    tab.type("From", "11:20 am")
    wes.works(2, 6)  // This joins up with what he worked earlier.
    wait(20s)
    tab.click("Save the shift")
    expect named_times(tab) == ["10:00 am"]
  })
}

const clock: List<Text> = [
  "10:00 am", "10:20 am", "10:40 am", "11:00 am", "11:20 am", "11:40 am", "12:00 pm",
]

test "whatever a shift is changed to, the form names it by the clock, then and once it has passed"
    with scenarios, test_tabs {
  set_time_limit(2m)
  play(() => {
    Market { meg, wes, .. } = open_market()
    wes.works(each(0, 5), 6)
    wait_until("10:39")
    wes.works(3, 5)
    (tab, field) = (open_form(meg, wes), each("From", "Until"))
    tab.type(field, if field == "From" { "11:20 am" } else { "12:00 pm" })
    (from, until) = each((1, 2), (1, 4), (2, 4))
    wes.works(from, until)
    saved = wes.as_volunteer()?.shift else panic("he's on duty")
    theirs = clock[if field == "From" { saved.from } else { saved.until }]
    wait(5s)
    if each(true, false) {
      tab.click("Save the shift")
      expect named_times(tab) == [theirs]
    }

    wait_until("10:41")
    expect named_times(tab).all(time => time == theirs)
    tab.click("Save the shift")
    if until == 2 { expect errors(tab) == [gone] } else { expect named_times(tab) == [theirs] }

    // A time that has passed can be named, but isn't offered unless the form holds it.
    offered = tab.texts(css("dialog option:not([disabled], :checked)"))
    expect offered.all(time => clock[2..].has(time))
  })
}

// ## Drawn mornings

// Meg keeps a form open for Wes. `has_left` says that he has gone off duty since she opened it, or
// was last told so.
data Morning { wes: Member, tab: BrowserTab, was_on_duty: Bool = true, has_left: Bool = false }

fn is_on_duty(wes: Member) -> Bool {
  wes.reads().slots.any(slot => slot.phase is not :ended and slot.at_tent.has("Wes"))
}

fn Morning.look(edit self) {
  is_on = is_on_duty(@wes)
  @has_left = not is_on and (@has_left or @was_on_duty)
  @was_on_duty = is_on
}

fn Morning.change_shift(edit self) {
  ended = @wes.reads().slots.count(slot => slot.phase is :ended)
  until = ended + 1 + Sim.below(6 - ended)
  if Sim.below(2) == 0 { @wes.goes_home() } else { @wes.works(Sim.below(until), until) }
  @look()
}

fn Morning.edit_form(self) {
  (field, choices) = sim.one_of([("From", "div:first-child"), ("Until", "div:last-child")])
  @tab.type(field, sim.one_of(@tab.texts(css(".pair > {choices} option:not([disabled])"))))
}

fn Morning.save(edit self, is_overtaken: Bool) {
  had_left = @has_left
  @tab.set_network(:late_request(2s), optional: true)
  @tab.click("Save the shift")
  if had_left {
    expect errors(@tab) == [gone]
  } else if is_overtaken {
    for _ in 0..2 { @change_shift() }
  }

  wait(5s)
  @tab.set_network(:ok)
  if @has_left { expect not is_on_duty(@wes) }
  if errors(@tab).has(gone) {
    expect @has_left
    @has_left = false
  }

  if @tab.count(css("dialog")) == 0 {
    @tab.click("Set Wes's shift")
    (@was_on_duty, @has_left) = (is_on_duty(@wes), false)
  }
}

fn Morning.take_step(edit self) {
  match Sim.below(8) {
    0 | 1 => @change_shift()
    2 => {
      @tab.set_network(:offline)
      for _ in 0..2 { @change_shift() }
      @tab.set_network(:ok)
    }
    3 | 4 => @edit_form()
    5 | 6 => @save(Sim.below(2) == 0)
    else => {
      answer = sim.one_of(["Keep mine", "Use theirs"])
      if @tab.count(css("dialog button", text: answer)) == 1 { @tab.click(answer) }
    }
  }

  wait(5s)
  expect named_times(@tab).all(time => clock.has(time))
}

test "whatever happens under an open form, it never puts him back without saying that he left" (
  _seed: sim.Seed,
) with scenarios, test_tabs {
  set_time_limit(2m)
  play(() => {
    Market { meg, wes, .. } = open_market()
    wait_until("10:19")
    var morning = Morning { wes, tab: open_form(meg, wes) }
    for _ in 0..4 { morning.take_step() }

    // The first slot ends, and his shift may end with it.
    wait_until("10:21")
    morning.look()
    for _ in 0..4 { morning.take_step() }
    morning.save(false)
  })
}
