import calls { Seen }
import test_tabs { css }
import server/scenarios { TestClient, anonymous, becomes_true, kill, start, stored_rows, wait }
import server/two_worlds
import ./account { joined }
import ./days { add_day }
import ./main { play }
import ./market { Market, Member, open_market, secret }
import ./people
import ./profile { Profile }
import ./reset { resets_password }
import ./breaks
import ./covering

test "a note is read by its farmer and her volunteer, and not even by the manager" with scenarios {
  play(() => {
    Market { meg, fay, gus, val, wes, zoe } = open_market()
    fay.writes_note(secret)
    hers = fay.asks(0)
    expect fay.note_as_read_by(val) is none
    val.covers(hers)
    wes.covers(gus.asks(0))
    for reader in [fay, val] { expect fay.note_as_read_by(reader) == secret }
    for reader in [meg, gus, wes, zoe] { expect fay.note_as_read_by(reader) is none }
    expect val.writes_note(secret) fails e and e.kind is :forbidden
  })
}

test "a volunteer who covers several breaks gets the note that goes with each" with scenarios {
  play(() => {
    Market { meg, fay, gus, val, wes, .. } = open_market()
    sheet_id = add_day(meg.client, "2027-03-08", "10:00", "12:00")
    for volunteer in [val, wes] { Member { ..volunteer, sheet_id }.works(0, 6) }
    written: List<(Member, NoteText)> = [
      (fay, "Eggs are $7."),
      (gus, "Honey is $9."),
      (Member { ..fay, sheet_id }, "Eggs are $8."),
    ]
    for slot, (farmer, text) in written {
      farmer.writes_note(text)
      val.covers(farmer.asks(slot))
    }

    for (farmer, text) in written { expect farmer.note_as_read_by(val) == text }
  })
}

type Ending = withdrawal | off_duty | uncleared | moved | canceled | time_up

test "a volunteer loses the note however they stop covering" with scenarios {
  play(() => {
    Market { meg, fay, val, .. } = open_market()
    fay.writes_note(secret)
    hers = fay.asks(0, :sell)
    val.covers(hers)
    match Ending.all[each(0..Ending.all.size)] {
      :withdrawal => val.takes_off(val, hers)
      :off_duty => val.works(1, 6)
      :uncleared => meg.client.send(Server.people.set_cleared(val.id, false))
      :moved => fay.changes(hers, 1, :sell, shown: val)
      :canceled => fay.cancels(hers)
      :time_up => wait(80m)
    }

    expect fay.note_as_read_by(val) is none and fay.note_as_read_by(fay) == secret
  })
}

// At the end each outsider makes every call, including any that's added later.
test "nothing that anyone else is sent depends on a note" with scenarios {
  set_time_limit(5m)
  two_worlds.run(play, worlds => {
    Market { meg, fay, gus, val, wes, .. } = open_market()
    hers = fay.asks(0)
    wes.covers(hers)
    wes.takes_off(wes, hers)
    val.covers(hers)
    outsiders = [gus.client, wes.client, anonymous(), meg.client, joined("Mal")]
    _ = worlds.secretly(
      owner: fay.client,
      outsiders: outsiders,
      () => fay.client.post_call(Server.notes.save(fay.sheet_id, Edit.of("", secret))),
    )

    reset_passwords(outsiders)
  })
}

// The test can't make up a mailed code. Links to one address are rationed, so each has its own.
fn reset_passwords(outsiders: [TestClient]) {
  for index, outsider in outsiders {
    _ = joined("spare-{index}")
    resets_password(outsider, "spare-{index}")
  }
}

test "a note belongs to one sheet, and goes when that does" with scenarios {
  play(() => {
    Market { meg, fay, val, .. } = open_market()
    next_week = Member { ..fay, sheet_id: add_day(meg.client, "2027-03-08", "10:00", "12:00") }
    fay.writes_note("Eggs are $7.")
    next_week.writes_note(secret)
    val.covers(fay.asks(0))
    expect next_week.note_as_read_by(val) is none
    meg.client.send(Server.days.remove(Seen.of(meg.reads().day)))
    expect stored_rows("notes").size == 1 and next_week.note_as_read_by(fay) == secret
  })
}

// ## Who could have read it

test "a manager who covers a break, cancels it and asks again stays on the list" with scenarios {
  play(() => {
    Market { meg, fay, gus, val, wes, zoe } = open_market()
    hers = fay.asks(4)
    fay.writes_note(secret)
    expect fay.note_readers().is_empty()
    for _ in 0..2 {
      wes.covers(hers)
      wes.takes_off(wes, hers)
    }

    was = meg.client.send(Server.account.me()).profile
    _ = meg.client.send(Server.people.update(meg.id, Edit.of(was, Profile {
      name: "Meg",
      kind: :volunteer,
    })))

    meg.works(0, 6)
    meg.covers(hers)
    meg.cancels(hers)
    meg.client.send(Server.breaks.ask(meg.sheet_id, hers.spot, :watch))
    expect fay.note_readers() == ["Wes", "Meg"]
    for other in [meg, gus, val, wes, zoe] { expect other.note_readers().is_empty() }
    meg.makes(wes, :off_roster)
    kill()
    start([])
    expect fay.note_readers() == ["Wes", "Meg"]
  })
}

test "a list covers both of her breaks on one sheet, though she has no note" with scenarios {
  play(() => {
    Market { meg, fay, gus, val, wes, zoe } = open_market()
    meg.client.send(Server.covering.cover(Seen.of(fay.asks(4)), zoe.id))
    second = fay.asks(1, :sell)
    expect wes.covers(second) fails e and e.code == "not_cleared"
    val.covers(second)
    wes.covers(gus.asks(0))
    expect fay.note_readers() == ["Zoe", "Val"] and gus.note_readers() == ["Wes"]
    next_week = Member { ..fay, sheet_id: add_day(meg.client, "2027-03-08", "10:00", "12:00") }
    expect next_week.note_readers().is_empty()
  })
}

test "nothing that anyone else is sent depends on her list" with scenarios {
  set_time_limit(5m)
  two_worlds.run(play, worlds => {
    Market { meg, fay, gus, val, wes, .. } = open_market()
    fay.writes_note(secret)
    hers = fay.asks(0)
    outsiders = [gus.client, val.client, meg.client]
    _ = worlds.secretly(
      owner: fay.client,
      outsiders: outsiders,
      () => wes.client.post_call(Server.covering.cover(Seen.of(hers), wes.id)),
    )

    // Only her list now tells that Wes was on it.
    fay.cancels(hers)
    _ = fay.note_readers()
    reset_passwords(outsiders)
  })
}

// ## Through the page

test "a note shows on the volunteer's screen for as long as they cover" with scenarios, test_tabs {
  play(() => {
    Market { meg, fay, val, .. } = open_market()
    hers = fay.asks(0)
    val.covers(hers)
    (stall, phone) = (fay.client.open_tab("/"), val.client.open_tab("/"))
    expect phone.is_visible("There's no note.")
    stall.click("Write a note")
    stall.type("Your note", "x".repeat(1_001))
    stall.click("Save the note")
    expect stall.is_visible("Keep the note to 1,000 characters.")
    stall.type("Your note", secret)
    stall.click("Save the note")
    expect stall.texts(css(".note")) == [secret]
    expect becomes_true(15s, () => phone.is_visible(secret))
    meg.takes_off(val, hers)
    expect becomes_true(15s, () => not phone.is_visible(secret))
  })
}

test "only the farmer's screen says who could have read her note" with scenarios, test_tabs {
  play(() => {
    Market { meg, fay, gus, val, wes, .. } = open_market()
    hers = fay.asks(4)
    if each(true, false) { fay.writes_note(secret) }
    tab = fay.client.open_tab("/")
    expect not tab.screen().contains("Could have read it")
    wes.covers(hers)
    wes.takes_off(wes, hers)
    val.covers(hers)
    fay.cancels(hers)
    expect becomes_true(15s, () => tab.is_visible("Could have read it: Wes, Val"))
    for other in [meg, gus, val] {
      expect not other.client.open_tab("/").screen().contains("Could have read it")
    }
  })
}

test "a farmer copies her own note from the last market" with scenarios, test_tabs {
  play(() => {
    Market { meg, fay, gus, .. } = open_market()
    last_time = Member { ..fay, sheet_id: add_day(meg.client, "2027-03-04", "10:00", "12:00") }
    last_time.writes_note(secret)
    fay.writes_note("This one is from the market before that.")
    next_id = add_day(meg.client, "2027-03-08", "10:00", "12:00")
    expect gus.client.send(Server.notes.from_last_time(next_id)) is none
    tab = fay.client.open_tab("/sheets/{next_id}")
    tab.click("Write a note")
    tab.click("Copy last time's note")
    tab.click("Save the note")
    expect Member { ..fay, sheet_id: next_id }.note_as_read_by(fay) == secret
  })
}
