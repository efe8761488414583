import calls { Seen }
import test_tabs { BrowserTab, css, role }
import server/scenarios { TestClient, anonymous, becomes_true, checkpoint, wait }
import ./account { joined, mailed_code, signed_in }
import ./breaks
import ./covering
import ./main { play }
import ./market { Market, Member, open_market }
import ./model/sheet { Shift, Spot }
import ./people
import ./reset
import ./sheets { Terms }

// Returns someone whom the manager has invited, and their account's id.
pub fn invited(name: Str, role: Role = :member) -> (TestClient, Text) {
  (meg, since) = (signed_in("meg"), checkpoint())
  meg.send(Server.people.invite(Profile { name, kind: :volunteer }, "{name}@example.com"))
  anonymous().send(Server.reset.set_password(mailed_code(name, since), "a-password"))
  client = signed_in(name)
  id = id_of(client)
  meg.send(Server.people.set_role(id, role))
  (client, id)
}

pub fn id_of(client: TestClient) -> Text { client.send(Server.account.me()).id }

test "only a manager can list, invite, promote or disable people" with scenarios {
  play(() => {
    ((val, _), (_, wes_id)) = (invited("val"), invited("wes"))
    inviting = Server.people.invite(Profile { name: "cy", kind: :volunteer }, "cy@example.com")
    expect val.send(Server.people.list()) fails e and e.kind is :forbidden
    expect val.send(inviting) fails e and e.kind is :forbidden
    expect val.send(Server.people.set_role(wes_id, :manager)) fails e and e.kind is :forbidden
    expect val.send(Server.people.set_disabled(wes_id, true)) fails e and e.kind is :forbidden
  })
}

test "a manager who is demoted stops being one at once" with scenarios {
  play(() => {
    (ann, ann_id) = invited("ann", :manager)
    expect ann.send(Server.people.list()).size == 2
    signed_in("meg").send(Server.people.set_role(ann_id, :member))
    expect ann.send(Server.people.list()) fails e and e.kind is :forbidden
  })
}

test "a manager can disable another, even the first, but not themselves" with scenarios {
  play(() => {
    ((ann, ann_id), first) = (invited("ann", :manager), signed_in("meg"))
    ann.send(Server.people.set_disabled(id_of(first), true))
    expect first.send(Server.people.list()) fails e and e.kind is :signed_out
    expect ann.send(Server.people.set_disabled(ann_id, true)) fails e and e.kind is :forbidden
  })
}

test "a second manager can't undo the first one's answer to a newcomer" with scenarios {
  play(() => {
    (meg, id) = (signed_in("meg"), id_of(joined("Fay")))
    meg.send(Server.people.let_in(id, :farmer))
    expect meg.send(Server.people.let_in(id, :volunteer)) fails e
      and e.message == "Another manager has already answered them."
    expect meg.send(Server.people.set_cleared(id, true)) fails e
      and e.message == "Only a volunteer can be cleared."
  })
}

test "someone who stops being a volunteer loses their clearance" with scenarios {
  play(() => {
    meg = signed_in("meg")
    val = Profile { name: "Val", kind: :volunteer, is_cleared: true }
    id = meg.send(Server.people.add_on_paper(val))
    leaving = Edit.of(val, Profile { ..val, kind: :off_roster })
    expect not meg.send(Server.people.update(id, leaving)).is_cleared
  })
}

// ## Through the page

fn column(tab: BrowserTab, name: Str) -> List<Text> { tab.texts(css("td .person-{name}")) }

test "a manager lets a newcomer in as a volunteer, and clears them" with scenarios, test_tabs {
  play(() => {
    val = joined("Val")
    (phone, office) = (val.open_tab("/"), signed_in("meg").open_tab("/people"))
    expect phone.is_visible("You're nearly in")
    office.click("Let Val in as a volunteer")
    expect becomes_true(15s, () => not phone.is_visible("You're nearly in"))
    expect column(office, "kind") == ["Volunteer", "Not on the roster"]
    expect not office.is_checked("Val handles money")
    office.click("Val handles money")
    expect val.send(Server.account.me()).profile.is_cleared
  })
}

test "a manager adds someone with no email, and corrects their stall" with scenarios, test_tabs {
  play(() => {
    office = signed_in("meg").open_tab("/people")
    office.click("Add someone")
    office.type("Name", "Amos")
    office.type("Stall", "Yoder Pise")
    office.click("Add")
    office.click("More for Amos")
    office.click("Edit")
    office.type("Stall", "Yoder Pies")
    office.click("Save")
    expect column(office, "stall") == ["Yoder Pies"]
    expect column(office, "email") == ["On paper only", "meg@example.com"]
  })
}

test "a manager invites someone, makes them a manager, and disables them"
    with scenarios, test_tabs {
  play(() => {
    (office, since) = (signed_in("meg").open_tab("/people"), checkpoint())
    office.click("Add someone")
    office.type("Name", "Ann")
    office.type("Email, if they have one", "ann@example.com")
    office.click("Add")
    anonymous().send(Server.reset.set_password(mailed_code("ann", since), "a-password"))

    ann = signed_in("ann")
    office.click("More for Ann")
    office.click("Make a manager")
    office.click("Make them a manager")
    expect ann.send(Server.people.list()).size == 2
    office.click("More for Ann")
    office.click("Disable account")
    office.click("Disable")
    expect ann.send(Server.people.list()) fails e and e.kind is :signed_out
    expect column(office, "kind") == ["Not on the roster", "Not on the roster"]
  })
}

test "a volunteer who is disabled and comes back has no clearance, shift or stall"
    with scenarios, test_tabs {
  play(() => {
    Market { meg, fay, val, .. } = open_market()
    val.covers(fay.asks(1, :sell))
    office = meg.client.open_tab("/people")
    for button in ["More for Val", "Disable account", "Disable", "More for Val", "Enable account"] {
      office.click(button)
    }

    expect fay.lines() == ["1 Fay open"]
    returned = Member { ..val, client: signed_in("Val") }
    expect returned.client.open_tab("/").is_visible("You aren't on the roster")

    office.click("More for Val")
    office.click("Edit")
    office.type("What they do", "Volunteer")
    office.click("Save")
    expect returned.as_volunteer() is some(her) and not her.handles_money and her.shift is none
    expect fay.lines() == ["1 Fay open"]
  })
}

test "adding someone at an address that's already invited doesn't replace that person"
    with scenarios, test_tabs {
  play(() => {
    Market { meg, fay, .. } = open_market()
    ann = Profile { name: "Ann", kind: :volunteer, is_cleared: true }
    meg.client.send(Server.people.invite(ann, "ann@example.com"))
    id = meg.reads().volunteers[0].id
    meg.sets_shift(id, none, Shift { from: 0, until: 6 })
    meg.client.send(Server.covering.cover(Seen.of(fay.asks(0, :sell)), id))

    office = meg.client.open_tab("/people")
    office.click("Add someone")
    office.type("Name", each("Ann", "Bob"))
    office.type("Email, if they have one", "Ann@example.com")
    office.click("Add")
    expect meg.lines() == ["0 Fay Ann"]
    expect office.has_text(css("dialog"), "Ann has already been invited at that address.")
  })
}

test "a manager sends a new link to someone whose invitation has expired"
    with scenarios, test_tabs {
  play(() => {
    (meg, ann) = (signed_in("meg"), Profile { name: "Ann", kind: :volunteer, is_cleared: true })
    meg.send(Server.people.invite(ann, "ann@example.com"))
    wait(24h * 8)
    (office, since) = (meg.open_tab("/people"), checkpoint())
    office.click("More for Ann")
    office.click("Send a new link")
    anonymous().send(Server.reset.set_password(mailed_code("ann", since), "a-password"))
    expect signed_in("ann").send(Server.account.me()).profile == ann
  })
}

fn id_named(meg: Member, name: Str) -> Text {
  meg.client.send(Server.people.list()).first_where(it => it.profile.name == name)?.id
    else panic("they're listed")
}

// Meg invites Ivy, and writes her in at 10:20.
fn write_in_ivy(meg: Member) -> Terms {
  meg.client.send(Server.people.invite(Profile { name: "Ivy", kind: :farmer }, "ivy@example.com"))
  spot = Spot { slot: 1, farmer_id: id_named(meg, "Ivy") }
  meg.client.send(Server.breaks.ask(meg.sheet_id, spot, :watch))
  Terms { sheet_id: meg.sheet_id, spot, need: :watch }
}

test "a manager is asked before an invitation is taken back" with scenarios, test_tabs {
  play(() => {
    Market { meg, wes, .. } = open_market()
    since = checkpoint()
    wes.covers(write_in_ivy(meg))
    accepting = Server.reset.set_password(mailed_code("ivy", since), "a-password")
    office = meg.client.open_tab("/people")
    office.click("More for Ivy")
    office.click("Take back the invitation")
    expect meg.lines() == ["1 Ivy Wes"]
    expect office.has_text(
      css("dialog"),
      "taken off the roster and any breaks that are still to come",
    )
    if each(false, true) {
      office.click("Take it back")
      expect meg.reads().farmers.size == 2 and meg.reads().slots[1].free_places == 2
      expect anonymous().send(accepting) fails e and e.kind is :invalid
    } else {
      office.click("Cancel")
      expect meg.lines() == ["1 Ivy Wes"]
      anonymous().send(accepting)
    }
  })
}

// This finds each menu's items by itself, so it covers any that are added later.
test "nothing in a person's menu changes the sheet at one press" with scenarios, test_tabs {
  set_time_limit(2m)
  play(() => {
    Market { meg, fay, wes, .. } = open_market()
    meg.client.send(
      Server.people.invite(Profile { name: "Ann", kind: :volunteer }, "ann@example.com")
    )
    ann_id = id_named(meg, "Ann")
    meg.sets_shift(ann_id, none, Shift { from: 0, until: 6 })
    meg.client.send(Server.covering.cover(Seen.of(fay.asks(0)), ann_id))
    wes.covers(write_in_ivy(meg))

    (before, office) = (meg.reads(), meg.client.open_tab("/people"))
    menu = "More for {each("Ann", "Fay", "Ivy", "Wes")}"
    office.click(menu)
    items = office.texts(role(:menuitem))
    expect items.has("Edit")
    office.click(items[each(0..items.size)])
    expect meg.reads() == before
  })
}
