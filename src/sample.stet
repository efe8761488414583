// A made-up market to try the app on. Its people have no accounts, so nobody can sign in as one.
import calls
import time { Date, TimeOfDay }
import server/backend { Now, Staff }
import server/private_rows { Private }
import ./days
import ./model/hours { Hours, load_zone }
import ./model/note { Note, NoteText }
import ./model/person { Person }
import ./model/request { Need, Volunteer }
import ./model/sheet { Sheet, Shift, Spot }
import ./people
import ./state { State }

pub const sheet_id = "sample"

table Helper | full_name: Str    | is_cleared: Bool | from: Int | until: Int {
  priya      | "Priya Nair"      | true             | 0         | 12
  tom        | "Tom Okafor"      | false            | 1         | 9
  june       | "June Castellano" | true             | 3         | 18
  dev        | "Dev Whitlock"    | false            | 6         | 17
}

table Seller | full_name: Str    | stall: Str               | slot: Int | need: Need | helper: Helper? {
  marta      | "Marta Lindqvist" | "Hollow Creek Eggs"      | 2         | :sell      | :priya
  amos       | "Amos Yoder"      | "Yoder's Pies"           | 4         | :watch     | :tom
  rosa       | "Rosa Delgado"    | "Three Sisters Produce"  | 4         | :sell      | none
  hana       | "Hana Sato"       | "Fernbank Mushrooms"     | 6         | :sell      | :june
  bea        | "Bea Thornton"    | "Thornton Honey"         | 7         | :watch     | none
  mai        | "Mai Vang"        | "Vang Family Flowers"    | 10        | :watch     | :dev
  colm       | "Colm Brady"      | "Stony Hill Goat Cheese" | 13        | :sell      | none
}

table Seller.note_text(self) -> NoteText {
  :marta => "Eggs are $7 a dozen, or $9 for duck. The cash box is under the blue cooler."
  :amos  => "Tell them I'll be back in twenty minutes. The shoofly pie is spoken for."
  :rosa  => "Greens are $4 a bunch, or three for $10. Change is in the apron on my chair."
  :hana  => "Oysters are $8 a box, and lion's mane is $12. The tin is behind the sign."
  :bea   => "Samples are free, with one spoon each. Please keep the lids on, for the wasps."
  :mai   => "The bucket at the back is for a wedding, so don't let anyone take from it."
  :colm  => "Chèvre is $9, and feta is $11. The cash box is in the van's front seat."
}

fn id_of(name: Str) -> Text { "sample-{name}" }

export mutation load(_: Staff, edit db: State, now: Now, zone_name: Text) -> Text {
  if db.sheets.has(sheet_id) { fail calls.invalid("The sample market is already loaded.") }
  for helper in Helper.all {
    person = Person { name: helper.full_name, kind: :volunteer, is_cleared: helper.is_cleared }
    db.people.put(id_of(helper.name), person)
  }

  for seller in Seller.all {
    person = Person { name: seller.full_name, kind: :farmer, stall: seller.stall }
    id = id_of(seller.name)
    db.people.put(id, person)
    db.notes.put((sheet_id, id), Private(id, Note { text: seller.note_text() }))
  }

  today = load_zone(zone_name).to_local(now).date
  var sheet = Sheet("Mill Street Sample Market", saturday_hours(today, zone_name))
  fill_in(edit sheet) catch _ { panic("the sample follows the rules") }
  days.insert(edit db, sheet_id, sheet, now)
  sheet_id
}

fn saturday_hours(today: Date, zone_name: Str) -> Hours {
  days_to_go = 7 - (today.weekday() + 1) % 7
  Hours {
    date: today.plus_days(days_to_go) else panic("the clock is past the year 9999"),
    opens: TimeOfDay { hour: 8, minute: 0, second: 0, ms: 0 },
    closes: TimeOfDay { hour: 14, minute: 0, second: 0, ms: 0 },
    slot_minutes: 20,
    zone_name,
  }
}

fn fill_in(edit sheet: Sheet) {
  now = sheet.opens_at()
  for helper in Helper.all {
    sheet.set_shift(id_of(helper.name), Shift { from: helper.from, until: helper.until }, now)
  }

  for seller in Seller.all {
    spot = Spot { slot: seller.slot, farmer_id: id_of(seller.name) }
    sheet.ask(spot, seller.need, now)
    helper = seller.helper else continue
    sheet.cover(spot, Volunteer { id: id_of(helper.name), handles_money: helper.is_cleared }, now)
  }
}

// The made-up people go when their sheet does.
pub fn remove_people(edit db: State, now: Moment) {
  for id in db.people.all().with_prefix(id_of("")).keys() {
    invariant db.adds_to_no_sheet(old db)

    people.take_off_roster(edit db, now, id)
    db.people.remove(id)
  }
}
