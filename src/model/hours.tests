pub fn clock(text: Str) -> TimeOfDay { TimeOfDay.parse(text) else panic("not a time") }

// This is before any test's market opens.
pub const early = Moment.epoch()

pub fn hours(date: Str, opens: Str, closes: Str, zone_name: Str = "UTC") -> Hours {
  Hours {
    date: Date.parse(date) else panic("not a date"),
    opens: clock(opens),
    closes: clock(closes),
    slot_minutes: 20,
    zone_name,
  }
}

test "hours are cut into whole slots, in the market's own time zone" {
  periods = hours("2027-07-03", "08:00", "09:10", "America/New_York").periods()
  expect periods.map(period => period.from) == [clock("08:00"), clock("08:20"), clock("08:40")]
  expect periods[2].until == clock("09:00")
  expect periods[0].starts_at == time.parse("2027-07-03T12:00:00Z")
  expect periods[2].ends_at == time.parse("2027-07-03T13:00:00Z")
}

test "slots of each length fill the hours, and show the times that they cover" {
  (slot_minutes, count) = each((10, 7), (15, 4), (20, 3), (30, 2))
  day = Hours { ..hours("2027-07-03", "08:00", "09:10"), slot_minutes }
  expect day.periods().size == count and day.periods()[0].from == day.opens
  for period in day.periods() {
    expect period.starts_at == day.date.at(period.from)
    expect period.ends_at == day.date.at(period.until)
  }
}

test "hours that hold no slot are refused" {
  expect hours("2027-07-03", "08:00", each("07:00", "08:00", "08:19")).periods() fails e
    and e.message.contains("at least one slot")
}

test "hours in which the clocks change are refused" {
  date = each("2027-03-14", "2027-11-07")
  expect hours(date, "00:30", "06:00", "America/New_York").periods() fails e
    and e.message == clocks_change
}

expect hours("2027-07-03", "08:00", "14:00", "Mars/Olympus").periods() fails _
