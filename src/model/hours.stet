// A market day's hours, and how they're cut into slots.
import calls
import time { Date, TimeOfDay }
import tzdata
import zone

pub type SlotMinutes = Int where it is 10 | 15 | 20 | 30, "Choose 10, 15, 20 or 30 minutes."

pub data Hours {
  date: Date,
  opens: TimeOfDay,
  closes: TimeOfDay,
  slot_minutes: SlotMinutes,
  zone_name: Text,
}

// `from` and `until` are what the market's own clocks show, wherever the sheet is read.
pub data Period { starts_at: Moment, ends_at: Moment, from: TimeOfDay, until: TimeOfDay }

pub fn Period.has_begun(self, now: Moment) -> Bool { now >= @starts_at }
pub fn Period.has_ended(self, now: Moment) -> Bool { now >= @ends_at }

// Returns at least one period, or else fails with what's wrong with the hours.
pub fn Hours.periods(self) -> List<Period> {
  claim if succeeds {
    every i in 1..result.size { result[i - 1].ends_at == result[i].starts_at }
  }

  claim if succeeds {
    every period in result { period.ends_at - period.starts_at == 1m * @slot_minutes }
  }

  (opens_at, closes_at) = (@moment_of(@opens), @moment_of(@closes))
  open_ms = @closes.ms_since_midnight() - @opens.ms_since_midnight()
  if (closes_at - opens_at).ms() != open_ms { fail calls.invalid(clocks_change) }

  length = 1m * @slot_minutes
  count = open_ms / length.ms()
  if count < 1 {
    fail calls.invalid("The market has to stay open for at least one slot.", field: "closes")
  }

  List.filled_by(count, i => Period {
    starts_at: opens_at + length * i,
    ends_at: opens_at + length * (i + 1),
    from: @opens.plus(length * i),
    until: @opens.plus(length * (i + 1)),
  })
}

const clocks_change = "The clocks change during those hours. Make a sheet for each side of that."

pub fn load_zone(name: Str) -> zone.Zone {
  tzdata.load(name) else fail calls.invalid("Your time zone isn't known.")
}

fn Hours.moment_of(self, clock: TimeOfDay) -> Moment {
  :unique(moment) = load_zone(@zone_name).to_moment(zone.LocalTime { date: @date, time: clock })
    else fail calls.invalid(clocks_change)
  moment
}
