// How times are written, and what both the server and the page say.
import time { TimeOfDay }

pub const nothing_to_cover = "Nothing more can be covered."

pub fn time_text(clock: TimeOfDay) -> Text {
  half = if clock.hour < 12 { "am" } else { "pm" }
  "{(clock.hour + 11) % 12 + 1}:{clock.minute.zero_pad(2)} {half}"
}

pub fn span_text(from: TimeOfDay, until: TimeOfDay) -> Text {
  start = time_text(from)
  is_same_half = (from.hour < 12) == (until.hour < 12)
  "{if is_same_half { start.cut(' ').0 } else { start }}–{time_text(until)}"
}

expect TimeOfDay.of(0, 5, 0).map(it => time_text(it)) == "12:05 am"
expect TimeOfDay.of(12, 0, 0).map(it => time_text(it)) == "12:00 pm"
expect TimeOfDay.of(13, 40, 0).map(it => time_text(it)) == "1:40 pm"
