// One market day's sheet.
import time { Date }
import server/store
import ./hours { Hours }
import ./slot { Slot }

pub type Title = Text
  where not it.is_blank() and it.char_count() <= 60, "Name the market in up to 60 characters."

pub type Sheet {
  pub readonly title: Title,
  pub readonly date: Date,
  pub readonly slots: List<Slot>,
}
  claim @slots.size > 0

pub Sheet is store.Row

pub fn Sheet.new(title: Title, hours: Hours) -> Sheet {
  Sheet { title, date: hours.date, slots: hours.periods().map(period => Slot(period)) }
}

pub fn Sheet.opens_at(self) -> Moment { @slots[0].period.starts_at }
pub fn Sheet.closes_at(self) -> Moment { @slots[@slots.size - 1].period.ends_at }
