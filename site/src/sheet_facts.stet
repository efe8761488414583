// What several views work out from a sheet or its day.
import ../../share/wording { span_text, time_text }
import ../../src/days { Day }
import ../../src/model/sheet { Shift }
import ../../src/sheets { FarmerView, Line, SheetView }

pub fn all_lines(sheet: SheetView) -> List<Line> { sheet.slots.flat_map(slot => slot.lines) }

// Of the farmers whom the user may write for, these may have another break.
pub fn farmers_who_may_ask(sheet: SheetView) -> List<FarmerView> {
  sheet.farmers.filter(farmer => farmer.why_not_ask is none)
}

pub fn hours_text(day: Day) -> Text {
  "{time_text(day.opens)} to {time_text(day.closes)}, in {day.slot_minutes}-minute slots"
}

pub fn shift_text(sheet: SheetView, shift: Shift) -> Text {
  span_text(sheet.slots[shift.from].from, sheet.slots[shift.until - 1].until)
}
