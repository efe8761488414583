// One slot of a sheet.
import server/store
import ./hours { Period }

pub type Slot { pub readonly period: Period }

pub Slot is store.Row

pub fn Slot.new(period: Period) -> Slot { Slot { period } }
