// The facts, which no plan can change.
import json { Json }
import ./days_off { DaysOff }
import ./plan_dates { PlanDate }

// `loads` is how many lorries the contents would fill, and `value` is their worth in pounds.
pub table HouseSize | phrase: Str      | loads: Size | value: Int {
  cottage           | "a cottage"      | 1           | 7_000
  family            | "a family house" | 2           | 16_000
  large             | "a large house"  | 3           | 34_000
}

pub data House { size: HouseSize, has_narrow_lane: Bool, has_piano: Bool }

// `start` is the first day on which anything can be booked or done.
pub data Estate {
  house: House,
  start: PlanDate,
  handover: PlanDate,
  days_off: DaysOff = DaysOff {},
}

pub Estate is Json

pub fn Estate.start_day(self) -> Int { @start.day_number() }

pub fn Estate.handover_day(self) -> Int { @handover.day_number() }

// The same estate, but for the entry in this place among its days off.
pub fn Estate.without_entry(self, at: Int) -> Estate {
  require 0 <= at < @days_off.entries.size
  claim result.days_off.entries == @days_off.entries[..at] + @days_off.entries[at + 1..]
  claim result
    == Estate { ..self, days_off: DaysOff { ..@days_off, entries: result.days_off.entries } }

  var freed = copy self
  _ = freed.days_off.entries.remove(at)
  freed
}

// A lorry can't get down a narrow lane, and a van holds half as much.
pub fn House.days_to_haul(self, loads: Size) -> Size {
  if @has_narrow_lane { loads * 2 } else { loads }
}
