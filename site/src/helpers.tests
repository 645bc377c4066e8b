import time
import ./estate { Estate, House, HouseSize }
import ./plans { Plan }

// A day of March 2027, which begins on a Monday. 32 is 1 April, and 0 is 28 February.
pub fn march(day: Int) -> Int {
  time.Date { year: 2027, month: 3, day: 1 }.day_number() + day - 1
}

pub const lane_house = House { size: :family, has_narrow_lane: true, has_piano: true }

// A cottage, a family house and a large house on a wide road, and then the same down a lane.
pub fn houses(has_piano: Bool = true) -> List<House> {
  [false, true].flat_map(has_narrow_lane => {
    HouseSize.all.map(size => House { size, has_narrow_lane, has_piano })
  })
}

// Work can start on 1 March, and `handover` is a day of March.
pub fn estate_until(handover: Int, house: House = lane_house) -> Estate {
  Estate {
    house,
    start: time.Date.from_day_number(march(1)),
    handover: time.Date.from_day_number(march(handover)),
  }
}

pub const online_plan = Plan {
  venue: :online,
  catalogue: :lots,
  preview: :private,
  reserves: :few,
  pickup: :slots,
  piano: :sold,
  leftovers: :cleared,
}
