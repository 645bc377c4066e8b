import random
import time
import ./days_off { DayOff, DaysOff, Kind }
import ./estate { Estate, House, HouseSize }
import ./holidays { holiday_on }
import ./jobs { Job }
import ./options { Option, Topic }
import ./plans { Plan }

// A day of March 2027, which begins on a Monday. 32 is 1 April, and 0 is 28 February.
pub fn march(day: Int) -> Int {
  time.Date { year: 2027, month: 3, day: 1 }.day_number() + day - 1
}

pub fn march_date(day: Int) -> time.Date { time.Date.from_day_number(march(day)) }

pub const lane_house = House { size: :family, has_narrow_lane: true, has_piano: true }

// A cottage, a family house and a large house on a wide road, and then the same down a lane.
pub fn houses(has_piano: Bool = true) -> List<House> {
  [false, true].flat_map(has_narrow_lane => {
    HouseSize.all.map(size => House { size, has_narrow_lane, has_piano })
  })
}

// Work can start on 1 March, and `handover` is a day of March.
pub fn estate_until(
  handover: Int,
  house: House = lane_house,
  days_off: DaysOff = DaysOff {},
) -> Estate {
  Estate { house, days_off, start: march_date(1), handover: march_date(handover) }
}

// `first` and `last` are days of March.
pub fn day_off(
  first: Int,
  last: Int,
  kind: Kind = :shut,
  name: Str = "Funeral",
  is_ticked: Bool = false,
) -> DayOff {
  DayOff { name, first: march(first), last: march(last), kind, can_be_given_up: is_ticked }
}

// A few entries in the weeks around March, which are mostly short, and often overlap.
pub fn random_days_off(seed: u64) -> DaysOff {
  var rng = random.new(seed)
  var days_off = DaysOff { is_shut_on_holidays: rng.below(2) == 0 }
  for at in 0..rng.below(6) {
    first = rng.below(50) - 5
    last = first + rng.below(if rng.below(5) == 0 { 31 } else { 3 })
    days_off.entries.push(
      day_off(
        first,
        last,
        kind: Kind.all[rng.below(2)],
        name: "Entry {at}",
        is_ticked: rng.below(4) > 0,
      )
    )
  }

  days_off
}

// A plain model of what days off stop, written from README.md's rules.
pub fn is_stopped(job: Job, day: Int, days_off: DaysOff) -> Bool {
  kinds =
    days_off.entries.filter(entry => entry.first <= day <= entry.last).map(entry => entry.kind)
  if kinds.has(:shut) or (days_off.is_shut_on_holidays and holiday_on(day) is not none) {
    return job is not :bidding | :bidding_closes
  }

  kinds.has(:away)
    and (job.topic is :catalogue | :preview
      or job is :public_auction | :invited_auction | :carting | :collection)
}

pub fn can_do(job: Job, day: Int, estate: Estate) -> Bool {
  job.rota.allows(day) and not is_stopped(job, day, estate.days_off)
}

// The day of the last job, if each is done as soon after the go-ahead as it can be.
pub fn soonest_end(work: [Job], go_ahead: Int, estate: Estate) -> Int {
  var day = go_ahead - 1
  for job in work {
    day = max(day + 1, go_ahead + job.notice)
    while not can_do(job, day, estate) { day += 1 }
  }

  day
}

pub const online_plan = Plan {
  venue: :online,
  catalogue: :lots,
  preview: :private,
  reserves: :few,
  pickup: :slots,
  piano: :sold,
  leftovers: :cleared,
}

pub fn options_of(plan: Plan) -> List<Option> { Topic.all.map(topic => plan.option(topic)) }
