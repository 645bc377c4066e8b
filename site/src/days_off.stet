// The days on which some jobs can't be done.
import unicode
import ./holidays { holiday_on }
import ./jobs { Job }
import ./plan_dates { PlanDay, year_refusal }

pub const most_entries = 20
pub const most_characters = 40
pub const most_days = 31

pub table Kind | phrase: Str {
  shut         | "the house is shut"
  away         | "the auctioneer is away"
}

pub fn Kind.stops(self, job: Job) -> Bool {
  match self {
    :shut => job.needs != :neither
    :away => job.needs == :both
  }
}

pub type Name = Text where 1 <= unicode.grapheme_count(it) <= most_characters

// An entry, which includes both its first day and its last.
pub data DayOff { name: Name, first: PlanDay, last: PlanDay, kind: Kind, can_be_given_up: Bool }
  where 0 <= last - first < most_days

pub fn DayOff.covers(self, day: Int) -> Bool { @first <= day <= @last }

pub type Entries = List<DayOff> where it.size <= most_entries

// The entries are in the order that they were entered.
pub data DaysOff { entries: Entries = [], is_shut_on_holidays: Bool = false }

// Why an entry can't be saved.
pub table Refusal | reason: Str {
  no_name         | "Give it a name."
  long_name       | "Keep the name to {most_characters} characters."
  no_first_day    | "Give the first day."
  far_year        | year_refusal
  backward        | "The last day can’t come before the first."
  too_long        | "An entry can cover at most {most_days} days."
  full            | "There may be {most_entries} entries. Remove one to add another."
  gone            | "Another tab has changed or removed this entry."
}

// An entry as the page showed it, with its place, which tells it from any that's just like it.
pub data Listed { at: Int, entry: DayOff }

// Entries that begin on the same day stay in the order that they were entered.
pub fn DaysOff.by_first_day(self) -> List<Listed> {
  claim every listed: Listed {
    result.has(listed) == (@entries.get(listed.at) == listed.entry)
  }

  List
    .filled_by(@entries.size, at => Listed { at, entry: @entries[at] })
    .sorted_by(it => it.entry.first)
}

// Another tab may have moved the entry since it was shown, or changed it.
pub fn DaysOff.place_of(self, listed: Listed) -> Int? {
  claim (result is none) == not @entries.has(listed.entry)
  claim if result is some(at) { @entries.get(at) == listed.entry }
  claim if @entries.get(listed.at) == listed.entry { result == listed.at }

  if @entries.get(listed.at) == listed.entry { listed.at } else { @entries.find(listed.entry) }
}

pub fn DaysOff.is_holiday(self, day: Int) -> Bool {
  @is_shut_on_holidays and holiday_on(day) is not none
}

pub fn DaysOff.covers(self, day: Int) -> Bool {
  @is_holiday(day) or @entries.any(entry => entry.covers(day))
}

pub spec fn DaysOff.stops(self, job: Job, day: Int) -> Bool {
  (Kind.shut.stops(job) and @is_holiday(day))
    or any entry in @entries { entry.kind.stops(job) and entry.covers(day) }
}

// The last day before the limit that's on the job's rota, and that nothing stops it on.
pub fn DaysOff.last_day_for(self, job: Job, limit: Int) -> Int {
  claim result < limit and job.rota.allows(result) and not @stops(job, result)
  claim every day in result + 1..limit { not job.rota.allows(day) or @stops(job, day) }

  // It steps over a whole entry at once, so a long one takes no more time than a short one.
  var before = limit
  loop {
    day = job.rota.last_before(before)
    if @entries.first_where(entry => entry.kind.stops(job) and entry.covers(day)) is some(entry) {
      before = entry.first
    } else if Kind.shut.stops(job) and @is_holiday(day) {
      before = day
    } else {
      return day
    }
  }
}

// An entry or a bank holiday, as it's listed under the timeline.
pub data Absence { name: Text, first: Int, last: Int, kind: Kind }

// Those that have any day from `first` to `last`, in date order.
pub fn DaysOff.between(self, first: Int, last: Int) -> List<Absence> {
  var found = @entries
    .filter(entry => entry.first <= last and first <= entry.last)
    .map(entry => Absence {
      name: entry.name,
      first: entry.first,
      last: entry.last,
      kind: entry.kind,
    })

  for day in first..=last {
    if @is_shut_on_holidays and holiday_on(day) is some(holiday) {
      found.push(Absence { name: holiday.label, first: day, last: day, kind: :shut })
    }
  }

  found.sorted_by(absence => absence.first)
}

// A day that several entries cover counts once.
pub fn DaysOff.summary(self) -> Text {
  var covered = Set<Int>()
  for entry in @entries {
    for day in entry.first..=entry.last { covered.add(day) }
  }

  besides = if @is_shut_on_holidays { ", as well as bank holidays" } else { "" }
  match covered.size {
    0 if @is_shut_on_holidays => "The only days off are bank holidays."
    0 => "There are no days off."
    1 => "There’s 1 day off{besides}."
    else => "There are {covered.size} days off{besides}."
  }
}
