// An entry as it's typed, which may break any of the limits.
import time
import unicode
import ./days_off { DayOff, Kind, Refusal, most_characters, most_days }
import ./plan_dates { PlanDay }

// With no last day, it's for one day.
pub data Draft {
  name: Text = "",
  first: time.Date? = none,
  last: time.Date? = none,
  kind: Kind = :shut,
  can_be_given_up: Bool = false,
}

pub fn draft_of(entry: DayOff) -> Draft {
  Draft {
    name: entry.name,
    first: time.Date.from_day_number(entry.first),
    last: if entry.last == entry.first { none } else { time.Date.from_day_number(entry.last) },
    kind: entry.kind,
    can_be_given_up: entry.can_be_given_up,
  }
}

pub fn Draft.entry(self) -> DayOff {
  claim succeeds
    == (1 <= unicode.grapheme_count(unicode.trim(@name)) <= 40
      and @first is some(from)
      and 2000 <= from.year
      and (@last else from).year <= 2999
      and 1 <= (@last else from).day_number() + 1 - from.day_number() <= 31)
  claim if succeeds {
    result.name == unicode.trim(@name)
      and result.kind == @kind
      and result.can_be_given_up == @can_be_given_up
      and @first is some(from)
      and result.first == from.day_number()
      and result.last == (@last else from).day_number()
  }

  name = unicode.trim(@name)
  length = unicode.grapheme_count(name)
  if length == 0 { fail Refusal.no_name }
  if length > most_characters { fail Refusal.long_name }
  date = @first else fail Refusal.no_first_day
  first = PlanDay.of(date.day_number()) else fail Refusal.far_year
  last = PlanDay.of((@last else date).day_number()) else fail Refusal.far_year
  if last < first { fail Refusal.backward }
  if last - first >= most_days { fail Refusal.too_long }
  DayOff { name, first, last, kind: @kind, can_be_given_up: @can_be_given_up }
}
