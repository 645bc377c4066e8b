// All that's been written down at the kitchen table. Only the functions here can change it.
import json { Json }
import time
import ./days { Rota }
import ./days_off { DayOff, DaysOff, Listed, Refusal, most_entries }
import ./estate { Estate, House, HouseSize }
import ./in_hand { DaysInHand }
import ./options { Option, Topic, choices_besides }
import ./plan_dates { PlanDate }
import ./plans { Plan }
import ./ways { can_be_had, can_keep }
import ./work { works }

// The days in hand are only an aim. They're kept out of the estate, which decides what plans work.
pub type Sheet {
  pub readonly name: Text,
  pub readonly estate: Estate,
  pub readonly choices: List<Option> = [],
  pub readonly days_in_hand: DaysInHand = 0,
}
  // allow(slow-guard): the page saves at most seven choices.
  claim every a in @choices {
    every b in @choices { a == b or a.topic() != b.topic() }
  }
  // An entry only changes or goes when it's edited, or given up by name.
  claim every method except [add_entry, change_entry, remove_entry, accept_without] {
    @estate.days_off.entries == old @estate.days_off.entries
  }
  claim every method except [set_fact] { @days_in_hand == old @days_in_hand }

pub Sheet is Json

// The choices that someone has agreed to give up, and what they get for them.
pub data Trade { gives: List<Option>, takes: List<Option> }

// Whether some plan that works would be left after this trade.
pub spec fn Trade.is_possible(self, choices: [Option], estate: Estate) -> Bool {
  any plan: Plan {
    works(plan, estate)
      and plan.has_all(@takes)
      and every choice in choices { @gives.has(choice) or plan.has(choice) }
  }
}

// Whether an option is among the choices after this trade.
pub spec fn Trade.leaves(self, option: Option, choices: [Option]) -> Bool {
  @takes.has(option) or (choices.has(option) and not @gives.has(option))
}

// Each fact is set by itself, so that setting one can't put back an old value of another.
pub type Fact =
  | start(PlanDate)
  | handover(PlanDate)
  | name(Text)
  | size(HouseSize)
  | has_narrow_lane(Bool)
  | has_piano(Bool)
  | is_shut_on_holidays(Bool)
  | days_in_hand(DaysInHand)

// The keys go on the first Friday that's at least four weeks off.
pub fn sample_sheet(today: time.Date) -> Sheet {
  house = House { size: :family, has_narrow_lane: true, has_piano: true }
  handover = time.Date.from_day_number(Rota.fridays.last_before(today.day_number() + 35))
  Sheet { name: "Glebe House", estate: Estate { house, start: today, handover } }
}

// Choices that no longer fit stay where they are, until someone agrees to give them up.
pub fn Sheet.set_fact(edit self, fact: Fact) {
  claim @choices == old @choices
  claim @name == if fact is :name(name) { name } else { old @name }
  claim @days_in_hand == if fact is :days_in_hand(count) { count } else { old @days_in_hand }
  spec was = old @estate
  claim @estate == match fact {
    :start(start) => Estate { ..was, start }
    :handover(handover) => Estate { ..was, handover }
    :name(_) | :days_in_hand(_) => was
    :size(size) => Estate { ..was, house: House { ..was.house, size } }
    :has_narrow_lane(has_narrow_lane) => Estate {
      ..was,
      house: House { ..was.house, has_narrow_lane },
    }
    :has_piano(has_piano) => Estate { ..was, house: House { ..was.house, has_piano } }
    :is_shut_on_holidays(is_shut_on_holidays) => Estate {
      ..was,
      days_off: DaysOff { ..was.days_off, is_shut_on_holidays },
    }
  }

  match fact {
    :start(date) => @estate.start = date
    :handover(date) => @estate.handover = date
    :name(name) => @name = name
    :size(size) => @estate.house.size = size
    :has_narrow_lane(is_narrow) => @estate.house.has_narrow_lane = is_narrow
    :has_piano(has_one) => @estate.house.has_piano = has_one
    :is_shut_on_holidays(is_shut) => @estate.days_off.is_shut_on_holidays = is_shut
    :days_in_hand(count) => @days_in_hand = count
  }
}

pub fn Sheet.entries(self) -> read List<DayOff> { @estate.days_off.entries }

spec fn differ_only_in_entries(was: Sheet, now: Sheet) -> Bool {
  now.name == was.name
    and now.choices == was.choices
    and now.estate == Estate {
      ..was.estate,
      days_off: DaysOff { ..was.estate.days_off, entries: now.estate.days_off.entries },
    }
}

pub fn Sheet.add_entry(edit self, entry: DayOff) {
  claim fails == (old @entries().size == 20)
  claim if fails { identical(self, old self) } else { @entries() == old @entries() + [entry] }
  claim differ_only_in_entries(old self, self)

  if @entries().size == most_entries { fail Refusal.full }
  @estate.days_off.entries.push(entry)
}

pub fn Sheet.change_entry(edit self, listed: Listed, entry: DayOff) {
  spec was = old @entries()
  claim match old @estate.days_off.place_of(listed) {
    none => fails and identical(self, old self)
    some(at) => succeeds and @entries() == was[..at] + [entry] + was[at + 1..]
  }

  claim differ_only_in_entries(old self, self)

  at = @estate.days_off.place_of(listed) else fail Refusal.gone
  @estate.days_off.entries[at] = entry
}

// It does nothing if the entry has already gone, or changed.
pub fn Sheet.remove_entry(edit self, listed: Listed) {
  spec was = old @entries()
  claim match old @estate.days_off.place_of(listed) {
    none => identical(self, old self)
    some(at) => @entries() == was[..at] + was[at + 1..]
  }

  claim differ_only_in_entries(old self, self)

  at = @estate.days_off.place_of(listed) else return
  @estate = @estate.without_entry(at)
}

// Returns false, and changes nothing, if no plan would be left that empties the house in time.
pub fn Sheet.accept(edit self, trade: Trade) -> Bool {
  claim result == trade.is_possible(old @choices, @estate)
  claim if not result { identical(self, old self) }
  claim @name == old @name and @estate == old @estate
  claim if result {
    every option: Option { @choices.has(option) == trade.leaves(option, old @choices) }
  }

  // Choosing never leads into a dead end.
  claim if result { can_be_had(@choices, @estate) }

  kept = @choices.filter(choice => not trade.gives.has(choice) and not trade.takes.has(choice))
  after = kept + trade.takes
  if not can_keep(after, @estate) { return false }
  @choices = after
  true
}

// Moves the handover and makes the trade, or does neither.
pub fn Sheet.accept_later(edit self, handover: PlanDate, trade: Trade) -> Bool {
  spec later_estate = Estate { ..old @estate, handover }
  claim result == trade.is_possible(old @choices, later_estate)
  claim if not result { identical(self, old self) }
  claim if result { @name == old @name and @estate == later_estate }
  claim if result {
    every option: Option { @choices.has(option) == trade.leaves(option, old @choices) }
  }

  var later = copy self
  later.set_fact(:handover(handover))
  if not later.accept(trade) { return false }
  self = later
  true
}

// Gives up the entry and makes the trade, or does neither.
pub fn Sheet.accept_without(edit self, listed: Listed, trade: Trade) -> Bool {
  spec was = old @estate
  claim match was.days_off.place_of(listed) {
    none => not result
    some(at) => result == trade.is_possible(old @choices, was.without_entry(at))
      and (not result or @estate == was.without_entry(at))
  }

  claim if not result { identical(self, old self) }
  claim @name == old @name
  claim if result {
    every option: Option { @choices.has(option) == trade.leaves(option, old @choices) }
  }

  at = @estate.days_off.place_of(listed) else return false
  var freed = Sheet { ..self, estate: @estate.without_entry(at) }
  if not freed.accept(trade) { return false }
  self = freed
  true
}

pub fn Sheet.reopen(edit self, topic: Topic) {
  claim @name == old @name and @estate == old @estate
  claim every option: Option {
    @choices.has(option) == ((old @choices).has(option) and option.topic() != topic)
  }

  @choices = choices_besides(@choices, topic)
}

pub fn Sheet.reopen_all(edit self) {
  claim @name == old @name and @estate == old @estate and @choices.is_empty()

  @choices = []
}

// A choice about a piano that has been taken out of the house is kept, but has no effect.
pub fn Sheet.topics(self) -> List<Topic> {
  claim every topic: Topic {
    result.has(topic) == (topic != :piano or @estate.house.has_piano)
  }

  Topic.all.filter(topic => topic != :piano or @estate.house.has_piano)
}

pub fn Sheet.open_topics(self) -> List<Topic> {
  claim every topic: Topic {
    result.has(topic)
      == ((topic != :piano or @estate.house.has_piano)
        and every choice in @choices { choice.topic() != topic })
  }

  @topics().filter(topic => not @choices.any(choice => choice.topic() == topic))
}

pub fn Sheet.can_print(self) -> Bool {
  claim result == (@open_topics().is_empty() and can_be_had(@choices, @estate))

  @open_topics().is_empty() and can_keep(@choices, @estate)
}
