import json
import ./days_off { DaysOff, Listed, Refusal }
import ./helpers { day_off, estate_until, march, march_date }

fn online_sheet() -> Sheet {
  Sheet { name: "Glebe House", estate: estate_until(33), choices: [:venue(:online)] }
}

test "a choice isn't replaced unless the trade names it" {
  var sheet = online_sheet()
  expect not sheet.accept(Trade { gives: [], takes: [:venue(:saleroom)] })
  expect sheet == online_sheet()
  expect sheet.accept(Trade { gives: [:venue(:online)], takes: [:venue(:saleroom)] })
  expect sheet.choices == [:venue(:saleroom)]
}

test "a trade that's accepted twice counts once" {
  var sheet = online_sheet()
  for _ in 0..2 {
    expect sheet.accept(Trade { gives: [], takes: [:reserves(:few)] })
  }

  expect sheet.choices == [:venue(:online), :reserves(:few)]
}

test "a saved sheet reads back, unless it has two choices on one topic" {
  saved = json.encode(online_sheet())
  expect json.try_decode<Sheet>(saved) == online_sheet()
  doubled = saved.replace(`{"venue":"online"}`, `{"venue":"online"},{"venue":"invited"}`)
  expect json.try_decode<Sheet>(doubled) is none
}

test "the sample can be sold at the house, online or at the saleroom, whichever day it's opened" {
  estate = sample_sheet(march_date(each(1..=7))).estate
  venues: List<Option> = [:venue(:invited), :venue(:online), :venue(:saleroom)]
  expect venues.all(venue => can_keep([venue], estate))
}

test "days off read back, unless they break a limit" {
  entries = List.filled(20, day_off(1, 31, name: "x".repeat(40)))
  sheet = Sheet { name: "Glebe House", estate: estate_until(33, days_off: DaysOff { entries }) }
  saved = json.encode(sheet)
  expect json.try_decode<Sheet>(saved) == sheet
  another = `{"name":"Survey","first":20900,"last":20900,"kind":"away","can_be_given_up":true}`
  expect json.try_decode<Sheet>(
    json.encode(online_sheet()).replace(`"entries":[`, `"entries":[` + another)
  ) is not none
  for (was, now) in [
    (`"entries":[`, `"entries":[` + another + ","),
    (entries[0].name, ""),
    (entries[0].name, "x".repeat(41)),
    ("{march(31)}", "{march(32)}"),
    ("{march(31)}", "{march(0)}"),
  ] {
    expect json.try_decode<Sheet>(saved.replace(was, now)) is none
  }
}

fn sheet_with(entries: List<DayOff>) -> Sheet {
  Sheet { ..online_sheet(), estate: estate_until(33, days_off: DaysOff { entries }) }
}

test "of two entries that are alike, the one that was touched is changed or removed" {
  (funeral, survey) = (day_off(9, 9), day_off(9, 9, name: "Survey"))
  var sheet = sheet_with([funeral, survey, funeral])
  sheet.remove_entry(Listed { at: 2, entry: funeral })
  expect sheet == sheet_with([funeral, survey])
  sheet.add_entry(funeral)
  sheet.change_entry(Listed { at: 2, entry: funeral }, survey)
  expect sheet == sheet_with([funeral, survey, survey])
}

test "an entry that has moved is followed, and another that has taken its place is left alone" {
  (funeral, survey) = (day_off(9, 9), day_off(12, 12, name: "Survey"))
  var sheet = sheet_with([survey])
  sheet.remove_entry(Listed { at: 0, entry: funeral })
  expect sheet.change_entry(Listed { at: 0, entry: funeral }, day_off(1, 1)) fails Refusal.gone
  expect sheet == sheet_with([survey])
  sheet.change_entry(Listed { at: 1, entry: survey }, funeral)
  expect sheet == sheet_with([funeral])
}

test "a full list takes no more, but its entries can be changed" {
  var sheet = sheet_with(List.filled(19, day_off(9, 9)))
  sheet.add_entry(day_off(1, 1))
  expect sheet.add_entry(day_off(2, 2)) fails Refusal.full
  sheet.change_entry(Listed { at: 19, entry: day_off(1, 1) }, day_off(9, 9))
  expect sheet == sheet_with(List.filled(20, day_off(9, 9)))
}

test "the days in hand read back, unless they aren't a whole number from 0 to 14" {
  var sheet = online_sheet()
  sheet.set_fact(:days_in_hand(14))
  saved = json.encode(sheet)
  expect json.try_decode<Sheet>(saved) == Sheet { ..online_sheet(), days_in_hand: 14 }
  expect json.try_decode<Sheet>(saved.replace(`,"days_in_hand":14`, "")) == online_sheet()
  expect json.try_decode<Sheet>(saved.replace(":14", each(":15", ":-1", ":2.5"))) is none
}
