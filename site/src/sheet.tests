import json
import ./helpers { estate_until }

fn online_sheet() -> Sheet {
  Sheet { name: "Glebe House", estate: estate_until(33), choices: [:venue(:online)] }
}

test "a choice isn't replaced unless the trade names it" {
  var sheet = online_sheet()
  expect not sheet.accept(Trade { gives: [], takes: [:venue(:saleroom)] })
  expect sheet == online_sheet()
  expect sheet.accept(Trade { gives: [:venue(:online)], takes: [:venue(:saleroom)] })
  expect sheet.choices == [:venue(:saleroom)]
}

test "a trade that's accepted twice counts once" {
  var sheet = online_sheet()
  for _ in 0..2 {
    expect sheet.accept(Trade { gives: [], takes: [:reserves(:few)] })
  }

  expect sheet.choices == [:venue(:online), :reserves(:few)]
}

test "a saved sheet reads back, unless it has two choices on one topic" {
  saved = json.encode(online_sheet())
  expect json.try_decode<Sheet>(saved) == online_sheet()
  doubled = saved.replace(`{"venue":"online"}`, `{"venue":"online"},{"venue":"invited"}`)
  expect json.try_decode<Sheet>(doubled) is none
}

test "the sample can be sold at the house, online or at the saleroom, whichever day it's opened" {
  estate = sample_sheet(estate_until(each(1..=7)).handover).estate
  venues: List<Option> = [:venue(:invited), :venue(:online), :venue(:saleroom)]
  expect venues.all(venue => can_keep([venue], estate))
}
