import test_tabs { css, open_tab }
import ./steps { change, choose_online_plan, handover, move_handover }

with test_tabs

test "a complete plan has exact costs" {
  tab = open_tab("/")
  choose_online_plan(tab)
  expect tab.texts(css(".costs tbody tr")) == [
    "Commission £2,143", "Sale and carting £300", "Cataloguing £720", "Previews £270",
    "Hauling unsold lots £480", "Pickup £360", "Piano movers £380", "Leftovers £680",
  ]
  expect tab.texts(css(".costs dl div"))
    == ["Costs in all £5,333", "Expected sales £17,860", "Left for the estate £12,527"]
}

test "an open topic gives a range" {
  tab = open_tab("/")
  choose_online_plan(tab)
  change(tab, "sells with the rest", "Leave this open")

  // Keeping the piano loses £900 of sales. There's no time for the specialist, who isn't counted.
  expect tab.texts(css(".costs tbody tr")).has("Piano movers £380")
  expect tab.texts(css(".costs dd"))
    == ["£5,225 – £5,333", "£16,960 – £17,860", "£11,735 – £12,527"]
}

test "with months in hand, the best plan has every trimming" {
  tab = open_tab("/")
  move_handover(tab, "2028-03-25")
  tab.click("Settle the rest for us")
  expect handover(tab) == "Saturday 25 March 2028"

  // Online, the contents fetch 133% of £16,000, and the specialist gets £2,400 for the piano.
  expect tab.texts(css(".costs td:last-child"))
    == ["£2,841", "£300", "£1,440", "£270", "£960", "£1,100", "£540", "£120"]
  expect tab.texts(css(".costs dd")) == ["£7,571", "£23,680", "£16,109"]
}
