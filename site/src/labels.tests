// The strip's labels, as Chromium lays them out.
import test_tabs { BrowserTab, css, open_tab }
import ./helpers { estate_until, houses, lane_house, online_plan }
import ./options { Topic }
import ./plans { Plan }
import ./steps { move_handover, saved_sheet }

with test_tabs

// The least room between one match and the next, in pixels.
fn least_gap(tab: BrowserTab, selector: Str) -> F64 {
  boxes = tab.bounding_boxes(css(selector))
  var least = tab.bounding_box(css(".strip")).width
  for at in 1..boxes.size {
    least = min(least, boxes[at].x - boxes[at - 1].x - boxes[at - 1].width)
  }

  least
}

// That's nearly the width of a digit.
const clear_gap = 5.0

test "a long timeline's labels stay apart on a phone" {
  tab = open_tab("/")
  tab.click("Settle the rest for us")
  move_handover(tab, "2027-05-14")
  for width in [390, 320] {
    tab.resize(width, 800)
    expect least_gap(tab, ".monday") >= clear_gap
    expect least_gap(tab, ".work b") >= clear_gap
    expect not tab.overflows_horizontally(css("html"))
  }
}

// Six of its jobs can fall on six days running.
const hurried_plan = Plan { ..online_plan, venue: :invited, preview: :open, pickup: :one_day }

const slowest_plan = Plan {
  ..online_plan,
  catalogue: :researched,
  pickup: :delivery,
  piano: :specialist,
  leftovers: :relatives,
}

test "at any width, every job has its number, and the labels are apart and on the strip" {
  set_time_limit(240s)
  (plan, house) =
    each((hurried_plan, houses()[0]), (online_plan, lane_house), (slowest_plan, houses()[5]))
  tab = open_tab("/")
  choices = Topic.all.map(topic => plan.option(topic))
  for handover in [12, 24, 40, 100, 101, 105] {
    tab.store(:local, "sheet", saved_sheet(estate_until(handover, house: house), choices))
    for width in [320, 390, 560, 768, 930, 1280] {
      tab.resize(width, 800)
      expect tab.texts(css(".work b")).size == tab.count(css(".diary li"))
      expect tab.texts(css(".monday")).size >= tab.count(css(".day")) / 14
      for labels in [".monday", ".work b", ".go-ahead, .keys"] {
        expect least_gap(tab, labels) >= clear_gap
      }

      strip = tab.bounding_box(css(".strip"))
      for label in tab.bounding_boxes(css(".monday, .work b, .go-ahead")) {
        expect strip.x - clear_gap <= label.x and label.x + label.width <= strip.x + strip.width
      }
    }
  }
}
