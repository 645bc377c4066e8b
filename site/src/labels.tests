// The strip's labels, as Chromium lays them out.
import test_tabs { BrowserTab, css, open_tab }
import ./days_off { DaysOff }
import ./helpers { day_off, estate_until, houses, lane_house, online_plan }
import ./plans { Plan }
import ./steps { keep_in_hand, open_settled, store_plan }

with test_tabs

// The least room between one match and the next, in pixels.
fn least_gap(tab: BrowserTab, selector: Str) -> F64 {
  boxes = tab.bounding_boxes(css(selector))
  var least = tab.bounding_box(css(".strip")).width
  for at in 1..boxes.size {
    least = min(least, boxes[at].x - boxes[at - 1].x - boxes[at - 1].width)
  }

  least
}

// That's nearly the width of a digit.
const clear_gap = 5.0

test "a long timeline's labels stay apart on a phone" {
  tab = open_settled(handover: "2027-05-14")
  for width in [390, 320] {
    tab.resize(width, 800)
    expect least_gap(tab, ".monday") >= clear_gap
    expect least_gap(tab, ".work b") >= clear_gap
    expect not tab.overflows_horizontally(css("html"))
  }
}

// Six of its jobs can fall on six days running.
const hurried_plan = Plan { ..online_plan, venue: :invited, preview: :open, pickup: :one_day }

const slowest_plan = Plan {
  ..online_plan,
  catalogue: :researched,
  pickup: :delivery,
  piano: :specialist,
  leftovers: :relatives,
}

fn expect_clear_labels(tab: BrowserTab) {
  expect tab.texts(css(".work b")).size == tab.count(css(".diary li"))
  for labels in [".monday", ".work b", ".go-ahead, .keys"] {
    expect least_gap(tab, labels) >= clear_gap
  }

  strip = tab.bounding_box(css(".strip"))
  for label in tab.bounding_boxes(css(".monday, .work b, .go-ahead")) {
    expect strip.x - clear_gap <= label.x and label.x + label.width <= strip.x + strip.width
  }
}

test "at any width, every job has its number, and the labels are apart and on the strip" {
  set_time_limit(240s)
  (plan, house) =
    each((hurried_plan, houses()[0]), (online_plan, lane_house), (slowest_plan, houses()[5]))
  tab = open_tab("/")
  for handover in [12, 24, 40, 100, 101, 105] {
    store_plan(tab, plan, estate_until(handover, house: house))
    for width in [320, 390, 560, 768, 930, 1280] {
      tab.resize(width, 800)
      expect tab.texts(css(".monday")).size >= tab.count(css(".day")) / 14
      expect_clear_labels(tab)
    }
  }
}

test "however far days off stretch the strip, its labels are apart and the key is under its grip" {
  set_time_limit(240s)
  months = each(1, 3, 20)
  days_off = DaysOff { entries: List.filled_by(months, at => day_off(41 + 31 * at, 71 + 31 * at)) }
  tab = open_tab("/")

  // The jobs come before the days off, on both sides of them, or mostly after them.
  for (plan, days_after) in [
    (hurried_plan, 1),
    (online_plan, 4),
    (slowest_plan, 33),
    (hurried_plan, 9),
  ] {
    estate = estate_until(40 + 31 * months + days_after, house: houses()[1], days_off: days_off)
    store_plan(tab, plan, estate)
    for width in [320, 560, 1280] {
      tab.resize(width, 800)
      expect_clear_labels(tab)
      expect tab.texts(css(".monday")).size >= 2
      expect tab.bounding_boxes(css(".work")).all(box => box.width > 0.0)
      (key, grip) = (tab.bounding_box(css(".keys")), tab.bounding_box(css(".grip")))
      expect grip.x <= key.x and key.x + key.width <= grip.x + grip.width
      expect not tab.overflows_horizontally(css("html"))
    }
  }
}

test "the labels are still apart when days in hand stretch the strip" {
  set_time_limit(240s)
  tab = open_tab("/")
  for (plan, house) in [(hurried_plan, houses()[0]), (slowest_plan, houses()[5])] {
    for handover in [40, 101] {
      store_plan(tab, plan, estate_until(handover, house: house))
      keep_in_hand(tab, "14")
      for width in [320, 560, 1280] {
        tab.resize(width, 800)
        expect_clear_labels(tab)
      }
    }
  }
}
