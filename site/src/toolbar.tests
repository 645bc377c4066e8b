// The toolbar, as Chromium lays it out.
import test_tabs { BoundingBox, BrowserTab, css, open_blank_tab }

with test_tabs

fn open_on_screen(is_touch_screen: Bool) -> BrowserTab {
  tab = open_blank_tab()
  if is_touch_screen { tab.add_touch_screen() }
  tab.visit("/")
  tab
}

fn are_apart(a: BoundingBox, b: BoundingBox) -> Bool {
  a.x + a.width <= b.x or b.x + b.width <= a.x or a.y + a.height <= b.y or b.y + b.height <= a.y
}

fn expect_toolbar_to_fit(tab: BrowserTab, is_touch_screen: Bool) {
  text = tab.bounding_box(css(".sheet"))
  parts = tab.bounding_boxes(css(".wordmark, .toolbar button"))
  expect parts.size == 5
  for at, part in parts {
    expect text.x <= part.x and part.x + part.width <= text.x + text.width
    expect parts[..at].all(other => are_apart(part, other))
  }

  expect not is_touch_screen or parts[1..].all(button => min(button.width, button.height) >= 44.0)
  expect not tab.overflows_horizontally(css("html, .wordmark, .toolbar button"))
}

test "on a narrow phone, the whole toolbar is inside the margins, and as easy to tap" {
  set_time_limit(120s)
  (is_touch_screen, width) = each((true, 320), (true, 344), (true, 360), (false, 320))
  tab = open_on_screen(is_touch_screen)
  tab.resize(width, 640)
  expect_toolbar_to_fit(tab, is_touch_screen)
}

test "the toolbar fits at any width, with a finger or a mouse" {
  set_time_limit(240s)
  is_touch_screen = each(true, false)
  tab = open_on_screen(is_touch_screen)

  // Each width is a little more than the last, so that most of them are those of phones.
  var width = 320
  while width < 2000 {
    tab.resize(width, 640)
    expect_toolbar_to_fit(tab, is_touch_screen)
    width += 1 + (width - 320) / 8
  }
}
