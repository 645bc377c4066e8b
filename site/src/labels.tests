// The strip's labels, as Chromium lays them out.
import test_tabs { BrowserTab, css, open_tab }
import ./steps { move_handover }

with test_tabs

// The least room between one match and the next, in pixels.
fn least_gap(tab: BrowserTab, selector: Str) -> F64 {
  boxes = tab.bounding_boxes(css(selector))
  var least = tab.bounding_box(css(".strip")).width
  for at in 1..boxes.size {
    least = min(least, boxes[at].x - boxes[at - 1].x - boxes[at - 1].width)
  }

  least
}

// That's nearly the width of a digit.
const clear_gap = 5.0

test "a long timeline's labels stay apart on a phone" {
  tab = open_tab("/")
  tab.click("Settle the rest for us")
  move_handover(tab, "2027-05-14")
  for width in [390, 320] {
    tab.resize(width, 800)
    expect least_gap(tab, ".monday") >= clear_gap
    expect least_gap(tab, ".work b") >= clear_gap
    expect not tab.overflows_horizontally(css("html"))
  }
}
