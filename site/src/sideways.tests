import test_tabs { BoundingBox, BrowserTab, css, wait }
import ./app { stall }
import ./taps { open_on_touch_screen }

with test_tabs

const in_play: List<Text> = [
  stall,
  css(".advice"),
  "Hold to squeeze",
  css(".swap"),
  "Fresh sheet",
  css(".toolbar label"),
]

const in_a_show: List<Text> = in_play + [css(".figures > div"), css(".queue li"), "End the show"]

// Expects `count` things in all, which are wholly in the window and clear of each other.
fn expect_to_fit(tab: BrowserTab, parts: [Text], count: Int, width: Int, height: Int) {
  boxes = parts.flat_map(part => tab.bounding_boxes(part))
  expect boxes.size == count and tab.bounding_box(stall).width >= 340.0
  for index, box in boxes {
    expect 0.0 <= box.x and box.x + box.width <= F64(width)
    expect 0.0 <= box.y and box.y + box.height <= F64(height)
    expect not boxes[..index].any(other => other.overlaps(box))
  }

  expect not tab.overflows_horizontally(
    css("html, .advice, .toolbar button, .toolbar span, .board, .figures, .request, .request > *")
  )
}

test "on a phone that's on its side, the controls and a show fit without scrolling" {
  set_time_limit(120s)
  (width, height) = each((667, 375), (844, 390), (915, 412), (932, 430), (956, 440))
  tab = open_on_touch_screen(width, height)
  expect_to_fit(tab, in_play, 8, width, height)
  tab.tap("Start a show")
  wait(11s)
  expect_to_fit(tab, in_a_show, 16, width, height)
}
