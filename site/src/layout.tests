// Where things go in windows of different sizes, which style.css decides.
import test_tabs { BoundingBox, BrowserTab, css, wait }
import ./helpers/page { hint, open_window, stall, start_with, wipe }
import ./tricks { Trick }

with test_tabs

fn expect_in_view(tab: BrowserTab, parts: Str, height: F64) {
  for box in tab.bounding_boxes(css(parts)) {
    expect 0.0 <= box.y and box.y + box.height <= height
    expect not box.overlaps(tab.bounding_box(stall))
  }
}

test "a show fits without scrolling, and covers none of the stall" {
  set_time_limit(120s)
  (width, height) = each((1280, 720), (390, 844))
  tab = open_window(width, height, has_touch: width == 390)

  // This hint is one of the longest.
  tab.click("Dangle it by the tail")
  picture = tab.bounding_box(stall)
  start_with(tab, "Dry: Dangle it by the tail")
  wait(10500ms)
  expect tab.count(css(".request")) == 3 and tab.bounding_box(stall) == picture
  expect not tab.overflows_horizontally(css("html, .figures, .queue li, .request"))
  expect_in_view(tab, "main > header, .toolbar, .show", F64(height))
  tab.click("End the show")
  expect tab.bounding_box(stall) == picture
  expect_in_view(tab, "main > header, .toolbar, .start, .receipt", F64(height))
}

test "the paper's buttons and a show stay in view and in place, whichever stunt is hinted at" {
  set_time_limit(120s)
  (width, height, has_touch) = each((1280, 720, false), (1280, 720, true), (390, 844, true))
  tab = open_window(width, height, has_touch: has_touch)
  tab.click("Take the paper")
  expect_in_view(tab, ".toolbar", F64(height))
  var places = List<F64>(), hints = Set<Text>()
  while hints.size < 6 {
    tab.click("Start a show")
    hints.add(hint(tab))
    (swap, fresh) = (tab.bounding_box("Give the paper back"), tab.bounding_box("Fresh sheet"))
    expect fresh.y == swap.y and 0.0 < fresh.x - (swap.x + swap.width) < 10.0
    expect not tab.overflows_horizontally(css("html, .toolbar button"))
    expect_in_view(tab, ".toolbar, .show", F64(height))
    places.push(fresh.y)
    tab.click("End the show")
  }

  expect places.min() == places.max()
}

const in_play: List<Text> = [
  stall,
  css(".advice"),
  "Hold to squeeze",
  css(".swap"),
  "Fresh sheet",
  css(".toolbar label"),
]

const in_a_show: List<Text> = in_play + [css(".figures > div"), css(".queue li"), "End the show"]

fn boxes_of(tab: BrowserTab, parts: [Text]) -> List<BoundingBox> {
  parts.flat_map(part => tab.bounding_boxes(part))
}

// Expects `count` things in all, which are wholly in the window and clear of each other.
fn expect_to_fit(tab: BrowserTab, parts: [Text], count: Int, width: Int, height: Int) {
  boxes = boxes_of(tab, parts)
  expect boxes.size == count and tab.bounding_box(stall).width >= 340.0
  for index, box in boxes {
    expect 0.0 <= box.x and box.x + box.width <= F64(width)
    expect 0.0 <= box.y and box.y + box.height <= F64(height)
    expect not boxes[..index].any(other => other.overlaps(box))
  }

  expect not tab.overflows_horizontally(
    css(
      "html, .advice, .toolbar button, .toolbar span, .board, .figures, .queue li, .request, .request > *"
    )
  )
}

test "on a phone that's on its side, the controls and a show fit without scrolling" {
  set_time_limit(120s)
  (width, height) = each((667, 375), (844, 390), (915, 412), (932, 430), (956, 440))
  tab = open_window(width, height, has_touch: true)
  expect_to_fit(tab, in_play, 8, width, height)
  tab.tap("Start a show")
  wait(11s)
  expect_to_fit(tab, in_a_show, 16, width, height)
}

// A taller window would change its layout after 928 pixels, and these mustn't.
const widths = [667, 740, 844, 928, 929, 956]

test "they fit any sideways phone, and a show leaves the stall and the controls where they are" {
  set_time_limit(120s)
  tab = open_window(667, 375, has_touch: true)
  windows = widths.flat_map(width => [(width, 375), (width, 440)])
  var places = List<List<BoundingBox>>()
  for (width, height) in windows {
    tab.resize(width, height)
    expect_to_fit(tab, in_play + ["Start a show", css("header button")], 11, width, height)
    places.push(boxes_of(tab, in_play))
  }

  tab.tap("Start a show")
  wait(11s)
  for index, (width, height) in windows {
    tab.resize(width, height)
    expect_to_fit(tab, in_a_show, 16, width, height)
    expect boxes_of(tab, in_play) == places[index]
  }
}

test "every hint and every request fits the narrowest" {
  set_time_limit(120s)
  tab = open_window(667, 440, has_touch: true)

  // A half-wiped fish suits nobody, which takes the most words to say.
  wipe(tab, 2)
  tab.tap("Take the paper")
  for row in 1..=Trick.all.size {
    tab.resize(667, 440)
    tab.tap(css(".tricks li:nth-child({row}) button"))
    tab.resize(667, 375)
    expect_to_fit(tab, in_play, 8, 667, 375)
  }

  var requests = Set<Text>()
  while requests.size < 11 {
    tab.tap("Start a show")
    if requests.add(tab.texts(css(".stunt, .wetness")).join(" ")) {
      expect_to_fit(tab, in_a_show, 14, 667, 375)
    }

    tab.tap("End the show")
  }
}

// Where one box is, as seen from another.
fn side(of: BoundingBox, from: BoundingBox) -> Str {
  if of.y >= from.y + from.height { return "under" }
  if of.x >= from.x + from.width { return "right" }
  if of.x + of.width <= from.x { "left" } else { "elsewhere" }
}

// The stall's width, and which side of it the controls and the boards are on.
fn arrangement(tab: BrowserTab) -> Text {
  (picture, controls, boards) =
    (tab.bounding_box(stall), tab.bounding_box(css(".toolbar")), tab.bounding_box(css("aside")))
  "{picture.width.to_fixed(0)} wide, controls {side(controls, picture)}, boards {side(boards, picture)}"
}

test "a small, wide window has the boards under the stall, and a show on its right" {
  (width, height, usual, in_show) = each(
    (900, 600, "884 wide, controls under, boards under", "620 wide, controls under, boards right"),
    (640, 360, "436 wide, controls left, boards under", "172 wide, controls left, boards right"),
  )
  tab = open_window(width, height, has_touch: true)
  expect arrangement(tab) == usual
  expect side(tab.bounding_box(css("aside")), tab.bounding_box(css(".toolbar"))) == "under"
  tab.tap("Start a show")
  expect arrangement(tab) == in_show
}
