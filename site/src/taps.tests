import random
import test_tabs { BrowserTab, css, wait }
import ./helpers/page {
  grab, is_left_fist, is_painted, open_window, paper_grip, point, scale, scoop, stall, wipe,
}

with test_tabs

// The first finger holds the hands where they start, 80 units above itself.
fn steer(tab: BrowserTab) {
  tab.finger_down(stall, 470.0 * scale(tab), 480.0 * scale(tab))
}

fn tap_with(tab: BrowserTab, finger: Int, button: Str) {
  tab.finger_down(button, 12.0, 12.0, finger: finger)
  tab.finger_up(finger: finger)
}

test "a second finger takes the paper, gives it back and starts a show, and the first still steers" {
  set_time_limit(120s)
  (width, height) = each((390, 844), (844, 390))
  tab = open_window(width, height, has_touch: true)
  steer(tab)
  tap_with(tab, 2, "Take the paper")
  expect tab.is_visible("Give the paper back") and not is_painted(tab, 470.0, 280.0)
  tab.finger_move(stall, 470.0 * scale(tab), 280.0 * scale(tab))
  wait(1s)
  expect is_painted(tab, 470.0, 280.0)
  tap_with(tab, 2, "Give the paper back")
  expect tab.is_visible("Take the paper")
  tap_with(tab, 2, "Start a show")
  expect tab.is_visible("End the show")
}

test "the steering finger may move during a tap, whichever came down first" {
  is_tap_first = each(false, true)
  tab = open_window(844, 390, has_touch: true)
  if not is_tap_first { steer(tab) }
  tab.finger_down("Take the paper", 12.0, 12.0, finger: 2)
  if is_tap_first { steer(tab) }
  tab.finger_move(stall, 470.0 * scale(tab), 280.0 * scale(tab))
  tab.finger_up(finger: 2)
  wait(1s)
  expect tab.is_visible("Give the paper back") and is_painted(tab, 470.0, 280.0)
}

test "a lone tap, a click or Enter swaps the paper just once" {
  tab = open_window(390, 844, has_touch: true)
  tab.tap("Take the paper")
  wait(500ms)
  tab.click("Give the paper back")
  tab.press_in("Take the paper", "enter")
  expect tab.is_visible("Give the paper back")
}

test "a second finger gets a fresh sheet, and the mitts stay shut until the first lifts" {
  set_time_limit(120s)
  tab = open_window(390, 844, has_touch: true)
  wipe(tab, 0)

  // The mitts slide out from under the fish, and go back to where they started.
  for (x, y) in [(150.0, 620.0), (150.0, 400.0), (470.0, 400.0)] {
    point(tab, x, y)
    wait(700ms)
  }

  tab.finger_down("Hold to squeeze", 20.0, 20.0)
  expect paper_grip(tab) == "+21% (1 catch)"
  tap_with(tab, 2, "Fresh sheet")
  wait(1s)
  expect paper_grip(tab) == "+0% (0 catches)" and is_left_fist(tab)
  tab.finger_up()
  wait(200ms)
  expect not is_left_fist(tab)
}

test "it gets none while the fish touches the sheet" {
  set_time_limit(120s)
  tab = open_window(390, 844, has_touch: true)
  tab.tap("Take the paper")
  wait(1s)
  scoop(tab, 530.0, 420.0)
  wait(1s)
  steer(tab)
  tap_with(tab, 2, "Fresh sheet")
  expect paper_grip(tab) == "+21% (1 catch)"
}

// Places for a finger that's doing something else. The page scrolls from the last.
const perches: List<Text> = [stall, "Hold to squeeze", css("h1")]

test "every button answers a tap once, wherever another finger is" {
  set_time_limit(120s)
  perch = perches[each(0..3)]
  tab = open_window(390, 844, has_touch: true)
  grab(tab, 690.0)
  wait(1500ms)
  tab.pointer_up()
  tab.finger_down(perch, 150.0, 20.0)

  // A toast's button is the widget's, and not one of ours.
  expect tab.is_visible("Done: Squirt it backward")
  tap_with(tab, 2, css(".toast button"))
  wait(500ms)
  expect not tab.is_visible("Done: Squirt it backward")
  for (button, answer) in [
    ("Turn the sound off", "Turn the sound on"),
    ("Take the paper", "Give the paper back"),
    ("Have a rinse", css(".advice strong", text: "Have a rinse.")),
    ("Start a show", "End the show"),
    ("End the show", "Nobody was served."),
    ("Dismiss the receipt", css(".tricks")),
    ("How to play", "Back to the fish"),
  ] {
    expect not tab.is_visible(answer)
    tap_with(tab, 2, button)
    wait(100ms)
    expect tab.is_visible(answer)
  }

  tap_with(tab, 2, "Back to the fish")
  expect tab.count(css(".help")) == 0
}

fn is_toggled(tab: BrowserTab) -> List<Bool> {
  [tab.is_visible("Give the paper back"), tab.is_visible("Turn the sound on")]
}

test "however four fingers come and go, each tap counts once, and nothing else does" {
  set_time_limit(120s)
  var rng = random.new(each(1..=3))
  tab = open_window(390, 844, has_touch: true)
  targets: List<Text> = [css(".swap"), css("header .icon")] + perches

  // Which of those each finger is on.
  var fingers = List.filled<Int?>(4, none), expected: List<Bool> = [false, false]
  for _ in 0..60 {
    finger = rng.below(4)
    if fingers[finger].take() is some(lifted) {
      tab.finger_up(finger: finger + 1)
      if lifted < 2 { expected[lifted] = not expected[lifted] }
    } else if rng.chance(0.6) {
      target = rng.below(targets.size)
      tab.finger_down(targets[target], 12.0 + 4.0 * F64(finger), 12.0, finger: finger + 1)
      fingers[finger] = target
    }

    expect is_toggled(tab) == expected
  }
}

test "a finger that scrolls or swipes from a button presses nothing, even if it comes back" {
  set_time_limit(120s)
  (is_steering, comes_back) = (each(false, true), each(false, true))
  tab = open_window(390, 844, has_touch: true)
  top = tab.bounding_box(stall).y
  if is_steering { steer(tab) }
  tab.finger_down("Take the paper", 12.0, 40.0, finger: 2)
  tab.finger_move("Take the paper", 12.0, 4.0, finger: 2)
  expect (tab.bounding_box(stall).y < top) == not is_steering
  if comes_back { tab.finger_move("Take the paper", 12.0, 40.0, finger: 2) }
  tab.finger_up(finger: 2)
  expect tab.is_visible("Take the paper")

  // A tap may wobble a little.
  tab.finger_down("Take the paper", 12.0, 12.0, finger: 2)
  tab.finger_move("Take the paper", 17.0, 15.0, finger: 2)
  tab.finger_up(finger: 2)
  expect tab.is_visible("Give the paper back")
}

test "a tap counts beside a finger that has scrolled the page, and is still down" {
  tab = open_window(390, 844, has_touch: true)
  tab.finger_down(css(".advice"), 12.0, 40.0)
  tab.finger_move(css(".advice"), 12.0, 4.0)
  tap_with(tab, 2, "Take the paper")
  expect tab.is_visible("Give the paper back")
}

test "a finger that's pinching, interrupted or covered by the help presses nothing" {
  set_time_limit(120s)
  tab = open_window(390, 844, has_touch: true)
  tab.finger_down("Take the paper", 12.0, 12.0)
  tab.finger_down("How to play", 12.0, 12.0, finger: 2)
  way = each("pinch", "interruption", "help")
  if way == "pinch" { tab.finger_move(stall, 380.0, 150.0, finger: 2) }
  if way == "interruption" {
    tab.cancel_touch()
  } else {
    tab.finger_up(finger: 2)
    tab.finger_up()
  }

  expect tab.count(css(".help")) == if way == "help" { 1 } else { 0 }
  expect tab.texts(css(".swap")) == ["Take the paper"]
}

test "a tap that opens the help ends the other finger's squeeze" {
  tab = open_window(390, 844, has_touch: true)
  tab.finger_down("Hold to squeeze", 20.0, 20.0)
  wait(200ms)
  expect is_left_fist(tab)
  for button in ["How to play", "Back to the fish"] { tap_with(tab, 2, button) }
  wait(200ms)
  expect not is_left_fist(tab)
}
