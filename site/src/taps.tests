import test_tabs { BrowserTab, css, open_blank_tab, wait }
import ./app { is_left_fist, is_painted, scale, stall, wipe }
import ./toolbar { scoop }

with test_tabs

pub fn open_on_touch_screen(width: Int, height: Int) -> BrowserTab {
  tab = open_blank_tab()
  tab.add_touch_screen()
  tab.resize(width, height)
  tab.set_frame_rate(20)
  tab.visit("/")
  wait(1s)
  tab
}

// The first finger holds the hands where they start, 80 units above itself.
fn steer(tab: BrowserTab) {
  tab.finger_down(stall, 470.0 * scale(tab), 480.0 * scale(tab))
}

fn tap_with(tab: BrowserTab, finger: Int, button: Str) {
  tab.finger_down(button, 12.0, 12.0, finger: finger)
  tab.finger_up(finger: finger)
}

test "a second finger takes the paper, gives it back and starts a show, and the first still steers" {
  set_time_limit(120s)
  (width, height) = each((390, 844), (844, 390))
  tab = open_on_touch_screen(width, height)
  steer(tab)
  tap_with(tab, 2, "Take the paper")
  expect tab.is_visible("Give the paper back") and not is_painted(tab, 470.0, 280.0)
  tab.finger_move(stall, 470.0 * scale(tab), 280.0 * scale(tab))
  wait(1s)
  expect is_painted(tab, 470.0, 280.0)
  tap_with(tab, 2, "Give the paper back")
  expect tab.is_visible("Take the paper")
  tap_with(tab, 2, "Start a show")
  expect tab.is_visible("End the show")
}

test "a lone tap, a click or Enter swaps the paper just once" {
  tab = open_on_touch_screen(390, 844)
  tab.tap("Take the paper")
  wait(500ms)
  tab.click("Give the paper back")
  tab.press_in("Take the paper", "enter")
  expect tab.is_visible("Give the paper back")
}

test "a second finger gets a fresh sheet, and the mitts stay shut until the first lifts" {
  set_time_limit(120s)
  tab = open_on_touch_screen(390, 844)
  wipe(tab, 0)
  steer(tab)
  tab.finger_up()
  tab.finger_down("Hold to squeeze", 20.0, 20.0)
  expect tab.texts(css("#paper-grip")) == ["+21% (1 catch)"]
  tap_with(tab, 2, "Fresh sheet")
  wait(1s)
  expect tab.texts(css("#paper-grip")) == ["+0% (0 catches)"] and is_left_fist(tab)
  tab.finger_up()
  wait(200ms)
  expect not is_left_fist(tab)
}

test "it gets none while the fish touches the sheet" {
  set_time_limit(120s)
  tab = open_on_touch_screen(390, 844)
  tab.tap("Take the paper")
  wait(1s)
  scoop(tab)
  steer(tab)
  tap_with(tab, 2, "Fresh sheet")
  expect tab.texts(css("#paper-grip")) == ["+21% (1 catch)"]
}
