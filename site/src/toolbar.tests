import test_tabs { BrowserTab, TestColor, becomes_true, css, wait }
import ./helpers/page {
  color_at, dabs, done, grab, open_stall, paper_grip, point, scoop, stall, sweep, take_paper, wipe,
}

with test_tabs

fn press(tab: BrowserTab) {
  // `click` refuses a button that looks unavailable, but a person may well try it.
  tab.point_at("Fresh sheet", 20.0, 20.0)
  tab.pointer_down()
  tab.pointer_up()
}

fn colors_along(tab: BrowserTab, from: F64, step: F64, y: F64) -> List<TestColor> {
  List.filled_by(40, index => color_at(tab, from + F64(index) * step, y))
}

// Holds the empty paper up, and reads a line through the front of it, where its creases would be.
fn look_at_paper(tab: BrowserTab) -> List<TestColor> {
  point(tab, 530.0, 200.0)
  wait(2s)
  colors_along(tab, 480.0, 2.5, 290.0)
}

// Takes the paper, once the mitts have slid out from under the fish.
fn step_back(tab: BrowserTab) {
  for y in [620.0, 300.0] {
    point(tab, 150.0, y)
    wait(1s)
  }

  tab.press("p")
}

// Leaves the player with a sheet that has made three catches, and has been rinsed clean.
fn use_and_rinse(tab: BrowserTab) {
  wipe(tab, 2)
  step_back(tab)
  expect becomes_true(10s, () => dabs(tab)[2] == 0)
  point(tab, 530.0, 300.0)
  wait(1s)
  expect paper_grip(tab) == "+64% (3 catches)"
}

test "a fresh sheet on a page that has just opened changes nothing" {
  set_time_limit(120s)
  tab = open_stall()
  fish = colors_along(tab, 300.0, 10.0, 595.0).map(color => color.a == 255)
  for _ in 0..3 { tab.click("Fresh sheet") }
  wait(1s)
  expect tab.is_visible("Take the paper") and paper_grip(tab) == "+0% (0 catches)"
  expect colors_along(tab, 300.0, 10.0, 595.0).map(color => color.a == 255) == fish
  expect fish.has(true) and done(tab) == [] and dabs(tab) == [96, 0, 0]
}

test "the player's fresh sheet is uncreased, and gains from its own catches" {
  set_time_limit(120s)
  tab = open_stall()
  tab.press("p")
  uncreased = look_at_paper(tab)
  tab.reload()
  wait(1s)
  use_and_rinse(tab)
  expect look_at_paper(tab) != uncreased
  tab.click("Fresh sheet")
  expect tab.is_visible("Give the paper back") and paper_grip(tab) == "+0% (0 catches)"
  expect look_at_paper(tab) == uncreased
  scoop(tab, 530.0, 420.0)
  wait(1s)
  expect paper_grip(tab) == "+21% (1 catch)"
}

test "a throw that Morag catches in her fresh sheet is a pass" {
  set_time_limit(120s)
  tab = open_stall()
  use_and_rinse(tab)
  tab.click("Give the paper back")
  tab.click("Fresh sheet")
  expect tab.is_visible("Take the paper") and paper_grip(tab) == "+0% (0 catches)"
  wait(1s)
  grab(tab, 470.0)
  sweep(tab, (470.0, 590.0), (25.0, -30.0), 10)
  expect becomes_true(6s, () => tab.texts(css("#passes")) == ["1 (best 1)"])
  expect paper_grip(tab) == "+21% (1 catch)"
}

test "a spotted sheet's dabs go in the bin, and the figures still add up" {
  set_time_limit(120s)
  tab = open_stall()
  tab.press("p")
  clean = look_at_paper(tab)
  tab.reload()
  wait(1s)
  wipe(tab, 2)
  expect dabs(tab) == [32, 0, 64]
  tab.click("Fresh sheet")
  expect tab.texts(css(".dabs dt")) == ["Fish", "Mitts", "Paper", "Bin"]
  expect dabs(tab) == [32, 0, 0, 64] and tab.is_visible("96 dabs")
  step_back(tab)
  expect look_at_paper(tab) == clean and not done(tab).has("Have a rinse")
}

test "with the fish in either paper, a press does nothing, then or later" {
  set_time_limit(120s)
  is_morags = each(false, true)
  tab = open_stall()
  if is_morags {
    grab(tab, 500.0)
    sweep(tab, (500.0, 590.0), (15.0, -32.0), 10)
    expect becomes_true(4s, () => paper_grip(tab) == "+21% (1 catch)")
    tab.pointer_up()
  } else {
    tab.press("p")
    wait(1s)
    scoop(tab, 530.0, 420.0)
    wait(1s)
  }

  before = dabs(tab)
  expect tab.is_disabled("Fresh sheet")
  press(tab)
  tab.key_down("f")
  expect paper_grip(tab) == "+21% (1 catch)" and dabs(tab) == before and tab.is_focused(stall)

  // Morag throws it within 1.2 seconds, and the player lowers it onto the ice.
  if not is_morags { sweep(tab, (530.0, 420.0), (0.0, 10.0), 20) }
  wait(if is_morags { 2200ms } else { 1s })
  tab.key_repeat("f")
  expect tab.is_enabled("Fresh sheet") and paper_grip(tab) == "+21% (1 catch)"
  tab.key_up("f")
  tab.press("F")
  expect paper_grip(tab) == "+0% (0 catches)"
}

test "the help lists F, which does nothing until it's closed" {
  set_time_limit(120s)
  tab = open_stall()
  wipe(tab, 0)
  tab.click("How to play")
  expect tab.texts(css(".help dt")).has("Fresh sheet") and tab.texts(css(".help kbd")).has("F")
  tab.press("f")
  tab.click("Back to the fish")
  wait(200ms)
  expect paper_grip(tab) == "+21% (1 catch)"
  tab.press("f")
  expect paper_grip(tab) == "+0% (0 catches)"
}

test "the Tilt slider can flip the fish, with the pointer still" {
  set_time_limit(120s)
  tab = open_stall()
  take_paper(tab, 540.0)
  scoop(tab, 540.0, 440.0)
  wait(3500ms)
  expect paper_grip(tab) == "+21% (1 catch)" and dabs(tab)[0] == 64
  for tilt in ["30", "-30", "0"] {
    tab.type("Tilt", tilt)
    wait(400ms)
  }

  wait(3s)
  expect paper_grip(tab) == "+42% (2 catches)" and dabs(tab)[0] <= 56
  expect done(tab) == ["Flip it in paper"]
}
