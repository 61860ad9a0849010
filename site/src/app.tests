import json
import test_tabs { BrowserTab, TestColor, becomes_true, css, wait }
import ./helpers/page {
  color_at, dabs, done, grab, hold, is_left_fist, is_painted, is_right_fist, open_stall,
  open_window, paper_grip, point, scale, scoop, stall, sweep, take_paper, wipe,
}
import ./tricks { Progress, Trick }

with test_tabs

test "at first a fresh salmon lies on the ice, and the page says what to try" {
  tab = open_stall()
  expect is_painted(tab, 540.0, 585.0) and not is_painted(tab, 840.0, 585.0)
  expect tab.has_text(css(".advice"), "Squirt it forward. Put your mitts behind")
  expect dabs(tab) == [96, 0, 0] and done(tab) == []
  expect tab.texts(css("h2 span")) == ["0 of 10", "96 dabs"]
}

test "a squeeze behind the thickest part shoots it forward, and that's remembered" {
  set_time_limit(120s)
  tab = open_stall()
  grab(tab, 490.0)
  wait(1600ms)
  expect not is_painted(tab, 620.0, 560.0) and tab.is_visible("Done: Squirt it forward")
  expect done(tab) == ["Squirt it forward"] and tab.has_text(css(".advice"), "Squirt it backward.")
  [fish, mitts, paper] = dabs(tab) else panic("there should be three counts")
  expect mitts >= 6 and fish + mitts + paper == 96 and tab.is_visible("96 dabs")
  tab.reload()
  expect done(tab) == ["Squirt it forward"] and tab.is_visible("1 of 10")
}

test "a squeeze on the nose shoots it back" {
  tab = open_stall()
  grab(tab, 690.0)
  wait(1500ms)
  expect done(tab) == ["Squirt it backward"]
}

test "a throw to Morag is a pass, and makes the paper grip better" {
  set_time_limit(120s)
  tab = open_stall()
  expect paper_grip(tab) == "+0% (0 catches)"
  grab(tab, 500.0)
  sweep(tab, (500.0, 590.0), (15.0, -32.0), 10)
  expect becomes_true(4s, () => done(tab).has("Throw it to Morag"))
  expect tab.texts(css("#passes")) == ["1 (best 1)"] and dabs(tab)[2] >= 8

  // One catch takes the traction from 28 to 34.
  expect paper_grip(tab) == "+21% (1 catch)"
  tab.pointer_up()
  point(tab, 770.0, 610.0)
  expect becomes_true(6s, () => tab.texts(css("#passes")) == ["0 (best 1)"])
}

test "the total falls by just what's rinsed off the mitts" {
  set_time_limit(120s)
  tab = open_stall()
  grab(tab, 490.0)
  wait(1600ms)
  tab.pointer_up()
  before = dabs(tab)
  point(tab, 165.0, 350.0)
  wait(2s)
  expect dabs(tab) == [before[0], 0, before[2]] and tab.is_visible("{96 - before[1]} dabs")
  expect done(tab).has("Have a rinse")
}

test "choosing a trick shows its hint until it's done" {
  set_time_limit(120s)
  tab = open_stall()
  tab.click("Cradle it")
  expect tab.has_text(css(".advice"), "Cradle it. Don't squeeze.")
  scoop(tab, 540.0, 440.0, steps: 18)
  wait(3s)
  expect done(tab) == ["Cradle it"] and tab.has_text(css(".advice"), "Squirt it forward.")
}

test "it can be played with the keyboard alone" {
  tab = open_stall()
  hold(tab, "down", 350ms)
  wait(500ms)
  hold(tab, "space", 2s)
  expect done(tab) == ["Squirt it forward"]
}

test "the README's first try goes as it says" {
  tab = open_stall()
  hold(tab, "down", 1s)
  hold(tab, "space", 2s)
  expect tab.is_visible("Done: Squirt it forward") and not is_painted(tab, 540.0, 585.0)
  expect tab.has_text(css(".advice"), "Squirt it backward.")
}

test "A and D each close one mitt, and the right mouse button closes neither" {
  tab = open_stall()
  for (key, fists) in [("a", (true, false)), ("d", (false, true))] {
    tab.key_down(key)
    wait(200ms)
    expect (is_left_fist(tab), is_right_fist(tab)) == fists
    tab.key_up(key)
  }

  point(tab, 470.0, 400.0)
  tab.right_click(stall)
  wait(200ms)
  expect not is_left_fist(tab) and not is_right_fist(tab)
}

test "a capital does the same job as its small letter" {
  tab = open_stall()
  for key in ["S", "S", "W", "P", "M"] { tab.press(key) }
  expect tab.value("Strength") == "90"
  expect tab.is_visible("Give the paper back") and tab.is_visible("Turn the sound on")
}

test "a key that comes up as a capital lets go" {
  tab = open_stall()
  tab.key_down("a")
  tab.key_down("shift")
  tab.key_repeat("a")
  wait(200ms)
  expect is_left_fist(tab)
  tab.key_up("a")
  wait(200ms)
  expect not is_left_fist(tab)
}

test "letting go of ⌘ opens a mitt whose key was never reported up, but not the mouse's squeeze" {
  tab = open_stall()
  tab.key_down("a")
  tab.key_down("meta")
  wait(200ms)
  expect is_left_fist(tab)
  tab.key_up("meta")
  wait(200ms)
  expect not is_left_fist(tab)
  point(tab, 470.0, 400.0)
  tab.pointer_down()
  hold(tab, "meta", 200ms)
  wait(200ms)
  expect is_left_fist(tab)
}

test "the wheel and the keys move the sliders, and stop at their ends" {
  tab = open_stall()
  expect tab.texts(css(".toolbar b")) == ["100%", "0°", "28 cm"]
  tab.scroll_by(stall, 0.0, -60.0)
  tab.press("s")
  tab.type("Spread", "40")
  expect tab.texts(css(".toolbar b")) == ["90%", "5°", "40 cm"]
  point(tab, 470.0, 300.0)
  tab.click(stall)
  hold(tab, "e", 1s)
  for _ in 0..9 { tab.press("s") }
  expect tab.texts(css(".toolbar b")) == ["30%", "-45°", "40 cm"]
}

test "a slider that has the focus keeps the arrow keys, but not the letters" {
  tab = open_stall()
  tab.press_in("Strength", "left")
  expect tab.value("Strength") == "99"
  tab.key_down("a")
  wait(200ms)
  expect is_left_fist(tab)
}

fn space_squeezes(tab: BrowserTab) -> Bool {
  tab.key_down("space")
  wait(200ms)
  is_left_fist(tab)
}

test "Space squeezes after the strength has been turned down" {
  tab = open_stall()
  tab.press_in("Strength", "left")
  expect space_squeezes(tab) and tab.value("Strength") == "99"
}

test "Space still squeezes, whichever control was clicked last" {
  set_time_limit(120s)
  clicks = each<List<Text>>(
    ["Turn the sound off"],
    ["How to play", "Back to the fish"],
    ["Take the paper", "Give the paper back"],
    ["Fresh sheet"],
    ["Strength"],
    ["Tilt"],
    ["Spread"],
    ["Cradle it"],
  )
  tab = open_stall()
  for control in clicks { tab.click(control) }

  // A click moves a slider, so this puts the mitts back where they're looked for.
  if clicks == ["Spread"] { tab.type("Spread", "28") }
  wait(1s)
  expect space_squeezes(tab)
}

test "a squeeze at half strength keeps hold" {
  set_time_limit(120s)
  tab = open_stall()
  tab.type("Strength", "50")
  grab(tab, 530.0)
  sweep(tab, (530.0, 590.0), (0.0, -15.0), 18)
  wait(3s)
  expect is_painted(tab, 530.0, 320.0) and not is_painted(tab, 540.0, 585.0) and done(tab) == []
}

test "the paper can be taken, flipped and given back" {
  set_time_limit(120s)
  tab = open_stall()
  tab.click("Take the paper")
  expect tab.is_disabled("Strength") and tab.is_focused(stall)
  scoop(tab, 540.0, 440.0, steps: 18, pause: 1500ms)
  wait(1s)
  hold(tab, "space", 200ms)
  wait(2s)
  expect done(tab) == ["Flip it in paper"] and paper_grip(tab) == "+42% (2 catches)"
  tab.key_down("p")
  tab.key_repeat("p")
  tab.key_up("p")
  expect tab.is_visible("Take the paper") and tab.is_enabled("Strength")
}

test "a fish that arches in Morag's paper is counted, and she sends it back" {
  set_time_limit(120s)
  tab = open_stall()
  wipe(tab, 0)
  grab(tab, 470.0)
  sweep(tab, (470.0, 590.0), (25.0, -30.0), 10)
  wait(2500ms)
  tab.pointer_up()
  point(tab, 300.0, 130.0)

  // The rally ends when her throw lands on the ice.
  expect becomes_true(5s, () => tab.texts(css("#passes")) == ["0 (best 1)"])
  expect paper_grip(tab) == "+42% (2 catches)"
  expect done(tab).has("Throw it to Morag")
}

test "a half-wiped fish shoots out of a squeeze that has one mitt just off its nose" {
  set_time_limit(120s)
  tab = open_stall()
  wipe(tab, 1)
  grab(tab, 642.0)

  // The gauge is drawn here for as long as a mitt has hold.
  expect is_painted(tab, 642.0, 486.0)
  expect becomes_true(4900ms, () => not is_painted(tab, 642.0, 486.0))
  expect done(tab).has("Squirt it forward") and tab.is_visible("96 dabs")
}

test "on a phone, one finger moves the hands, and a second finger or the button squeezes" {
  set_time_limit(120s)
  tab = open_window(390, 800, has_touch: true)
  expect not tab.overflows_horizontally(css("html"))
  tab.finger_down(stall, 490.0 * scale(tab), 670.0 * scale(tab))
  wait(2s)
  expect done(tab) == []
  tab.finger_down(each(stall, "Hold to squeeze"), 20.0, 20.0, finger: 2)
  wait(2s)
  expect done(tab) == ["Squirt it forward"]
}

test "an interrupted touch opens the mitts" {
  tab = open_window(390, 800, has_touch: true)
  tab.finger_down("Hold to squeeze", 20.0, 20.0)
  wait(200ms)
  expect is_left_fist(tab)
  tab.cancel_touch()
  wait(200ms)
  expect not is_left_fist(tab)
}

test "the help pauses the game, and no key is left held after it" {
  set_time_limit(120s)
  tab = open_stall()
  hold(tab, "down", 350ms)
  wait(500ms)
  tab.key_down("space")
  wait(300ms)
  tab.press("?")
  before = dabs(tab)
  wait(2s)
  expect tab.is_visible("Back to the fish") and dabs(tab) == before
  tab.press("escape")
  wait(2s)
  expect not tab.is_visible("Back to the fish") and done(tab) == []
}

// Whether the chevrons pass through any of these points, which are a few steps apart.
fn has_chevrons(tab: BrowserTab, from: F64, y: F64) -> Bool {
  List
    .filled_by(8, step => from + F64(step) * 5.0)
    .any(x => color_at(tab, x, y) == TestColor { r: 255, g: 138, b: 92, a: 255 })
}

test "chevrons show which way a squeeze would send the fish" {
  set_time_limit(120s)
  tab = open_stall()
  for (x, expected) in [(490.0, (true, false)), (690.0, (false, true)), (150.0, (false, false))] {
    point(tab, x, 590.0)
    wait(1s)
    expect (has_chevrons(tab, 705.0, 622.0), has_chevrons(tab, 245.0, 622.0)) == expected
  }
}

test "the gauge is green up to the squeeze that will shoot the fish" {
  tab = open_stall()
  tab.type("Strength", "30")
  grab(tab, 340.0)
  wait(2s)

  // One mitt is on place 14, whose taper is 12. It has three dabs and the place has four, so the
  // traction is 42, and it slips at 71. The gauge starts at 255, and is 1.7 long for each step.
  before = color_at(tab, 255.0 + 1.7 * 68.0, 486.0)
  after = color_at(tab, 255.0 + 1.7 * 74.0, 486.0)
  expect before.g > before.r and after.r > after.g
}

// Lowers the paper past the fish and lifts it a little this many times, which leaves the fish where
// it was. Each landing takes a dab from the tail, and so does the first pass.
fn blot(tab: BrowserTab, lifts: Int) {
  take_paper(tab, 530.0)
  for lift in 0..lifts {
    scoop(tab, 530.0, 530.0, steps: 9, pause: if lift == 0 { 1s } else { 500ms })
    sweep(tab, (530.0, 530.0), (0.0, 10.0), 9)
  }

  wait(500ms)
  tab.press("p")
  wait(1s)
}

test "the gauge shows that wiping helps" {
  set_time_limit(120s)

  // After one lift, place 14 has four dabs, of which the mitt soon takes two. After five it's dry.
  (lifts, x, limit) = each((0, 340.0, 71.0), (1, 346.0, 82.0), (5, 346.0, 89.0))
  tab = open_stall()
  tab.type("Strength", "30")
  if lifts > 0 { blot(tab, lifts) } else { sweep(tab, (470.0, 400.0), (-23.0, 0.0), 10) }

  // The mitts come in from behind the tail, so that they're still clean when one closes on it.
  point(tab, 240.0, 620.0)
  wait(1s)
  grab(tab, x)
  if lifts > 0 {
    wait(1s)
    expect dabs(tab) == if lifts == 1 { [60, 2, 34] } else { [0, 0, 96] }
  }

  before = color_at(tab, x - 85.0 + 1.7 * (limit - 1.0), 486.0)
  after = color_at(tab, x - 85.0 + 1.7 * (limit + 1.0), 486.0)
  expect before.g > before.r and after.r > after.g
}

test "the sound can be turned off and on" {
  tab = open_stall()
  tab.click("Turn the sound off")
  expect tab.is_visible("Turn the sound on")
  tab.press("m")
  expect tab.is_visible("Turn the sound off")
}

test "the last trick makes the player a fishmonger" {
  tab = open_stall()
  others = Trick.all.filter(trick => trick != :squirt_back)
  tab.store(:local, "progress", json.encode(Progress { done: others, most_passes: 7 }))
  tab.reload()
  wait(1s)
  expect tab.is_visible("9 of 10") and tab.texts(css("#passes")) == ["0 (best 7)"]
  grab(tab, 690.0)
  wait(1500ms)
  expect tab.is_visible("10 of 10") and tab.has_text(css(".advice"), "You're a fishmonger!")
}

test "damaged progress is an empty board, and tricks still count when storage is full" {
  tab = open_stall()
  tab.store(:local, "progress", `{"done": ["juggle"], "most_passes": -3}`)
  tab.reload()
  tab.set_storage_full(true)
  wait(1s)
  expect tab.is_visible("0 of 10")
  grab(tab, 690.0)
  wait(1500ms)
  expect done(tab) == ["Squirt it backward"]
}

test "nothing that a person does at random breaks the page" {
  set_time_limit(120s)
  tab = open_stall()
  tab.set_frame_rate(2)
  tab.run_random_steps(30)
}

// Whether there's any green in a line down through the middle of the fish.
fn looks_slimy(tab: BrowserTab) -> Bool {
  List
    .filled_by(40, step => color_at(tab, 540.0, 530.0 + F64(step) * 2.5))
    .any(color => color.g > color.r + 30 and color.g > color.b + 60)
}

test "a fish that's wiped dry is drawn with no slime" {
  set_time_limit(120s)
  tab = open_stall()
  expect looks_slimy(tab)
  tab.press("p")

  // Each scoop takes one of the six dabs from every place.
  for _ in 0..6 { scoop(tab, 530.0, 476.0, steps: 12) }

  point(tab, 530.0, 620.0)
  wait(1s)
  tab.press("p")
  wait(1s)
  expect dabs(tab) == [0, 0, 96] and is_painted(tab, 540.0, 595.0) and not looks_slimy(tab)
}

test "leaving the window opens the mitts" {
  tab = open_stall()
  tab.key_down("space")
  wait(200ms)
  expect is_left_fist(tab)
  tab.hide()
  tab.show()
  wait(200ms)
  expect not is_left_fist(tab)
}
