import json
import test_tabs { BrowserTab, becomes_true, css, role, wait }
import ./helpers/page {
  color_at, dabs, done, grab, hint, hold, is_painted, open_stall, paper_grip, point, requests,
  scoop, stall, start_with, sweep, take_paper, wipe,
}
import ./tricks { Progress, Trick }

with test_tabs

// The clock, the takings, the run and the fish's dabs.
fn figures(tab: BrowserTab) -> List<Text> { tab.texts(css(".figures dd")) }

// The receipt's walk-offs, takings and best takings.
fn totals(tab: BrowserTab) -> List<Text> { tab.texts(css(".receipt dd")) }

// How the one customer who's leaving looks, and what's said of them.
fn leaving(tab: BrowserTab) -> (Text, Text) {
  (tab.name_of(css(".leaving .portrait")), tab.texts(css(".leaving p")).join(", "))
}

test "a cradle earns a tip, and still counts as a trick" {
  set_time_limit(120s)
  tab = open_stall()
  start_with(tab, "Wet: Cradle it")
  expect figures(tab) == ["3:00", "£0", "0", "96"] and tab.is_focused(stall)
  expect tab.texts(css(".request .tip, .need, .patience")) == ["£4", "Fish suits", "45 s"]
  scoop(tab, 540.0, 440.0, steps: 18)
  wait(3500ms)
  expect figures(tab) == ["2:55", "£4", "1", "{dabs(tab)[0]}"] and dabs(tab)[0] < 96

  expect leaving(tab) == ("A pleased customer", "Tipped £4")

  // The next customer offers a pound more than the table's price.
  [next] = requests(tab) else panic("one more should have come")
  price = prices.get(next) else panic("nobody should ask for that")
  expect tab.texts(css(".request .tip")) == ["£{price + 1}"]
  tab.click("End the show")
  expect tab.texts(css(".receipt li")) == ["Cradle it, wet £4"] and totals(tab) == ["0", "£4", "£4"]
  tab.click("Dismiss the receipt")
  expect done(tab) == ["Cradle it"] and tab.is_focused(stall)
}

test "one that's dropped in its last 0.3 seconds earns neither" {
  set_time_limit(120s)
  tab = open_stall()
  start_with(tab, "Wet: Cradle it")
  scoop(tab, 540.0, 300.0, steps: 30, pause: 1500ms)
  wait(1700ms)
  tab.press("p")
  point(tab, 110.0, 130.0)
  wait(1s)
  expect figures(tab)[1] == "£0"
  tab.click("End the show")
  tab.click("Dismiss the receipt")
  expect tab.is_visible("Cradle it") and not done(tab).has("Cradle it")
}

test "a run goes on through three flips, and putting the fish down soon after the last" {
  set_time_limit(120s)
  tab = open_stall()
  take_paper(tab, 480.0)
  scoop(tab, 480.0, 360.0)
  wait(3s)
  start_with(tab, "Wet: Flip it in paper")
  for pause in [5600ms, 5600ms, 1200ms] {
    hold(tab, "space", 400ms)
    wait(pause)
  }

  sweep(tab, (480.0, 360.0), (0.0, 13.0), 20)
  wait(1s)
  expect figures(tab)[1..3] == ["£4", "1"] and paper_grip(tab) == "+85% (4 catches)"
}

test "a run goes on when the fish slithers off tilted mitts onto the ice" {
  set_time_limit(120s)
  tab = open_stall()
  start_with(tab, "Wet: Cradle it")
  scoop(tab, 540.0, 200.0, steps: 40, pause: 1500ms)
  wait(2500ms)
  expect figures(tab)[1..3] == ["£4", "1"] and not is_fish_on_ice(tab)
  tab.type("Tilt", "30")
  wait(4s)
  expect figures(tab)[1..3] == ["£4", "1"] and is_fish_on_ice(tab)
}

fn is_fish_on_ice(tab: BrowserTab) -> Bool {
  List.filled_by(14, step => 50.0 + F64(step) * 100.0).any(x => is_painted(tab, x, 605.0))
}

const prices = Map.of(
  [
    ("Dry: Cradle it", 2),
    ("Dry: Flip it in paper", 2),
    ("Wet: Flip it in paper", 4),
    ("Dry: Toss and catch it", 3),
    ("Wet: Toss and catch it", 5),
    ("Dry: Throw it to Morag", 4),
    ("Wet: Throw it to Morag", 6),
    ("Dry: Catch her throw", 4),
    ("Wet: Catch her throw", 6),
    ("Dry: Dangle it by the tail", 5),
  ],
  ((request, price)) => (Text(request), price),
)

test "a half-wiped fish suits nobody, and starting or ending a show leaves it as it is" {
  set_time_limit(120s)
  tab = open_stall()
  wipe(tab, 2)
  for (request, need) in [("Wet: Cradle it", "Needs a rinse"), ("Dry: Cradle it", "Needs a wipe")] {
    expect dabs(tab) == [32, 0, 64] and paper_grip(tab) == "+64% (3 catches)"
    start_with(tab, request)
    wait(500ms)
    expect tab.texts(css(".need")) == [need] and figures(tab)[3] == "32"
    expect dabs(tab) == [32, 0, 64] and paper_grip(tab) == "+64% (3 catches)"
    tab.click("End the show")
  }
}

fn hint_for(title: Str) -> Text {
  trick = Trick.all.first_where(it => it.title == title) else panic("there's no such trick")
  "{title}. {trick.hint}"
}

test "the hint is for whoever has waited longest, until the show ends" {
  set_time_limit(120s)
  tab = open_stall()
  wipe(tab, 3)
  expect dabs(tab)[0] <= 24
  start_with(tab, "Dry: Cradle it")
  expect hint(tab) == hint_for("Cradle it")
  wait(5500ms)
  [_, later] = tab.texts(css(".stunt")) else panic("a second customer should have come")
  expect later != "Cradle it" and hint(tab) == hint_for("Cradle it")
  scoop(tab, 540.0, 440.0, steps: 18)
  expect becomes_true(4s, () => figures(tab)[1] == "£2")
  expect hint(tab) == hint_for(later)
  tab.click("End the show")
  expect hint(tab) == hint_for("Squirt it forward")
}

test "a customer's stunt takes the place of any other hint, but only while someone's waiting" {
  set_time_limit(120s)
  is_fishmonger = each(false, true)
  tab = open_stall()
  if is_fishmonger {
    tab.store(:local, "progress", json.encode(Progress { done: Trick.all }))
    tab.reload()
  } else {
    tab.click("Have a rinse")
  }

  usual = hint(tab)
  expect usual.starts_with(if is_fishmonger { "You're a fishmonger!" } else { "Have a rinse." })
  start_with(tab, "Wet: Cradle it")
  expect hint(tab) == hint_for("Cradle it")
  scoop(tab, 540.0, 440.0, steps: 18)
  expect becomes_true(4s, () => tab.is_visible("Someone's on the way."))
  expect hint(tab) == usual
  wait(1s)
  expect hint(tab) == hint_for(tab.texts(css(".stunt"))[0])
}

test "the help explains the show, and stops the show's clock and every customer's" {
  set_time_limit(120s)
  tab = open_stall()
  tab.resize(390, 844)
  tab.click("Start a show")
  wait(30200ms)
  expect figures(tab)[0] == "2:30" and tab.texts(css(".patience")) == ["15 s", "20 s", "25 s"]
  tab.click("How to play")
  expect tab.has_text(css(".help"), "wet (48 dabs or more on it) or dry (24 or fewer)")
  expect tab.bounding_box(role(:heading, "How to play")).y > 0.0
  tab.set_frame_rate(5)
  wait(1m)
  tab.set_frame_rate(20)
  tab.click("Back to the fish")
  expect figures(tab)[0] == "2:30" and tab.texts(css(".patience")) == ["15 s", "20 s", "25 s"]
  wait(1s)
  expect figures(tab)[0] == "2:29" and tab.texts(css(".patience")) == ["14 s", "19 s", "24 s"]
}

test "a minute with no frames takes no second off the show's clock or any customer's" {
  set_time_limit(120s)
  tab = open_stall()
  tab.click("Start a show")
  wait(10200ms)
  expect tab.texts(css("#clock, .patience")) == ["2:50", "35 s", "40 s", "45 s"]
  tab.hide()
  wait(1m)
  tab.show()
  wait(50ms)
  expect tab.texts(css("#clock, .patience")) == ["2:50", "35 s", "40 s", "45 s"]
  wait(1s)
  expect tab.texts(css("#clock, .patience")) == ["2:49", "34 s", "39 s", "44 s"]
}

// Throws the fish to Morag, and notes the slime, the passes and a row of the picture on the way.
fn throw_and_watch(tab: BrowserTab) -> List<Text> {
  grab(tab, 500.0)
  sweep(tab, (500.0, 590.0), (15.0, -32.0), 10)
  var seen = List<Text>()
  for _ in 0..5 {
    wait(700ms)
    seen.append(tab.texts(css(".dabs dd, #passes")))
    for x in 700..1300 by 60 {
      color = color_at(tab, F64(x), 420.0)
      seen.push("{color.r} {color.g} {color.b}")
    }
  }

  tab.pointer_up()
  seen
}

test "the fish moves just the same in a show, and passes still count" {
  set_time_limit(120s)
  tab = open_stall()
  tab.reload()
  wait(1s)
  without = throw_and_watch(tab)
  tab.store(:local, "progress", none)
  tab.reload()
  wait(1s)
  tab.click("Start a show")
  expect throw_and_watch(tab) == without and without.has("1 (best 1)")
}

fn best(tab: BrowserTab) -> List<Text> { tab.texts(css("#best")) }

fn earn_four_pounds(tab: BrowserTab) {
  start_with(tab, "Wet: Cradle it")
  scoop(tab, 540.0, 440.0, steps: 18)
  expect becomes_true(4s, () => figures(tab)[1] == "£4")
  expect tab.texts(css(".queue li")) == ["Someone's on the way."]
}

test "old progress opens with no best takings, and a reload keeps those of a show that's ended" {
  set_time_limit(120s)
  tab = open_stall()
  tab.store(
    :local,
    "progress",
    `{"done":["squirt_forward","cradle","toss","flip"],"most_passes":3}`,
  )
  tab.reload()
  expect tab.is_visible("4 of 10") and tab.is_visible("0 (best 3)") and best(tab) == ["None yet"]
  earn_four_pounds(tab)
  tab.click("End the show")
  tab.reload()
  expect tab.is_visible("4 of 10") and tab.is_visible("0 (best 3)") and best(tab) == ["£4"]
}

test "the best takings outlast a worse show, and a better one that's abandoned" {
  set_time_limit(120s)
  (saved, is_ended) = each((25, true), (3, false))
  tab = open_stall()
  tab.store(:local, "progress", json.encode(Progress { best_takings: saved }))
  earn_four_pounds(tab)
  if is_ended {
    tab.click("End the show")
    expect totals(tab) == ["0", "£4", "£25"]
  }

  tab.reload()
  expect best(tab) == ["£{saved}"] and tab.count(css(".show, .receipt")) == 0
}

test "the receipt stays through a double click, the game's keys and play, until it's dismissed" {
  set_time_limit(120s)
  tab = open_stall()
  if each(false, true) { tab.resize(390, 844) }
  tab.double_click("Start a show")
  tab.double_click("End the show")
  for key in ["space", "enter", "a"] { tab.press(key) }
  tab.click(stall)
  wait(2s)
  expect tab.is_visible("Nobody was served.") and totals(tab) == ["0", "£0", "£0"]
  tab.click("Dismiss the receipt")
  expect tab.count(css(".receipt")) == 0 and tab.is_visible("0 of 10")
}

test "a customer who walks off looks cross, and someone different comes at once" {
  set_time_limit(120s)
  tab = open_stall()
  tab.resize(390, 844)
  tab.click("Start a show")
  wait(44500ms)
  before = requests(tab)
  expect tab.count(role(:img, "A patient customer")) == 3 and tab.count(css(".leaving p")) == 0
  wait(1s)
  expect leaving(tab) == ("A cross customer", "Walked off")
  expect requests(tab)[..2] == before[1..] and not before.has(requests(tab)[2])
  expect tab.texts(css(".patience")) == ["5 s", "10 s", "45 s"]
  faces =
    [1, 2, 3].map(row => tab.attribute(css(".queue li:nth-child({row}) svg > ellipse"), "fill"))
  expect Set.of(faces).size == 3
  wait(3s)
  expect tab.count(css(".leaving p")) == 0
  tab.click("End the show")
  expect totals(tab) == ["1", "£0", "£0"]
}
