import math { pi }

// How far to the right a fresh fish gets, sliding down paper that has made this many catches.
fn slide_down(catches: Size) -> F64 {
  sheet = Sheet { left: at(100.0, 200.0), right: at(1100.0, 400.0), sag: 0.0 }
  paper = Paper { ..Paper(sheet), catches }
  var fish = Fish(at(600.0, 250.0))
  for _ in 0..720 {
    fish.begin_tick()
    _ = paper.support(edit fish, Slime())
    fish.end_tick()
  }

  fish.center().x
}

test "the fish slides less on paper that has made more catches" {
  catches = each(0..3)
  expect slide_down(catches + 1) < slide_down(catches) - 10.0
}

// How far a fish that's turned by `angle` slides along level paper. A positive speed is rightward.
fn slide_along(angle: F64, speed: F64) -> F64 {
  paper = Paper(Sheet { left: at(0.0, 300.0), right: at(1400.0, 300.0), sag: 0.0 })
  var lying = fish.posed(at(700.0, 264.0), angle, 0.0)
  lying.launch(at(speed, 0.0))
  for _ in 0..1440 {
    lying.begin_tick()
    _ = paper.support(edit lying, Slime())
    lying.end_tick()
  }

  (lying.center().x - 700.0) * speed.sign()
}

test "the fish slides further head first on paper, whether it faces right or left" {
  (angle, head_first) = each((0.0, 150.0), (pi, -150.0))
  expect 0.0 < slide_along(angle, -head_first) * 1.2 < slide_along(angle, head_first)
}

fn touch_for(
  edit paper: Paper,
  places: [Place],
  ticks: Int,
  speed: F64 = 0.0,
  is_on_ice: Bool = false,
) -> Int {
  var wipes = 0, fish = Fish(Vector {})
  fish.launch(at(speed, 0.0))
  for _ in 0..ticks {
    paper.note_touches(places, fish, Surroundings { is_on_ice })
    wipes += paper.wipe(places).size
  }

  wipes
}

// The paper has moved, so a caught fish's time in the air isn't just a bounce.
fn toss_for(edit paper: Paper, ticks: Int) {
  paper.has_moved_since_catch = true
  _ = touch_for(edit paper, [], ticks)
}

fn new_paper() -> Paper { Paper(Sheet { left: at(0.0, 0.0), right: at(330.0, 0.0) }) }

test "a fish that stays in the paper is one catch and one wipe, even if it bounces" {
  var paper = new_paper()
  expect touch_for(edit paper, [4, 5, 6, 7], 480) == 4
  toss_for(edit paper, 48)
  expect touch_for(edit paper, [4, 5, 6, 7], 480) == 0 and paper.catches == 1
  toss_for(edit paper, 240)
  expect touch_for(edit paper, [4, 5, 6, 7], 480) == 4 and paper.catches == 2
}

test "a hop of over 0.25 seconds wipes the fish afresh, unless it has been caught" {
  (lain, hop, wipes) = each((48, 120, 0), (48, 132, 4), (480, 132, 0))
  var paper = new_paper()
  expect touch_for(edit paper, [4, 5, 6, 7], lain) == 4
  toss_for(edit paper, hop)
  expect touch_for(edit paper, [4, 5, 6, 7], 960) == wipes and paper.catches == 1
}

test "a fish at rest is one catch, however little of it touches" {
  var paper = new_paper()
  _ = touch_for(edit paper, each<List<Place>>([0], [0, 15], [0, 1, 15]), 2400)
  expect paper.catches == 1
}

test "so is one that's being carried along in the paper" {
  var paper = new_paper()
  for _ in 0..480 {
    step = at(300.0 * tick, 0.0)
    _ = paper.follow(Sheet { left: paper.sheet.left + step, right: paper.sheet.right + step })
    _ = touch_for(edit paper, [0, 15], 1, speed: 300.0)
  }

  expect paper.catches == 1
}

test "a catch takes over 0.4 seconds of lying in the paper, or 0.6 at rest on a corner of it" {
  (places, ticks) = each<(List<Place>, Int)>(([4, 5, 6, 7], 192), ([0], 288))
  var paper = new_paper()
  _ = touch_for(edit paper, places, ticks)
  expect paper.catches == 0
  _ = touch_for(edit paper, places, 1)
  expect paper.catches == 1
}

test "a fish that rocks on a corner is caught after 0.7 seconds, or once it's back from a hop" {
  hop = each(0, 1, 143)
  var paper = new_paper()
  _ = touch_for(edit paper, [0], 335, speed: 100.0)
  _ = touch_for(edit paper, [], hop, speed: 100.0)
  expect paper.catches == 0
  _ = touch_for(edit paper, [0], 1, speed: 100.0)
  expect paper.catches == 1
}

test "a landing after 0.3 seconds in the air is another catch, and one any sooner isn't" {
  (ticks, catches) = each((121, 1), (143, 1), (144, 2))
  var paper = new_paper()
  _ = touch_for(edit paper, [4, 5, 6, 7], 480)
  toss_for(edit paper, ticks)
  _ = touch_for(edit paper, [4, 5, 6, 7], 480)
  expect paper.catches == catches
}

test "a long flight is only a bounce in still paper or Morag's, and clear of the ice and the mitts" {
  (has_moved, is_morag_holding) = (each(false, true), each(false, true))
  (is_on_ice, is_on_mitts) = each((false, false), (true, false), (false, true))
  var paper = new_paper()
  _ = touch_for(edit paper, [4, 5, 6, 7], 480)
  paper.has_moved_since_catch = has_moved
  around = Surroundings { is_on_ice, is_on_mitts, is_morag_holding }
  for _ in 0..480 { paper.note_touches([], Fish(Vector {}), around) }
  is_bounce = (is_morag_holding or not has_moved) and not is_on_ice and not is_on_mitts
  wipes = touch_for(edit paper, [4, 5, 6, 7], 480)
  expect (paper.catches, wipes) == if is_bounce { (1, 0) } else { (2, 4) }
}

test "a brush, a corner that's sliding past or a fish that's still on the ice isn't a catch" {
  var paper = new_paper()
  _ = touch_for(edit paper, [4, 5, 6, 7], 100)
  _ = touch_for(edit paper, [0, 1], 230, speed: 100.0)
  _ = touch_for(edit paper, [0, 1], 480, is_on_ice: true)
  _ = touch_for(edit paper, [4, 5, 6, 7], 480, is_on_ice: true)
  expect paper.catches == 0
}

pub fn wear_in(edit paper: Paper, catches: Size) { paper.catches = catches }
