import ./physics/space { ice_level, tick }

fn play(edit stall: Stall, wish: Wish, seconds: F64) {
  for _ in 0..(seconds / tick).to_int_clamped() { stall.tick(wish) }
}

fn hands_at(x: F64, y: F64) -> Wish { Wish { target: at(x, y) } }

// Scoops the fish up by its middle, and holds it in the air.
fn cradled() -> Stall {
  var stall = Stall()
  play(edit stall, hands_at(540.0, 620.0), 1.0)
  for step in 0..=20 {
    play(edit stall, hands_at(540.0, 620.0 - F64(step) * 10.0), 0.04)
  }

  play(edit stall, hands_at(540.0, 420.0), 1.5)
  stall
}

test "hands that come down from above pass the fish without moving it" {
  var stall = Stall()
  play(edit stall, hands_at(540.0, 400.0), 1.0)
  start = stall.fish.center()
  play(edit stall, hands_at(540.0, 620.0), 1.0)
  expect (stall.fish.center() - start).length() < 5.0
}

test "a cradled fish drapes over the hands" {
  stall = cradled()
  expect not stall.is_on_ice and stall.hands.mitts.all(mitt => mitt.cradled is not none)
  middle = stall.fish.point_at(7.0).y
  expect stall.fish.point_at(16.0).y > middle + 40.0 and stall.fish.point_at(0.0).y > middle + 5.0
}

test "cradling smears slime on both mitts, and loses none" {
  slime = cradled().slime
  expect slime.left_mitt >= 3 and slime.right_mitt >= 3
  expect slime.on_fish() == 96 - slime.left_mitt - slime.right_mitt
}

test "it slides off hands that are tilted" {
  var stall = cradled()
  play(edit stall, Wish { ..hands_at(540.0, 420.0), tilt: -35 }, 2.0)
  expect stall.is_on_ice and not stall.hands.is_touching()
}

test "a flick upward tosses it" {
  var stall = cradled()
  play(edit stall, hands_at(540.0, 280.0), 0.45)
  expect not stall.hands.is_touching() and stall.fish.center().y < 200.0
}
