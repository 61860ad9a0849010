// The seconds until she throws a fish that hangs in the air on her side, and its velocity then. The
// player has it from `held_from` until `held_until`.
fn first_throw(held_from: F64, held_until: F64) -> (F64, Vector) {
  var mate = Mate(), fish = Fish(at(1100.0, 300.0)), time = 0.0
  while fish.velocity().length() == 0.0 and time < 60.0 {
    is_loose = not (held_from <= time < held_until)
    mate.work(edit fish, :empty_paper, false, is_loose, at(700.0, 300.0))
    time += tick
  }

  (time, fish.velocity())
}

test "she goes for a loose fish after six seconds and heaves it, not counting the player's time" {
  (from, until) = each((0.0, 0.0), (1.0, 21.0), (6.4, 26.4))
  (time, velocity) = first_throw(from, until)

  // It takes her 0.8 seconds to fetch it.
  expect time.is_near(6.8 + until - from, 0.02)
  expect velocity.x < 0.0 and velocity.y < -1400.0
}
