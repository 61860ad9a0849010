// The seconds until she throws a fish that's in her paper but never settles, and its velocity then.
// It's `elsewhere` between the two times.
fn first_throw(elsewhere: Lie, from: F64, until: F64) -> (F64, Vector) {
  var morag = Morag(), fish = Fish(at(1100.0, 300.0)), time = 0.0
  while fish.velocity().length() == 0.0 and time < 60.0 {
    lie = if from <= time < until { elsewhere } else { Lie.in_her_paper }
    morag.work(edit fish, :empty_paper, lie, at(700.0, 300.0))
    time += tick
  }

  (time, fish.velocity())
}

test "she goes for a loose fish after six seconds and heaves it, not counting the player's time" {
  (from, until) = each((0.0, 0.0), (1.0, 21.0), (6.4, 26.4))
  (time, velocity) = first_throw(:with_player, from, until)

  // It takes her 0.8 seconds to fetch it.
  expect time.is_near(6.8 + until - from, 0.02)
  expect velocity.x < 0.0 and velocity.y < -1400.0
}

test "time in the air counts, but she waits for the fish to come down" {
  (until, expected) = each((5.0, 6.8), (9.0, 9.0))
  expect first_throw(:in_air, 0.0, until).0.is_near(expected, 0.02)
}

test "each of her tasks lasts just so many ticks" {
  (task, holding, lie, expected) = each<(Task, Holding, Lie, Int)>(
    (:watching, :empty_paper, :in_her_paper, 2881),
    (:holding, :fish_in_paper, :in_her_paper, 576),
    (:fetching, :empty_paper, :on_ice, 385),
    (:sending, :empty_paper, :in_air, 241),
  )
  var morag = Morag { task }, fish = Fish(at(1100.0, 300.0)), ticks = 0
  while morag.task == task {
    morag.work(edit fish, holding, lie, at(700.0, 300.0))
    ticks += 1
  }

  expect ticks == expected
}
