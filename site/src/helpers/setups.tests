// Positions for a game to start from. The few helpers that have to write a module's private fields,
// such as `stall_with` and `posed`, are in that module's own tests.
import random { Rng }
import ../physics/fish { Fish, posed }
import ../physics/hands { Wish }
import ../physics/space { at, mix }
import ../requests { Request }
import ../show { Show }
import ../stall { put_in, stall_with }
import ./player { Player }

pub fn between(edit rng: Rng, low: F64, high: F64) -> F64 { mix(low, high, rng.float()) }

// A show whose first customers ask for these, and the rest for a dry dangle.
pub fn show_of(first: List<Request>) -> Show { Show(first + List.filled(36, Request.dry_dangle)) }

pub const out_of_the_way = Wish { target: at(300.0, 130.0) }

// The player has taken the paper, scooped the fish up at `x`, and held it still at `y`.
pub fn holding_in_paper(x: F64, y: F64, seconds: F64 = 3.0) -> Player {
  var player = Player {}
  player.wait(1.0)
  player.wish.has_paper = true
  player.point(x, 400.0, 1.0)
  player.scoop_by_pointer(x, y)
  player.wait(seconds)
  player
}

// The player has scooped the fish up in the paper, flipped it, put it down and given the paper
// back.
pub fn after_wiping(flips: Int) -> Player {
  var player = holding_in_paper(530.0, 420.0, seconds: 1.0)
  for _ in 0..flips {
    player.snap(0.4)
    player.wait(2.0)
  }

  player.sweep(0.0, 10.0, 20)
  player.wait(1.0)
  player.wish.has_paper = false
  player.wait(2.0)
  expect player.stall.paper.catches == flips + 1
  player.calls = []
  player
}

// The hands settle at `wish`, and then a fish that faces Morag is let down onto them.
pub fn holding_out(wish: Wish, x: F64, dabs: Int = 0) -> Player {
  var player = Player { wish, stall: stall_with(Fish(at(400.0, -3000.0)), dabs, catches: 10) }
  player.wait(1.0)
  put_in(edit player.stall, posed(at(x, wish.target.y - 20.0), 0.0, 0.0))
  player
}

// The hands settle at `wish`. Then a fish of any shape and dryness comes flying from above `x`, at
// a paper that has made any number of catches.
pub fn landing(edit rng: Rng, wish: Wish, x: F64) -> Player {
  (dabs, catches) = (rng.below(7), [0, 1, 2, 3, 5, 10, 50, 1000][rng.below(8)])
  var player = Player { wish, stall: stall_with(Fish(at(400.0, -3000.0)), dabs, catches: catches) }
  player.wait(1.0)
  center = at(x + between(edit rng, -200.0, 200.0), between(edit rng, 0.0, 300.0))
  var fish = posed(center, between(edit rng, 0.0, 6.3), between(edit rng, -0.2, 0.2))
  velocity = at(between(edit rng, -200.0, 1000.0), between(edit rng, -800.0, 800.0))
  fish.launch(velocity * rng.float())
  put_in(edit player.stall, fish)
  player
}
