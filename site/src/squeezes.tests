// Whole games, in which a squeeze at full strength has to lose the fish.
import ./physics/space { tick }
import ./player { Player, after_wiping }

// Keeps the hands still until the fish has been out of both mitts for a second, and returns how
// long it took to get out. It gives up after eleven seconds.
fn time_to_escape(edit player: Player) -> F64 {
  var time = 0.0, last_held = 0.0
  while time < last_held + 1.0 and last_held < 11.0 {
    player.wait(tick)
    time += tick
    if player.stall.verdict is not none { last_held = time }
  }

  last_held
}

test "a half-wiped fish shoots out of a squeeze that has one mitt just off its nose" {
  var player = after_wiping(1)
  player.point(F64(each(634..=650)), 590.0, 1.0)
  player.squeeze()
  expect 0.0 < time_to_escape(edit player) < 5.0
  expect player.calls.any(call => call is :squirted(_)) and player.stall.slime.total() == 96
}
