// Whole games, in which the paper has to count its catches and Morag has to return the fish.
import ./player { Player, after_wiping }

// Picks the fish up at `x`, and carries it up and forward until it squirts. Then stands clear until
// it's back, or has been away for ten seconds.
fn throw(edit player: Player, x: Int, across: Int, up: Int) {
  player.point(F64(x), 590.0, 1.0)
  player.squeeze()
  player.wait(0.1)
  player.sweep(F64(across), -F64(up), 10)
  player.wait(4.0)
  player.wish.squeezing = []
  player.point(300.0, 130.0, 0.1)
  while 0.0 < player.time_away < 10.0 { player.wait(0.1) }
}

test "a fish that arches in Morag's paper is a catch and a pass, and comes back" {
  var player = after_wiping(0)
  throw(edit player, 470, 25, 30)
  expect player.stall.paper.catches == 2 and player.most_passes == 1
  expect player.calls.filter(call => call is :caught(_, _)) == [:caught(:mitts, :morag)]
  expect player.calls.has(:sent_back) and player.longest_away < 10.0
}

test "so is one that skids into it off the ice, or hangs its tail through it, but for the pass" {
  (x, across, up) = each((440, 5, 30), (480, 0, 25))
  var player = after_wiping(1)
  throw(edit player, x, across, up)
  expect player.stall.paper.catches == 3 and player.most_passes == 0
  expect player.calls.has(:sent_back) and player.longest_away < 10.0
}
