// Whole games, in which the paper has to tell a catch from a brush or a bounce, and do so in time.
import ./physics/space { tick }
import ./player { Player }
import ./show { show_of }
import ./stunts { wait_until }
import ./umpire { Call }

// Scoops the fish up in the paper at `x`, and holds it still at `y`.
fn holding_at(x: F64, y: F64) -> Player {
  var player = Player {}
  player.wait(1.0)
  player.wish.has_paper = true
  player.point(x, 400.0, 1.0)
  player.point(x, 620.0, 1.0)
  player.sweep(0.0, (y - 620.0) / 20.0, 20)
  player.wait(3.0)
  player
}

fn snap(edit player: Player) {
  player.squeeze()
  player.wait(0.4)
  player.wish.squeezing = []
}

// The third flip of a show is in the air, and will land curled up.
fn about_to_rock() -> Player {
  var player = holding_at(480.0, 360.0)
  player.show = show_of([:wet_flip])
  for _ in 0..2 {
    snap(edit player)
    player.wait(5.6)
  }

  snap(edit player)
  expect player.stall.paper.catches == 3 and player.show?.run == 1
  player
}

test "a fish that lands curled up and rocks is caught, and putting it down doesn't end the run" {
  var player = about_to_rock()
  player.wait(1.2)
  player.sweep(0.0, 13.0, 20)
  player.wait(1.0)
  expect player.stall.is_on_ice and not player.calls.has(:dropped)
  expect player.stall.paper.catches == 4 and player.show?.run == 1
}

test "with the hands left still, it's caught within a second, and just once" {
  var player = about_to_rock()
  wait_until(edit player, it => it.stall.paper.is_touching)
  player.wait(1.0)
  expect player.stall.paper.catches == 4
  player.wait(10.0)
  expect player.stall.paper.catches == 4
  expect player.calls == List.filled(3, Call.caught(:own_paper, :own_paper))
}
