// Whole games, in which a show has to pay for what's really done with the fish.
import ./helpers/player { Player }
import ./helpers/setups { holding_out, show_of }
import ./physics/hands { Wish }
import ./physics/space { at }
import ./requests { Request }
import ./rules/timing { tick }
import ./stall { Stall, coat, stall_with }

// Keeps the fish at this many dabs until it leaves the player, so that it takes off with them.
fn send_off(edit player: Player, dabs: Int) {
  var time_away = 0
  for _ in 0..3 * 480 {
    time_away = if player.stall.lie() == :with_player { 0 } else { time_away + 1 }
    if time_away == 0 { coat(edit player.stall, dabs) }
    if time_away == 48 { return }
    player.wait(tick)
  }

  panic("it never took off")
}

test "a flip goes by the slime that it took off with, though the landing wipes it" {
  (dabs, served) = each<(Int, List<(Request, Size)>)>(
    (48, [(:wet_flip, 4)]),
    (47, []),
    (25, []),
    (24, [(:dry_flip, 2)]),
  )
  var player = Player { wish: Wish { has_paper: true }, show: show_of([:wet_flip, :dry_flip]) }
  player.scoop()
  player.wait(3.0)
  player.squeeze()
  send_off(edit player, dabs)
  player.wish.squeezing = []
  player.wait(2.0)
  expect player.catches() == [:caught(:own_paper, :own_paper)]
  expect player.umpire.dabs_at_take_off == dabs and player.stall.slime.on_fish() <= dabs - 7
  expect player.tips() == served
}

test "a flip that bounces on taut paper, and is wiped by that, goes by its first take-off" {
  var player = Player { wish: Wish { has_paper: true }, show: show_of([:wet_flip]) }
  player.scoop()
  player.wait(1.0)
  player.squeeze()
  send_off(edit player, 48)
  player.wish.squeezing = []
  player.wait_until(it => it.stall.slime.on_fish() < 42)
  player.squeeze()
  player.wait(0.5)
  expect player.stall.lie() == :in_air and player.catches() == []
  player.wish.squeezing = []
  player.wait(3.0)
  expect player.catches() == [:caught(:own_paper, :own_paper)] and player.tips() == [(:wet_flip, 4)]
}

test "a toss counts if it's caught in the show, even if it took off before" {
  var player = Player {}
  player.scoop()
  player.wait(1.0)
  player.move(540.0, 350.0, 0.12)
  player.wait(0.2)
  expect player.stall.lie() == :in_air
  player.show = show_of([:wet_toss])
  player.move(540.0, 430.0, 0.2)
  player.wait(1.2)
  expect player.tips() == [(:wet_toss, 5)]
}

test "a throw goes by the slime that left the mitts, and her return by what left her paper" {
  (thrown, returned, served) = each<(Int, Int, List<(Request, Size)>)>(
    (55, 42, [(:wet_throw, 6)]),
    (85, 71, [(:wet_throw, 6), (:wet_catch, 7)]),
  )
  var player = Player { show: show_of([:wet_throw, :wet_catch]) }
  player.wait(4.0)
  player.grab(500.0)
  player.move(650.0, 270.0, 0.5)
  send_off(edit player, thrown)
  player.wait_until(it => it.umpire.rally.passes == 1)
  expect player.umpire.dabs_at_take_off == thrown and player.stall.slime.on_fish() <= thrown - 8
  player.wish.strength = 50
  player.move(550.0, 400.0, 0.3)

  // It goes on being wiped as it rocks in her paper.
  while not player.calls.has(:sent_back) {
    coat(edit player.stall, returned)
    player.wait(tick)
  }

  player.wait_until(it => it.umpire.rally.passes == 2)
  expect player.umpire.dabs_at_take_off == returned and player.tips() == served
}

test "a flip from the player's paper to Morag serves no throw, and no flip" {
  wish = Wish { target: at(770.0, 300.0), has_paper: true, tilt: -15 }
  var player = holding_out(wish, 870.0, dabs: 5)
  player.show = show_of([each(Request.wet_throw, Request.wet_flip)])
  player.wait(2.0)
  player.wish.tilt = -20
  player.wait(0.2)
  player.squeeze()
  player.wait(0.1)
  player.wish = Wish { target: at(500.0, 300.0) }
  player.wait(3.0)
  expect player.calls.has(:caught(:own_paper, :morag)) and player.umpire.dabs_at_take_off >= 48
  expect player.tips() == []
}

test "a drop ends the run, but lowering the fish onto the ice doesn't" {
  is_dropped = each(false, true)
  var player = Player { show: show_of([:wet_cradle]) }
  player.scoop()
  player.wait(4.0)
  expect player.the_show().run == 1
  if is_dropped {
    player.move(540.0, 350.0, 0.12)
    player.wait(0.2)
    player.move(770.0, 430.0, 0.2)
  } else {
    player.move(540.0, 620.0, 1.5)
  }

  player.wait(1.2)
  expect player.stall.is_on_ice and player.calls.has(:dropped) == is_dropped
  expect player.the_show().run == (if is_dropped { 0 } else { 1 })
    and player.the_show().takings() == 4
}

test "a fish that has long been cradled serves a new customer three seconds after they come" {
  var player = Player {}
  player.scoop()
  player.wait(5.0)
  player.show = show_of([:dry_toss, :wet_cradle])
  player.wait(9.0)
  [customer] = player.the_show().served() else panic("just one should be served")
  expect (customer.came, customer.left, customer.tip()) == (5 * 480, 8 * 480, 4)
}

test "a dry fish that's cradled under the sprayer serves three seconds after it gets to 48 dabs" {
  var player = Player { stall: stall_with(Stall().fish, 0), show: show_of([:wet_cradle]) }
  player.scoop()
  player.move(220.0, 440.0, 2.0)
  var time_wet = 0
  while player.tips() == [] {
    expect player.umpire.timing() == :cradled and player.stall.seconds() < 20.0
    player.wish.target.x = max(player.wish.target.x - 0.05, 165.0)
    player.wait(tick)
    time_wet = if player.stall.slime.on_fish() >= 48 { time_wet + 1 } else { 0 }
  }

  expect time_wet == 3 * 480 and player.tips() == [(:wet_cradle, 4)]
}

test "a dangle serves one customer, and then the next after two more seconds" {
  var player = Player {
    wish: Wish { strength: 45, spread: 220 },
    stall: stall_with(Stall().fish, 0),
    show: show_of([:dry_dangle, :dry_dangle]),
  }

  player.point(300.0, 590.0, 4.0)
  player.wish.squeezing = [:right]
  player.wait(0.5)
  player.move(300.0, 200.0, 2.0)
  player.wait_until(it => it.calls.has(:dangled))
  player.wait(0.01)
  expect player.tips() == [(:dry_dangle, 5)]
  player.wait(1.95)
  expect player.tips().size == 1
  player.wait(0.1)
  expect player.tips() == [(:dry_dangle, 5), (:dry_dangle, 6)]
}
