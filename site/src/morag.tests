// Whole games, in which Morag has to return whatever reaches her, and leave the player's fish
// alone.
import random
import ./helpers/player { Player }
import ./helpers/setups { after_wiping, between, holding_out, landing, out_of_the_way }
import ./physics/fish { Fish }
import ./physics/hands { Wish }
import ./physics/morag { her_side }
import ./physics/space { at }
import ./rules/timing { tick }
import ./stall { stall_with }

// Picks the fish up at `x`, and carries it up and forward until it squirts. After `seconds`, stands
// clear until it's back, or has been away for ten seconds.
fn throw(edit player: Player, x: Int, across: Int, up: Int, seconds: F64 = 4.0) {
  player.point(F64(x), 590.0, 1.0)
  player.squeeze()
  player.wait(0.1)
  player.sweep(F64(across), -F64(up), 10)
  player.wait(seconds)
  player.wish.squeezing = []
  player.point(300.0, 130.0, 0.1)
  while 0.0 < player.time_away < 10.0 { player.wait(0.1) }
}

test "a fish that arches in Morag's paper is a catch and a pass, and comes back" {
  var player = after_wiping(0)
  throw(edit player, 470, 25, 30, seconds: 2.5)
  expect player.stall.paper.catches == 2 and player.most_passes == 1
  expect player.catches() == [:caught(:mitts, :morag)]
  expect player.calls.has(:sent_back) and player.longest_away < 10.0
}

test "so is one that skids into it off the ice, or hangs its tail through it, but for the pass" {
  (x, across, up) = each((440, 5, 30), (480, 0, 25))
  var player = after_wiping(1)
  throw(edit player, x, across, up)
  expect player.stall.paper.catches == 3 and player.most_passes == 0
  expect player.calls.has(:sent_back) and player.longest_away < 10.0
}

test "a fish that bounces as she catches it is one catch" {
  var player = after_wiping(1)
  throw(edit player, 520, 15, 40)
  expect player.stall.paper.catches == 3
  expect player.calls.filter(call => call is :caught(_, :morag)) == [:caught(:mitts, :morag)]
}

test "no throw of a wiped fish stays on her side, or counts twice" {
  set_time_limit(120s)
  wiped = after_wiping(each(0..=3))
  x = each(44..=53) * 10
  for across in 0..=25 by 5 {
    for up in 15..=45 by 5 {
      var player = copy wiped
      throw(edit player, x, across, up)
      expect player.longest_away < 10.0
      catches = player.stall.paper.catches - wiped.stall.paper.catches
      expect catches <= max(player.calls.count(call => call == :sent_back), 1)
    }
  }
}

fn expect_it_back(edit player: Player) {
  player.wait(2.0)
  while 0.0 < player.time_away < 10.0 and player.stall.seconds() < 20.0 { player.wait(0.1) }
  expect player.longest_away < 10.0
}

test "however it lands on her side, it's back within ten seconds" (seed: u32) {
  var rng = random.new(seed)
  var player = landing(edit rng, out_of_the_way, 1020.0)
  expect_it_back(edit player)
}

test "it gets past open mitts that were left in the way of her throw, or of her shove" {
  (fish_y, hands_y) = each((350.0, 150.0), (590.0, 570.0))
  var player = Player {
    wish: Wish { target: at(770.0, hands_y) },
    stall: stall_with(Fish(at(1200.0, fish_y)), 6),
  }

  expect_it_back(edit player)
}

test "it's back within ten seconds wherever the hands are, and whatever they're doing" (seed: u32) {
  var rng = random.new(seed)

  // The hands are only in her way at the very end of their reach, so they're mostly put there.
  for x in [between(edit rng, 110.0, 770.0), 770.0, 770.0, 770.0] {
    wish = Wish {
      target: at(x, between(edit rng, 130.0, 616.0)),
      tilt: rng.between(-45, 45),
      spread: rng.between(72, 220),
      squeezing: if rng.chance(0.3) { [:left, :right] } else { [] },
      strength: if rng.chance(0.5) { 45 } else { 100 },
      has_paper: rng.chance(0.2),
    }

    var player = landing(edit rng, wish, 1020.0)
    expect_it_back(edit player)
  }
}

// Waits, and expects that Morag sends nothing back out of the player's mitts or paper.
fn expect_no_snatch(edit player: Player, seconds: F64) {
  for _ in 0..(seconds / tick).to_int_clamped() {
    (was_held, task) = (player.has_the_fish(), player.stall.morag.task)
    player.wait(tick)
    if task != :sending and player.stall.morag.task == :sending { expect not was_held }
  }
}

fn expect_it_stays_on_her_side(edit player: Player) {
  for _ in 0..15 {
    player.wait(1.0)
    expect player.stall.fish.center().x > her_side and not player.calls.has(:sent_back)
  }
}

test "she leaves a fish that's held out over her side in the mitts, on the palms or in the paper" {
  reaching = Wish { target: at(770.0, 300.0), spread: 220, strength: 45 }
  wish = each(
    Wish { ..reaching, squeezing: [:left, :right] },
    Wish { ..reaching, spread: 180, tilt: 10 },
    Wish { ..reaching, has_paper: true, tilt: -20 },
  )
  var player = holding_out(wish, 870.0)
  expect_it_stays_on_her_side(edit player)
  expect player.has_the_fish() and player.stall.morag.task == :watching

  player.wish = Wish { ..out_of_the_way, has_paper: wish.has_paper }
  expect_it_back(edit player)
}

test "she leaves a fish that's gripped as it lies on her ice, even if she was about to fetch it" {
  wish = Wish { target: at(770.0, 600.0), spread: 220, strength: 45 }
  var player = Player { wish, stall: stall_with(Fish(at(1100.0, 585.0)), 0) }
  player.wait(each(0.0, 0.6))
  player.squeeze()
  expect_it_stays_on_her_side(edit player)
  expect player.stall.verdict == :holds and player.stall.is_on_ice
  player.wish = out_of_the_way
  expect_it_back(edit player)
  expect player.calls.has(:sent_back)
}

test "she never takes it from the player, however it lands on hands that reach over" (seed: u32) {
  var rng = random.new(seed)
  wish = Wish {
    target: at(770.0, between(edit rng, 300.0, 616.0)),
    tilt: rng.between(-45, 45),
    spread: rng.between(150, 220),
    squeezing: if rng.chance(0.5) { [:left, :right] } else { [] },
    strength: 45,
    has_paper: rng.chance(0.3),
  }

  var player = holding_out(wish, between(edit rng, 830.0, 920.0))
  expect_no_snatch(edit player, 12.0)
  expect player.longest_away < 10.0
}

test "a fish that's scooped up as she goes for it, and then flipped, is left to land" {
  wish = Wish { target: at(770.0, 616.0), has_paper: true }
  var player = Player { wish, stall: stall_with(Fish(at(1020.0, 585.0)), 0, catches: 10) }
  player.wait(0.3)
  player.move(770.0, 450.0, 0.7)
  player.wait(1.5)
  expect player.has_the_fish() and player.stall.morag.task == :fetching

  // From here, a flip carries it past the end of the paper.
  player.flip()
  expect player.calls == [:dropped, :sent_back]
}
