// Whole games, in which a squeeze at full strength has to lose the fish.
import random
import ./physics/fish { Fish, posed, radius_at }
import ./physics/hands { Wish }
import ./physics/space { at, tick }
import ./player { Player, after_wiping, between }
import ./stall { Stall, stall_with }

// A fish that lies through a closed mitt isn't out of it, even if the mitt has no hold.
fn is_in_a_fist(stall: Stall) -> Bool {
  stall.verdict is not none or stall.hands.mitts.any(mitt => {
    along = stall.fish.nearest(mitt.position)
    gap = (stall.fish.point_at(along) - mitt.position).length()
    mitt.is_closed() and 1.0 < along < 15.0 and gap < radius_at(along) + 20.0
  })
}

// Keeps the hands still until the fish has been out of both mitts for a second, and returns how
// long it took to get out. It gives up after eleven seconds.
fn time_to_escape(edit player: Player) -> F64 {
  var time = 0.0, last_held = 0.0
  while time < last_held + 1.0 and last_held < 11.0 {
    player.wait(tick)
    time += tick
    if is_in_a_fist(player.stall) { last_held = time }
  }

  last_held
}

test "a half-wiped fish shoots out of a squeeze that has one mitt just off its nose" {
  var player = after_wiping(1)
  player.point(F64(each(634..=650)), 590.0, 1.0)
  player.squeeze()
  expect 0.0 < time_to_escape(edit player) < 5.0
  expect player.calls.any(call => call is :squirted(_)) and player.stall.slime.total() == 96
}

fn time_allowed(wish: Wish) -> F64 {
  if wish.spread == Wish {}.spread { 5.0 } else { 10.0 }
}

test "it gets out wherever it's squeezed as it lies at the start, at any spread and dryness" {
  set_time_limit(120s)
  (centimeters, dabs) = (each(18, 23, 28, 35, 45, 55), each(0..=6))
  start = Player { wish: Wish { spread: centimeters * 4 }, stall: stall_with(Stall().fish, dabs) }
  for x in 300..=770 by 2 {
    var player = copy start
    player.point(F64(x), 590.0, 1.0)
    player.squeeze()
    expect time_to_escape(edit player) < time_allowed(player.wish)
  }
}

test "it gets out when the squeeze drives it against the wall" {
  var player = Player { stall: stall_with(Fish(at(350.0, 590.0)), 6) }
  player.point(314.0, 590.0, 1.0)
  player.squeeze()
  expect 0.0 < time_to_escape(edit player) < 5.0
}

test "it gets out of any full squeeze, wherever it lies or has been carried to" (seed: u32) {
  var rng = random.new(seed)
  (x, angle) = (between(edit rng, 190.0, 800.0), between(edit rng, 0.0, 6.3))
  var player = Player { stall: stall_with(posed(at(x, 400.0), angle, 0.0), rng.below(7)) }
  if rng.chance(0.5) { player.wish.spread = rng.between(72, 220) }
  player.point(400.0, 130.0, 2.0)
  if rng.chance(0.5) { player.wish.tilt = rng.between(-45, 45) }
  offset = between(edit rng, -240.0, 240.0)
  player.point(player.stall.fish.center().x + offset, between(edit rng, 550.0, 616.0), 1.0)
  player.squeeze()
  if rng.chance(0.3) { _ = player.wish.squeezing.remove(rng.below(2)) }
  if rng.chance(0.5) {
    player.wish.strength = 45
    player.wait(0.3)
    player.move(between(edit rng, 110.0, 770.0), between(edit rng, 130.0, 616.0), 2.0)
    player.wish.strength = 100
  }

  expect time_to_escape(edit player) < time_allowed(player.wish)
}

test "a gentler squeeze holds for as long as it's kept up" {
  var player = Player { wish: Wish { strength: each(45, 70) } }
  player.point(540.0, 590.0, 1.0)
  player.squeeze()
  player.move(540.0, 350.0, 5.0)
  for _ in 0..10 {
    expect player.stall.verdict == :holds and not player.stall.is_on_ice
    player.wait(1.0)
  }
}
