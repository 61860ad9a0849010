// Whole games, in which a squeeze at full strength has to lose the fish.
import random
import ./helpers/player { Player }
import ./helpers/setups { after_wiping, between }
import ./physics/fish { Fish, posed, radius_at }
import ./physics/hands { Wish }
import ./physics/pinch
import ./physics/space { at }
import ./rules/slime { Side }
import ./rules/timing { tick }
import ./stall { Stall, stall_with }

// A fish that lies through a closed mitt isn't out of it, even if the mitt has no hold.
fn is_in_a_fist(stall: Stall) -> Bool {
  stall.verdict is not none or stall.hands.mitts.any(mitt => {
    along = stall.fish.nearest(mitt.position)
    gap = (stall.fish.point_at(along) - mitt.position).length()
    mitt.is_closed() and 1.0 < along < 15.0 and gap < radius_at(along) + 20.0
  })
}

// Keeps the hands still until the fish has been out of both mitts for a second, and returns how
// long it took to get out. It gives up after eleven seconds.
fn time_to_escape(edit player: Player) -> F64 {
  var time = 0.0, last_held = 0.0
  while time < last_held + 1.0 and last_held < 11.0 {
    player.wait(tick)
    time += tick
    if is_in_a_fist(player.stall) { last_held = time }
  }

  last_held
}

test "a half-wiped fish shoots out of a squeeze that has one mitt just off its nose" {
  var player = after_wiping(1)
  player.point(F64(each(634..=650)), 590.0, 1.0)
  player.squeeze()
  expect 0.0 < time_to_escape(edit player) < 5.0
  expect player.calls.any(call => call is :squirted(_)) and player.stall.slime.total() == 96
}

fn time_allowed(wish: Wish) -> F64 {
  if wish.spread == Wish {}.spread { 5.0 } else { 10.0 }
}

test "it gets out wherever it's squeezed as it lies at the start, at any spread and dryness" {
  set_time_limit(120s)
  (centimeters, dabs) = (each(18, 23, 28, 35, 45, 55), each(0..=6))
  start = Player { wish: Wish { spread: centimeters * 4 }, stall: stall_with(Stall().fish, dabs) }
  for x in 300..=770 by 2 {
    var player = copy start
    player.point(F64(x), 590.0, 1.0)
    player.squeeze()
    expect time_to_escape(edit player) < time_allowed(player.wish)
  }
}

test "it gets out when the squeeze drives it against the wall" {
  var player = Player { stall: stall_with(Fish(at(350.0, 590.0)), 6) }
  player.point(314.0, 590.0, 1.0)
  player.squeeze()
  expect 0.0 < time_to_escape(edit player) < 5.0
}

// A full squeeze begins on or near a fish that lies anywhere, or has been carried anywhere.
fn drawn_squeeze(seed: u32) -> Player {
  var rng = random.new(seed)
  (x, angle) = (between(edit rng, 190.0, 800.0), between(edit rng, 0.0, 6.3))
  var player = Player { stall: stall_with(posed(at(x, 400.0), angle, 0.0), rng.below(7)) }
  if rng.chance(0.5) { player.wish.spread = rng.between(72, 220) }
  player.point(400.0, 130.0, 2.0)
  if rng.chance(0.5) { player.wish.tilt = rng.between(-45, 45) }
  offset = between(edit rng, -240.0, 240.0)
  player.point(player.stall.fish.center().x + offset, between(edit rng, 550.0, 616.0), 1.0)
  player.squeeze()
  if rng.chance(0.3) { _ = player.wish.squeezing.remove(rng.below(2)) }
  if rng.chance(0.5) {
    player.wish.strength = 45
    player.wait(0.3)
    player.move(between(edit rng, 110.0, 770.0), between(edit rng, 130.0, 616.0), 2.0)
    player.wish.strength = 100
  }

  player
}

test "it gets out of any full squeeze, wherever it lies or has been carried to" (seed: u32) {
  var player = drawn_squeeze(seed)
  expect time_to_escape(edit player) < time_allowed(player.wish)
}

// A spring overrules the squeeze if it goes the other way, although the fish hasn't met the wall.
type Ending = missed | squirted | sprang | overruled

fn ending(edit player: Player) -> Ending {
  var is_sent_to_morag: Bool? = none, has_met_wall = false
  for _ in 0..5 * 480 {
    (nose, tail) = (player.stall.fish.point_at(0.0).x, player.stall.fish.point_at(16.0).x)
    has_met_wall = has_met_wall or min(nose, tail) < 80.0
    if player.stall.squirting() is some(way) {
      is_sent_to_morag = (way == :head_first) == (nose > tail)
    }

    is_in_mitts =
      player.stall.verdict is not none or pinch.is_in_a_fist(player.stall.hands, player.stall.fish)
    player.wait(tick)
    if is_in_mitts and player.stall.clench.is_jammed() {
      return if has_met_wall or is_sent_to_morag == true { :sprang } else { :overruled }
    }

    if is_sent_to_morag is not none and player.stall.clench.ticks == 0 { break }
  }

  if is_sent_to_morag is none { :missed } else { :squirted }
}

test "few full squeezes end in a spring, and hardly any in one that overrules them" {
  set_time_limit(120s)
  endings = List.filled_by(1000, seed => {
    var player = drawn_squeeze(u32(seed))
    ending(edit player)
  })

  squeezes = endings.count(end => end != :missed)
  springs = endings.count(end => end is :sprang | :overruled)

  // These come to about one in seven and one in 150. Any change to the motion deals the games
  // afresh, and the limits leave room for that.
  expect squeezes > 500 and 0 < springs <= squeezes / 6
  expect endings.count(end => end == :overruled) <= squeezes / 60
}

test "on open ice it shoots the way that the brief says, whichever way it faces and however dry" {
  (angle, dabs, sides) = (
    each(0.0, 180.0).to_radians(),
    each(0, 3, 6),
    each<List<Side>>([:left], [:right], [:left, :right]),
  )
  var start = Player {
    wish: Wish { spread: 72 },
    stall: stall_with(posed(at(540.0, 580.0), angle, 0.0), dabs),
  }

  var ways = Set<Bool>()
  for x in 320..=760 by 10 {
    var player = copy start
    player.point(F64(x), 590.0, 1.0)
    player.wish.squeezing = sides
    player.wait(0.05)
    touches = player.stall.touches()
    is_behind = touches.all(touch => touch.place >= 5)
    if touches.size < sides.size or not is_behind and touches.any(touch => touch.place >= 5) {
      continue
    }

    while player.stall.verdict is not none { player.wait(tick) }
    forward = player.stall.fish.velocity().x * angle.cos()
    expect not player.stall.clench.is_jammed() and (forward > 0.0) == is_behind
    ways.add(is_behind)
  }

  expect ways.size == 2
}

test "a gentler squeeze holds for as long as it's kept up" {
  var player = Player { wish: Wish { strength: each(45, 70) } }
  player.point(540.0, 590.0, 1.0)
  player.squeeze()
  player.move(540.0, 350.0, 5.0)
  for _ in 0..10 {
    expect player.stall.verdict == :holds and not player.stall.is_on_ice
    player.wait(1.0)
  }
}
