import random
import ./helpers/player { Player }
import ./helpers/setups { between, holding_out }
import ./physics/fish { Fish }
import ./physics/hands { Wish }
import ./physics/space { at }
import ./rules/slime { Side }
import ./rules/timing { tick }
import ./stall { stall_with }
import ./tricks { completed_by }

test "a fish that's left alone gets no calls" {
  var player = Player {}
  player.wait(5.0)
  expect player.calls == []
}

test "a squirt is called once, with the way that it went" {
  (x, way) = each((490.0, Way.head_first), (690.0, Way.tail_first))
  var player = Player {}
  player.grab(x)
  player.wait(1.2)
  expect player.calls[..2] == [:grabbed, :squirted(way)]
  expect player.calls.count(call => call is :squirted(_)) == 1
}

test "a cradle takes three seconds" {
  var player = Player {}
  player.scoop()
  player.wait(2.0)
  expect player.calls == []
  player.wait(4.0)
  expect player.calls == [:cradled]
}

test "a toss is caught, or else dropped, and neither is a pass" {
  is_missed = each(false, true)
  var player = Player {}
  player.scoop()
  player.wait(1.0)
  player.move(540.0, 350.0, 0.12)
  player.wait(0.2)
  player.move(if is_missed { 770.0 } else { 540.0 }, 430.0, 0.2)
  player.wait(1.2)
  expect player.calls[0] == if is_missed { Call.dropped } else { Call.caught(:mitts, :mitts) }
  expect player.umpire.rally.passes == 0
}

test "passes add up until the fish touches the ice" {
  var player = Player {}
  player.grab(500.0)
  player.move(650.0, 270.0, 0.5)
  player.wait_until(it => it.umpire.rally.passes == 1, within: 6.0)
  expect player.calls.has(:caught(:mitts, :morag)) and player.umpire.rally.passes == 1
  player.wish.strength = 50
  player.move(550.0, 400.0, 0.3)
  player.wait_until(it => it.umpire.rally.passes == 2, within: 6.0)
  expect player.calls.has(:caught(:her_throw, :mitts)) and player.umpire.rally.passes == 2
  player.move(550.0, 616.0, 0.6)
  expect player.umpire.rally.passes == 0
}

test "a fish that slides from the mitts into Morag's paper is a pass, and counts as a throw" {
  var player = Player { wish: Wish { strength: 45 } }
  player.wait(1.0)
  player.move(430.0, 590.0, 0.3)
  player.wait(1.0)
  player.squeeze()
  player.wait(0.5)
  player.move(430.0, 360.0, 2.0)
  player.move(770.0, 360.0, 3.0)
  player.wait(1.0)
  expect player.catches() == []
  player.wish.squeezing = []
  player.wait(2.0)
  expect player.catches() == [:caught(:mitts, :morag)]
  expect player.stall.paper.catches == 1 and player.umpire.rally.passes == 1
  expect completed_by(player.catches()[0], 1) == [:throw]
}

test "a flip in the player's own paper is a catch" {
  var player = Player { wish: Wish { has_paper: true } }
  player.scoop()
  player.wait(1.0)
  expect player.calls == []
  player.flip()
  expect player.calls == [:caught(:own_paper, :own_paper)]
}

fn dangles(flips: Int) -> Bool {
  var player = Player { wish: Wish { strength: 45 } }
  if flips > 0 {
    player.wish.has_paper = true
    player.scoop()
    for _ in 0..flips { player.flip() }
    player.move(540.0, 620.0, 1.0)
    player.wish.has_paper = false
    player.wait(1.0)
  }

  // One mitt is on the tail, and the other is clear of the fish.
  fish = player.stall.fish
  player.grab(fish.point_at(13.5).x - 55.0 * fish.heading_at(13.5).x)
  player.wait(0.5)
  player.move(player.wish.target.x, 200.0, 2.0)
  player.wait(3.0)
  player.calls.has(:dangled)
}

test "it can be dangled by the tail once it's been wiped, but not before" {
  expect dangles(2) and not dangles(0)
}

// How long an umpire has to see the stall stay just as it is, before making a call.
fn seconds_until(take umpire: Umpire, stall: Stall, call: Call) -> F64? {
  for ticks in 1..=5 * 480 {
    if umpire.watch(stall).has(call) { return F64(ticks) * tick }
  }

  none
}

// These mitts lift a dry fish to `y`, with the left one at `x`. The fish's tail is at 360.
fn lifted(x: F64, y: F64, squeezing: List<Side>) -> Stall {
  var player = Player {
    wish: Wish { strength: 45, spread: 220 },
    stall: stall_with(Stall().fish, 0),
  }

  player.point(x + 110.0, 590.0, 1.0)
  player.wish.squeezing = squeezing
  player.wait(0.5)
  player.move(x + 110.0, y, 2.0)
  player.wait(2.0)
  expect player.stall.touches().size == squeezing.size
  player.stall
}

test "a dangle takes two seconds by the tail, clear of the ice" {
  (by_tail, by_middle, on_ice) =
    (lifted(190.0, 200.0, [:right]), lifted(300.0, 200.0, [:right]), lifted(190.0, 500.0, [:right]))
  expect not by_middle.is_on_ice and on_ice.is_on_ice
  expect (seconds_until(Umpire(), by_tail, :dangled) else 0.0).is_near(2.0, 0.01)
  expect seconds_until(Umpire(), by_middle, :dangled) is none
  expect seconds_until(Umpire(), on_ice, :dangled) is none
}

test "a fish that's gripped isn't cradled" {
  gripped = lifted(410.0, 300.0, [:left, :right])
  expect not gripped.is_on_ice and seconds_until(Umpire(), gripped, :cradled) is none
}

test "the mitts have to keep a tossed fish for over 0.4 seconds" {
  var player = Player {}
  player.scoop()
  player.wait(1.0)
  var after_flight = Umpire { flight: Flight(:mitts, 96) }

  // Before its first tick, the stall's fish is in the air.
  for _ in 0..480 { expect after_flight.watch(Stall()) == [] }
  expect seconds_until(after_flight, player.stall, :caught(:mitts, :mitts)) == 193.0 * tick
}

test "a rinse is called for water on a wiped fish, but not for water that changes nothing" {
  dabs = each(5, 6)
  var player = Player { stall: stall_with(Fish(at(375.0, 590.0)), dabs) }
  player.point(165.0, 300.0, 2.0)
  expect player.stall.is_sprayer_running and player.calls.has(:rinsed) == (dabs == 5)
}

test "a gentle catch and a smooth swing can keep up five passes" {
  var player = Player {}
  player.grab(500.0)
  player.move(650.0, 270.0, 0.5)
  player.wait_until(it => it.umpire.rally.passes == 1, within: 6.0)
  player.wish.strength = 45
  for passes in [2, 4] {
    player.squeeze()
    player.move(500.0, 450.0, 0.3)
    player.wait_until(it => it.umpire.rally.passes == passes, within: 6.0)
    player.wait(0.5)
    player.swing()
    player.wait_until(it => it.umpire.rally.passes == passes + 1, within: 6.0)
  }

  expect player.umpire.rally.passes == 5 and not player.calls.has(:dropped)
}

// From here the right mitt can reach the tail of a fish that's in Morag's paper.
const reaching_over = Wish { target: at(770.0, 400.0), spread: 220, strength: 45 }

test "pinching a fish that lies in Morag's paper is no rally, and no catch of her throw" {
  var player = holding_out(reaching_over, 960.0)
  for _ in 0..6 {
    player.wish.squeezing = [:right]
    player.wait(0.6)
    player.wish.squeezing = []
    player.wait(0.1)
  }

  expect not player.calls.has(:sent_back) and player.most_passes == 1
  expect not player.calls.any(call => completed_by(call, 0).has(:catch_throw))
}

// The player fumbles at the end of their reach, with a fish that's between them and Morag. `watch`
// sees every tick, and is given just the calls made in it.
fn fumble(seed: u32, watch: fn(Player)) {
  var rng = random.new(seed)
  var player = holding_out(reaching_over, between(edit rng, 860.0, 1000.0))
  for _ in 0..12 {
    if rng.chance(0.3) { player.wish.target.y = between(edit rng, 300.0, 500.0) }
    if rng.chance(0.1) { player.wish.has_paper = not player.wish.has_paper }
    player.wish.squeezing = if rng.chance(0.5) { [:right] } else { [] }
    for _ in 0..rng.between(24, 720) {
      player.calls = []
      player.wait(tick)
      watch(player)
    }
  }
}

fn expect_passes_to_take_turns(seed: u32) {
  var passes = 0, owes_a_throw = false, has_thrown = false
  fumble(seed, player => {
    if player.calls.has(:sent_back) { (owes_a_throw, has_thrown) = (false, true) }
    if player.stall.is_on_ice { owes_a_throw = false }
    is_pass = player.umpire.rally.passes > replace(edit passes, player.umpire.rally.passes)
    is_to_morag = player.calls.any(call => call is :caught(_, :morag))
    is_trick = player.calls.any(call => completed_by(call, 0).has(:catch_throw))
    if is_pass and is_to_morag { expect not replace(edit owes_a_throw, true) }
    expect is_trick == (is_pass and not is_to_morag)
    if is_trick { expect replace(edit has_thrown, false) }
  })
}

test "passes take turns, and one from Morag has to be thrown" (seed: u32) {
  expect_passes_to_take_turns(seed)
}

test "a throw that's caught at once, and then jiggles, is one pass" {
  expect_passes_to_take_turns(1025)
}

test "a fish that lies in Morag's paper isn't dangling, although a mitt has its tail" {
  var player = holding_out(Wish { ..reaching_over, squeezing: [:right] }, 980.0)
  player.wait(2.5)
  expect player.stall.touches().size == 1 and not player.calls.has(:dangled)
}

test "a cradle ends when the player takes the paper and the fish drops into it" {
  var player = Player {}
  player.scoop()
  player.wait(1.5)
  player.wish.has_paper = true
  player.wait(2.0)
  expect player.calls == [:caught(:mitts, :own_paper)]
}
