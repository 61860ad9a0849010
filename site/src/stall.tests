import random
import ./helpers/player { Player }
import ./helpers/setups { between, holding_in_paper }
import ./physics/space { ice_level }

fn play(edit stall: Stall, wish: Wish, seconds: F64) {
  for _ in 0..(seconds / tick).to_int_clamped() { stall.tick(wish) }
}

// A stall with this fish in it, which has been wiped down to `dabs` on every place.
pub fn stall_with(fish: Fish, dabs: Int, catches: Size = 0) -> Stall {
  var stall = Stall { fish }
  paper.wear_in(edit stall.paper, catches)
  for place in 0..16 {
    for _ in dabs..slime.full_coat { stall.slime.wipe_fish(place) }
  }

  stall
}

// Wipes or rinses the fish evenly, until it has just this many dabs in all.
pub fn coat(edit stall: Stall, dabs: Int) {
  for place in 0..16 {
    wanted = (dabs + place) / 16
    while stall.slime.fish[place] > wanted { stall.slime.wipe_fish(place) }
    while stall.slime.fish[place] < wanted { stall.slime.rinse(:fish(place)) }
  }

  expect stall.slime.on_fish() == dabs
}

pub fn put_in(edit stall: Stall, fish: Fish) { stall.fish = fish }

fn hands_at(x: F64, y: F64) -> Wish { Wish { target: at(x, y) } }

// The fish has been scooped up by its middle, and is held in the air.
fn cradled() -> Stall {
  var player = Player {}
  player.scoop_by_pointer(540.0, 420.0)
  player.wait(1.5)
  player.stall
}

test "hands that come down from above pass the fish without moving it" {
  var stall = Stall()
  play(edit stall, hands_at(540.0, 400.0), 1.0)
  start = stall.fish.center()
  play(edit stall, hands_at(540.0, 620.0), 1.0)
  expect (stall.fish.center() - start).length() < 5.0
}

test "a cradled fish drapes over the hands" {
  stall = cradled()
  expect not stall.is_on_ice and stall.hands.mitts.all(mitt => mitt.on_palm is not none)
  middle = stall.fish.point_at(7.0).y
  expect stall.fish.point_at(16.0).y > middle + 40.0 and stall.fish.point_at(0.0).y > middle + 5.0
}

test "cradling smears slime on both mitts, and loses none" {
  slime = cradled().slime
  expect slime.left_mitt >= 3 and slime.right_mitt >= 3
  expect slime.on_fish() == 96 - slime.left_mitt - slime.right_mitt
}

test "it slides off hands that are tilted" {
  var stall = cradled()
  play(edit stall, Wish { ..hands_at(540.0, 420.0), tilt: -35 }, 2.0)
  expect stall.is_on_ice and not stall.hands.is_touching()
}

test "a flick upward tosses it" {
  var stall = cradled()
  play(edit stall, hands_at(540.0, 280.0), 0.45)
  expect not stall.hands.is_touching() and stall.fish.center().y < 200.0
}

fn squeezing(x: F64, y: F64) -> Wish { Wish { target: at(x, y), squeezing: [:left, :right] } }

// The fish lies with its nose at 680, its thickest part at 580 and the end of its spine at 360.
fn squeezed_at(x: F64, seconds: F64) -> Stall {
  var stall = Stall()
  play(edit stall, hands_at(x, 590.0), 1.0)
  play(edit stall, squeezing(x, 590.0), seconds)
  stall
}

test "a squeeze behind the thickest part holds for a moment, and then shoots it forward" {
  early = squeezed_at(490.0, 0.5)
  expect early.verdict == :holds and early.fish.velocity().length() < 5.0
  late = squeezed_at(490.0, 1.5)
  expect late.verdict is none and late.fish.velocity().x > 500.0
}

test "a squeeze ahead of the thickest part shoots it back" {
  var stall = squeezed_at(690.0, 0.1)
  while stall.verdict is not none { stall.tick(squeezing(690.0, 590.0)) }
  expect stall.fish.velocity().x < -400.0
}

test "it gets out of a full squeeze wherever it's gripped" {
  x = each(33..=72)
  expect squeezed_at(F64(x * 10), 3.5).verdict is none
}

// The fish lies where it starts, and a full squeeze at `x` has just run its three seconds.
fn jammed_at(x: F64) -> Stall {
  var stall = Stall()
  play(edit stall, hands_at(x, 590.0), 1.0)
  for _ in 0..1440 { stall.clench.tick(true, true) }
  stall
}

test "a fish that's still in the mitts springs toward Morag, whichever end they're on" {
  x = each(400.0, 690.0)
  var stall = jammed_at(x)
  play(edit stall, squeezing(x, 590.0), 0.1)
  expect stall.verdict is none and stall.fish.velocity().x > 600.0
}

test "a fish that's already out of them doesn't spring, and a second later they grip again" {
  var stall = jammed_at(200.0)
  start = stall.fish.center()
  play(edit stall, squeezing(200.0, 590.0), 0.95)
  expect stall.clench.is_jammed() and (stall.fish.center() - start).length() < 1.0
  play(edit stall, squeezing(200.0, 590.0), 0.1)
  play(edit stall, squeezing(480.0, 590.0), 0.3)
  expect stall.verdict is not none
}

test "nor does one that lies across the open mitt" {
  var stall = jammed_at(330.0)
  start = stall.fish.center()
  play(edit stall, Wish { ..hands_at(330.0, 590.0), squeezing: [:left] }, 0.5)
  expect stall.clench.is_jammed() and (stall.fish.center() - start).length() < 1.0
}

test "a grip that holds carries the fish, and doesn't creep along it" {
  var stall = squeezed_at(540.0, 0.2)
  start = stall.touches().map(touch => touch.place)
  for step in 0..=60 {
    play(edit stall, Wish { ..squeezing(540.0, 590.0 - F64(step) * 4.0), strength: 45 }, 0.08)
  }

  expect start == [9, 4] and stall.touches().map(touch => touch.place) == start
  expect stall.verdict == :holds and stall.fish.center().y < 400.0
}

test "the squeeze that a grip can stand goes by the dabs on the place and on the mitt" {
  (dabs, seconds, on_place, on_mitt, limit) =
    each((0, 1.0, 0, 0, 89), (4, 1.0, 2, 2, 82), (6, 0.1, 6, 0, 71))
  var stall = stall_with(Stall().fish, dabs)

  // A palm that came down on the fish could take a dab on the way.
  for (x, y) in [(240.0, 400.0), (240.0, 590.0), (340.0, 590.0)] {
    play(edit stall, hands_at(x, y), 1.0)
  }

  play(edit stall, Wish { ..hands_at(340.0, 590.0), squeezing: [:right], strength: 30 }, seconds)
  expect stall.touches()
    == [Touch { place: 14, fish_slime: on_place, mitt_slime: on_mitt, squeeze: 30 }]
  expect grip.breaking_point(stall.touches(), 30) == some((limit, Way.head_first))
}

test "a squeeze of thin air leaves the fish alone" {
  var stall = Stall()
  play(edit stall, squeezing(540.0, 400.0), 2.0)
  expect stall.verdict is none and stall.slime.on_fish() == 96
}

// Picks the fish up behind its thickest part, and carries it up and forward until it squirts.
fn thrown_to_morag() -> Stall {
  var stall = squeezed_at(500.0, 0.1)
  for step in 0..10 {
    play(edit stall, squeezing(500.0 + F64(step) * 15.0, 590.0 - F64(step) * 32.0), 0.05)
  }

  play(edit stall, squeezing(635.0, 302.0), 1.6)
  stall
}

test "Morag catches a good throw, and the paper wipes one dab from each place that it touches" {
  stall = thrown_to_morag()
  expect stall.morag.task == :holding and stall.paper.catches == 1
  expect 8 <= stall.slime.paper <= 16 and stall.slime.total() == 96
}

test "she lobs it back to the player's hands" {
  var stall = thrown_to_morag()
  while stall.morag.task == :holding { stall.tick(hands_at(500.0, 450.0)) }
  play(edit stall, hands_at(500.0, 450.0), 2.0)
  expect stall.hands.is_touching() and stall.paper.catches == 1
}

test "wherever it stops on her side of the ice, she slides it back within reach" {
  var stall = Stall { fish: Fish(at(each(1000.0, 1150.0, 1370.0), 590.0)) }
  play(edit stall, hands_at(200.0, 200.0), 6.0)
  expect 250.0 < stall.fish.center().x < 700.0 and stall.paper.catches == 0
}

test "rinsing the mitts takes their dabs out of the total, and leaves the fish as it was" {
  var stall = squeezed_at(490.0, 1.5)
  on_fish = stall.slime.on_fish()
  expect on_fish < 96 and not stall.is_sprayer_running
  play(edit stall, hands_at(165.0, 350.0), 2.0)
  expect stall.is_sprayer_running and stall.slime.left_mitt + stall.slime.right_mitt == 0
  expect stall.slime.on_fish() == on_fish and stall.slime.total() == on_fish + stall.slime.paper
}

test "a wiped fish gets its slime back just where the water falls, and only while it runs" {
  var stall = Stall { fish: Fish(at(375.0, 590.0)) }
  for place in 0..16 { stall.slime.wipe_fish(place) }
  play(edit stall, hands_at(600.0, 300.0), 1.0)
  expect stall.slime.on_fish() == 80
  play(edit stall, hands_at(165.0, 300.0), 1.0)
  expect stall.slime.fish == [5, 5, 5, 5, 5, 5, 5, 6, 6, 6, 6, 6, 6, 6, 5, 5]
}

fn paper_at(x: F64, y: F64) -> Wish { Wish { target: at(x, y), has_paper: true } }

test "the player can scoop the fish up in the paper, flip it and catch it again" {
  var stall = holding_in_paper(530.0, 420.0, seconds: 1.0).stall

  // The paper has wiped all 16 places twice: on its way down past the fish, and coming up.
  expect (stall.paper.catches, stall.slime.paper, stall.morag.task) == (1, 32, :watching)
  play(edit stall, Wish { ..paper_at(530.0, 420.0), squeezing: [:left, :right] }, 0.4)
  expect not stall.paper.is_touching and stall.verdict is none
  play(edit stall, paper_at(530.0, 420.0), 2.0)
  expect (stall.paper.catches, stall.slime.paper, stall.slime.total()) == (2, 48, 96)
}

test "water washes the dabs off paper that's held under it, and off no other paper" {
  var stall = stall_with(Stall().fish, 4)
  play(edit stall, hands_at(165.0, 300.0), 1.0)
  expect stall.is_sprayer_running and stall.slime.paper == 32

  // The paper's left end is just short of the water, and then its middle is under the spout.
  play(edit stall, paper_at(410.0, 300.0), 2.0)
  expect stall.is_sprayer_running and stall.slime.paper == 32
  play(edit stall, paper_at(220.0, 300.0), 4.0)
  expect (stall.slime.paper, stall.slime.on_fish(), stall.slime.total()) == (0, 64, 64)
}

test "water cleans only the mitt that's under it, and doesn't run for hands above the spout" {
  var stall = Stall()
  for _ in 0..3 {
    stall.slime.smear(9, :left)
    stall.slime.smear(4, :right)
  }

  play(edit stall, hands_at(470.0, 180.0), 0.5)
  play(edit stall, hands_at(165.0, 180.0), 2.0)
  expect not stall.is_sprayer_running and stall.slime.total() == 96
  play(edit stall, hands_at(280.0, 180.0), 0.5)
  play(edit stall, hands_at(280.0, 300.0), 2.0)
  expect (stall.slime.left_mitt, stall.slime.right_mitt, stall.slime.total()) == (0, 3, 93)
}

test "each mitt trades slime with the place that it's on" {
  var stall = Stall()
  for _ in 0..4 { stall.slime.wipe_fish(9) }
  play(edit stall, hands_at(540.0, 590.0), 1.0)
  play(edit stall, Wish { ..squeezing(540.0, 590.0), strength: 30 }, 2.0)
  expect stall.touches().map(touch => touch.place) == [9, 4]
  expect (stall.slime.left_mitt, stall.slime.right_mitt) == (1, 3)
  expect stall.slime.fish == [6, 6, 6, 6, 3, 6, 6, 6, 6, 1, 6, 6, 6, 6, 6, 6]
}

test "paper wipes only the places that it touches" {
  var stall = Stall()
  play(edit stall, paper_at(300.0, 400.0), 1.0)

  // The sheet ends at 465. The tail drags the fish a little way toward it, as far as joint 10.
  play(edit stall, paper_at(300.0, 620.0), 1.0)
  expect stall.slime.fish == [6, 6, 6, 6, 6, 6, 6, 6, 6, 6, 5, 5, 5, 5, 5, 5]
}

test "taking the paper drops the fish, and wipes the mitts" {
  var stall = cradled()
  play(edit stall, paper_at(540.0, 200.0), 0.1)
  expect not stall.hands.is_touching()
  play(edit stall, paper_at(200.0, 130.0), 2.0)
  expect stall.slime.left_mitt + stall.slime.right_mitt == 0 and stall.slime.paper >= 6
}

test "Morag throws the fish to a player who has the paper" {
  var stall = Stall { fish: Fish(at(1250.0, 590.0)) }
  play(edit stall, paper_at(500.0, 420.0), 3.5)
  expect stall.paper.has_caught() and stall.fish.center().x < 700.0
}

// Plays, and expects the fish to be whole and in the stall after every tick.
fn play_whole(edit stall: Stall, wish: Wish, seconds: F64) {
  for _ in 0..(seconds / tick).to_int_clamped() {
    stall.tick(wish)
    expect stall.hands.center == hands.within_reach(stall.hands.center)
    expect stall.fish.beads.all(
      bead => 0.0 < bead.position.x < space.width and bead.position.y < ice_level
    )
    for place in 0..16 {
      (ahead, behind) = (stall.fish.beads[place].position, stall.fish.beads[place + 1].position)
      expect (ahead - behind).length().is_near(20.0, 5.0)
    }
  }
}

data Move { x: u8, y: u8, tilt: i8, is_left: Bool, is_right: Bool, has_paper: Bool, tenths: u8 }

test "however the hands move, the fish stays whole and in the stall, and can be reached again" (
  moves: List<Move>,
) {
  var stall = Stall()
  for move in moves[..min(moves.size, 8)] {
    var wish = hands_at(F64(move.x) * 3.0 + 150.0, 620.0 - F64(move.y) * 2.0)
    (wish.tilt, wish.has_paper) = (Int(move.tilt) % 46, move.has_paper)
    if move.is_left { wish.squeezing.push(:left) }
    if move.is_right { wish.squeezing.push(:right) }
    play_whole(edit stall, wish, F64(move.tenths % 8 + 1) / 10.0)
  }

  var waited = 0.0
  while stall.fish.center().x > morag.her_side {
    play_whole(edit stall, hands_at(400.0, 130.0), 0.5)
    waited += 0.5
    expect waited < 10.0
  }
}

// Half of these moves go for the fish, so it's knocked about far more than by those above.
fn play_roughly(seed: u32) {
  var rng = random.new(seed), stall = Stall()
  for _ in 0..16 {
    var wish = Wish {
      target: at(between(edit rng, 110.0, 770.0), between(edit rng, 130.0, 616.0)),
      tilt: if rng.chance(0.5) { rng.between(-45, 45) } else { 0 },
      spread: if rng.chance(0.5) { rng.between(72, 220) } else { 112 },
      strength: if rng.chance(0.5) { rng.between(30, 100) } else { 100 },
      has_paper: rng.chance(0.2),
    }

    if rng.chance(0.5) {
      wish.target = stall.fish.center() + at(between(edit rng, -150.0, 150.0), 0.0)
    }

    if rng.chance(0.6) {
      wish.squeezing = [:left, :right]
      if rng.chance(0.3) { _ = wish.squeezing.remove(rng.below(2)) }
    }

    play_whole(edit stall, wish, (F64(rng.between(48, 700)) + 0.5) * tick)
  }
}

test "it's whole at every tick of a rough game" (seed: u32) { play_roughly(seed) }

test "it's whole when it's rammed into the wall, caught on the paper's edge or pulled by both mitts" {
  play_roughly(each(675, 336, 895))
}

test "hands that take the paper at full speed don't overshoot their reach" {
  var stall = Stall()
  play(edit stall, hands_at(150.0, 300.0), 1.0)
  play(edit stall, hands_at(770.0, 300.0), 0.38)
  for _ in 0..240 {
    stall.tick(paper_at(770.0, 300.0))
    expect stall.hands.center.x <= 770.0
  }
}

test "however the fish lands on Morag's side, it comes back" {
  (x, y, across, down) = (
    each(950.0, 1150.0, 1370.0),
    each(150.0, 400.0),
    each(0.0, 500.0, 1400.0),
    each(-600.0, 0.0, 900.0),
  )
  var stall = Stall { fish: Fish(at(x, y)) }
  stall.fish.launch(at(across, down))
  play(edit stall, hands_at(400.0, 130.0), 1.0)
  while stall.fish.center().x > morag.her_side and stall.seconds() < 10.0 {
    stall.tick(hands_at(400.0, 130.0))
  }

  expect stall.seconds() < 10.0
}
