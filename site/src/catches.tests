// Whole games, in which the paper has to tell a catch from a brush or a bounce, and do so in time.
import random
import ./helpers/player { Player }
import ./helpers/setups { between, holding_in_paper, holding_out, landing, out_of_the_way, show_of }
import ./physics/fish { posed }
import ./physics/hands { Wish }
import ./physics/space { at }
import ./rules/timing { tick }
import ./stall { put_in }
import ./umpire { Call }

// The third flip of a show is in the air.
fn third_flip() -> Player {
  var player = holding_in_paper(480.0, 360.0)
  player.show = show_of([:wet_flip])
  for _ in 0..2 {
    player.snap(0.4)
    player.wait(5.6)
  }

  player.snap(0.4)
  expect player.stall.paper.catches == 3 and player.show?.run == 1
  player
}

test "a third flip in a row is caught, and putting it down doesn't end the run" {
  var player = third_flip()
  player.wait(1.2)
  player.sweep(0.0, 13.0, 20)
  player.wait(1.0)
  expect player.stall.is_on_ice and not player.calls.has(:dropped)
  expect player.stall.paper.catches == 4 and player.show?.run == 1
}

test "with the hands left still, it's caught within a second, and just once" {
  var player = third_flip()
  player.wait_until(it => it.stall.paper.is_touching)
  player.wait(1.0)
  expect player.stall.paper.catches == 4
  player.wait(10.0)
  expect player.stall.paper.catches == 4
  expect player.calls == List.filled(3, Call.caught(:own_paper, :own_paper))
}

test "a fish that lands curled up is caught as it rocks, and may be put down sooner than that" {
  is_lowered = each(false, true)
  var player = Player { wish: Wish { target: at(500.0, 500.0), has_paper: true } }
  put_in(edit player.stall, posed(at(400.0, -3000.0), 0.0, 0.0))
  player.wait(1.0)
  put_in(edit player.stall, posed(at(440.0, 300.0), 0.0, 0.25))
  player.wait_until(it => it.stall.paper.is_touching)
  player.wait(0.4)
  if is_lowered { player.move(500.0, 620.0, 0.6) } else { player.wait(0.6) }
  expect player.stall.is_on_ice == is_lowered and not player.calls.has(:dropped)
  expect player.stall.paper.catches == if is_lowered { 0 } else { 1 }
}

fn expect_one_catch_unless_dropped(seed: u32) {
  var rng = random.new(seed)
  own_paper = Wish { target: at(500.0, 450.0), has_paper: true }
  for (wish, x) in [(out_of_the_way, 1020.0), (own_paper, 450.0)] {
    var player = landing(edit rng, wish, x)
    before = player.stall.paper.catches
    while player.stall.seconds() < 8.0 and not player.calls.has(:sent_back) {
      if player.stall.is_on_ice { break }
      player.wait(tick)
    }

    if not player.stall.is_on_ice {
      expect player.stall.paper.catches == before + 1
      expect player.catches().size == 1

      // Nobody threw it, so it's no pass.
      expect player.most_passes == 0
    }
  }
}

test "however it lands in either paper, a fish that stays off the ice is one catch" (seed: u32) {
  expect_one_catch_unless_dropped(seed)
}

test "a fish that somersaults in the player's paper, while that's held still, is one catch" {
  expect_one_catch_unless_dropped(2277474651)
}

// What an onlooker sees of the fish's stay in the paper, which a hop of under 0.3 seconds doesn't
// end.
data Stay { ticks: Int = 0, ticks_away: Int = 0, catches: Int = 0 }

// Plays one tick, and expects a stay to be one catch at most, and to be one within a second.
fn Stay.watch(edit self, edit player: Player) {
  before = player.stall.paper.catches
  player.wait(tick)
  @ticks_away = if player.stall.paper.is_touching { 0 } else { @ticks_away + 1 }
  if @ticks_away >= 144 or player.stall.is_on_ice {
    (@ticks, @catches) = (0, 0)
  } else if @ticks > 0 or @ticks_away == 0 {
    @ticks += 1
  }

  @catches += player.stall.paper.catches - before
  expect @catches <= 1 and (@ticks < 480 or player.stall.paper.has_caught())
}

fn held_anyhow(edit rng: random.Rng) -> Wish {
  Wish {
    target: at(500.0, between(edit rng, 300.0, 500.0)),
    tilt: rng.between(-30, 30),
    has_paper: true,
  }
}

test "however it lands in either paper, a stay is a catch in a second, and a brush isn't" (
  seed: u32,
) {
  var rng = random.new(seed)
  for (wish, x) in [(out_of_the_way, 1020.0), (held_anyhow(edit rng), 450.0)] {
    var player = landing(edit rng, wish, x), stay = Stay {}, ticks_since_touch = 0
    player.calls = []
    while player.stall.seconds() < 5.0 and not player.stall.is_on_ice {
      stay.watch(edit player)
      if ticks_since_touch > 0 or stay.ticks > 0 { ticks_since_touch += 1 }
      is_called = player.calls.any(call => call is :caught(_, _))
      if stay.ticks >= 480 { expect is_called }
      if ticks_since_touch < 192 { expect not is_called and not player.stall.paper.has_caught() }
    }
  }
}

test "every plain flip that stays is a catch within a second" {
  var player = holding_in_paper(each(480.0, 520.0, 560.0), each(360.0, 440.0)), stay = Stay {}
  for _ in 0..4 {
    player.snap(0.4)
    stay = Stay {}
    for _ in 0..4 * 480 { stay.watch(edit player) }
  }
}

test "however it lands, lowering it after 0.4 seconds is no drop, unless it falls again" (
  seed: u32,
) {
  var rng = random.new(seed)
  wish = held_anyhow(edit rng)
  var player = landing(edit rng, wish, 450.0), stay = Stay {}
  while stay.ticks < 192 or stay.ticks_away > 0 {
    stay.watch(edit player)

    // One that only brushes past, or misses, is dropped.
    if player.stall.is_on_ice {
      expect player.calls.has(:dropped)
      return
    }
  }

  ticks = rng.between(240, 960)
  while not player.stall.is_on_ice and stay.ticks_away < 144 {
    player.wish.target.y += (620.0 - wish.target.y) / F64(ticks)
    stay.watch(edit player)
    expect not player.calls.has(:dropped) and player.stall.seconds() < 10.0
  }
}

fn tilt_through(edit player: Player, tilts: [Int], seconds: F64) {
  for tilt in tilts {
    player.wish.tilt = tilt
    player.wait(seconds)
  }
}

test "a flip that's made by tilting counts, whether or not the pointer has moved" {
  var player = holding_in_paper(540.0, 440.0)
  player.show = show_of([:wet_flip])
  player.point(each(540.0, 542.0), 440.0, 0.5)
  expect (player.stall.paper.catches, player.stall.slime.on_fish()) == (1, 64)
  tilt_through(edit player, [30, -30, 0], 0.4)
  player.wait(4.0)
  expect player.calls == [:caught(:own_paper, :own_paper)] and player.tips() == [(:wet_flip, 4)]
  expect player.stall.paper.catches == 2 and player.stall.slime.on_fish() <= 56
}

test "so does one that follows a catch in still paper, though a hop of under 0.3 seconds doesn't" {
  (tilt, flips) = each((40, 1), (30, 0))
  var player = holding_in_paper(520.0, 440.0)
  player.snap(0.4)
  player.wait(5.0)
  (player.calls, player.show) = ([], show_of([:wet_flip]))
  before = player.stall.slime.on_fish()
  tilt_through(edit player, [tilt, -tilt, 0], 0.4)
  player.wait(4.0)
  expect player.calls == List.filled(flips, Call.caught(:own_paper, :own_paper))
  expect player.tips().size == flips and player.stall.paper.catches == 2 + flips
  expect (player.stall.slime.on_fish() <= before - 8) == (flips == 1)
}

test "tilting so slowly that the fish stays in the paper makes no catch" {
  var player = holding_in_paper(540.0, 440.0)
  tilt_through(edit player, List.filled_by(21, step => 10 - (step - 10).abs()), 0.1)
  player.wait(3.0)
  expect player.calls == [] and player.stall.paper.catches == 1
}

// Each way of sending the fish up is tried by itself, and some tries are too weak.
fn jolt(edit wish: Wish, edit rng: random.Rng, way: Int) {
  match way {
    0 => wish.tilt = rng.between(30, 45) * if wish.tilt > 0 { -1 } else { 1 }
    1 => wish.target.y = between(edit rng, 300.0, 450.0)
    else => wish.squeezing = if rng.chance(0.5) { [:left, :right] } else { [] }
  }
}

test "whatever sends it up for 0.3 seconds makes a flip, and nothing less does" (seed: u32) {
  var rng = random.new(seed)
  var resting = holding_out(Wish { target: at(500.0, 400.0), has_paper: true }, 500.0, dabs: 6)
  resting.wait(3.0)
  resting.calls = []
  for way in 0..3 {
    var player = copy resting, stay = Stay {}, flights = 0, has_touched_ice = false
    pause = rng.between(168, 288)
    for ticks in 0..5 * 480 {
      if ticks % pause == 0 and ticks < 2 * pause { jolt(edit player.wish, edit rng, way) }
      if ticks == 2 * pause { (player.wish.tilt, player.wish.squeezing) = (0, []) }
      stay.watch(edit player)
      if stay.ticks_away == 144 { flights += 1 }
      if player.stall.is_on_ice { has_touched_ice = true }
    }

    // A later flight may be only a bounce.
    if has_touched_ice or stay.ticks < 480 { continue }
    flips = player.stall.paper.catches - resting.stall.paper.catches
    expect min(flights, 1) <= flips <= flights
    expect player.calls == List.filled(flips, Call.caught(:own_paper, :own_paper))
    if flips > 0 { expect player.stall.slime.paper > resting.stall.slime.paper }
  }
}

test "a fish that's flipped to Morag as she's given the paper is a new catch, and is wiped again" {
  wish = Wish { target: at(770.0, 300.0), has_paper: true, tilt: -15 }
  var player = holding_out(wish, 870.0, dabs: 3)
  player.wait(2.0)
  player.wish.tilt = -20
  player.wait(0.2)
  (catches, dabs) = (player.stall.paper.catches, player.stall.slime.paper)
  player.squeeze()
  player.wait(0.1)
  player.wish = Wish { target: at(500.0, 300.0) }
  player.wait(3.0)
  expect player.calls.has(:caught(:own_paper, :morag)) and player.most_passes == 1
  expect player.stall.paper.catches == catches + 1 and player.stall.slime.paper >= dabs + 8
}
