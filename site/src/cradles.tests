// Whole games, in which a cradle may only finish with the fish on the mitts.
import random
import ./helpers/player { Player }
import ./helpers/setups { between, show_of }
import ./rules/timing { tick }
import ./show { Sight }
import ./stall
import ./umpire

// The fish has just been lifted, for a customer who wants a wet cradle.
fn cradling() -> Player {
  var player = Player {}
  player.wait(1.0)
  player.show = show_of([:wet_cradle, :wet_cradle])
  player.point(540.0, 620.0, 1.5)
  player.move(540.0, 300.0, 1.5)
  player
}

test "a cradle that's left alone is paid just under two seconds after the lift" {
  var player = cradling()
  player.wait(1.8)
  expect player.tips() == [] and player.calls == []
  player.wait(0.2)
  expect player.tips() == [(:wet_cradle, 4)] and player.calls == [:cradled]
}

test "one that's dropped just before that earns no tip and no trick" {
  var player = cradling()
  player.wait(each(1.6, 1.7, 1.8))
  player.wish.has_paper = true
  player.point(110.0, 130.0, 3.0)
  expect player.tips() == [] and player.calls == [:dropped]
}

// The stall with the fish on the mitts, and then with it just off them.
fn on_and_off() -> (stall.Stall, stall.Stall) {
  var player = cradling()
  on = copy player.stall
  player.wish.has_paper = true
  player.wait(tick)
  expect on.lie() == :with_player and player.stall.lie() == :in_air
  (on, player.stall)
}

// The ticks in which the trick is done and in which anyone tips, if the fish is off the mitts in
// just the ticks for which `is_off`. Two customers are waiting from the start.
fn finishes(ticks: Int, is_off: fn(Int) -> Bool) -> (List<Int>, List<Int>) {
  (on, off) = on_and_off()
  var umpire = umpire.Umpire(), show = show_of([:wet_cradle, :wet_cradle]), tricks = List<Int>()
  for _ in 0..5 * 480 { show.tick(Sight {}) }
  for now in 1..=ticks {
    calls = if is_off(now) { umpire.watch(off) } else { umpire.watch(on) }
    show.tick(Sight(umpire, calls, 96))
    if calls.has(:cradled) { tricks.push(now) }
  }

  (tricks, show.served().map(customer => customer.left - 5 * 480))
}

test "a hop of 0.2 seconds counts toward a cradle, which finishes once the fish is back" {
  (hop, finish) = each((1392, 1488), (480, 1440))
  expect finishes(5 * 480, now => hop <= now < hop + 96) == ([finish], [finish])
}

test "however it hops, a cradle finishes in its first tick on the mitts once its time is up" (
  seed: u32,
) {
  var rng = random.new(seed), is_off: List<Bool> = [false]

  // The last hop begins shortly before the time is up, and half of those never come back.
  last = rng.between(1300, 1445)
  while is_off.size < last {
    is_off.grow_by(rng.between(1, 300), false)
    is_off.grow_by(rng.between(1, 143), true)
  }

  is_off.truncate(last - 1)
  is_off.push(false)
  is_off.grow_by(if rng.chance(0.5) { rng.between(1, 143) } else { 480 }, true)
  is_off.grow_by(480, false)
  expected = is_off[1440..1600].find(false)
  ticks: List<Int> = if expected is some(delay) { [1440 + delay] } else { [] }
  expect finishes(is_off.size - 1, now => is_off[now]) == (ticks, ticks)
}
