// Whole games, in which the sheet is changed.
import random
import ./helpers/player { Player }
import ./helpers/setups { after_wiping, between, landing, out_of_the_way, show_of }
import ./physics/hands { Wish }
import ./physics/space { at }
import ./rules/timing { tick }
import ./stall { Stall, coat, stall_with }

fn is_fresh(stall: Stall) -> Bool { stall.paper.catches == 0 and stall.slime.paper == 0 }

fn change_when_allowed(edit player: Player) {
  player.wait_until(it => it.stall.can_change_sheet())
  player.stall.change_sheet()
  expect is_fresh(player.stall)
}

// Presses the button in every tick.
fn keep_changing(edit player: Player, seconds: F64) {
  for _ in 0..(seconds / tick).to_int_clamped() {
    player.stall.change_sheet()
    player.wait(tick)
  }
}

test "changing the sheet that the page opens with changes nothing" {
  var stall = Stall()
  expect stall.can_change_sheet()
  for _ in 0..3 { stall.change_sheet() }
  expect stall == Stall()
}

test "a spotted sheet takes its dabs to the bin, and that's no rinse" {
  var player = after_wiping(2)
  change_when_allowed(edit player)
  player.wait(1.0)
  slime = player.stall.slime
  expect (slime.on_fish(), slime.paper, slime.bin, slime.total()) == (32, 0, 64, 96)
  expect player.calls == []
}

test "a fresh sheet wipes and grips just as the first one did" {
  wish = Wish { has_paper: true }
  var first = Player { wish, stall: stall_with(Stall().fish, 6) }
  var later = Player { wish, stall: stall_with(Stall().fish, 6, catches: 20) }
  coat(edit later.stall, 0)
  coat(edit later.stall, 96)
  expect later.umpire.watch(later.stall) == [:rinsed] and later.stall.slime.paper == 96
  later.stall.change_sheet()
  var players: List<Player> = [first, later]
  for edit player in players {
    player.scoop()
    player.wait(1.0)
    for _ in 0..2 { player.flip() }
  }

  (a, b) = (players[0].stall, players[1].stall)
  expect a.fish == b.fish and a.paper == b.paper and a.paper.catches == 3
  expect a.slime.fish == b.slime.fish and a.slime.paper == b.slime.paper and b.slime.bin == 96
  expect players[0].calls == players[1].calls
}

test "the sheet can't be changed until half a second after the fish leaves, even if handed over" {
  is_handed_over = each(false, true)
  var player = Player { wish: Wish { has_paper: true } }
  player.scoop()
  player.wait(1.0)
  if is_handed_over { player.wish.has_paper = false } else { player.squeeze() }
  var ticks_away = 0
  while ticks_away < 240 {
    before = copy player.stall
    player.stall.change_sheet()
    expect not player.stall.can_change_sheet() and player.stall == before
    player.wait(tick)
    ticks_away = if player.stall.paper.is_touching { 0 } else { ticks_away + 1 }
  }

  expect player.stall.can_change_sheet() and player.stall.paper.catches == 1
}

// The new sheet's first catch may bring its count to just what the old one had.
test "a flip that comes down in a fresh sheet is its first catch, and earns a tip" {
  var player = Player { wish: Wish { has_paper: true } }
  player.scoop()
  player.wait(1.0)
  for _ in 0..each(0, 1) { player.flip() }
  (player.calls, player.show) = ([], show_of([:wet_flip]))
  player.squeeze()
  player.wait(0.2)
  player.wish.squeezing = []
  change_when_allowed(edit player)
  expect player.stall.lie() == :in_air
  player.wait(2.0)
  expect player.calls == [:caught(:own_paper, :own_paper)] and player.tips() == [(:wet_flip, 4)]
  expect player.stall.paper.catches == 1 and player.stall.slime.paper == 16
}

test "a rally goes on through a new sheet for each of Morag's catches" {
  var player = Player {}
  player.grab(500.0)
  player.move(650.0, 270.0, 0.5)
  player.wait_until(it => it.umpire.rally.passes == 1)
  player.wish.strength = 45
  for passes in [2, 4] {
    player.squeeze()
    player.move(500.0, 450.0, 0.3)
    player.wait_until(it => it.calls.last() == :sent_back)
    change_when_allowed(edit player)
    player.wait_until(it => it.umpire.rally.passes == passes)
    player.wait(0.5)
    player.swing()
    player.wait_until(it => it.umpire.rally.passes == passes + 1)
    expect player.stall.paper.catches == 1
  }

  expect not player.calls.has(:dropped)
}

// From these seeds, Morag jolts a fish that she has caught into the air for over half a second.
test "a bounce that comes down in a fresh sheet is wiped, but isn't another catch or a drop" {
  var rng = random.new(each(128, 726, 958))
  var player = landing(edit rng, out_of_the_way, 1020.0)
  player.wait_until(it => it.stall.paper.has_caught())
  coat(edit player.stall, 96)
  change_when_allowed(edit player)
  expect player.stall.morag.task == :holding and player.stall.lie() == :in_air
  player.calls = []
  player.wait_until(it => not it.calls.is_empty())
  expect player.calls == [:sent_back] and player.stall.paper.catches == 0
  expect player.stall.slime.paper > 0
}

test "a cradle that's been watched for two seconds is served a second after a change" {
  var player = Player { show: show_of([:wet_cradle, :wet_cradle]) }
  player.scoop()
  player.wait_until(it => it.show?.now == 7 * 480)
  expect player.show?.run == 1 and is_fresh(player.stall)
  change_when_allowed(edit player)
  for _ in 1..480 { player.wait(tick) }
  expect player.tips() == [(:wet_cradle, 4)]
  player.wait(tick)
  expect player.tips() == [(:wet_cradle, 4), (:wet_cradle, 5)]
}

test "a dangle goes on through any number of changes" {
  var player = Player {
    wish: Wish { strength: 45, spread: 220 },
    stall: stall_with(Stall().fish, 0, catches: 5),
    show: show_of([:dry_dangle]),
  }

  player.point(300.0, 590.0, 4.0)
  player.wish.squeezing = [:right]
  player.wait(0.5)
  player.move(300.0, 200.0, 2.0)
  expect player.umpire.timing() == :dangled and player.tips() == []
  var unchanged = copy player
  keep_changing(edit player, 2.0)
  unchanged.wait(2.0)
  expect player.show == unchanged.show and player.tips() == [(:dry_dangle, 5)]
  expect is_fresh(player.stall) and player.stall.fish == unchanged.stall.fish
}

test "in a rough game, the sheet changes just when it may, and counts only its own" (seed: u32) {
  var rng = random.new(seed), player = Player {}
  var ticks_away = 240, catches = 0, dabs_binned = 0
  for _ in 0..12 {
    player.wish.has_paper = rng.chance(0.7)
    player.wish.squeezing = if rng.chance(0.3) { [:left, :right] } else { [] }
    player.wish.target =
      at(player.stall.fish.center().x, if rng.chance(0.5) { 616.0 } else { 400.0 })
    for _ in 0..rng.between(48, 600) {
      if rng.chance(0.01) {
        if ticks_away >= 240 {
          (catches, dabs_binned) = (0, dabs_binned + player.stall.slime.paper)
        }

        player.stall.change_sheet()
      }

      had_caught = player.stall.paper.has_caught()
      player.wait(tick)
      ticks_away = if player.stall.paper.is_touching { 0 } else { ticks_away + 1 }
      if player.stall.paper.has_caught() and not had_caught { catches += 1 }
      expect player.stall.can_change_sheet() == (ticks_away >= 240)
      expect player.stall.paper.catches == catches and player.stall.slime.bin == dabs_binned
    }
  }
}
