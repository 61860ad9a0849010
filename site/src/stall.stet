// The whole stall, and one tick of its life.
import ./physics/contact
import ./physics/fish { Fish, place_at }
import ./physics/hands { Hands, Wish }
import ./physics/space { at }
import ./rules/slime { Slime }

// Things that touch trade a dab of slime about six times a second.
const ticks_per_dab = 80

pub type Stall {
  pub readonly fish: Fish = Fish(at(680.0, 560.0)),
  pub readonly hands: Hands = Hands(Wish {}),
  pub readonly slime: Slime = Slime(),
  pub readonly is_on_ice: Bool = false,
  ticks: Int = 0,
}

pub fn Stall.new() -> Stall { Stall {} }

pub fn Stall.tick(edit self, wish: Wish) {
  @ticks += 1
  @hands.follow(wish)
  @move_fish()
  if @ticks % ticks_per_dab == 0 { @trade_slime() }
}

fn Stall.move_fish(edit self) {
  @fish.begin_tick()
  @hands.cradle(edit @fish, @slime)
  @is_on_ice = contact.lie_on_ice(edit @fish, @slime)
  contact.stay_between_walls(edit @fish)
  @fish.end_tick()
  if @is_on_ice { @fish.roll_upright() }
}

fn Stall.trade_slime(edit self) {
  for mitt in @hands.mitts {
    if mitt.cradled is some(along) { @slime.smear(place_at(along), mitt.side) }
  }
}
