// The whole stall, and one tick of its life.
import ./physics/contact
import ./physics/fish { Fish }
import ./physics/space { at }
import ./rules/slime { Slime }

pub type Stall {
  pub readonly fish: Fish = Fish(at(680.0, 420.0)),
  pub readonly slime: Slime = Slime(),
}

pub fn Stall.new() -> Stall { Stall {} }

pub fn Stall.tick(edit self) {
  @fish.begin_tick()
  if contact.lie_on_ice(edit @fish, @slime) { @fish.roll_upright() }
  contact.stay_between_walls(edit @fish)
  @fish.end_tick()
}
