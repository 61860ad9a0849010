// Everything that moves, from the back of the stall to the front.
import ../stall { Stall }
import ./mitts
import ./pen { Pen }
import ./salmon

pub fn draw(pen: Pen, stall: Stall) {
  salmon.draw_shadow(pen, stall.fish)
  mitts.draw_backs(pen, stall.hands, stall.fish)
  salmon.draw(pen, stall.fish, stall.slime, alarm(stall))
  mitts.draw_pads(pen, stall.hands, stall.fish, stall.slime)
}

fn alarm(stall: Stall) -> F64 {
  hardest = stall.touches().map(touch => touch.squeeze).max() else 0
  F64(hardest) / 100.0
}
