// Everything that moves, from the back of the stall to the front.
import ../stall { Stall }
import ./mitts
import ./pen { Pen }
import ./salmon

pub fn draw(pen: Pen, stall: Stall) {
  salmon.draw_shadow(pen, stall.fish)
  mitts.draw_backs(pen, stall.hands)
  salmon.draw(pen, stall.fish, stall.slime, 0.0)
  mitts.draw_pads(pen, stall.hands, stall.slime)
}
