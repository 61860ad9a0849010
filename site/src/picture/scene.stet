// Everything that moves, from the back of the stall to the front.
import ../stall { Stall }
import ./pen { Pen }
import ./salmon

pub fn draw(pen: Pen, stall: Stall) {
  salmon.draw_shadow(pen, stall.fish)
  salmon.draw(pen, stall.fish, stall.slime, 0.0)
}
