// The game that's being played, and the clock that drives it.
import ./controls
import ./physics/space { tick }
import ./stall { Stall }

pub var stall = Stall()

// Time that has passed, but is too short for another tick.
var spare_time = 0.0

pub fn advance(seconds: F64) {
  @spare_time += seconds
  while @spare_time >= tick {
    @spare_time -= tick
    @stall.tick(controls.wish)
  }
}
