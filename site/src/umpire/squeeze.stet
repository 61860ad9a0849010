// What comes of a squeeze: a grab, and then one squirt at most.
import ../stall { Stall }
import ../umpire { Call }

// A fish that leaves the mitts any slower has only slipped.
const squirting_speed = 300.0

pub type SqueezeWatch { was_gripped: Bool = false, has_squirted: Bool = false }

pub fn SqueezeWatch.new() -> SqueezeWatch { SqueezeWatch {} }

pub fn SqueezeWatch.watch(edit self, stall: Stall) -> Call? {
  is_grabbed = stall.verdict is not none and not @was_gripped
  @was_gripped = stall.verdict is not none
  if is_grabbed {
    @has_squirted = false
    return :grabbed
  }

  way = try stall.squirting()
  speed = (stall.fish.velocity() - stall.hands.velocity).length()
  if @has_squirted or speed < squirting_speed { return none }
  @has_squirted = true
  :squirted(way)
}
