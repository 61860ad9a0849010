import ./physics/hands { Wish }
import ./physics/space { at, tick }
import ./stall { Stall }
import ./umpire { Call, Umpire }

// A player who moves smoothly, and the calls that the umpire has made about them.
pub data Player {
  wish: Wish = Wish {},
  stall: Stall = Stall(),
  umpire: Umpire = Umpire(),
  calls: List<Call> = [],
}

pub fn Player.move(edit self, x: F64, y: F64, seconds: F64) {
  (start, ticks) = (@wish.target, (seconds / tick).to_int_clamped())
  for i in 1..=ticks {
    @wish.target = start.mix(at(x, y), F64(i) / F64(ticks))
    @stall.tick(@wish)
    @calls.append(@umpire.watch(@stall))
  }
}

pub fn Player.wait(edit self, seconds: F64) { @move(@wish.target.x, @wish.target.y, seconds) }
pub fn Player.squeeze(edit self) { @wish.squeezing = [:left, :right] }

pub fn Player.grab(edit self, x: F64) {
  @move(x, 590.0, 0.6)
  @wait(0.4)
  @squeeze()
  @wait(0.1)
}

pub fn Player.scoop(edit self) {
  @move(540.0, 620.0, 1.0)
  @wait(0.5)
  @move(540.0, 440.0, 0.8)
}

pub fn Player.flip(edit self) {
  @squeeze()
  @wait(0.2)
  @wish.squeezing = []
  @wait(2.0)
}
