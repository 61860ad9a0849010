// Turns the pointer into what the player wants the hands to do.
import ./physics/hands { Wish }
import ./physics/space { at }

pub var wish = Wish {}

pub fn point(event: PointerEvent) {
  @wish.target = hands.within_reach(at(event.x, event.y) * (space.width / event.width))
}

pub fn press(event: PointerEvent) {
  point(event)
  @wish.squeezing = [:left, :right]
}

pub fn lift() { @wish.squeezing = [] }
