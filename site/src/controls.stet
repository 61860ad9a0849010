// Turns the pointer, fingers and keys into what the player wants the hands to do.
import ./physics/hands { Wish, within_reach }
import ./physics/space { at }
import ./rules/keyboard { Key, Keyboard }
import ./rules/slime { Side }

pub const steepest_tilt = 45
pub const narrowest_spread = 72
pub const widest_spread = 220
pub const least_strength = 30

// The hands stay this far above a finger, so that it doesn't hide them.
const finger_clearance = 80.0

const start = Wish {}

var target = start.target
var tilt = F64(start.tilt)
pub var spread = start.spread
pub var strength = start.strength
pub var has_paper = false

// The first finger on the stall moves the hands. Any other finger, or a mouse button, squeezes.
var leading_finger: Int? = none
var squeezing_pointers = Set<Int>()

pub var keys = Keyboard()

pub live whole_tilt = @tilt.round().to_int_clamped()

pub live wish = Wish {
  target: @target,
  tilt: @whole_tilt,
  spread: @spread,
  squeezing: Side.all.filter(side => is_squeezing(side)),
  strength: @strength,
  has_paper: @has_paper,
}

fn is_squeezing(side: Side) -> Bool {
  own_key: Key = if side == :left { :a } else { :d }
  not @squeezing_pointers.is_empty() or @keys.holds(:space) or @keys.holds(own_key)
}

pub fn set_tilt(degrees: F64) {
  @tilt = degrees.clamp(-F64(steepest_tilt), F64(steepest_tilt))
}

pub fn set_spread(units: Int) { @spread = units.clamp(narrowest_spread, widest_spread) }
pub fn set_strength(percent: Int) { @strength = percent.clamp(least_strength, 100) }
pub fn swap_paper() { @has_paper = not @has_paper }

pub fn point(event: PointerEvent) {
  if event.touch and @leading_finger != event.id { return }
  lift = if event.touch { finger_clearance } else { 0.0 }
  @target = within_reach(at(event.x, event.y) * (space.width / event.width) - at(0.0, lift))
}

pub fn press_stall(event: PointerEvent) {
  if event.touch and @leading_finger is none { @leading_finger = event.id } else { squeeze(event) }
  point(event)
}

pub fn squeeze(event: PointerEvent) {
  if event.button == 0 { @squeezing_pointers.add(event.id) }
}

pub fn lift(event: PointerEvent) {
  @squeezing_pointers.swap_remove(event.id)
  if @leading_finger == event.id { @leading_finger = none }
}

pub fn turn_wheel(event: PointerEvent) {
  // With Ctrl, the wheel zooms the page.
  if event.ctrl { return }
  event.prevent_default()
  set_tilt(@tilt - (event.dy / 12.0).clamp(-8.0, 8.0))
}

pub fn hold_key(event: KeyEvent) {
  if @keys.press(event) { event.prevent_default() }
}

pub fn release_key(event: KeyEvent) { @keys.release(event) }

// Lets the keys that are held move and tilt the hands for this long.
pub fn follow_keys(seconds: F64) {
  if @keys.is_idle() { return }
  heading = at(axis(:left, :right), axis(:up, :down))
  @target = within_reach(@target + heading * (560.0 * seconds))
  set_tilt(@tilt + axis(:e, :q) * 90.0 * seconds)
}

fn axis(less: Key, more: Key) -> F64 {
  (if @keys.holds(more) { 1.0 } else { 0.0 }) - (if @keys.holds(less) { 1.0 } else { 0.0 })
}

pub fn let_go() {
  @keys = Keyboard()
  @squeezing_pointers = Set<Int>()
  @leading_finger = none
}

// Whatever is let go in another window is never reported.
task let_go_on_leaving {
  loop {
    await Window.wait_for(["blur"])
    let_go()
  }
}
