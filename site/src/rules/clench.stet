// How a squeeze at full strength ends. The grip makes the fish slip, but a fish that slips to and
// fro between the mitts, or against a wall, gets nowhere.
import ./timing { second }

// After a second and a half the mitts have had time to tighten fully, and after three a fish that's
// still in them must be jammed.
const tightening_ticks = second * 3 / 2
const jam_ticks = 3 * second

// The squeeze is over once the fish has been out of both mitts for a second.
const getaway_ticks = second

pub type Clench {
  // The time since the squeeze began on the fish, and since the fish was last in a mitt.
  pub readonly ticks: Size = 0,
  pub readonly ticks_out: Size = 0,
}

pub fn Clench.new() -> Clench { Clench {} }

pub fn Clench.tick(edit self, is_full_squeeze: Bool, is_in_mitts: Bool) {
  // Slipping out for a moment doesn't turn the clock back.
  claim if is_full_squeeze and old @ticks > 0 and old @ticks_out < 480 { @ticks == old @ticks + 1 }
  claim if is_in_mitts { @ticks_out == 0 } else { @ticks_out <= old @ticks_out + 1 }

  // The clock starts with the fish in the mitts and never runs fast. It starts over when the
  // squeeze eases, or the fish has been out for a second.
  claim @ticks == 0 or @ticks == old @ticks + 1
  claim if old @ticks == 0 { (@ticks > 0) == (is_full_squeeze and is_in_mitts) }
  claim if not is_full_squeeze or not is_in_mitts and old @ticks_out >= 480 { @ticks == 0 }
  claim if @ticks > 0 and not is_in_mitts { @ticks_out == old @ticks_out + 1 }

  @ticks_out = if is_in_mitts { 0 } else { @ticks_out + 1 }
  is_under_way = is_in_mitts or @ticks > 0 and @ticks_out <= getaway_ticks
  if is_full_squeeze and is_under_way { @ticks += 1 } else { self = Clench() }
}

pub fn Clench.is_tight(self) -> Bool { @ticks > tightening_ticks }
pub fn Clench.is_jammed(self) -> Bool { @ticks > jam_ticks }

// Once it's tight, a mitt that has lost the fish can't take it again, and so can't send it back
// into the other.
pub fn Clench.allows_hold(self, has_hold: Bool) -> Bool {
  claim result == (@ticks <= if has_hold { 3 * 480 } else { 3 * 240 })

  not @is_jammed() and (has_hold or not @is_tight())
}
