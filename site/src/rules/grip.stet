// Whether a grip holds or slips. Forces act along the spine, and are positive toward the head.
import ./body { Place, is_behind_thickest, taper }
import ./slime { Coat, full_coat }

// The fish's weight, which sets the unit of force.
pub const fish_weight = 700

pub const full_squeeze = 100

pub type Squeeze = Int where 0 <= it <= full_squeeze
pub type Way = head_first | tail_first
pub type Surface = ice | mitt(slime: Coat) | paper(catches: Size)

// How well a surface resists the fish sliding over it. The unit is the same as a taper's, so a
// light touch holds wherever the traction is more than the taper.
pub fn traction(surface: Surface, slime: Coat, way: Way) -> Int {
  claim result > 0

  // For a mitt, the last few dabs to be wiped off make the most difference.
  dryness = full_coat - slime
  with_the_scales = match surface {
    :ice => 8 - slime
    :mitt(on_mitt) => 40 + 2 * dryness * dryness - 2 * on_mitt
    :paper(catches) => 28 - 4 * slime + 6 * Int(catches)
  }

  if way == :head_first { with_the_scales } else { with_the_scales * 3 / 2 }
}

// How much better than a new sheet the paper grips a clean fish, in percent.
pub fn paper_gain(catches: Size) -> Int {
  new = traction(:paper(0), 0, :head_first)
  (traction(:paper(catches), 0, :head_first) - new) * 100 / new
}

pub proof fn scales_slide_more_easily_head_first(surface: Surface, slime: Coat) {
  claim traction(surface, slime, :head_first) < traction(surface, slime, :tail_first)
}

pub proof fn every_dab_is_slippery(
  surface: Surface,
  less: Coat,
  more: Coat,
  slime: Coat,
  way: Way,
) {
  require less < more
  claim traction(surface, more, way) < traction(surface, less, way)
  claim traction(:mitt(more), slime, way) < traction(:mitt(less), slime, way)
}

pub proof fn paper_grips_better_each_time(earlier: Size, later: Size, slime: Coat, way: Way) {
  require earlier < later
  claim traction(:paper(earlier), slime, way) < traction(:paper(later), slime, way)
}

// One mitt squeezing one place.
pub data Touch { place: Place, fish_slime: Coat, mitt_slime: Coat, squeeze: Squeeze }

// Squeezing a wedge pushes it toward its thick end.
pub fn Touch.push(self) -> Int { @squeeze * taper(@place) }

// The most force that this touch can resist. Pressing harder helps at first, but past half strength
// the mitt begins to ride on the wet skin, and at full strength it has no hold at all.
pub fn Touch.friction(self, way: Way) -> Int {
  claim result >= 0

  pressure = @squeeze * (full_squeeze - @squeeze) / full_squeeze
  pressure * traction(:mitt(@mitt_slime), @fish_slime, way)
}

// Of two touches that squeeze alike, the one on the steeper taper pushes harder.
pub proof fn taper_drives_the_push(one: Touch, other: Touch) {
  require one.squeeze == other.squeeze and one.squeeze > 0
  claim (one.push() < other.push()) == (taper(one.place) < taper(other.place))
}

// Every dab, on the place or on the mitt, loosens a grip, and it's always weaker head first. A
// squeeze that's outside this range has no friction to lose.
pub proof fn slime_and_scales_loosen_a_grip(touch: Touch, more: Coat, way: Way) {
  require 2 <= touch.squeeze <= 98
  claim if more > touch.fish_slime {
    Touch { ..touch, fish_slime: more }.friction(way) < touch.friction(way)
  }

  claim if more > touch.mitt_slime {
    Touch { ..touch, mitt_slime: more }.friction(way) < touch.friction(way)
  }

  claim touch.friction(:head_first) < touch.friction(:tail_first)
}

pub type Verdict = holds | slips(Way)

pub fn push(touches: [Touch]) -> Int { touches.sum(touch => touch.push()) }

pub fn friction(touches: [Touch], way: Way) -> Int { touches.sum(touch => touch.friction(way)) }

pub proof fn each_mitt_counts(one: Touch, other: Touch, way: Way) {
  claim push([one]) == one.push() and push([one, other]) == one.push() + other.push()
  claim friction([one], way) == one.friction(way)
  claim friction([one, other], way) == one.friction(way) + other.friction(way)
}

// `load` is every other force along the fish, such as its weight when it's dangling.
pub fn judge(touches: [Touch], load: Int) -> Verdict {
  spec force = push(touches) + load
  claim (result == :holds)
    == (-friction(touches, :tail_first) <= force <= friction(touches, :head_first))
  claim if result == :slips(:head_first) { force > 0 }
  claim if result == :slips(:tail_first) { force < 0 }

  total = push(touches) + load
  if total > friction(touches, :head_first) { return :slips(:head_first) }
  if total < -friction(touches, :tail_first) { return :slips(:tail_first) }
  :holds
}

// The force that the mitts put on a fish that's already sliding through them. Friction is weaker
// then, which is why a fish that has started to go is so hard to stop.
pub fn sliding_force(touches: [Touch], way: Way) -> Int {
  claim if judge(touches, 0) == :slips(way) {
    if way == :head_first { result > 0 } else { result < 0 }
  }

  drag = friction(touches, way) / 2
  if way == :head_first { push(touches) - drag } else { push(touches) + drag }
}

fn squeezed(touches: [Touch], squeeze: Squeeze) -> List<Touch> {
  touches.map(touch => Touch { ..touch, squeeze })
}

// The lightest squeeze, from `least` upward, that drives the fish out, and the way that it goes.
pub fn breaking_point(touches: [Touch], least: Squeeze) -> (Squeeze, Way)? {
  claim if result is some((squeeze, way)) {
    judge(squeezed(touches, squeeze), 0) == :slips(way)
      and every lighter in least..squeeze { judge(squeezed(touches, lighter), 0) == :holds }
  }

  claim if result is none {
    every squeeze in least..=full_squeeze { judge(squeezed(touches, squeeze), 0) == :holds }
  }

  for squeeze in least..=full_squeeze {
    if judge(squeezed(touches, squeeze), 0) is :slips(way) { return (squeeze, way) }
  }

  none
}

// A squeeze by itself never sends the fish the wrong way.
pub proof fn goes_the_right_way(touches: [Touch]) {
  claim if touches.all(touch => is_behind_thickest(touch.place)) {
    judge(touches, 0) != :slips(:tail_first)
  }

  claim if touches.all(touch => not is_behind_thickest(touch.place)) {
    judge(touches, 0) != :slips(:head_first)
  }
}

// However dry it is, the fish gets out of a full squeeze by one mitt or by both, wherever they are.
pub proof fn squirts_out_of_a_full_squeeze(one: Touch, other: Touch) {
  require one.squeeze == full_squeeze and other.squeeze == full_squeeze
  claim judge([one], 0) != :holds and judge([one, other], 0) != :holds
}

// However slimy it is, a gentle squeeze behind the thickest part doesn't push it out.
pub proof fn a_gentle_squeeze_holds(touch: Touch) {
  require is_behind_thickest(touch.place) and 10 <= touch.squeeze <= 40
  claim judge([touch], 0) == :holds
}
