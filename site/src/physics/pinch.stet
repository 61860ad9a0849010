// Mitts that have closed on the fish. They keep its spine between their pads, and the rules of the
// grip decide whether it can slide through them.
import ../rules/clench { Clench }
import ../rules/grip { Touch, Verdict, fish_weight, full_squeeze }
import ../rules/slime { Slime }
import ../rules/timing { tick }
import ./fish { Fish, mass, mass_at, place_at, radius_at, tail_end }
import ./hands { Hands, Mitt }
import ./space { Vector, at, gravity, ice_level }

// A mitt can close on skin that's this far away, and keeps its hold until it's twice as far.
const grasp = 26.0

// How far one unit of the grip's force moves one unit of mass in a tick.
const shift_per_force = mass * gravity * tick * tick / F64(fish_weight)

// The point of the fish that a mitt would have hold of, if it were closed.
fn within_grasp(mitt: Mitt, fish: Fish) -> F64? {
  along = fish.nearest(mitt.position)
  gap = (fish.point_at(along) - mitt.position).length() - radius_at(along)
  (end, limit) = if mitt.pinched is none { (0.4, grasp) } else { (0.0, grasp * 2.0) }
  if end < along < tail_end - end and gap < limit { along } else { none }
}

fn touch(mitt: Mitt, along: F64, slime: Slime) -> Touch {
  claim result.place == place_at(along) and result.fish_slime == slime.fish[result.place]
  claim result.mitt_slime == if mitt.side == :left { slime.left_mitt } else { slime.right_mitt }
  claim result.squeeze == mitt.squeeze.to_int_clamped(0, 100)

  place = place_at(along)
  Touch {
    place,
    fish_slime: slime.fish[place],
    mitt_slime: slime.on_mitt(mitt.side),
    squeeze: mitt.squeeze.to_int_clamped(0, full_squeeze),
  }
}

pub fn touches(hands: Hands, slime: Slime) -> List<Touch> {
  claim result.size == hands.mitts.count(mitt => mitt.pinched is not none)
  claim every mitt in hands.mitts {
    if mitt.pinched is some(along) { result.has(touch(mitt, along, slime)) }
  }

  hands.mitts.filter_map(mitt => touch(mitt, try mitt.pinched, slime))
}

// The touches that the mitts would make if they closed now.
pub fn possible_touches(hands: Hands, fish: Fish, slime: Slime) -> List<Touch> {
  claim every mitt in hands.mitts {
    if within_grasp(mitt, fish) is some(along) { result.has(touch(mitt, along, slime)) }
  }

  hands.mitts.filter_map(mitt => touch(mitt, try within_grasp(mitt, fish), slime))
}

// Whether the fish lies through a closed mitt, which needn't have hold of it.
pub fn is_in_a_fist(hands: Hands, fish: Fish) -> Bool {
  hands.mitts.any(mitt => mitt.is_closed() and within_grasp(mitt, fish) is not none)
}

// Returns none if neither mitt has hold of the fish.
pub fn resolve(edit hands: Hands, edit fish: Fish, slime: Slime, clench: Clench) -> Verdict? {
  claim if clench.is_jammed() { result is none }

  // A closed mitt has whatever is within its grasp, until a full squeeze has run its course.
  claim every index, mitt in old hands.mitts {
    may_hold =
      clench.allows_hold(mitt.pinched is not none) and mitt.is_closed() and not old hands.has_paper
    identical(
      hands.mitts[index].pinched,
      if may_hold { within_grasp(mitt, old fish) } else { none },
    )
  }

  // The verdict is the grip's, on the places that the mitts have hold of.
  claim (result is none) == touches(hands, slime).is_empty()
  claim if result is some(verdict) {
    any grip.judge(judged, _) returned answer {
      answer == verdict and judged == touches(hands, slime)
    }
  }

  for index, edit mitt in hands.mitts {
    invariant if clench.is_jammed() {
      every done in 0..index { hands.mitts[done].pinched is none }
    }

    is_allowed = clench.allows_hold(mitt.pinched is not none)
    mitt.pinched = if is_allowed and mitt.is_closed() and not hands.has_paper {
      within_grasp(mitt, fish)
    } else {
      none
    }
  }

  pinches = hands.mitts.filter_map(mitt => (mitt, try mitt.pinched))
  if pinches.is_empty() { return none }

  for (mitt, along) in pinches { keep_between_pads(mitt, along, edit fish) }

  // The load is the force that it would take to stop the fish from sliding in this tick.
  momentum = pinches.sum(((mitt, along)) => slide_through(mitt, along, fish) * mass_at(along))
  held_by = touches(hands, slime)
  verdict = grip.judge(held_by, (momentum / shift_per_force).to_int_clamped())
  match verdict {
    :holds => for (mitt, along) in pinches {
      fish.nudge(along, fish.heading_at(along) * -slide_through(mitt, along, fish))
    }
    :slips(way) => {
      var heading = Vector {}
      for (_, along) in pinches { heading += fish.heading_at(along) }
      force = F64(grip.sliding_force(held_by, way))
      fish.slide(heading.direction() * (force * shift_per_force / mass))
    }
  }

  verdict
}

// How far the fish has moved head first through a mitt in this tick.
fn slide_through(mitt: Mitt, along: F64, fish: Fish) -> F64 {
  (fish.shift_at(along) - mitt.shift).dot(fish.heading_at(along))
}

fn keep_between_pads(mitt: Mitt, along: F64, edit fish: Fish) {
  across = fish.heading_at(along).turned()
  goal = at(mitt.position.x, min(mitt.position.y, ice_level - radius_at(along)))
  wanted = (goal - fish.point_at(along)) * (20.0 * tick) + mitt.shift - fish.shift_at(along)
  strongest = 7.0 * F64(fish_weight) * shift_per_force / mass_at(along)
  fish.nudge(along, across * wanted.dot(across).clamp(-strongest, strongest))
}
