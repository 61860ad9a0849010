// How the fish lies on things and slides over them.
import ../rules/body { Place, place_count }
import ../rules/grip { Surface, Way }
import ../rules/slime { Slime }
import ../rules/timing { tick }
import ./fish { Fish, place_at, radius_at }
import ./space { Vector, at, ice_level, up }

// Something that's slipped under the fish lifts it no faster than this, so that it's never flicked.
const wedging_speed = 130.0

// A point of the fish that has sunk `depth` into a surface, which moved by `shift` in this tick.
pub data Contact {
  along: F64,
  normal: Vector,
  depth: F64,
  surface: Surface,
  shift: Vector = Vector {},
}

pub fn Contact.place(self) -> Place { place_at(@along) }

// Pushes the fish out of the surface, and drags on it as hard as that push and the traction allow.
pub fn Contact.resolve(self, edit fish: Fish, slime: Slime) {
  // The slime that counts is that of the place touched.
  claim grip.traction.calls.size == 1
  claim before grip.traction(surface, coat, _) {
    surface == @surface and coat == slime.fish[place_at(@along)]
  }

  motion = fish.shift_at(@along) - @shift
  lift = (wedging_speed * tick - motion.dot(@normal)).clamp(0.0, @depth)
  slide = motion - @normal * motion.dot(@normal)
  way: Way = if slide.dot(fish.heading_at(@along)) > 0.0 { :head_first } else { :tail_first }
  traction = F64(grip.traction(@surface, slime.fish[@place()], way)) / 100.0
  fish.nudge(@along, @normal * lift - slide.limited_to(traction * lift))
}

// Returns whether the fish touches the ice.
pub fn lie_on_ice(edit fish: Fish, slime: Slime) -> Bool {
  claim before Contact.resolve(contact, _, counted) { contact.surface == :ice and counted == slime }

  var is_touching = false
  for joint in 0..=place_count {
    along = F64(joint)
    depth = fish.point_at(along).y + radius_at(along) - ice_level
    if depth <= 0.0 { continue }
    is_touching = true
    Contact { along, normal: up, depth, surface: :ice }.resolve(edit fish, slime)

    // The fish also has to plow through loose ice.
    fish.nudge(along, at(fish.shift_at(along).x * -0.9 * tick, 0.0))
  }

  is_touching
}

pub fn stay_between_walls(edit fish: Fish) {
  for joint in 0..=place_count {
    along = F64(joint)
    x = fish.point_at(along).x
    margin = radius_at(along) + 20.0
    inside = x.clamp(margin, space.width - margin)
    if inside != x { fish.nudge(along, at(inside - x, 0.0)) }
  }
}
