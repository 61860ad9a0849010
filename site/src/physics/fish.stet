// The salmon's bendy spine, which is a chain of beads with one at each joint.
//
// Each tick lets the beads coast, then moves them to where the spine and whatever they touch allow,
// and takes their new velocities from how far they went.
import ../rules/body { Joint, Place, place_count }
import ../rules/timing { tick }
import ./space { Vector, approach, at, gravity, ice_level, mix }

pub const place_length = 20.0

// How much a knock or a pull may squash or stretch a place.
const most_give = 4.5

const top_speed = 2200.0

// A point on the spine is given by how many places it is from the nose, from 0 to this.
pub const tail_end = F64(place_count)

pub data Bead { position: Vector, previous: Vector, velocity: Vector = Vector {} }

pub type Fish {
  pub readonly beads: List<Bead>,
  // This is 1 if its back is up when it faces right, and -1 if its back is up when it faces left.
  pub readonly roll: F64 = 1.0,
}

// A straight fish that faces right.
pub fn Fish.new(nose: Vector) -> Fish {
  Fish {
    beads: List.filled_by(place_count + 1, joint => {
      position = nose - at(F64(joint) * place_length, 0.0)
      Bead { position, previous: position }
    }),
  }
}

pub fn place_at(along: F64) -> Place {
  claim if 0.0 <= along < tail_end { F64(result) == along.floor() }
  claim if along >= tail_end { result == place_count - 1 }

  along.floor().to_int_clamped(0, place_count - 1)
}

// The place that a point is in, and how far through that place it is.
fn locate(along: F64) -> (Place, F64) {
  place = place_at(along)
  (place, along - F64(place))
}

fn joint_radius(joint: Joint) -> F64 { F64(body.depth(joint)) / 2000.0 * space.units_per_meter }

const radii = List.filled_by(place_count + 1, joint => joint_radius(joint))

// The thin ends are heavier than life, since a chain with very uneven beads stretches.
const masses = radii.map(radius => max(radius / 36.0, 0.45))

pub const mass = masses.sum()

// The distance from the spine to the skin.
pub fn radius_at(along: F64) -> F64 {
  (place, share) = locate(along)
  mix(radii[place], radii[place + 1], share)
}

// How heavy the fish feels to something that gives this point a brief push.
pub fn mass_at(along: F64) -> F64 {
  (place, share) = locate(along)
  1.0 / ((1.0 - share) * (1.0 - share) / masses[place] + share * share / masses[place + 1])
}

pub fn Fish.point_at(self, along: F64) -> Vector {
  (place, share) = locate(along)
  @beads[place].position.mix(@beads[place + 1].position, share)
}

// How far a point has moved so far in this tick.
pub fn Fish.shift_at(self, along: F64) -> Vector {
  (place, share) = locate(along)
  @point_at(along) - @beads[place].previous.mix(@beads[place + 1].previous, share)
}

// The direction along the spine toward the head.
pub fn Fish.heading_at(self, along: F64) -> Vector {
  (@point_at(max(along - 0.5, 0.0)) - @point_at(min(along + 0.5, tail_end))).direction()
}

// The point of the spine that's nearest to `target`.
pub fn Fish.nearest(self, target: Vector) -> F64 {
  var best = 0.0, best_distance = F64.infinity()
  for place in 0..place_count {
    start = @beads[place].position
    span = @beads[place + 1].position - start
    share = ((target - start).dot(span) / (place_length * place_length)).clamp(0.0, 1.0)
    gap = start + span * share - target
    if gap.dot(gap) < best_distance { (best, best_distance) = (F64(place) + share, gap.dot(gap)) }
  }

  best
}

pub fn Fish.center(self) -> Vector { @weighted_mean(bead => bead.position) }
pub fn Fish.velocity(self) -> Vector { @weighted_mean(bead => bead.velocity) }

fn Fish.weighted_mean(self, part: fn(Bead) -> Vector) -> Vector {
  var total = Vector {}
  for joint, bead in @beads { total += part(bead) * masses[joint] }
  total / mass
}

// Moves one point of the spine by `shift`, sharing that between the beads on each side of it.
pub fn Fish.nudge(edit self, along: F64, shift: Vector) {
  (place, share) = locate(along)
  push = shift * mass_at(along)
  @beads[place].position += push * ((1.0 - share) / masses[place])
  @beads[place + 1].position += push * (share / masses[place + 1])
}

pub fn Fish.slide(edit self, shift: Vector) {
  for edit bead in @beads { bead.position += shift }
}

// Takes some of the wobble out of a fish that's resting on something.
pub fn Fish.settle(edit self) {
  velocity = @velocity()
  for edit bead in @beads { bead.velocity = bead.velocity.mix(velocity, 2.5 * tick) }
}

pub fn Fish.launch(edit self, velocity: Vector) {
  for edit bead in @beads { bead.velocity = velocity }
}

// A fish that has landed on its back rolls over. That's only for looks, as both sides feel the
// same.
pub fn Fish.roll_upright(edit self) {
  @roll = approach(@roll, @heading_at(tail_end / 2.0).x.sign(), 9.0)
}

pub fn Fish.begin_tick(edit self) {
  for edit bead in @beads {
    bead.velocity.y += gravity * tick
    bead.previous = bead.position
    bead.position += bead.velocity * tick
  }

  for joint in 1..place_count { @straighten(joint) }
  for place in 0..place_count { @keep_length(place) }
  for place in reverse 0..place_count { @keep_length(place) }
}

pub fn Fish.end_tick(edit self) {
  @hold_together()
  for edit bead in @beads {
    bead.velocity = ((bead.position - bead.previous) / tick).limited_to(top_speed)
  }
}

// Whatever the fish touches moves its beads after the spine has had its say, so a hard knock or a
// pull can leave a place far from its length. Mending one disturbs the next, so this goes round
// again.
fn Fish.hold_together(edit self) {
  for _ in 0..place_count {
    var is_whole = true
    for place in 0..place_count {
      strain = @span(place).length() - place_length
      if strain.abs() <= most_give { continue }
      @keep_length(place, length: place_length + strain.sign() * most_give * 0.8)
      is_whole = false

      // That mustn't drive a squashed nose or tail into the ice.
      for joint in place..=place + 1 {
        @beads[joint].position.y = min(@beads[joint].position.y, ice_level - 1.0)
      }
    }

    if is_whole { return }
  }
}

fn Fish.span(self, place: Place) -> Vector { @beads[place + 1].position - @beads[place].position }

fn Fish.keep_length(edit self, place: Place, length: F64 = place_length) {
  span = @span(place)
  excess = span - span.direction() * length
  share = masses[place + 1] / (masses[place] + masses[place + 1])
  @beads[place].position += excess * share
  @beads[place + 1].position -= excess * (1.0 - share)
}

// A joint springs back toward straight, and more firmly where the body is thick. It also loses a
// little of its swing, and can't fold further than the flesh round it allows.
fn Fish.straighten(edit self, joint: Int) {
  (before, middle, after) = (@beads[joint - 1], @beads[joint], @beads[joint + 1])
  bend = before.position + after.position - middle.position * 2.0
  old_bend = before.previous + after.previous - middle.previous * 2.0
  stiffness = 0.002 * radii[joint]
  overbend = bend - bend.limited_to(min(150.0 / radii[joint], 9.0))
  relief = bend * stiffness + (bend - old_bend) * 0.5 + overbend * 0.5

  push = relief / (1.0 / masses[joint - 1] + 4.0 / masses[joint] + 1.0 / masses[joint + 1])
  @beads[joint - 1].position -= push / masses[joint - 1]
  @beads[joint].position += push * (2.0 / masses[joint])
  @beads[joint + 1].position -= push / masses[joint + 1]
}
