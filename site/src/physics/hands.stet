// The player's two padded hands, which move together and follow what the player asks of them.
import ../rules/grip { Surface, full_squeeze }
import ../rules/slime { Side, Slime }
import ../rules/timing { tick }
import ./contact { Contact }
import ./fish { Fish, radius_at }
import ./paper { Sheet, paper_width, slack }
import ./space { Vector, approach, at, ice_level }

// The middle of the hands stays between these two corners.
const reach_from = at(110.0, 130.0)
pub const reach_to = at(770.0, ice_level - 4.0)

// A mitt's position is the middle of its open jaws, and its palm is this far below that.
pub const palm_drop = 46.0
const pad_radius = 16.0

// The squeeze of a mitt that has only just closed.
pub const first_squeeze = 30.0

const top_speed = 1500.0

// What the player is asking for. The tilt is in degrees, and raises the right hand.
pub data Wish {
  target: Vector = at(470.0, 400.0),
  tilt: Int = 0,
  spread: Int = 112,
  // The mitts that are to squeeze, and how hard they may get.
  squeezing: List<Side> = [],
  strength: Int = 100,
  has_paper: Bool = false,
}

pub fn Wish.is_full_squeeze(self) -> Bool {
  @strength == full_squeeze and not @squeezing.is_empty() and not @has_paper
}

pub data Mitt {
  side: Side,
  position: Vector = Vector {},
  // How far it moved in the latest tick.
  shift: Vector = Vector {},
  // The point of the fish that's lying on its palm.
  on_palm: F64? = none,
  // The point of the fish that it has closed on.
  pinched: F64? = none,
  squeeze: F64 = 0.0,
}

pub fn Mitt.is_closed(self) -> Bool { @squeeze >= first_squeeze / 2.0 }

pub fn Mitt.touched(self) -> F64? {
  if @pinched is none { @on_palm } else { @pinched }
}

fn Mitt.wanted_squeeze(self, wish: Wish) -> F64 {
  if not wish.squeezing.has(@side) { return 0.0 }
  if @pinched is none { first_squeeze } else { F64(wish.strength) }
}

pub data Hands {
  center: Vector,
  velocity: Vector = Vector {},
  tilt: F64,
  spread: F64,
  has_paper: Bool = false,
  mitts: List<Mitt> = [Mitt { side: :left }, Mitt { side: :right }],
}

pub fn Hands.new(wish: Wish) -> Hands {
  var hands = Hands { center: wish.target, tilt: F64(wish.tilt), spread: F64(wish.spread) }
  hands.place_mitts()
  hands
}

pub fn within_reach(point: Vector) -> Vector {
  at(point.x.clamp(reach_from.x, reach_to.x), point.y.clamp(reach_from.y, reach_to.y))
}

// The direction from the left hand to the right one.
pub fn Hands.axis(self) -> Vector { at(@tilt.to_radians().cos(), -@tilt.to_radians().sin()) }

// How the hands hold the paper. A squeeze snaps it taut, which flips up whatever is in it.
pub fn Hands.sheet(self, wish: Wish) -> Sheet {
  sag = if wish.squeezing.is_empty() { slack } else { 6.0 }
  Sheet { left: @mitts[0].position, right: @mitts[1].position, sag }
}

pub fn Hands.is_touching(self) -> Bool { @mitts.any(mitt => mitt.touched() is not none) }

// A mitt snaps shut, and then tightens slowly on the fish. Once it feels the fish going, it
// clenches, as anyone's hand would, and that's what makes the squirt. It also clenches once a full
// squeeze has had time to tighten.
pub fn Hands.squeeze(edit self, wish: Wish, is_clenching: Bool) {
  for edit mitt in @mitts {
    goal = if @has_paper { first_squeeze } else { mitt.wanted_squeeze(wish) }
    is_tightening = first_squeeze <= mitt.squeeze < goal and not is_clenching
    mitt.squeeze = approach(mitt.squeeze, goal, if is_tightening { 50.0 } else { 700.0 })
  }
}

pub fn Hands.follow(edit self, wish: Wish) {
  @has_paper = wish.has_paper

  // Hands with something in them are slower to start and stop, or any swing would tear it loose.
  strongest = if @is_touching() or @has_paper { 5000.0 } else { 30000.0 }
  target = within_reach(at(max(wish.target.x, @spread / 2.0 + 55.0), wish.target.y))
  gap = target - @center
  stoppable = (1.5 * strongest * gap.length()).sqrt()
  wanted = (gap * 22.0).limited_to(min(stoppable, top_speed))
  @velocity += (wanted - @velocity).limited_to(strongest * tick)
  reached = within_reach(@center + @velocity * tick)
  (@center, @velocity) = (reached, (reached - @center) / tick)
  @tilt = approach(@tilt, F64(wish.tilt), 240.0)

  // Two mitts that both have hold of the fish can't pull it apart.
  if @mitts.any(mitt => mitt.pinched is none) {
    @spread = approach(@spread, if @has_paper { paper_width } else { F64(wish.spread) }, 500.0)
  }

  @place_mitts()
}

fn Hands.place_mitts(edit self) {
  half = @axis() * (@spread / 2.0)
  for edit mitt in @mitts {
    free = if mitt.side == :left { @center - half } else { @center + half }
    position = at(free.x, min(free.y, reach_to.y))
    mitt.shift = position - mitt.position
    mitt.position = position
  }
}

// Holds up whatever lies on the palms.
pub fn Hands.support(edit self, edit fish: Fish, slime: Slime) {
  claim before Mitt.support(_, _, counted, _) { counted == slime }

  axis = @axis()
  for edit mitt in @mitts {
    mitt.on_palm = none
    if not @has_paper and mitt.pinched is none { mitt.support(edit fish, slime, axis) }
  }
}

// A palm is two round pads side by side. They only push upward, so the hands can be lowered past
// the fish and then scoop it up.
fn Mitt.support(edit self, edit fish: Fish, slime: Slime, axis: Vector) {
  // Each mitt has its own slime.
  spec own = if old @side == :left { slime.left_mitt } else { slime.right_mitt }
  claim before Contact.resolve(contact, _, counted) {
    contact.surface == :mitt(own) and counted == slime
  }

  for offset in [-14.0, 14.0] {
    pad = @position + axis * offset - axis.turned() * palm_drop
    along = fish.nearest(pad)
    gap = fish.point_at(along) - pad
    depth = radius_at(along) + pad_radius - gap.length()
    if depth <= 0.0 or gap.y >= 0.0 { continue }
    surface = Surface.mitt(slime.on_mitt(@side))
    contact = Contact { along, normal: gap.direction(), depth, surface, shift: @shift }
    contact.resolve(edit fish, slime)
    @on_palm = along
  }
}
