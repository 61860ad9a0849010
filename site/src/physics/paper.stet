// A sheet of paper that hangs between two hands like a hammock.
import ../rules/body { Place, place_count }
import ../rules/slime { Slime }
import ../rules/timing { tick }
import ./contact { Contact }
import ./fish { Fish, place_at, radius_at }
import ./landing { Feel, Landing }
import ./space { Vector, approach, at, ice_level, mix }

pub const paper_width = 330.0
pub const slack = 80.0

// `sag` is how far the middle hangs below the line between the ends.
pub data Sheet { left: Vector, right: Vector, sag: F64 = slack }

pub fn Sheet.point(self, share: F64) -> Vector {
  straight = @left.mix(@right, share)
  at(straight.x, min(straight.y + @sag * 4.0 * share * (1.0 - share), ice_level + 20.0))
}

pub type Paper {
  pub readonly sheet: Sheet,
  previous: Sheet,
  // The catches that this sheet has made, and that all the sheets have.
  pub readonly catches: Size = 0,
  pub readonly all_catches: Size = 0,
  pub readonly is_touching: Bool = false,
  landing: Landing = Landing(),
  // The places that have been wiped in this landing.
  wiped: List<Place> = [],
  has_moved_since_catch: Bool = false,
}

pub fn Paper.new(sheet: Sheet) -> Paper { Paper { sheet, previous: sheet } }

pub fn Paper.has_caught(self) -> Bool { @landing.is_caught() }
pub fn Paper.has_broken_fall(self) -> Bool { @landing.has_broken_fall() }

// Ends any landing. The paper keeps its grip, but whoever gets it starts with nothing in it.
pub fn Paper.hand_over(edit self) {
  self = Paper { ..Paper(@sheet), catches: @catches, all_catches: @all_catches }
}

// Becomes a sheet that has caught and wiped nothing. The landing goes on, so a fish that's
// in the middle of a bounce is neither caught a second time nor given up by Morag.
pub fn Paper.renew(edit self) { (@catches, @wiped) = (0, []) }

pub spec fn Paper.is_unused(self) -> Bool { @catches == 0 and @wiped.is_empty() }

// Moves toward the way that it's being held, and returns whether it has got there.
pub fn Paper.follow(edit self, held: Sheet) -> Bool {
  @previous = @sheet
  @sheet.left += (held.left - @sheet.left).limited_to(3000.0 * tick)
  @sheet.right += (held.right - @sheet.right).limited_to(3000.0 * tick)
  @sheet.sag = approach(@sheet.sag, held.sag, 900.0)
  (held.left - @sheet.left).length() + (held.right - @sheet.right).length() < 1.0
}

fn Paper.velocity_at(self, share: F64) -> Vector {
  (@sheet.point(share) - @previous.point(share)) / tick
}

// A tilt moves only the ends, and a snap leaves them still.
fn Paper.is_moving(self) -> Bool {
  [0.0, 0.5, 1.0].any(share => @velocity_at(share).length() > 1.0)
}

// Holds up whatever lies on the paper, and returns the places that touch it.
pub fn Paper.support(self, edit fish: Fish, slime: Slime) -> List<Place> {
  // It grips by its catches, whatever it has soaked up.
  claim before Contact.resolve(contact, _, counted) {
    contact.surface == :paper(@catches) and counted == slime
  }

  claim every place in result {
    any Contact.resolve(contact, _, _) returned _ { place_at(contact.along) == place }
  }

  var touched = List<Place>()
  for joint in 0..=place_count {
    contact = @contact(fish, F64(joint)) else continue
    contact.resolve(edit fish, slime)
    touched.push(contact.place())
  }

  touched
}

// Paper only pushes upward, so a fish that comes from below or from the side passes it.
fn Paper.contact(self, fish: Fish, along: F64) -> Contact? {
  point = fish.point_at(along)
  share = (point.x - @sheet.left.x) / (@sheet.right.x - @sheet.left.x)
  if not (0.0 <= share <= 1.0) { return none }
  below = @sheet.point(share)
  normal = (@sheet.point(share + 0.01) - @sheet.point(share - 0.01)).direction().turned()
  clearance = (point - below).dot(normal)
  if not (-4.0 < clearance < radius_at(along)) { return none }
  depth = radius_at(along) - clearance
  Contact { along, normal, depth, surface: :paper(@catches), shift: below - @previous.point(share) }
}

// What the paper can't tell for itself. Morag is holding from her catch until she throws it back.
pub data Surroundings {
  is_on_ice: Bool = false,
  is_on_mitts: Bool = false,
  is_morag_holding: Bool = false,
}

// Follows the landing for a tick, and counts it if it becomes a catch.
pub fn Paper.note_touches(edit self, touched: [Place], fish: Fish, around: Surroundings) {
  claim @is_touching == not touched.is_empty()
  claim @catches == old @catches + (if @has_caught() and not old @has_caught() { 1 } else { 0 })
  claim @all_catches - old @all_catches == @catches - old @catches
  claim if around.is_on_ice { @catches == old @catches }
  claim if old @landing == Landing() { not @has_caught() }

  // The landing hears of every tick, and of what really touches in it.
  claim Landing.tick.calls.size == 1
  claim before Landing.tick(_, feel, _) {
    feel.places == touched.size and feel.is_on_ice == around.is_on_ice
  }

  // Nothing here cuts a stay short.
  spec was = old @landing
  spec is_staying = not touched.is_empty() or was.ticks_stayed > 0 and was.ticks_away + 1 < 144
  claim if is_staying and not around.is_on_ice { @landing.ticks_stayed == was.ticks_stayed + 1 }
  claim @landing.ticks_away <= if @is_touching { 0 } else { was.ticks_away + 1 }

  // No place is wiped afresh until the fish has been away.
  claim if @is_touching { @wiped == old @wiped }

  had_caught = @has_caught()
  @is_touching = not touched.is_empty()
  own_velocity = @velocity_at(0.5)
  @landing.tick(@feel(touched, around), () => (fish.velocity() - own_velocity).length())
  if @has_caught() and not had_caught {
    @catches += 1
    @all_catches += 1
  }

  @has_moved_since_catch = had_caught and (@has_moved_since_catch or @is_moving())
  if @landing.is_due_a_fresh_wipe() { @wiped = [] }
}

// Morag never tosses a catch, and the player doesn't while they hold the paper still.
fn Paper.feel(self, touched: [Place], around: Surroundings) -> Feel {
  Feel {
    places: touched.size,
    is_on_ice: around.is_on_ice,
    is_on_mitts: around.is_on_mitts,
    is_kept: around.is_morag_holding or not @has_moved_since_catch,
  }
}

// Returns those of the places that haven't been wiped yet in this landing, and now have.
pub fn Paper.wipe(edit self, touched: [Place]) -> List<Place> {
  claim every place: Place {
    result.count(other => other == place)
      == if touched.has(place) and not old @wiped.has(place) { 1 } else { 0 }
  }

  claim if touched.is_empty() { result.is_empty() }
  claim every place in touched { @wiped.has(place) }
  claim every place in old @wiped { @wiped.has(place) }

  var fresh = List<Place>()
  spec already = @wiped
  for place in touched {
    invariant @wiped == already + fresh

    if @wiped.has(place) { continue }
    @wiped.push(place)
    fresh.push(place)
  }

  fresh
}
