// A sheet of paper that hangs between two hands like a hammock.
import ../rules/body { Place, place_count }
import ../rules/slime { Slime }
import ../rules/timing { quickest_catch, second, shortest_flight, tick }
import ./contact { Contact }
import ./fish { Fish, place_at, radius_at }
import ./space { Vector, approach, at, ice_level, mix }

pub const paper_width = 330.0
pub const slack = 80.0

// The fish is caught once it has lain in the paper for this long, clear of the ice.
const catch_time = 0.4

// If only a little of it touches, it may be brushing past. So then it has to stay slower than this
// against the paper, for this long.
const resting_speed = 60.0
const rest_time = 0.6

// However it lies or rocks, a touch this many ticks after it landed is a catch. That's within a
// second, even if it has to come back from a hop first.
const longest_wait = second - shortest_flight

// Until it's caught, a fish that's away for more ticks than this, or 0.25 seconds, is wiped afresh.
const absence = second / 4

// `sag` is how far the middle hangs below the line between the ends.
pub data Sheet { left: Vector, right: Vector, sag: F64 = slack }

pub fn Sheet.point(self, share: F64) -> Vector {
  straight = @left.mix(@right, share)
  at(straight.x, min(straight.y + @sag * 4.0 * share * (1.0 - share), ice_level + 20.0))
}

pub type Paper {
  pub readonly sheet: Sheet,
  previous: Sheet,
  // The catches that this sheet has made, and that all the sheets have.
  pub readonly catches: Size = 0,
  pub readonly all_catches: Size = 0,
  pub readonly is_touching: Bool = false,
  // The places that have been wiped in this landing, and how long the paper has borne the fish.
  wiped: List<Place> = [],
  pub readonly time_held: F64 = 0.0,
  time_at_rest: F64 = 0.0,
  has_moved_since_catch: Bool = false,
  // The ticks since the fish landed or was last on the ice, and since it last touched the paper.
  ticks_stayed: Size = 0,
  ticks_away: Size = 0,
}
  // No fish stays for a second without being caught.
  claim @ticks_stayed < 480 or @time_held >= 0.4
  claim @ticks_stayed == 0 or @time_held >= 0.4 or @ticks_stayed - @ticks_away < longest_wait

pub fn Paper.new(sheet: Sheet) -> Paper { Paper { sheet, previous: sheet } }

pub fn Paper.has_caught(self) -> Bool { @time_held >= catch_time }

// Whether the fish has been here for as long as the quickest catch takes, caught or not.
pub fn Paper.has_broken_fall(self) -> Bool { @ticks_stayed >= quickest_catch }

pub fn Paper.is_holding_still(self) -> Bool { @has_caught() and not @has_moved_since_catch }

// Makes a caught fish's next touch part of the same landing, however long it has been in the air.
pub fn Paper.prolong_landing(edit self) {
  if @has_caught() { @ticks_away = 0 }
}

// Ends any landing. The paper keeps its grip, but whoever gets it starts with nothing in it.
pub fn Paper.hand_over(edit self) {
  self = Paper { ..Paper(@sheet), catches: @catches, all_catches: @all_catches }
}

// Becomes a sheet that has caught and wiped nothing. The landing's clocks run on, so a fish that's
// in the middle of a bounce is neither caught a second time nor given up by Morag.
pub fn Paper.renew(edit self) { (@catches, @wiped) = (0, []) }

pub spec fn Paper.is_unused(self) -> Bool { @catches == 0 and @wiped.is_empty() }

// Moves toward the way that it's being held, and returns whether it has got there.
pub fn Paper.follow(edit self, held: Sheet) -> Bool {
  @previous = @sheet
  @sheet.left += (held.left - @sheet.left).limited_to(3000.0 * tick)
  @sheet.right += (held.right - @sheet.right).limited_to(3000.0 * tick)
  @sheet.sag = approach(@sheet.sag, held.sag, 900.0)
  (held.left - @sheet.left).length() + (held.right - @sheet.right).length() < 1.0
}

fn Paper.velocity_at(self, share: F64) -> Vector {
  (@sheet.point(share) - @previous.point(share)) / tick
}

// A tilt moves only the ends, and a snap leaves them still.
fn Paper.is_moving(self) -> Bool {
  [0.0, 0.5, 1.0].any(share => @velocity_at(share).length() > 1.0)
}

// Holds up whatever lies on the paper, and returns the places that touch it.
pub fn Paper.support(self, edit fish: Fish, slime: Slime) -> List<Place> {
  // It grips by its catches, whatever it has soaked up.
  claim before Contact.resolve(contact, _, counted) {
    contact.surface == :paper(@catches) and counted == slime
  }

  claim every place in result {
    any Contact.resolve(contact, _, _) returned _ { place_at(contact.along) == place }
  }

  var touched = List<Place>()
  for joint in 0..=place_count {
    contact = @contact(fish, F64(joint)) else continue
    contact.resolve(edit fish, slime)
    touched.push(contact.place())
  }

  touched
}

// Paper only pushes upward, so a fish that comes from below or from the side passes it.
fn Paper.contact(self, fish: Fish, along: F64) -> Contact? {
  point = fish.point_at(along)
  share = (point.x - @sheet.left.x) / (@sheet.right.x - @sheet.left.x)
  if not (0.0 <= share <= 1.0) { return none }
  below = @sheet.point(share)
  normal = (@sheet.point(share + 0.01) - @sheet.point(share - 0.01)).direction().turned()
  clearance = (point - below).dot(normal)
  if not (-4.0 < clearance < radius_at(along)) { return none }
  depth = radius_at(along) - clearance
  Contact { along, normal, depth, surface: :paper(@catches), shift: below - @previous.point(share) }
}

// Counts the catches, and returns the places that are touching for the first time in this landing.
// `velocity` is the fish's.
pub fn Paper.note_touches(
  edit self,
  touched: [Place],
  velocity: Vector,
  is_on_ice: Bool,
) -> List<Place> {
  claim @catches == old @catches + (if @has_caught() and not old @has_caught() { 1 } else { 0 })
  claim @all_catches - old @all_catches == @catches - old @catches
  claim if is_on_ice { @catches == old @catches }
  claim if old @time_held == 0.0 and old @time_at_rest == 0.0 and old @ticks_stayed == 0 {
    not @has_caught()
  }

  // A stay begins with any touch, and lasts until the fish is on the ice or has been away for 0.3
  // seconds.
  claim @ticks_away == if touched.is_empty() { old @ticks_away + 1 } else { 0 }
  spec is_staying = not touched.is_empty() or old @ticks_stayed > 0 and old @ticks_away + 1 < 144
  claim @ticks_stayed == if is_staying and not is_on_ice { old @ticks_stayed + 1 } else { 0 }

  // A place is wiped when it first touches, and not again until the fish has been away.
  claim @is_touching == not touched.is_empty()
  claim every place: Place {
    result.count(other => other == place)
      == if touched.has(place) and not old @wiped.has(place) { 1 } else { 0 }
  }

  claim every place in touched { @wiped.has(place) }
  claim if @is_touching {
    every place in old @wiped { @wiped.has(place) }
  } else {
    result.is_empty()
  }

  (had_caught, drift) = (@has_caught(), velocity - @velocity_at(0.5))
  @is_touching = not touched.is_empty()
  @ticks_away = if @is_touching { 0 } else { @ticks_away + 1 }
  has_left = @ticks_away >= shortest_flight
  is_there = @is_touching or @ticks_stayed > 0 and not has_left
  @ticks_stayed = if is_there and not is_on_ice { @ticks_stayed + 1 } else { 0 }
  if has_left or @ticks_away > absence and not had_caught { @wiped = [] }
  if has_left {
    @time_held = 0.0
  } else if touched.size >= 4 and not is_on_ice {
    @time_held += tick
  }

  is_at_rest = @ticks_away <= absence and not is_on_ice and drift.length() < resting_speed
  @time_at_rest = if is_at_rest { @time_at_rest + tick } else { 0.0 }
  has_stayed = @is_touching and @ticks_stayed >= longest_wait
  if @time_at_rest >= rest_time or has_stayed { @time_held = catch_time }
  if @has_caught() and not had_caught {
    @catches += 1
    @all_catches += 1
  }

  @has_moved_since_catch = had_caught and (@has_moved_since_catch or @is_moving())

  var fresh = List<Place>()
  spec already = @wiped
  for place in touched {
    invariant @wiped == already + fresh

    if @wiped.has(place) { continue }
    @wiped.push(place)
    fresh.push(place)
  }

  fresh
}
