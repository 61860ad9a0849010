// The sprayer at the near end of the stall. It runs by itself while the player's hands are near.
import ../rules/body { place_count }
import ../rules/slime { Spot }
import ./fish { Fish }
import ./hands { Hands }
import ./paper { Sheet }
import ./space { Vector, at }

pub const spout = at(165.0, 215.0)

// How far the water spreads to each side.
pub const spray = 62.0

pub fn is_running(hands: Hands) -> Bool {
  hands.mitts.any(mitt => mitt.position.x <= spout.x + spray + 25.0 and mitt.position.y >= spout.y)
}

fn is_under(point: Vector, margin: F64) -> Bool {
  (point.x - spout.x).abs() <= margin and point.y >= spout.y
}

// Everything that's in the way of the water.
pub fn soaked(hands: Hands, fish: Fish, sheet: Sheet) -> List<Spot> {
  var found = List<Spot>()
  for mitt in hands.mitts {
    if is_under(mitt.position, spray + 25.0) { found.push(:mitt(mitt.side)) }
  }

  for place in 0..place_count {
    if is_under(fish.point_at(F64(place) + 0.5), spray) { found.push(:fish(place)) }
  }

  for share in [0.1, 0.3, 0.5, 0.7, 0.9] {
    if is_under(sheet.point(share), spray) { found.push(:paper) }
  }

  found
}
