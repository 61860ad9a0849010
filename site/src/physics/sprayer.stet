// The sprayer at the near end of the stall. It runs by itself while the player's hands are near.
import ../rules/body { Place, place_count }
import ../rules/slime { Spot }
import ./fish { Fish }
import ./hands { Hands }
import ./paper { Sheet }
import ./space { Vector, at }

pub const spout = at(165.0, 215.0)

// How far the water spreads to each side.
pub const spray = 62.0

pub fn is_running(hands: Hands) -> Bool {
  hands.mitts.any(mitt => mitt.position.x <= spout.x + spray + 25.0 and mitt.position.y >= spout.y)
}

fn is_under(point: Vector, margin: F64) -> Bool {
  (point.x - spout.x).abs() <= margin and point.y >= spout.y
}

// The middle of each fifth of the sheet.
const fifths = [0.1, 0.3, 0.5, 0.7, 0.9]

// Whether the water falls on a spot. A mitt reaches 25 units to each side of its position.
pub spec fn falls_on(spot: Spot, hands: Hands, fish: Fish, sheet: Sheet) -> Bool {
  match spot {
    :fish(place) => is_under(fish.point_at(F64(place) + 0.5), spray)
    :mitt(side) => any mitt in hands.mitts {
      mitt.side == side and is_under(mitt.position, spray + 25.0)
    }
    :paper => any share in fifths { is_under(sheet.point(share), spray) }
  }
}

// Everything that's in the way of the water. The paper is listed once for each fifth of it that is.
pub fn soaked(hands: Hands, fish: Fish, sheet: Sheet) -> List<Spot> {
  claim every spot: Spot { result.has(spot) == falls_on(spot, hands, fish, sheet) }
  claim every place: Place { result.count(spot => spot == :fish(place)) <= 1 }

  var found = List<Spot>()
  for mitt in hands.mitts {
    invariant every spot in found { falls_on(spot, hands, fish, sheet) }

    if is_under(mitt.position, spray + 25.0) { found.push(:mitt(mitt.side)) }
  }

  for place in 0..place_count {
    invariant every spot: Spot {
      found.has(spot)
        == (falls_on(spot, hands, fish, sheet) and match spot {
          :mitt(_) => true
          :fish(other) => other < place
          :paper => false
        })
    }

    if is_under(fish.point_at(F64(place) + 0.5), spray) { found.push(:fish(place)) }
  }

  for index, share in fifths {
    invariant every spot: Spot {
      spot == :paper or found.has(spot) == falls_on(spot, hands, fish, sheet)
    }

    invariant found.has(:paper)
      == any done in fifths[..index] { is_under(sheet.point(done), spray) }

    if is_under(sheet.point(share), spray) { found.push(:paper) }
  }

  found
}
