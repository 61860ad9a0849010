// The salmon's shape. Its body is a row of short places, numbered from the nose to the tail.

pub const place_count = 16

pub type Place = Int where 0 <= it < place_count

// A place lies between the joint that has its number and the next one.
pub type Joint = Int where 0 <= it <= place_count

// The places before this joint are ahead of the thickest part, and the rest are behind it.
pub const thickest_joint = 5

const depths = [18, 83, 128, 156, 174, 180, 175, 166, 155, 142, 127, 111, 95, 80, 66, 54, 45]

// The distance from back to belly, in millimeters.
pub fn depth(joint: Joint) -> Int {
  claim result > 0
  claim joint == thickest_joint or result < depths[thickest_joint]

  depths[joint]
}

pub fn is_behind_thickest(place: Place) -> Bool { place >= thickest_joint }

// How many millimeters the body narrows across a place, going toward the tail. It's negative where
// the body widens, and nowhere is the body parallel.
pub fn taper(place: Place) -> Int {
  claim if is_behind_thickest(place) { 5 <= result <= 16 } else { -65 <= result <= -5 }

  depth(place) - depth(place + 1)
}
