import ./hands { Wish }

// The spout is at (165, 215), and the water falls from 103 to 227. The left mitt is 56 from the
// middle of the hands, and reaches 25 further.
test "the sprayer runs just while a mitt reaches the water" {
  (x, y, is_on) = each((307.0, 216.0, true), (309.0, 216.0, false), (165.0, 214.0, false))
  expect is_running(Hands(Wish { target: at(x, y) })) == is_on
}

test "the water falls on what's below the spout, and on nothing above it" {
  for (y, expected) in [(216.0, 13), (214.0, 0)] {
    sheet = Sheet { left: at(104.0, y), right: at(226.0, y), sag: 0.0 }
    wet = soaked(Hands(Wish { target: at(165.0, y) }), Fish(at(300.0, y)), sheet)

    // That's both mitts, the places from 4 to 9, and all five parts of the paper.
    expect wet.size == expected
  }
}
