// A fish that's turned by `angle` at its middle, and bent by `curl` at every joint.
pub fn posed(center: Vector, angle: F64, curl: F64) -> Fish {
  var beads = List<Bead>(), position = Vector {}
  for joint in 0..=place_count {
    beads.push(Bead { position, previous: position })
    heading = angle + curl * (F64(joint) - tail_end / 2.0)
    position -= at(heading.cos(), heading.sin()) * place_length
  }

  var fish = Fish { beads }
  fish.slide(center - fish.center())
  fish
}

test place_at {
  0.0  => 0
  4.99 => 4
  5.0  => 5
  16.0 => 15
}
