// How much one palm holds back a fish that's sliding over it, when these mitts are slimy. The other
// mitt is past the fish's end.
fn drag(under: Side, slimy: [Side]) -> F64 {
  var slime = Slime()
  for side in slimy {
    for _ in 0..3 { slime.smear(Int(side), side) }
  }

  var hands = Hands(Wish { target: at(500.0, 400.0), spread: 220 })
  hands.follow(Wish { target: at(500.0, 400.0), spread: 220 })
  var fish = Fish(at(if under == :left { 520.0 } else { 810.0 }, 408.0))
  fish.launch(at(2000.0, 0.0))
  fish.begin_tick()
  start = fish.center().x
  hands.cradle(edit fish, slime)
  expect hands.mitts.all(mitt => (mitt.cradled is not none) == (mitt.side == under))
  start - fish.center().x
}

test "a palm is made slippery by its own slime, and not by the other's" {
  (under, other) = each((Side.left, Side.right), (Side.right, Side.left))
  expect drag(under, [under]) < drag(under, [])
  expect drag(under, [other]) == drag(under, [])
}
