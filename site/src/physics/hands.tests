import math { pi }

// How much one palm holds back a fish that's sliding over it, when these mitts are slimy. The other
// mitt is past the fish's end.
fn drag(under: Side, slimy: [Side]) -> F64 {
  var slime = Slime()
  for side in slimy {
    for _ in 0..3 { slime.smear(Int(side), side) }
  }

  var hands = Hands(Wish { target: at(500.0, 400.0), spread: 220 })
  hands.follow(Wish { target: at(500.0, 400.0), spread: 220 })
  var fish = Fish(at(if under == :left { 520.0 } else { 810.0 }, 408.0))
  fish.launch(at(2000.0, 0.0))
  fish.begin_tick()
  start = fish.center().x
  hands.support(edit fish, slime)
  expect hands.mitts.all(mitt => (mitt.on_palm is not none) == (mitt.side == under))
  start - fish.center().x
}

test "a palm is made slippery by its own slime, and not by the other's" {
  (under, other) = each((Side.left, Side.right), (Side.right, Side.left))
  expect drag(under, [under]) < drag(under, [])
  expect drag(under, [other]) == drag(under, [])
}

// How much the palms hold back a fish that's turned by `angle`. A positive speed is rightward.
fn drag_on_palms(angle: F64, speed: F64) -> F64 {
  var hands = Hands(Wish {}), lying = fish.posed(at(470.0, 408.0), angle, 0.0)
  hands.follow(Wish {})
  lying.launch(at(speed, 0.0))
  lying.begin_tick()
  start = lying.center().x
  hands.support(edit lying, Slime())
  (start - lying.center().x) * speed.sign()
}

test "a palm holds the fish back less head first, whether it faces right or left" {
  (angle, head_first) = each((0.0, 1000.0), (pi, -1000.0))
  expect 0.0 < drag_on_palms(angle, head_first) * 1.2 < drag_on_palms(angle, -head_first)
}
