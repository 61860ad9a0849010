import math { pi }

fn fall_and_slide(edit fish: Fish, seconds: F64) {
  slime = Slime()
  for _ in 0..(seconds / tick).to_int_clamped() {
    fish.begin_tick()
    _ = lie_on_ice(edit fish, slime)
    stay_between_walls(edit fish)
    fish.end_tick()
  }
}

fn distance_slid(speed: F64, take fish: Fish = Fish(at(860.0, 580.0))) -> F64 {
  fall_and_slide(edit fish, 1.0)
  start = fish.center().x
  fish.launch(at(speed, 0.0))
  fall_and_slide(edit fish, 4.0)
  (fish.center().x - start).abs()
}

test "a dropped fish comes to rest on the ice" {
  var fish = Fish(at(800.0, 200.0))
  fall_and_slide(edit fish, 3.0)
  expect fish.velocity().length() < 1.0
  expect (fish.point_at(5.0).y + 36.0).is_near(ice_level, 1.0)
}

test "it slithers further head first than tail first" {
  expect distance_slid(250.0) > distance_slid(-250.0) * 1.05
  expect distance_slid(-250.0) > 150.0
}

test "it slides further head first on the ice, whether it faces right or left" {
  (angle, rightward, leftward) = each((0.0, 189.0, 162.0), (pi, 162.0, 189.0))
  lying = fish.posed(at(420.0, 580.0), angle, 0.0)
  expect distance_slid(200.0, fish: lying).is_near(rightward, 1.0)
  expect distance_slid(-200.0, fish: lying).is_near(leftward, 1.0)
}

// How far a touch holds back a point that's sliding toward the head at this speed.
fn drag_along(take fish: Fish, along: F64, surface: Surface, speed: F64) -> F64 {
  heading = fish.heading_at(along)
  fish.launch(heading * speed)
  fish.begin_tick()
  start = fish.point_at(along)
  Contact { along, normal: heading.turned(), depth: 0.1, surface }.resolve(edit fish, Slime())
  (start - fish.point_at(along)).dot(heading)
}

test "every surface drags half as much again tail first, however the fish is turned or curled" {
  (surface, traction) = each((Surface.ice, 0.02), (Surface.mitt(0), 0.4), (Surface.paper(0), 0.04))
  for turn in 0..12 {
    for curl in [-0.2, 0.0, 0.2] {
      lying = fish.posed(at(700.0, 300.0), F64(turn) * pi / 6.0, curl)
      for place in 0..place_count {
        along = F64(place) + 0.5
        expect drag_along(lying, along, surface, 1000.0).is_near(traction * 0.1, 1e-6)
        expect drag_along(lying, along, surface, -1000.0).is_near(traction * -0.15, 1e-6)
      }
    }
  }
}

// How far a touch on this place holds it back as it slides, once these places have been wiped dry.
fn drag_on(touched: Place, wiped: [Place], surface: Surface, speed: F64 = 1000.0) -> F64 {
  var slime = Slime(), fish = Fish(at(800.0, 300.0))
  for place in wiped {
    for _ in 0..6 { slime.wipe_fish(place) }
  }

  fish.launch(at(speed, 0.0))
  fish.begin_tick()
  along = F64(touched) + 0.5
  start = fish.point_at(along).x
  Contact { along, normal: up, depth: 0.25, surface }.resolve(edit fish, slime)
  start - fish.point_at(along).x
}

test "the slime that counts is that of the place touched" {
  // These are the tractions on a full coat and on none, and the drag is that share of the lift.
  (surface, slimy, dry) =
    each((Surface.ice, 0.02, 0.08), (Surface.mitt(0), 0.4, 1.12), (Surface.paper(0), 0.04, 0.28))
  for touched in 0..place_count {
    others = List.filled_by(place_count, place => Place(place)).filter(place => place != touched)
    expect drag_on(touched, others, surface).is_near(slimy * 0.25, 1e-6)
    expect drag_on(touched, [touched], surface).is_near(dry * 0.25, 1e-6)
    expect drag_on(touched, [touched], surface, speed: -1000.0).is_near(dry * -0.375, 1e-6)
  }
}

fn expect_whole(fish: Fish, give: F64) {
  for place in 0..place_count {
    (ahead, behind) = (fish.beads[place].position, fish.beads[place + 1].position)
    expect 0.0 < ahead.x < space.width and ahead.y < ice_level
    expect (ahead - behind).length().is_near(20.0, give)
  }
}

fn throw(velocity: Vector) {
  var fish = Fish(at(800.0, 300.0))
  fish.launch(velocity)

  // An impact can squash a place for a moment.
  for _ in 0..384 {
    fall_and_slide(edit fish, tick)
    expect_whole(fish, 4.6)
  }

  fall_and_slide(edit fish, 6.0)
  expect_whole(fish, 0.5)
}

test "it stays in the stall and keeps its length, however it's thrown" (x: i8, y: i8) {
  throw(at(F64(x), F64(y)) * 15.0)
}

test "it springs back after it's squashed against a wall" { throw(at(-585.0, 0.0)) }
