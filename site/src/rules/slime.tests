test "a mitt takes slime from the fish until they're about as slimy as each other" {
  var slime = Slime()
  for _ in 0..10 { slime.smear(4, :left) }
  expect (slime.fish[4], slime.left_mitt, slime.right_mitt) == (3, 3, 0)
}

test "a slimy mitt gives slime back to a place that's been wiped" {
  var slime = Slime()
  for _ in 0..3 { slime.smear(4, :right) }
  for _ in 0..10 { slime.wipe_fish(9) }
  slime.smear(9, :right)
  expect (slime.fish[9], slime.right_mitt, slime.paper) == (1, 2, 6)
}

test "water cleans mitts and paper, and makes the fish slimy again" {
  var slime = Slime()
  for _ in 0..3 { slime.smear(4, :left) }
  slime.wipe_mitt(:left)
  for _ in 0..5 {
    slime.rinse(:mitt(:left))
    slime.rinse(:paper)
  }

  expect (slime.left_mitt, slime.paper, slime.total()) == (0, 0, 93)
  for _ in 0..5 { slime.rinse(:fish(4)) }
  expect slime.fish[4] == 6 and slime.total() == 96
}

test "dabs that go in the bin stay in the total, and water doesn't reach them" {
  var slime = Slime()
  for wipes in [3, 0, 2] {
    for _ in 0..wipes { slime.wipe_fish(4) }
    slime.bin_paper()
  }

  slime.rinse(:paper)
  expect (slime.on_fish(), slime.paper, slime.bin, slime.total()) == (91, 0, 5, 96)
}
