fn fresh(place: Place, squeeze: Squeeze) -> Touch {
  Touch { place, fish_slime: 6, mitt_slime: 0, squeeze }
}

test "a fresh fish is held up to the squeeze at which the taper wins" {
  // The taper here is 16, and the traction is 40. At 60 the push is 960 against 24 * 40 = 960, and
  // at 61 it's 976 against 23 * 40 = 920.
  expect judge([fresh(10, 60)], 0) == :holds
  expect judge([fresh(10, 61)], 0) == :slips(:head_first)
}

test "a squeeze on the nose shoots the fish back at once" {
  expect judge([fresh(0, 10)], 0) == :slips(:tail_first)
}

test "one mitt on each side of the thickest part holds what neither holds alone" {
  (ahead, behind) = (fresh(3, 85), fresh(10, 85))
  expect judge([ahead], 0) == :slips(:tail_first)
  expect judge([behind], 0) == :slips(:head_first)
  expect judge([ahead, behind], 0) == :holds
}

test "only a wiped fish can dangle by its tail" {
  expect judge([fresh(14, 45)], fish_weight) == :slips(:head_first)
  expect judge([Touch { ..fresh(14, 45), fish_slime: 1 }], fish_weight) == :holds
}

test "too light a squeeze lets the fish's own weight pull it out" {
  expect judge([Touch { ..fresh(14, 10), fish_slime: 1 }], fish_weight) == :slips(:head_first)
}

test "the breaking point is the first squeeze that slips, and there's none without a touch" {
  expect breaking_point([fresh(10, 0)], 58) == (61, Way.head_first)
  expect breaking_point([fresh(0, 0)], 30) == (30, Way.tail_first)
  expect breaking_point([], 30) is none
}
