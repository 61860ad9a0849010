test "a burst and a remark each go away by themselves" {
  var flourishes = Flourishes()
  flourishes.react(:dropped, Stall(), 0)
  flourishes.age(0.5)
  expect flourishes.bursts.size == 1 and flourishes.remark == "That's tenderized."
  flourishes.age(0.5)
  expect flourishes.bursts.is_empty() and flourishes.remark is not none
  flourishes.age(1.5)
  expect flourishes.remark is none
}

test "a catch gives the length of the rally" {
  var flourishes = Flourishes()
  flourishes.react(:caught(:mitts, :morag), Stall(), 1)
  flourishes.react(:caught(:her_throw, :mitts), Stall(), 2)
  expect flourishes.bursts.map(burst => burst.word) == ["CAUGHT!", "2 IN A ROW!"]
}

test "a celebration plays out one fountain after another" {
  var flourishes = Flourishes()
  flourishes.celebrate()
  flourishes.age(1.9)
  expect flourishes.bursts.map(burst => burst.word) == ["FISHMONGER!"]
  expect flourishes.remark == "You're hired!"
}
