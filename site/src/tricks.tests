import ./umpire/flight { Holder }

test "a catch completes the trick for who threw and who caught" {
  expect completed_by(:caught(:mitts, :mitts), 0) == [:toss]
  expect completed_by(:caught(:mitts, :morag), 1) == [:throw]
  expect completed_by(:caught(:her_throw, :own_paper), 1) == [:catch_throw]
  expect completed_by(:caught(:own_paper, :own_paper), 0) == [:flip]
  expect completed_by(:caught(each(Holder.morag, Holder.her_throw), :morag), 0) == []
  expect completed_by(:caught(:own_paper, :morag), 1) == []
  expect completed_by(:caught(:morag, :mitts), 0) == []
  expect completed_by(:caught(:ice, :mitts), 0) == []
}

test "each other trick has its own call, and the remaining calls earn nothing" {
  expect completed_by(:squirted(:head_first), 0) == [:squirt_forward]
  expect completed_by(:squirted(:tail_first), 0) == [:squirt_back]
  expect completed_by(:cradled, 0) == [:cradle]
  expect completed_by(:rinsed, 0) == [:rinse]
  expect completed_by(:dangled, 0) == [:dangle]
  expect completed_by(each(Call.grabbed, Call.dropped, Call.sent_back), 0) == []
}

test "the fifth pass completes the rally" {
  expect completed_by(:caught(:her_throw, :mitts), 4) == [:catch_throw]
  expect completed_by(:caught(:mitts, :morag), 5) == [:throw, :rally]
}

test "a trick that's done twice counts once, and the next is the first that's missing" {
  var progress = Progress {}
  progress.record([:squirt_forward, :cradle], 3)
  progress.record([:cradle], 1)
  expect (progress.count(), progress.next(), progress.most_passes) == (2, :squirt_back, 3)
  progress.record(Trick.all, 0)
  expect progress.count() == 10 and progress.next() is none
}

test "progress from before there were shows has no best takings, and the best never goes down" {
  var progress =
    json.decode<Progress>(`{"done":["squirt_forward","cradle","toss","flip"],"most_passes":3}`)
  expect (progress.count(), progress.most_passes) == (4, 3) and progress.best_takings is none
  for (takings, best) in [(0, 0), (25, 25), (10, 25), (30, 30)] {
    progress.record_takings(takings)
    expect progress.best_takings == best and (progress.count(), progress.most_passes) == (4, 3)
  }
}
