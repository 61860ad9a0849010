test "the prices run from £2 to £6, and nobody asks for a wet dangle" {
  stunts: List<Trick> = [:cradle, :flip, :toss, :throw, :catch_throw, :dangle]
  expect stunts.filter_map(trick => met_by(trick, 0)?.price) == [2, 2, 3, 4, 4, 5]
  expect stunts.filter_map(trick => met_by(trick, 96)?.price) == [4, 4, 5, 6, 6]
  expect met_by(:dangle, 96) is none and Request.all.size == 11
}

test "a fish is dry up to 24 dabs, wet from 48, and neither in between" {
  met = [24, 25, 47, 48].map(dabs => met_by(:flip, dabs))
  expect met == [some(Request.dry_flip), none, none, some(Request.wet_flip)]
}

test "the other tricks meet no request" {
  trick = each(Trick.squirt_forward, Trick.squirt_back, Trick.rinse, Trick.rally)
  expect met_by(trick, each(0, 96)) is none
}

test "all eleven requests are dealt before any comes again" (seed: u32) {
  for pack in deal(seed).chunks(11) { expect Request.all.all(request => pack.has(request)) }
}

test "each shuffle is a new one" {
  packs = (deal(1) + deal(2)).chunks(11).map(pack => pack.map(request => request.name).join(" "))
  expect Set.of(packs).size == 8
}
