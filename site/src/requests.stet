// What a show's customers ask for.
import random
import ./tricks { Trick }

// The fish is wet with this many dabs or more, and dry with this many or fewer.
pub const wet_dabs = 48
pub const dry_dabs = 24

pub table Wetness | title: Str | remedy: Str {
  dry             | "Dry"      | "Needs a wipe"
  wet             | "Wet"      | "Needs a rinse"
}

// The price is in pounds.
pub table Request | trick: Trick | wetness: Wetness | price: Size {
  dry_cradle      | :cradle      | :dry             | 2
  wet_cradle      | :cradle      | :wet             | 4
  dry_flip        | :flip        | :dry             | 2
  wet_flip        | :flip        | :wet             | 4
  dry_toss        | :toss        | :dry             | 3
  wet_toss        | :toss        | :wet             | 5
  dry_throw       | :throw       | :dry             | 4
  wet_throw       | :throw       | :wet             | 6
  dry_catch       | :catch_throw | :dry             | 4
  wet_catch       | :catch_throw | :wet             | 6
  dry_dangle      | :dangle      | :dry             | 5
}

// Whether a fish with this many dabs on it will do.
pub fn Request.is_suited_by(self, dabs: Int) -> Bool {
  claim result == (@wetness == :wet and dabs >= 48 or @wetness == :dry and dabs <= 24)

  if @wetness == :wet { dabs >= wet_dabs } else { dabs <= dry_dabs }
}

// The request that a trick meets, when it's done with this many dabs on the fish.
pub fn met_by(trick: Trick, dabs: Int) -> Request? {
  claim every request: Request {
    (result == request) == (request.trick == trick and request.is_suited_by(dabs))
  }

  Request.all.first_where(request => request.trick == trick and request.is_suited_by(dabs))
}

// Four shuffles, one after another, which is enough for the busiest show.
pub fn deal(seed: Int) -> List<Request> {
  claim result.size == 44
  claim every round in 0..4 {
    is_permutation(result[round * 11..round * 11 + 11], Request.all)
  }

  var rng = random.new(seed), dealt = List<Request>()
  for _ in 0..4 {
    var pack: List<Request> = Request.all
    rng.shuffle(edit pack)
    dealt.append(pack)
  }

  dealt
}
