// Where the slime is. It's counted in whole dabs, and only this file can move them.
import ./body { Place, place_count }

// The dabs on each place of a fresh fish. A mitt holds no more than that either.
pub const full_coat = 6

pub type Coat = Int where 0 <= it <= full_coat
pub type Side = left | right

pub type Slime {
  pub readonly fish: List<Coat>,
  pub readonly left_mitt: Coat = 0,
  pub readonly right_mitt: Coat = 0,
  pub readonly paper: Int = 0,
  // The dabs on sheets that have been thrown away. They still count, but nothing can reach them.
  pub readonly bin: Int = 0,
  // The dabs that rinsing has brought out, less those that it has washed away.
  pub readonly net_rinsed: Int = 0,
}
  claim @fish.size == place_count and @paper >= 0 and @bin >= 0
  claim @fish.sum() + @left_mitt + @right_mitt + @paper + @bin
    == place_count * full_coat + @net_rinsed

// A fresh fish, with clean mitts and clean paper.
pub fn Slime.new() -> Slime {
  claim result.total() == 96 and result.on_fish() == 96

  Slime { fish: List.filled(place_count, full_coat) }
}

pub fn Slime.on_fish(self) -> Int { @fish.sum() }

pub fn Slime.on_mitt(self, side: Side) -> Coat {
  claim result == @dabs(:mitt(side))

  if side == :left { @left_mitt } else { @right_mitt }
}

pub fn Slime.total(self) -> Int {
  claim result == @all_dabs()

  @on_fish() + @left_mitt + @right_mitt + @paper + @bin
}

// The total as claims know it, which can't overflow.
pub spec fn Slime.all_dabs(self) -> Int { @fish.sum() + @left_mitt + @right_mitt + @paper + @bin }

// Everywhere that a dab can be, until it's in the bin.
pub type Spot = fish(Place) | mitt(Side) | paper

pub spec fn Slime.dabs(self, spot: Spot) -> Int {
  match spot {
    :fish(place) => @fish[place]
    :mitt(side) => if side == :left { @left_mitt } else { @right_mitt }
    :paper => @paper
  }
}

// Whether `after` is `before` with just this many dabs moved from one spot to another. It says
// nothing of the bin, so the total needs a claim of its own.
spec fn has_moved(before: Slime, after: Slime, dabs: Int, from: Spot, to: Spot) -> Bool {
  every spot: Spot {
    change = after.dabs(spot) - before.dabs(spot)
    change == if spot == from { -dabs } else if spot == to { dabs } else { 0 }
  }
}

// Where a mitt touches the fish, a dab moves from the slimier one to the other. A difference of one
// dab is left alone, or that dab would go back and forth for ever.
pub fn Slime.smear(edit self, place: Place, side: Side) {
  claim @all_dabs() == old @all_dabs()
  spec excess = old @dabs(:fish(place)) - old @dabs(:mitt(side))
  spec taken = if excess >= 2 { 1 } else if excess <= -2 { -1 } else { 0 }
  claim has_moved(old self, self, taken, :fish(place), :mitt(side))

  edit mitt = if side == :left { @left_mitt } else { @right_mitt }
  if @fish[place] > mitt + 1 {
    @fish[place] -= 1
    mitt += 1
  } else if mitt > @fish[place] + 1 {
    mitt -= 1
    @fish[place] += 1
  }
}

// The paper soaks up a dab from a place on the fish, if there's one there.
pub fn Slime.wipe_fish(edit self, place: Place) {
  claim @all_dabs() == old @all_dabs()
  claim has_moved(old self, self, min(old @dabs(:fish(place)), 1), :fish(place), :paper)

  if @fish[place] == 0 { return }
  @fish[place] -= 1
  @paper += 1
}

pub fn Slime.wipe_all(edit self, places: [Place]) {
  claim @all_dabs() == old @all_dabs()
  claim @left_mitt == old @left_mitt and @right_mitt == old @right_mitt
  claim if places.is_empty() { identical(self, old self) }
  claim every place: Place {
    @fish[place] == max(old @fish[place] - places.count(other => other == place), 0)
  }

  for place in places { @wipe_fish(place) }
}

// The paper soaks up a dab from a mitt that's holding it.
pub fn Slime.wipe_mitt(edit self, side: Side) {
  claim @all_dabs() == old @all_dabs()
  claim has_moved(old self, self, min(old @dabs(:mitt(side)), 1), :mitt(side), :paper)

  edit mitt = if side == :left { @left_mitt } else { @right_mitt }
  if mitt == 0 { return }
  mitt -= 1
  @paper += 1
}

// The paper's dabs go in the bin with it, and a clean sheet takes its place.
pub fn Slime.bin_paper(edit self) {
  claim @all_dabs() == old @all_dabs()
  claim identical(self, Slime { ..old self, paper: 0, bin: @bin })

  @bin += replace(edit @paper, 0)
}

// Water washes a dab off a mitt or the paper, but it brings out a fresh one on the fish.
pub fn Slime.rinse(edit self, rinsed: Spot) {
  claim match rinsed {
    :fish(place) => @all_dabs() == old @all_dabs() + min(full_coat - old @fish[place], 1)
    :mitt(side) => @all_dabs() == old @all_dabs() - min(old @on_mitt(side), 1)
    :paper => @all_dabs() == old @all_dabs() - min(old @paper, 1)
  }

  // The dab comes or goes where the water falls, and nowhere else.
  spec had = old @dabs(rinsed)
  claim @dabs(rinsed) == if rinsed is :fish(_) { min(had + 1, 6) } else { max(had - 1, 0) }
  claim every other: Spot { other == rinsed or @dabs(other) == old @dabs(other) }

  match rinsed {
    :fish(place) => {
      if @fish[place] == full_coat { return }
      @fish[place] += 1
      @net_rinsed += 1
    }
    :mitt(side) => {
      edit mitt = if side == :left { @left_mitt } else { @right_mitt }
      if mitt == 0 { return }
      mitt -= 1
      @net_rinsed -= 1
    }
    :paper => {
      if @paper == 0 { return }
      @paper -= 1
      @net_rinsed -= 1
    }
  }
}

pub fn Slime.rinse_all(edit self, spots: [Spot]) {
  claim every spot: Spot {
    (had, times) = (old @dabs(spot), spots.count(other => other == spot))
    @dabs(spot) == if spot is :fish(_) { min(had + times, 6) } else { max(had - times, 0) }
  }

  // This follows from the claim above, but the prover doesn't find that out in time when it's
  // proving where `Stall.tick` changes the slime.
  claim every place: Place {
    is_listed_once = spots.has(:fish(place)) and spots.count(spot => spot == :fish(place)) <= 1
    if is_listed_once { @dabs(:fish(place)) == min(old @dabs(:fish(place)) + 1, 6) }
  }

  claim if @all_dabs() > old @all_dabs() {
    any place: Place { spots.has(:fish(place)) }
  }

  claim if @all_dabs() < old @all_dabs() {
    spots.has(:mitt(:left)) or spots.has(:mitt(:right)) or spots.has(:paper)
  }

  for spot in spots { @rinse(spot) }
}
