// The fish's landing in the paper: where it begins, becomes a catch and ends.
import ../rules/timing { quickest_catch, second, shortest_flight }

// The fish is lying in the paper while this many of its places touch.
const places_to_lie = 4

// If only a little of it touches, it may be brushing past. So then it has to stay slower than this
// against the paper, for longer than this.
const resting_speed = 60.0
const resting_ticks = second * 6 / 10

// However it lies or rocks, a touch this long after it landed is a catch. That's within a second,
// even if it has to come back from a hop first.
const longest_wait = second - shortest_flight

// A hop that's longer than this breaks a rest, and has an uncaught fish wiped afresh.
const brief_hop = second / 4

// What a landing goes by, in one tick.
pub data Feel {
  // How many of the fish's places touch the paper.
  places: Size,
  is_on_ice: Bool,
  is_on_mitts: Bool,
  // Whether whoever has the paper means to keep a catch in it, and not to toss it.
  is_kept: Bool,
}

type Stage = settling | caught | over

// Paper that's new, or has just been handed over, starts out waiting for the fish to settle.
pub type Landing {
  stage: Stage = :settling,
  // The ticks since the fish last touched the paper or was only bouncing.
  pub readonly ticks_away: Size = 0,
  // There's a clock for each way to make a catch: the ticks that it has lain in the paper in all,
  // that it has been at rest on end, and since it first touched after being on the ice or away.
  ticks_lain: Size = 0,
  ticks_at_rest: Size = 0,
  pub readonly ticks_stayed: Size = 0,
}
  // No fish stays for a second without being caught.
  claim @ticks_stayed < 480 or @stage == :caught
  claim @ticks_stayed == 0 or @stage == :caught or @ticks_stayed - @ticks_away < longest_wait

pub fn Landing.new() -> Landing { Landing {} }

pub fn Landing.is_caught(self) -> Bool { @stage == :caught }

// Whether the fish has been here for as long as the quickest catch takes, caught or not.
pub fn Landing.has_broken_fall(self) -> Bool { @ticks_stayed >= quickest_catch }

pub fn Landing.is_due_a_fresh_wipe(self) -> Bool { not @is_caught() and @ticks_away > brief_hop }

// `drift` works out the fish's speed against the paper, which few ticks need.
pub fn Landing.tick(edit self, feel: Feel, drift: fn() -> F64) {
  // No catch is made on the ice, or in a landing's first tick.
  spec is_new = old @ticks_lain == 0 and old @ticks_at_rest == 0 and old @ticks_stayed == 0
  claim if feel.is_on_ice or is_new { old @is_caught() or not @is_caught() }

  // A stay begins with any touch, and lasts until the fish is on the ice or has been away for 0.3
  // seconds. Only a caught fish's bounce isn't time away.
  spec is_in_air = not feel.is_on_ice and not feel.is_on_mitts
  spec away_before = if old @is_caught() and feel.is_kept and is_in_air {
    0
  } else {
    old @ticks_away
  }

  claim @ticks_away == if feel.places == 0 { away_before + 1 } else { 0 }
  spec is_staying = feel.places > 0 or old @ticks_stayed > 0 and away_before + 1 < 144
  claim @ticks_stayed == if is_staying and not feel.is_on_ice { old @ticks_stayed + 1 } else { 0 }

  // A landing begins with a touch, and ends once the fish has flown.
  is_touching = feel.places > 0
  if is_touching and @stage == :over { @stage = :settling }
  ticks_away = if is_touching { 0 } else if @is_bouncing(feel) { 1 } else { @ticks_away + 1 }
  if ticks_away >= shortest_flight {
    self = Landing { stage: :over, ticks_away }
    return
  }

  @ticks_away = ticks_away
  if feel.is_on_ice {
    (@ticks_at_rest, @ticks_stayed) = (0, 0)
    return
  }

  if is_touching or @ticks_stayed > 0 { @ticks_stayed += 1 }
  if @stage == :caught { return }

  // In between, any one of three clocks makes it a catch.
  if feel.places >= places_to_lie { @ticks_lain += 1 }
  is_at_rest = ticks_away <= brief_hop and drift() < resting_speed
  @ticks_at_rest = if is_at_rest { @ticks_at_rest + 1 } else { 0 }
  has_stayed = is_touching and @ticks_stayed >= longest_wait
  if @ticks_lain > quickest_catch or @ticks_at_rest > resting_ticks or has_stayed {
    @stage = :caught
  }
}

// A bounce is part of the same catch however long it lasts, since it takes a toss to make another.
// If it turns into a flight, its last tick is that flight's first.
fn Landing.is_bouncing(self, feel: Feel) -> Bool {
  @is_caught() and feel.is_kept and not feel.is_on_ice and not feel.is_on_mitts
}
