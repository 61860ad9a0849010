// The splashes, exclamations and remarks that follow the umpire's calls. None affects the game.
import ./physics/space { Vector, at, ice_level }
import ./stall { Stall }
import ./umpire { Call }

pub const burst_time = 0.9
const remark_time = 2.2

// A word that pops up, with drops of water flying from under it. It waits while its age is
// negative.
pub data Burst { origin: Vector, word: Text, drops: Int, age: F64 = 0.0 }

pub type Flourishes {
  pub readonly bursts: List<Burst> = [],
  pub readonly remark: Text? = "Chuck it here!",
  remark_age: F64 = -2.0,
  // This takes each list of words in turn, so that the same one doesn't come every time.
  turn: Int = 0,
}

pub fn Flourishes.new() -> Flourishes { Flourishes {} }

pub fn Flourishes.age(edit self, seconds: F64) {
  for edit burst in @bursts { burst.age += seconds }
  @bursts.retain(burst => burst.age < burst_time)
  @remark_age += seconds
  if @remark_age > remark_time { @remark = none }
}

pub fn Flourishes.react(edit self, call: Call, stall: Stall, passes: Int) {
  middle = stall.fish.center()
  match call {
    :squirted(_) => {
      @burst(stall.hands.center, ["SQUIRT!", "SHLOOP!", "FLOOP!", "THWIP!"], drops: 22)
      if stall.is_on_ice {
        @say(["Can't you read the sign?", "It's not toothpaste.", "There it goes."])
      }
    }
    :dropped => {
      @burst(at(middle.x, ice_level - 10.0), ["SLAP!", "FLOP!", "SPLAT!"], drops: 30)
      @say(["Butterfingers!", "That's tenderized.", "Nobody saw that.", "Somebody's buying that."])
    }
    :caught(_, :morag) => {
      @burst(middle, [if passes > 1 { "{passes} IN A ROW!" } else { "CAUGHT!" }], drops: 0)
      @say(["Got it!", "One salmon!", "Lovely throw!", "In the paper!"])
    }
    :caught(from, _) => {
      @burst(middle, [if passes > 1 { "{passes} IN A ROW!" } else { "CAUGHT!" }], drops: 8)
      if from == :her_throw { @say(["Good hands!", "You're a natural."]) }
    }
    :sent_back => @say(
      if stall.is_on_ice and not stall.hands.has_paper {
        ["Yours, I think.", "Try again."]
      } else {
        ["Coming back!", "Heads up!"]
      }
    )
    :cradled => @say(["Aw. It likes you."])
    :dangled => @say(["Hold it for the photo!"])
    :grabbed | :rinsed => {}
  }
}

// Fountains go up one after another along the counter, for the last trick on the board.
pub fn Flourishes.celebrate(edit self) {
  for step, word in ["HIP!", "HIP!", "HOORAY!", "FISHMONGER!"] {
    origin = at(230.0 + F64(step) * 190.0, ice_level - F64(step) * 50.0)
    @bursts.push(Burst { origin, word, drops: 60, age: F64(step) * -0.45 })
  }

  @say(["You're hired!"])
}

pub fn Flourishes.close_show(edit self) { @say(["That's the show!"]) }

fn Flourishes.burst(edit self, origin: Vector, words: [Str], drops: Int = 0) {
  @turn += 1
  @bursts.push(Burst { origin, word: words[@turn % words.size], drops })
}

fn Flourishes.say(edit self, remarks: [Str]) {
  (@remark, @remark_age) = (remarks[@turn % remarks.size], 0.0)
}
