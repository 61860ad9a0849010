// The things to try, in the order that a beginner should try them.
import json { Json }
import ./umpire { Call }

pub table Trick  | title: Str              | hint: Str {
  squirt_forward | "Squirt it forward"     | "Put your mitts behind the thickest part, then press and hold to squeeze."
  squirt_back    | "Squirt it backward"    | "Squeeze ahead of the thickest part. One mitt on the nose will do."
  cradle         | "Cradle it"             | "Don't squeeze. Dip your mitts under its middle, lift gently, and keep it there for three seconds."
  toss           | "Toss and catch it"     | "Cradle it, flick upward, and be underneath when it comes down."
  throw          | "Throw it to Morag"     | "Grab it behind the thickest part, and lift it high before it squirts toward her."
  catch_throw    | "Catch her throw"       | "She throws back what she catches. Squeeze as it lands, with the strength turned down."
  flip           | "Flip it in paper"      | "Take the paper and scoop the fish up. Squeeze to snap it taut, and let go to catch."
  rinse          | "Have a rinse"          | "Put slimy mitts under the sprayer. Water cleans mitts and paper, but brings out fresh slime on the fish."
  dangle         | "Dangle it by the tail" | "Wipe it in the paper first. Then lift its tail in one mitt, at about 45% strength, for two seconds."
  rally          | "Make five passes"      | "Keep it off the ice. Catch it at about 45% strength, swing it smoothly toward Morag, and let go."
}

Trick is Json

const rally_length = 5

// What's kept from one visit to the next.
pub data Progress { done: List<Trick> = [], most_passes: Size = 0, best_takings: Size? = none }
pub Progress is Json

// The tricks that a call completes. `passes` includes the catch that's being called.
pub fn completed_by(call: Call, passes: Int) -> List<Trick> {
  var tricks: List<Trick> = match call {
    :squirted(:head_first) => [:squirt_forward]
    :squirted(:tail_first) => [:squirt_back]
    :cradled => [:cradle]
    :caught(:mitts, :mitts) => [:toss]
    :caught(:mitts, :morag) => [:throw]
    :caught(:her_throw, :mitts | :own_paper) => [:catch_throw]
    :caught(:own_paper, :own_paper) => [:flip]
    :rinsed => [:rinse]
    :dangled => [:dangle]
    else => []
  }

  if passes >= rally_length { tricks.push(:rally) }
  tricks
}

pub fn Progress.record(edit self, tricks: [Trick], passes: Size) {
  claim every trick: Trick {
    @done.has(trick) == (old @done.has(trick) or tricks.has(trick))
  }

  claim @most_passes == max(old @most_passes, passes)
  claim @best_takings == old @best_takings

  @done = Trick.all.filter(trick => @done.has(trick) or tricks.has(trick))
  @most_passes = max(@most_passes, passes)
}

pub fn Progress.record_takings(edit self, takings: Size) {
  claim @best_takings
    == if old @best_takings is some(best) and best > takings { best } else { takings }
  claim @done == old @done and @most_passes == old @most_passes

  @best_takings = max(@best_takings else takings, takings)
}

pub fn Progress.count(self) -> Int { Trick.all.count(trick => @done.has(trick)) }

// The first trick that's still to do.
pub fn Progress.next(self) -> Trick? { Trick.all.first_where(trick => not @done.has(trick)) }
