// A hold is a cradle or a dangle. The umpire times one for its trick, and a show for each customer.
import ../rules/timing { second }

pub const cradle_ticks = 3 * second
pub const dangle_ticks = 2 * second

// A hop counts toward a hold's time, but the hold doesn't finish until the fish is back.
pub fn can_finish(ticks_held: Int, ticks_needed: Int, is_off_mitts: Bool) -> Bool {
  ticks_held >= ticks_needed and not is_off_mitts
}

pub type Hold { ticks_needed: Int, pub readonly ticks_held: Int = 0, is_finished: Bool = false }

pub fn Hold.new(ticks_needed: Int) -> Hold { Hold { ticks_needed } }

// Returns true in the one tick in which the hold finishes.
pub fn Hold.tick(edit self, is_held: Bool, is_off_mitts: Bool) -> Bool {
  if not is_held {
    self = Hold(@ticks_needed)
    return false
  }

  @ticks_held += 1
  if @is_finished { return false }
  @is_finished = can_finish(@ticks_held, @ticks_needed, is_off_mitts)
  @is_finished
}
