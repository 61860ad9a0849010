// The fish's way from one holder to the next. It starts over in each tick that someone has the
// fish.
import ../rules/timing { quickest_catch, shortest_flight }
import ../stall { Stall }

// `morag` is her paper. A fish that leaves it is only `her_throw` if she has sent it.
pub type Holder = ice | mitts | own_paper | morag | her_throw

pub type Flight {
  // Who had the fish last, and the dabs that were on it then.
  pub readonly from: Holder,
  pub readonly dabs: Int,
  pub readonly ticks_in_air: Int = 0,
  // How many of those came before the player's paper broke its fall, and so make no drop.
  ticks_cushioned: Int = 0,
  // Each tick back in the air takes one of these away.
  ticks_in_mitts: Int = 0,
}

pub fn Flight.new(from: Holder, dabs: Int) -> Flight { Flight { from, dabs } }

// Follows the fish for a tick, and returns who has it, unless it's in the air or has yet to settle.
pub fn Flight.follow(edit self, stall: Stall) -> Holder? {
  holder = holder_in(stall) else {
    @ticks_in_air += 1
    @ticks_in_mitts = max(@ticks_in_mitts - 1, 0)
    return none
  }

  if holder == :own_paper and stall.paper.has_broken_fall() { @ticks_cushioned = @ticks_in_air }
  if holder == :mitts { @ticks_in_mitts += 1 }
  if @needs_catching(holder) and not @has_settled(holder, stall) { none } else { holder }
}

pub fn Flight.is_only_a_hop(self) -> Bool { @ticks_in_air < shortest_flight }

// Whether it would be a drop for the fish to hit the ice now.
pub fn Flight.is_a_fall(self) -> Bool { @ticks_in_air - @ticks_cushioned >= shortest_flight }

// After only a hop, there's no catch in keeping the fish or in picking it up off the ice.
pub fn Flight.needs_catching(self, by: Holder) -> Bool {
  not @is_only_a_hop() or @from != :ice and @from != by
}

fn Flight.has_settled(self, holder: Holder, stall: Stall) -> Bool {
  match holder {
    :ice | :her_throw => true
    :own_paper | :morag => stall.paper.has_caught()
    :mitts => @ticks_in_mitts > quickest_catch
  }
}

// None means that the fish is in the air.
fn holder_in(stall: Stall) -> Holder? {
  match stall.lie() {
    :on_ice => :ice
    :in_her_paper => :morag
    :in_air => none
    :with_player if stall.is_on_ice => :ice
    :with_player => if stall.hands.has_paper { :own_paper } else { :mitts }
  }
}
