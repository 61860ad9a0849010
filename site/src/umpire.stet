// Watches the stall tick by tick, and calls out what happens.
import ./rules/grip { Way }
import ./rules/timing { quickest_catch, second, shortest_flight }
import ./stall { Stall }

pub const cradle_ticks = 3 * second
pub const dangle_ticks = 2 * second

// A mitt on this place or behind it has the fish by the tail.
const start_of_tail = 12

// `morag` is her paper. A fish that leaves it is only `her_throw` if she has sent it.
pub type Holder = ice | mitts | own_paper | morag | her_throw

pub type Call =
  | grabbed
  | squirted(Way)
  | dropped
  | caught(from: Holder, by: Holder)
  | cradled
  | dangled
  | rinsed
  | sent_back

pub type Umpire {
  // The catches between the player and Morag since the fish last touched the ice.
  pub readonly passes: Size = 0,
  // Once she has had the fish, there's no next pass until she has thrown it.
  is_her_turn: Bool = false,
  last_holder: Holder = :ice,
  // The dabs on the fish when `last_holder` last had it, and those that the latest catch took off
  // with.
  dabs_held: Int = 0,
  pub readonly dabs_at_take_off: Int = 0,
  // The ticks in the air since `last_holder` had it, and since anything broke its fall.
  flight: Int = 0,
  fall: Int = 0,
  // The ticks in the mitts since it came down.
  ticks_in_mitts: Int = 0,
  ticks_cradled: Int = 0,
  ticks_dangled: Int = 0,
  pub readonly is_off_mitts: Bool = true,
  was_gripped: Bool = false,
  was_sending: Bool = false,
  has_squirted: Bool = false,
  net_rinsed: Int = 0,
  paper_catches: Size = 0,
}

pub fn Umpire.new() -> Umpire { Umpire {} }

// The call that the fish is on its way to, if it stays as it's held.
pub fn Umpire.timing(self) -> Call? {
  if @ticks_cradled > 0 { :cradled } else if @ticks_dangled > 0 { :dangled } else { none }
}

pub fn Umpire.watch(edit self, stall: Stall) -> List<Call> {
  // A cradle and a dangle are the mitts' own work, so they start over if anything else bears the
  // fish.
  claim if stall.is_on_ice or stall.paper.is_touching {
    @ticks_cradled == 0
      and @ticks_dangled == 0
      and not result.has(:cradled)
      and not result.has(:dangled)
  }

  // Neither finishes while the fish is in the air, and a show is told when it is.
  claim @is_off_mitts == not stall.hands.is_touching()
  claim if result.has(:cradled) or result.has(:dangled) { stall.hands.is_touching() }

  // The slime is read when someone has the fish, and not again until its flight is over.
  claim @dabs_held == old @dabs_held or @flight == 0 and @dabs_held == stall.slime.on_fish()
  claim if result.any(call => call is :caught(_, _)) { @dabs_at_take_off == old @dabs_held }

  var calls = List<Call>()
  if @watch_grip(stall) is some(call) { calls.push(call) }
  if @watch_flight(stall) is some(call) { calls.push(call) }
  @is_off_mitts = not stall.hands.is_touching()
  if @watch_cradle(stall) { calls.push(:cradled) }
  if has_just_lasted(edit @ticks_dangled, is_dangling(stall), dangle_ticks) { calls.push(:dangled) }
  if stall.slime.net_rinsed != @net_rinsed { calls.push(:rinsed) }
  if stall.morag.task == :sending and not @was_sending {
    calls.push(:sent_back)
    @give_to(:her_throw, stall)
  }

  (@net_rinsed, @was_sending) = (stall.slime.net_rinsed, stall.morag.task == :sending)
  calls
}

// An umpire can't tell that the sheet has been changed, so that makes no call and ends nothing.
pub proof fn a_fresh_sheet_goes_unseen(umpire: Umpire, stall: Stall) {
  // These only keep the counts from overflowing.
  require umpire.passes < 1 << 56 and stall.slime.all_dabs() < 1 << 56

  claim identical(seen(umpire, changed(stall)), seen(umpire, stall))
}

fn changed(take stall: Stall) -> Stall {
  stall.change_sheet()
  stall
}

fn seen(take umpire: Umpire, stall: Stall) -> (List<Call>, Umpire) {
  calls = umpire.watch(stall)
  (calls, umpire)
}

fn Umpire.watch_grip(edit self, stall: Stall) -> Call? {
  was_gripped = replace(edit @was_gripped, stall.verdict is not none)
  if @was_gripped and not was_gripped {
    @has_squirted = false
    return :grabbed
  }

  way = try stall.squirting()
  speed = (stall.fish.velocity() - stall.hands.velocity).length()
  if @has_squirted or speed < 300.0 { return none }
  @has_squirted = true
  :squirted(way)
}

fn Umpire.watch_flight(edit self, stall: Stall) -> Call? {
  holder = holder_in(stall) else {
    (@flight, @fall) = (@flight + 1, @fall + 1)
    @ticks_in_mitts = max(@ticks_in_mitts - 1, 0)
    return none
  }

  if holder == :own_paper and stall.paper.has_broken_fall() { @fall = 0 }
  (from, dabs) = (@last_holder, @dabs_held)
  (has_flown, has_fallen) = (@flight >= shortest_flight, @fall >= shortest_flight)
  is_arriving = has_flown or from is not :ice and holder != from
  if is_arriving and not @has_settled(holder, stall) { return none }
  is_pass = if holder == :morag {
    from is :mitts | :own_paper and not @is_her_turn
  } else {
    from == :her_throw
  }

  @give_to(holder, stall)
  if holder == :ice {
    @passes = 0
    return if has_fallen { :dropped } else { none }
  }

  // If the paper hasn't counted another catch, a fish that's in it has only bounced.
  catches = stall.paper.all_catches
  has_bounced = holder != :mitts and replace(edit @paper_catches, catches) == catches
  if not is_arriving or has_bounced { return none }
  if is_pass { @passes += 1 }
  @dabs_at_take_off = dabs
  :caught(from, holder)
}

fn Umpire.give_to(edit self, holder: Holder, stall: Stall) {
  (@last_holder, @flight, @fall, @ticks_in_mitts) = (holder, 0, 0, 0)
  @dabs_held = stall.slime.on_fish()
  if holder is not :mitts | :own_paper { @is_her_turn = holder == :morag }
}

fn Umpire.has_settled(edit self, holder: Holder, stall: Stall) -> Bool {
  match holder {
    :ice | :her_throw => true
    :own_paper | :morag => stall.paper.has_caught()
    :mitts => {
      @ticks_in_mitts += 1
      @ticks_in_mitts > quickest_catch
    }
  }
}

// None means that the fish is in the air.
fn holder_in(stall: Stall) -> Holder? {
  match stall.lie() {
    :on_ice => :ice
    :in_her_paper => :morag
    :in_air => none
    :with_player if stall.is_on_ice => :ice
    :with_player => if stall.hands.has_paper { :own_paper } else { :mitts }
  }
}

// Returns whether a cradle has just finished. A hop off the palms counts toward its time, but its
// last tick waits until the fish is back.
fn Umpire.watch_cradle(edit self, stall: Stall) -> Bool {
  is_on_palms = @last_holder == :mitts and @flight < shortest_flight and stall.verdict is none
  is_cradled = is_on_palms and not is_resting_elsewhere(stall)
  if is_cradled and @is_off_mitts and @ticks_cradled + 1 == cradle_ticks { return false }
  has_just_lasted(edit @ticks_cradled, is_cradled, cradle_ticks)
}

fn is_dangling(stall: Stall) -> Bool {
  [touch] = stall.touches() else return false
  is_propped =
    is_resting_elsewhere(stall) or stall.hands.mitts.any(mitt => mitt.on_palm is not none)
  touch.place >= start_of_tail and not is_propped
}

fn is_resting_elsewhere(stall: Stall) -> Bool { stall.is_on_ice or stall.paper.is_touching }

// Times how long something has been true, and is true in the one tick when that reaches `goal`.
fn has_just_lasted(edit ticks: Int, is_true: Bool, goal: Int) -> Bool {
  ticks = if is_true { ticks + 1 } else { 0 }
  ticks == goal
}
