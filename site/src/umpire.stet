// Watches the stall tick by tick, and calls out what happens.
import ./rules/grip { Way }
import ./stall { Stall }
import ./umpire/flight { Flight, Holder }
import ./umpire/hold { Hold, cradle_ticks, dangle_ticks }
import ./umpire/rally { Rally }
import ./umpire/squeeze { SqueezeWatch }

// A mitt on this place or behind it has the fish by the tail.
const start_of_tail = 12

pub type Call =
  | grabbed
  | squirted(Way)
  | dropped
  | caught(from: Holder, by: Holder)
  | cradled
  | dangled
  | rinsed
  | sent_back

pub type Umpire {
  squeeze: SqueezeWatch = SqueezeWatch(),
  flight: Flight = Flight(:ice, 0),
  pub readonly rally: Rally = Rally(),
  cradle: Hold = Hold(cradle_ticks),
  dangle: Hold = Hold(dangle_ticks),
  // What a show needs besides the calls. The dabs are those that the latest catch took off with.
  pub readonly dabs_at_take_off: Int = 0,
  pub readonly is_off_mitts: Bool = true,
  // These are as it last saw them in the stall, so that it can tell when they change.
  was_sending: Bool = false,
  net_rinsed: Int = 0,
  paper_catches: Size = 0,
}

pub fn Umpire.new() -> Umpire { Umpire {} }

// The call that the fish is on its way to, if it stays as it's held.
pub fn Umpire.timing(self) -> Call? {
  if @cradle.ticks_held > 0 { :cradled } else if @dangle.ticks_held > 0 { :dangled } else { none }
}

pub fn Umpire.watch(edit self, stall: Stall) -> List<Call> {
  // A cradle and a dangle are the mitts' own work, so they start over if anything else bears the
  // fish.
  claim if stall.is_on_ice or stall.paper.is_touching {
    @cradle.ticks_held == 0
      and @dangle.ticks_held == 0
      and not result.has(:cradled)
      and not result.has(:dangled)
  }

  // Neither finishes while the fish is in the air, and a show is told when it is.
  claim @is_off_mitts == not stall.hands.is_touching()
  claim if result.has(:cradled) or result.has(:dangled) { stall.hands.is_touching() }

  // The slime is read when someone has the fish, and not again until its flight is over.
  claim @flight.dabs == old @flight.dabs
    or @flight.ticks_in_air == 0 and @flight.dabs == stall.slime.on_fish()
  claim if result.any(call => call is :caught(_, _)) { @dabs_at_take_off == old @flight.dabs }

  var calls = List<Call>()
  if @squeeze.watch(stall) is some(call) { calls.push(call) }
  if @watch_flight(stall) is some(call) { calls.push(call) }
  @is_off_mitts = not stall.hands.is_touching()
  if @cradle.tick(@is_cradling(stall), @is_off_mitts) { calls.push(:cradled) }
  if @dangle.tick(is_dangling(stall), @is_off_mitts) { calls.push(:dangled) }
  if stall.slime.net_rinsed != @net_rinsed { calls.push(:rinsed) }
  if stall.morag.task == :sending and not @was_sending {
    calls.push(:sent_back)
    @give_to(:her_throw, stall)
  }

  (@net_rinsed, @was_sending) = (stall.slime.net_rinsed, stall.morag.task == :sending)
  calls
}

// An umpire can't tell that the sheet has been changed, so that makes no call and ends nothing.
pub proof fn a_fresh_sheet_goes_unseen(umpire: Umpire, stall: Stall) {
  // These only keep the counts from overflowing.
  require umpire.rally.passes < 1 << 56 and stall.slime.all_dabs() < 1 << 56

  claim identical(seen(umpire, changed(stall)), seen(umpire, stall))
}

fn changed(take stall: Stall) -> Stall {
  stall.change_sheet()
  stall
}

fn seen(take umpire: Umpire, stall: Stall) -> (List<Call>, Umpire) {
  calls = umpire.watch(stall)
  (calls, umpire)
}

fn Umpire.watch_flight(edit self, stall: Stall) -> Call? {
  holder = try @flight.follow(stall)
  call = @call_for_arrival(holder, stall)
  if call is some(:caught(from, by)) {
    @rally.note_catch(from, by)
    @dabs_at_take_off = @flight.dabs
  }

  if holder is :own_paper | :morag { @paper_catches = stall.paper.all_catches }
  @give_to(holder, stall)
  call
}

fn Umpire.call_for_arrival(self, holder: Holder, stall: Stall) -> Call? {
  if holder == :ice {
    return if @flight.is_a_fall() { :dropped } else { none }
  }

  // If the paper hasn't counted another catch, a fish that's in it has only bounced.
  has_bounced = holder != :mitts and stall.paper.all_catches == @paper_catches
  if @flight.needs_catching(holder) and not has_bounced {
    :caught(@flight.from, holder)
  } else {
    none
  }
}

fn Umpire.give_to(edit self, holder: Holder, stall: Stall) {
  @flight = Flight(holder, stall.slime.on_fish())
  @rally.note_holder(holder)
}

fn Umpire.is_cradling(self, stall: Stall) -> Bool {
  is_on_palms = @flight.from == :mitts and @flight.is_only_a_hop() and stall.verdict is none
  is_on_palms and not is_resting_elsewhere(stall)
}

fn is_dangling(stall: Stall) -> Bool {
  [touch] = stall.touches() else return false
  is_propped =
    is_resting_elsewhere(stall) or stall.hands.mitts.any(mitt => mitt.on_palm is not none)
  touch.place >= start_of_tail and not is_propped
}

fn is_resting_elsewhere(stall: Stall) -> Bool { stall.is_on_ice or stall.paper.is_touching }
