// A show: who comes, who's served, and what they tip. It only hears about the fish, so it can't
// change it. Times are in ticks since the show began, and money is in pounds.
import ./requests { Request, met_by }
import ./rules/timing { second }
import ./tricks { Trick }
import ./umpire { Call, Umpire }
import ./umpire/hold { can_finish, cradle_ticks, dangle_ticks }

pub const patience = 45 * second
const closing_time = 180 * second
const arrival_gap = 5 * second

const most_waiting = 3
const most_extra = 3

// What the player did in one tick: the request that a catch met, and the one that the fish is being
// cradled or dangled for. A hold is timed through a hop off the mitts, but can't finish in one.
pub data Sight {
  caught: Request? = none,
  held: Request? = none,
  is_off_mitts: Bool = false,
  is_dropped: Bool = false,
}

// `calls` are those that `umpire` has made in this tick, and `dabs` is what's on the fish now.
pub fn Sight.new(umpire: Umpire, calls: [Call], dabs: Int) -> Sight {
  claim result.is_dropped == calls.has(:dropped) and result.is_off_mitts == umpire.is_off_mitts
  spec landing = calls.first_where(call => call is :caught(_, _))
  claim every request: Request {
    is_done = landing is some(call) and is_catch_for(request.trick, call)
    (result.caught == request) == (is_done and request.is_suited_by(umpire.dabs_at_take_off))
  }

  claim every request: Request {
    call: Call = if request.trick == :dangle { :dangled } else { :cradled }
    is_timed = request.trick is :cradle | :dangle and umpire.timing() == call
    (result.held == request) == (is_timed and request.is_suited_by(dabs))
  }

  Sight {
    caught: request_for(calls.first_where(call => call is :caught(_, _)), umpire.dabs_at_take_off),
    held: request_for(umpire.timing(), dabs),
    is_off_mitts: umpire.is_off_mitts,
    is_dropped: calls.has(:dropped),
  }
}

spec fn is_catch_for(trick: Trick, call: Call) -> Bool {
  match trick {
    :flip => call == :caught(:own_paper, :own_paper)
    :toss => call == :caught(:mitts, :mitts)
    :throw => call == :caught(:mitts, :morag)
    :catch_throw => call is :caught(:her_throw, :mitts | :own_paper)
    else => false
  }
}

// A stunt is judged as its trick is.
fn request_for(call: Call?, dabs: Int) -> Request? {
  met_by(try tricks.completed_by(try call, 0).first(), dabs)
}

pub type Fate = waiting | served(tip: Size) | walked_off | gone_home

// `number` is how many came before them, and `left` is when they stopped waiting.
pub data Customer {
  key number: Int,
  request: Request,
  came: Int,
  fate: Fate = :waiting,
  left: Int = 0,
}

pub fn Customer.is_waiting(self) -> Bool { @fate == :waiting }

pub fn Customer.tip(self) -> Size {
  if @fate is :served(tip) { tip } else { 0 }
}

pub type Show {
  dealt: List<Request>,
  // Everyone who has come, in order.
  pub readonly customers: List<Customer>,
  pub readonly now: Int = 0,
  pub readonly is_open: Bool = true,
  // How many have been served since the last walk-off or drop.
  pub readonly run: Size = 0,
  // What the fish is being cradled or dangled for, and for how long.
  held: Request? = none,
  ticks_held: Int = 0,
}
  claim @dealt.size >= 36 and 1 <= @customers.size <= 36
  claim 0 <= @now <= if @is_open { 180 * 480 - 1 } else { 180 * 480 }
  claim @customers.count(customer => customer.is_waiting()) <= 3
  claim every number, customer in @customers {
    customer.number == number
      and customer.request == @dealt[number]
      and number * 5 * 480 <= customer.came <= @now
  }
  claim every later in 0..@customers.size {
    every earlier in 0..later { @customers[earlier].came <= @customers[later].came }
  }
  // Nobody waits past 45 seconds or closing, walks off sooner, or is served outside their wait.
  claim every customer in @customers {
    (price, deadline) = (customer.request.price, customer.came + 45 * 480)
    match customer.fate {
      :waiting => @is_open and @now < deadline
      :served(tip) => customer.came < customer.left <= deadline and price <= tip <= price + 3
      :walked_off => customer.left == deadline and deadline < 180 * 480
      :gone_home => not @is_open
    }
  }

// Customers ask for what was `dealt`, in order.
pub fn Show.new(take dealt: List<Request>) -> Show {
  require dealt.size >= closing_time / arrival_gap
  claim result.is_open and result.now == 0 and result.run == 0 and result.ticks_held == 0
  claim result.dealt == dealt and result.customers.size == 1 and result.customers[0].is_waiting()

  first = Customer { number: 0, request: dealt[0], came: 0 }
  Show { dealt, customers: [first] }
}

pub fn Show.ticks_left(self) -> Int { closing_time - @now }
pub fn Show.ticks_left_for(self, customer: Customer) -> Int { customer.came + patience - @now }

pub fn tip_for(request: Request, run: Size) -> Size { request.price + min(run, most_extra) }

pub fn Show.takings(self) -> Size {
  claim result == @customers.sum(customer => if customer.fate is :served(tip) { tip } else { 0 })

  @customers.sum(customer => customer.tip())
}

pub fn Show.walk_offs(self) -> Int { @customers.count(customer => customer.fate == :walked_off) }

// Whoever has waited longest is first.
pub fn Show.waiting(self) -> List<Customer> { @customers.filter(customer => customer.is_waiting()) }

// The stunt that whoever has waited longest wants, if anyone's waiting.
pub fn Show.next_stunt(self) -> Trick? {
  claim (result is none) == every customer in @customers { not customer.is_waiting() }
  claim result is none or any customer in @customers {
    customer.is_waiting()
      and result == customer.request.trick
      and every other in @customers { not other.is_waiting() or customer.came <= other.came }
  }

  @customers.first_where(customer => customer.is_waiting())?.request.trick
}

// Those who were served, in the order that they tipped.
pub fn Show.served(self) -> List<Customer> {
  claim is_permutation(result, @customers.filter(customer => customer.fate is :served(_)))
  claim result.sum(customer => customer.tip()) == @customers.sum(customer => customer.tip())

  @customers.filter(customer => customer.fate is :served(_)).sorted_by(customer => customer.left)
}

// Whether the next tick finishes this customer's stunt.
spec fn Show.finishes(self, customer: Customer, sight: Sight) -> Bool {
  time = if customer.request == :dry_dangle { 2 * 480 } else { 3 * 480 }
  is_still_held =
    sight.held == customer.request and @held == customer.request and not sight.is_off_mitts
  is_long_enough = @ticks_held + 1 >= time and @now + 1 - customer.came >= time
  customer.fate == :waiting
    and (sight.caught == customer.request or is_still_held and is_long_enough)
}

// Whether it serves them, which it does for the first of those whose stunt it finishes.
spec fn Show.serves(self, number: Int, sight: Sight) -> Bool {
  0 <= number < @customers.size
    and @finishes(@customers[number], sight)
    and every earlier in 0..number { not @finishes(@customers[earlier], sight) }
}

pub fn Show.tick(edit self, sight: Sight) {
  spec before = old self
  claim if not before.is_open { identical(self, before) }
  claim if before.is_open { @now == before.now + 1 and @is_open == (@now < 180 * 480) }
  claim @dealt == before.dealt and before.customers.size <= @customers.size

  // Nobody is forgotten, and nothing more happens to someone who has left, so they tip just once.
  claim every number, was in before.customers {
    @customers[number].came == was.came and (was.is_waiting() or @customers[number] == was)
  }

  // This is all that can happen to someone who's waiting, in order of precedence.
  claim every number, was in before.customers {
    fate = @customers[number].fate
    not was.is_waiting()
      or if before.serves(number, sight) {
        fate is :served(tip) and tip == was.request.price + min(before.run, 3)
      } else if @now == 180 * 480 {
        fate == :gone_home
      } else {
        fate == if @now - was.came == 45 * 480 { Fate.walked_off } else { Fate.waiting }
      }
  }

  // Nobody tips for anything but a catch unless the mitts have the fish.
  claim every number, was in before.customers {
    is_paid = was.is_waiting() and @customers[number].fate is :served(_)
    if is_paid and sight.caught != was.request {
      sight.held == was.request and not sight.is_off_mitts
    }
  }

  // One more comes just when there's room, and five seconds have passed.
  spec had_come = before.customers.size
  spec is_due = before.now + 1 - before.customers[had_come - 1].came >= 5 * 480
  claim if @is_open and is_due and @customers[..had_come].count(it => it.is_waiting()) < 3 {
    @customers.size == had_come + 1
      and @customers[had_come].came == @now
      and @customers[had_come].is_waiting()
  } else {
    @customers.size == had_come
  }

  // The run grows by the one who's served, and only a drop or a walk-off ends it.
  spec is_served = any number in 0..had_come { before.serves(number, sight) }
  spec is_lost = any number, was in before.customers {
    is_out_of_time = before.now + 1 == was.came + 45 * 480 and before.now + 1 < 180 * 480
    was.is_waiting() and is_out_of_time and not before.serves(number, sight)
  }

  claim if before.is_open {
    @run
      == if sight.is_dropped or is_lost {
        0
      } else {
        before.run + if is_served { 1 } else { 0 }
      }
  }

  // A hold is timed from when it began with this slime, or from when it last served someone.
  spec is_spent = any number, was in before.customers {
    before.serves(number, sight) and sight.held == was.request
  }

  spec ticks_so_far = if sight.held == before.held { before.ticks_held } else { 0 }
  claim if before.is_open {
    @held == sight.held and @ticks_held == if is_spent { 0 } else { ticks_so_far + 1 }
  }

  if not @is_open { return }
  @now += 1
  @ticks_held = if sight.held == @held { @ticks_held + 1 } else { 1 }
  @held = sight.held

  // A stunt is paid before anyone's time runs out, and closing comes before a walk-off.
  (now, ticks_held) = (@now, @ticks_held)
  if @customers.find_where(customer => customer.is_served_by(sight, ticks_held, now))
      is some(number) {
    request = @customers[number].request
    @customers[number].leave(:served(tip_for(request, @run)), now)
    @run += 1
    if @held == request { @ticks_held = 0 }
  }

  if sight.is_dropped { @run = 0 }
  if now == closing_time {
    @is_open = false
    return send_home(edit @customers, now)
  }

  if walk_off(edit @customers, now) { @run = 0 }
  @let_one_in()
}

pub fn Show.close(edit self) {
  claim not @is_open and @customers.size == old @customers.size
  claim every number, was in old @customers {
    if was.is_waiting() { @customers[number].fate == :gone_home } else { @customers[number] == was }
  }

  @is_open = false
  send_home(edit @customers, @now)
}

fn Customer.is_served_by(self, sight: Sight, ticks_held: Int, now: Int) -> Bool {
  needed = if @request.trick == :dangle { dangle_ticks } else { cradle_ticks }
  is_held =
    sight.held == @request and can_finish(min(ticks_held, now - @came), needed, sight.is_off_mitts)
  @is_waiting() and (sight.caught == @request or is_held)
}

fn Customer.leave(edit self, fate: Fate, now: Int) { (@fate, @left) = (fate, now) }

fn send_home(edit customers: List<Customer>, now: Int) {
  for edit customer in customers {
    if customer.is_waiting() { customer.leave(:gone_home, now) }
  }
}

// Returns whether anyone did.
fn walk_off(edit customers: List<Customer>, now: Int) -> Bool {
  claim result == any was in old customers { was.is_waiting() and now - was.came >= 45 * 480 }

  var has_gone = false
  for edit customer in customers {
    if customer.is_waiting() and now - customer.came >= patience {
      customer.leave(:walked_off, now)
      has_gone = true
    }
  }

  has_gone
}

fn Show.let_one_in(edit self) {
  require @is_open

  number = @customers.size
  has_room = @customers.count(customer => customer.is_waiting()) < most_waiting
  if has_room and @now - @customers[number - 1].came >= arrival_gap {
    @customers.push(Customer { number, request: @dealt[number], came: @now })
  }
}
