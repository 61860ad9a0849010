// A show: who comes, who's served, and what they tip. It only hears about the fish, so it can't
// change it. Times are in ticks since the show began, and money is in pounds.
import ./physics/space { tick }
import ./requests { Request, met_by }
import ./tricks
import ./umpire { Call, Umpire, cradle_time, dangle_time }

pub const second = (1.0 / tick).round().to_int_clamped()
pub const patience = 45 * second
const closing_time = 180 * second
const arrival_gap = 5 * second
const cradle_ticks = (cradle_time / tick).round().to_int_clamped()
const dangle_ticks = (dangle_time / tick).round().to_int_clamped()

const most_waiting = 3
const most_extra = 3

// What the player did in one tick: the request that a catch met, and the one that the fish is being
// cradled or dangled for.
pub data Sight { caught: Request? = none, held: Request? = none, is_dropped: Bool = false }

// `calls` are those that `judge` has made in this tick, and `dabs` is what's on the fish now.
pub fn Sight.new(judge: Umpire, calls: [Call], dabs: Int) -> Sight {
  Sight {
    caught: request_for(calls.first_where(call => call is :caught(_, _)), judge.dabs_at_take_off),
    held: request_for(judge.timing(), dabs),
    is_dropped: calls.has(:dropped),
  }
}

// A stunt is judged as its trick is.
fn request_for(call: Call?, dabs: Int) -> Request? {
  met_by(try tricks.completed_by(try call, 0).first(), dabs)
}

pub type Fate = waiting | served(tip: Size) | walked_off | gone_home

// `number` is how many came before them, and `left` is when they stopped waiting.
pub data Customer {
  key number: Int,
  request: Request,
  came: Int,
  fate: Fate = :waiting,
  left: Int = 0,
}

pub fn Customer.is_waiting(self) -> Bool { @fate == :waiting }

pub fn Customer.tip(self) -> Size {
  if @fate is :served(tip) { tip } else { 0 }
}

pub type Show {
  dealt: List<Request>,
  // Everyone who has come, in order.
  pub readonly customers: List<Customer>,
  pub readonly now: Int = 0,
  pub readonly is_open: Bool = true,
  // How many have been served since the last walk-off or drop.
  pub readonly run: Size = 0,
  // What the fish is being cradled or dangled for, and for how long.
  held: Request? = none,
  time_held: Int = 0,
}

// Customers ask for what was `dealt`, in order.
pub fn Show.new(take dealt: List<Request>) -> Show {
  require dealt.size >= closing_time / arrival_gap

  first = Customer { number: 0, request: dealt[0], came: 0 }
  Show { dealt, customers: [first] }
}

pub fn Show.time_left(self) -> Int { closing_time - @now }
pub fn Show.time_left_for(self, customer: Customer) -> Int { customer.came + patience - @now }

pub fn Show.tip_for(self, request: Request) -> Size { request.price + min(@run, most_extra) }

pub fn Show.takings(self) -> Size { @customers.sum(customer => customer.tip()) }

pub fn Show.walk_offs(self) -> Int { @customers.count(customer => customer.fate == :walked_off) }

// Whoever has waited longest is first.
pub fn Show.waiting(self) -> List<Customer> { @customers.filter(customer => customer.is_waiting()) }

// Those who were served, in the order that they tipped.
pub fn Show.served(self) -> List<Customer> {
  @customers.filter(customer => customer.fate is :served(_)).sorted_by(customer => customer.left)
}

pub fn Show.tick(edit self, sight: Sight) {
  if not @is_open { return }
  @now += 1
  @time_held = if sight.held == @held { @time_held + 1 } else { 1 }
  @held = sight.held

  // A stunt is paid before anyone's time runs out, and closing comes before a walk-off.
  if @customers.find_where(customer => @is_done_for(customer, sight)) is some(number) {
    @serve(number)
  }

  if sight.is_dropped { @run = 0 }
  if @now == closing_time { return @close() }
  for edit customer in @customers {
    if customer.is_waiting() and @now - customer.came >= patience {
      (customer.fate, customer.left, @run) = (:walked_off, @now, 0)
    }
  }

  @let_one_in()
}

pub fn Show.close(edit self) {
  @is_open = false
  for edit customer in @customers {
    if customer.is_waiting() { (customer.fate, customer.left) = (:gone_home, @now) }
  }
}

fn Show.is_done_for(self, customer: Customer, sight: Sight) -> Bool {
  if not customer.is_waiting() { return false }
  needed = if customer.request.trick == :dangle { dangle_ticks } else { cradle_ticks }
  time_watched = min(@time_held, @now - customer.came)
  sight.caught == customer.request or @held == customer.request and time_watched >= needed
}

fn Show.serve(edit self, number: Int) {
  request = @customers[number].request
  @customers[number].fate = :served(@tip_for(request))
  @customers[number].left = @now
  @run += 1
  if @held == request { @time_held = 0 }
}

fn Show.let_one_in(edit self) {
  number = @customers.size
  has_room = @customers.count(customer => customer.is_waiting()) < most_waiting
  if has_room and @now - @customers[number - 1].came >= arrival_gap {
    @customers.push(Customer { number, request: @dealt[number], came: @now })
  }
}
