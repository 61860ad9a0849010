import random
import ./helpers/setups { show_of }
import ./requests { deal, met_by }

fn Show.watch_for(edit self, ticks: Int, sight: Sight = Sight {}) {
  for _ in 0..ticks { @tick(sight) }
}

fn Show.tips(self) -> List<Size> { @served().map(customer => customer.tip()) }

fn Show.fates(self) -> List<Fate> { @customers.map(customer => customer.fate) }

// Waits five seconds, in which another customer can come, and then does a stunt.
fn Show.perform(edit self, request: Request) {
  @watch_for(5 * 480)
  match request.trick {
    :cradle => @watch_for(3 * 480, sight: Sight { held: request })
    :dangle => @watch_for(2 * 480, sight: Sight { held: request })
    else => @tick(Sight { caught: request })
  }
}

test "if nothing is done, twelve come and nine walk off" {
  var show = Show(deal(each(1, 2)))
  show.watch_for(180 * 480 - 1)
  expect show.is_open
  show.tick(Sight {})
  expect not show.is_open and show.takings() == 0 and show.walk_offs() == 9
  seconds = [0, 5, 10, 45, 50, 55, 90, 95, 100, 135, 140, 145]
  expect show.customers.map(customer => customer.came) == seconds.map(time => time * 480)
  expect show.fates()[9..] == [:gone_home, :gone_home, :gone_home]
  expect Set.of(show.customers[..11].map(customer => customer.request)).size == 11
}

const five_dry: List<Request> = [:dry_flip, :dry_cradle, :dry_toss, :dry_throw, :dry_dangle]

test "five in a row tip £25, or £20 with a drop after the third" {
  is_dropped = each(false, true)
  var show = show_of(five_dry)
  for index, request in five_dry {
    if index == 3 { show.tick(Sight { is_dropped }) }
    show.perform(request)
  }

  expect show.tips() == if is_dropped { [2, 3, 5, 4, 6] } else { [2, 3, 5, 7, 8] }
  expect show.takings() == if is_dropped { 20 } else { 25 }
}

test "a walk-off after the third makes it £20 too" {
  var show = show_of([Request.wet_toss] + five_dry)
  for request in five_dry[..3] { show.perform(request) }
  show.watch_for(45 * 480 - show.now)
  expect show.walk_offs() == 1 and show.takings() == 10
  for request in five_dry[3..] { show.perform(request) }
  expect show.tips() == [2, 3, 5, 4, 6] and show.takings() == 20
}

test "a flip serves the customer whose slime it took off with, if either" {
  (dabs, fates) = each<(Int, List<Fate>)>(
    (48, [:served(4), :waiting]),
    (47, [:waiting, :waiting]),
    (25, [:waiting, :waiting]),
    (24, [:waiting, :served(2)]),
  )
  var show = show_of([:wet_flip, :dry_flip])
  show.watch_for(5 * 480)
  show.tick(Sight { caught: met_by(:flip, dabs) })
  expect show.fates() == fates
}

test "a stunt that two customers want serves the earlier, and has to be done again in full" {
  request = each(Request.wet_flip, Request.wet_cradle)
  var show = show_of([request, request])
  show.perform(request)
  expect show.fates() == [:served(4), :waiting]
  if request == :wet_cradle {
    show.watch_for(3 * 480 - 1, sight: Sight { held: request })
    expect show.takings() == 4
    show.tick(Sight { held: request })
    expect show.tips() == [4, 5]
  }
}

test "a cradle's time only counts once its customer has come" {
  var show = show_of([:dry_toss, :dry_flip, :wet_cradle])
  show.watch_for(13 * 480 - 1, sight: Sight { held: :wet_cradle })
  expect show.takings() == 0
  show.tick(Sight { held: :wet_cradle })
  expect show.takings() == 4
}

test "a dangle starts over if the slime is wrong for a moment" {
  var show = show_of([:dry_dangle])
  for dabs in [24, 25] {
    show.watch_for(if dabs == 24 { 900 } else { 1 }, sight: Sight { held: met_by(:dangle, dabs) })
  }

  show.watch_for(2 * 480 - 1, sight: Sight { held: :dry_dangle })
  expect show.takings() == 0
  show.tick(Sight { held: :dry_dangle })
  expect show.takings() == 5
}

test "a catch that serves someone doesn't start a dangle over" {
  var show = show_of([:dry_catch, :dry_dangle])
  show.watch_for(5 * 480)
  show.watch_for(200, sight: Sight { held: :dry_dangle })
  show.tick(Sight { caught: :dry_catch, held: :dry_dangle })
  show.watch_for(2 * 480 - 201, sight: Sight { held: :dry_dangle })
  expect show.tips() == [4, 6]
}

test "a stunt in a customer's last tick is in time, and one tick later isn't" {
  lateness = each(0, 1)
  var show = show_of([:wet_toss])
  show.watch_for(45 * 480 - 1 + lateness)
  show.tick(Sight { caught: :wet_toss })
  expect (show.takings(), show.walk_offs()) == if lateness == 0 { (5, 0) } else { (0, 1) }
}

test "a stunt is paid before someone else's walk-off ends the run" {
  var show = show_of([:wet_toss, :dry_flip, :dry_toss])
  show.perform(:dry_flip)
  show.watch_for(45 * 480 - 1 - show.now)
  show.tick(Sight { caught: :dry_toss })
  expect show.tips() == [2, 4] and show.walk_offs() == 1 and show.run == 0
}

test "a stunt at closing is paid, and nothing counts after it" {
  var show = Show(List.filled(36, Request.dry_toss))
  show.watch_for(180 * 480 - 1)
  show.watch_for(2, sight: Sight { caught: :dry_toss })
  expect show.fates()[9..] == [:served(3), :gone_home, :gone_home] and show.ticks_left() == 0
}

test "ending early sends everyone home, and keeps the takings" {
  var show = show_of([:wet_toss, :dry_flip])
  show.perform(:dry_flip)
  show.close()
  show.watch_for(60 * 480, sight: Sight { caught: :wet_toss })
  expect show.fates() == [:gone_home, :served(2)] and show.walk_offs() == 0 and show.takings() == 2
}

test "the busiest show serves 36" {
  var show = Show(deal(1))
  while show.is_open { show.tick(Sight { caught: show.waiting().first()?.request }) }
  expect show.served().size == 36 and show.run == 36
}

// The show's rules again, a whole second at a time, with a record of how the fish was held.
data Model {
  dealt: List<Request>,
  // What each customer wants and when they came, for those who are waiting.
  queue: List<(Request, Int)> = [],
  arrivals: List<Int> = [],
  unspent_holds: List<Request?> = [],
  tips: List<(Request, Int)> = [],
  run: Int = 0,
  walk_offs: Int = 0,
}

fn Model.play(edit self, now: Int, sight: Sight) {
  @unspent_holds.push(sight.held)
  for index, (request, came) in copy @queue {
    seconds = if request == :dry_dangle { 2 } else { 3 }
    is_held = came + seconds <= now
      and not sight.is_off_mitts
      and @unspent_holds.size >= seconds
      and @unspent_holds[@unspent_holds.size - seconds..].all(held => held == request)
    if not is_held and sight.caught != request { continue }
    if is_held { @unspent_holds.clear() }
    @tips.push((request, request.price + [0, 1, 2, 3][min(@run, 3)]))
    @run += 1
    _ = @queue.remove(index)
    break
  }

  if sight.is_dropped { @run = 0 }
  if now == 180 { return @queue.clear() }
  if @queue.first() is some((_, came)) and came + 45 == now {
    _ = @queue.remove(0)
    (@run, @walk_offs) = (0, @walk_offs + 1)
  }

  if @queue.size < 3 and @arrivals.all(came => came + 5 <= now) {
    @queue.push((@dealt[@arrivals.size], now))
    @arrivals.push(now)
  }
}

const holds: List<Request> = [:dry_cradle, :wet_cradle, :dry_dangle]
const flights: List<Request> = [:dry_flip, :wet_flip, :wet_catch]

test "a show agrees with a plain model of its rules" (seed: u32) {
  set_time_limit(120s)
  var rng = random.new(seed)

  // With only six requests, customers often want the same one.
  dealt = List.filled_by(36, _ => (holds + flights)[rng.below(6)])
  var show = Show(dealt), model = Model { dealt }, held: Request? = none
  var was_off_mitts = false
  model.play(0, Sight {})
  keenness = rng.float() * 0.4
  for now in 1..=180 {
    if rng.chance(0.3) {
      held = if rng.chance(keenness * 2.0) { rng.choice(holds) } else { none }
    }

    // A fish that has been held for a whole second can't be caught at the end of it.
    caught = if held is none and rng.chance(keenness) { rng.choice(flights) } else { none }
    sight = Sight { caught, held, is_off_mitts: rng.chance(0.2), is_dropped: rng.chance(0.03) }

    // The model only looks once a second, so until then the fish mustn't come back from a hop.
    show.watch_for(479, sight: Sight { held, is_off_mitts: was_off_mitts })
    was_off_mitts = sight.is_off_mitts
    show.tick(sight)
    model.play(now, sight)
    expect show.waiting().map(it => (it.request, it.came / 480)) == model.queue
    expect show.served().map(it => (it.request, Int(it.tip()))) == model.tips
    expect (Int(show.run), show.walk_offs()) == (model.run, model.walk_offs)
    expect show.takings() == model.tips.sum(((_, tip)) => tip)
  }

  expect not show.is_open and show.customers.size == model.arrivals.size
}
