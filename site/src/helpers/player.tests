// Plays the game without a page.
import ../physics/hands { Wish }
import ../physics/morag { her_side }
import ../physics/space { at }
import ../requests { Request }
import ../rules/timing { tick }
import ../show { Show, Sight }
import ../stall { Stall }
import ../umpire { Call, Umpire }

// A player who moves smoothly, and the calls that the umpire has made about them.
pub data Player {
  wish: Wish = Wish {},
  stall: Stall = Stall(),
  umpire: Umpire = Umpire(),
  calls: List<Call> = [],
  show: Show? = none,
  most_passes: Int = 0,
  // How long the fish has been on Morag's side, and the longest that it has stayed there. Time
  // that it spends in the player's own mitts or paper doesn't count.
  time_away: F64 = 0.0,
  longest_away: F64 = 0.0,
}

pub fn Player.move(edit self, x: F64, y: F64, seconds: F64) {
  (start, ticks) = (@wish.target, (seconds / tick).to_int_clamped())
  for i in 1..=ticks {
    @wish.target = start.mix(at(x, y), F64(i) / F64(ticks))
    @stall.tick(@wish)
    calls = @umpire.watch(@stall)
    if edit @show is some(show) { show.tick(Sight(@umpire, calls, @stall.slime.on_fish())) }
    @calls.append(calls)
    @most_passes = max(@most_passes, @umpire.rally.passes)
    if not @has_the_fish() { @time_away += tick }
    if @stall.fish.center().x <= her_side { @time_away = 0.0 }
    @longest_away = max(@longest_away, @time_away)
  }
}

pub fn Player.has_the_fish(self) -> Bool {
  if @stall.verdict is not none { return true }
  (in_mitts, in_paper) = (@stall.hands.is_touching(), @stall.paper.is_touching)
  not @stall.is_on_ice and if @wish.has_paper { in_paper } else { in_mitts and not in_paper }
}

pub fn Player.wait(edit self, seconds: F64) { @move(@wish.target.x, @wish.target.y, seconds) }

pub fn Player.wait_until(edit self, condition: fn(Player) -> Bool, within: F64 = 10.0) {
  for _ in 0..(within / tick).to_int_clamped() {
    if condition(self) { return }
    @wait(tick)
  }

  panic("that never happened")
}

pub fn Player.squeeze(edit self) { @wish.squeezing = [:left, :right] }

pub fn Player.grab(edit self, x: F64) {
  @move(x, 590.0, 0.6)
  @wait(0.4)
  @squeeze()
  @wait(0.1)
}

// The pointer jumps to a point and stays there, as it does in a page test.
pub fn Player.point(edit self, x: F64, y: F64, seconds: F64) {
  @wish.target = at(x, y)
  @wait(seconds)
}

pub fn Player.sweep(edit self, across: F64, down: F64, steps: Int) {
  for _ in 0..steps { @point(@wish.target.x + across, @wish.target.y + down, 0.05) }
}

// Dips the hands under the fish where it starts, and lifts it evenly.
pub fn Player.scoop(edit self) {
  @move(540.0, 620.0, 1.0)
  @wait(0.5)
  @move(540.0, 440.0, 0.8)
}

// Does so as a page test does, with a pointer that jumps 20 times a second. That leaves the fish
// lying differently, and some old bugs only show after just these jumps.
pub fn Player.scoop_by_pointer(edit self, x: F64, y: F64) {
  @point(x, 620.0, 1.0)
  @sweep(0.0, (y - 620.0) / 20.0, 20)
}

// Holds the paper taut for this long, and lets go.
pub fn Player.snap(edit self, seconds: F64) {
  @squeeze()
  @wait(seconds)
  @wish.squeezing = []
}

pub fn Player.flip(edit self) {
  @snap(0.2)
  @wait(2.0)
}

// Swings the fish up toward Morag, gathering speed, and lets go near the end.
pub fn Player.swing(edit self) {
  start = @wish.target
  for step in 1..=20 {
    share = F64(step) / 20.0
    if share > 0.85 { @wish.squeezing = [] }
    point = start.mix(at(800.0, 280.0), share * share * (3.0 - 2.0 * share))
    @move(point.x, point.y, 0.03)
  }
}

pub fn Player.catches(self) -> List<Call> { @calls.filter(call => call is :caught(_, _)) }

pub fn Player.the_show(self) -> Show { @show else panic("there's no show") }

// What each customer who has been served asked for and tipped.
pub fn Player.tips(self) -> List<(Request, Size)> {
  @the_show().served().map(customer => (customer.request, customer.tip()))
}
