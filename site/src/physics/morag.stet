// Morag, who works at the far end of the stall. She catches what she can, and sends it all back.
import ../rules/timing { second, tick }
import ./fish { Fish }
import ./hands { reach_to }
import ./paper { Sheet, paper_width }
import ./space { Vector, approach, at, gravity, ice_level }

const home = at(1140.0, 420.0)

// A fish whose middle is past here is on her side of the stall.
pub const her_side = reach_to.x + 70.0

const lob_seconds = 1.1

// Once the fish has been loose on her side for this long, she stops trying to catch it or to aim.
// That's time for a high throw to rock to rest, and still leaves time to get it back within ten.
const patience = 6 * second

// How long she holds a catch before throwing it, takes to fetch the fish, and follows through.
const holding_ticks = second * 12 / 10
const fetching_ticks = second * 8 / 10
const sending_ticks = second / 2

pub type Task = watching | holding | fetching | sending

pub type Morag {
  pub readonly task: Task = :watching,
  // The point between her hands, and how far apart they are.
  pub readonly center: Vector = home,
  spread: F64 = paper_width,
  velocity: Vector = Vector {},
  // How far into her stoop she is, while she's holding a catch. It's added up like the rest of the
  // motion, since working it out from `ticks_on_task` would round differently and alter her throws.
  stoop: F64 = 0.0,
  ticks_on_task: Int = 0,
  ticks_waited: Int = 0,
}

pub fn Morag.new() -> Morag { Morag {} }

// She holds the far end higher, to stop a fish that's coming fast.
pub fn Morag.sheet(self) -> Sheet {
  half = at(0.5, if @task == :watching { -0.1 } else { 0.0 }) * @spread
  Sheet { left: @center - half, right: @center + half }
}

pub fn Morag.is_catching(self) -> Bool { @task is :watching | :holding }

pub type Holding = nothing | empty_paper | fish_in_paper

// Where the fish lies. It's loose unless the player has it.
pub type Lie = with_player | in_air | on_ice | in_her_paper

// `player` is where the player's hands are.
pub fn Morag.work(edit self, edit fish: Fish, holding: Holding, lie: Lie, player: Vector) {
  // She leaves alone a fish that the player has, or may yet catch. The player's time doesn't count.
  claim lie is :on_ice | :in_her_paper or identical(fish, old fish)
  claim lie != :with_player or @ticks_waited == 0 or @ticks_waited == old @ticks_waited

  is_loose = lie != :with_player
  has_come_down = lie is :on_ice | :in_her_paper
  if is_loose or @task == :sending { @ticks_on_task += 1 }
  is_hers = fish.center().x > her_side
  if not is_hers { @ticks_waited = 0 } else if is_loose { @ticks_waited += 1 }
  match @task {
    :watching => {
      if holding == :nothing {
        @move_to(home + at(0.0, 60.0), 190.0)
      } else {
        @move_to(catching_point(fish), paper_width)
      }

      if is_loose and @is_out_of_patience() { @start(:fetching) }
      if is_hers and holding == :fish_in_paper { @start(:holding) }
      is_stranded = lie == :on_ice and fish.velocity().length() < 150.0
      if is_hers and is_stranded { @start(:fetching) }
    }
    :holding => {
      if is_loose { @stoop += tick }
      @move_to(home + at(0.0, @stoop * 40.0), paper_width)
      if holding != :fish_in_paper or not is_hers { return @start(:watching) }
      if has_come_down and @ticks_on_task >= holding_ticks { @send(edit fish, lob(fish, player)) }
    }
    :fetching => {
      @move_to(at(min(fish.center().x + 60.0, 1300.0), ice_level - 70.0), 110.0)
      if not is_hers { return @start(:watching) }

      // A player who has the paper gets a throw to catch in it.
      velocity = if holding == :nothing { lob(fish, player) } else { shove(fish) }
      if has_come_down and @ticks_on_task > fetching_ticks { @send(edit fish, velocity) }
    }
    :sending => {
      @velocity = @velocity * (1.0 - 9.0 * tick)
      @center += @velocity * tick
      if @ticks_on_task > sending_ticks { @start(:watching) }
    }
  }
}

fn Morag.start(edit self, next: Task) { (@task, @ticks_on_task, @stoop) = (next, 0, 0.0) }

fn Morag.is_out_of_patience(self) -> Bool { @ticks_waited > patience }

fn Morag.send(edit self, edit fish: Fish, aimed: Vector) {
  velocity = if @is_out_of_patience() { heave(fish) } else { aimed }
  fish.launch(velocity)
  @velocity = velocity
  @start(:sending)
}

fn Morag.move_to(edit self, goal: Vector, spread: F64) {
  wanted = ((goal - @center) * 8.0).limited_to(600.0)
  @velocity += (wanted - @velocity).limited_to(4000.0 * tick)
  @center += @velocity * tick
  @spread = approach(@spread, spread, 600.0)
}

// Where to hold the paper for a fish that's in the air and coming her way.
fn catching_point(fish: Fish) -> Vector {
  (position, velocity) = (fish.center(), fish.velocity())
  if velocity.x < 150.0 or position.y > ice_level - 60.0 { return home }
  level = 470.0
  fall = max(level - position.y, 0.0)
  landing_speed = (velocity.y * velocity.y + 2.0 * gravity * fall).sqrt()
  time = (landing_speed - velocity.y) / gravity
  at((position.x + velocity.x * time).clamp(1020.0, 1190.0), level)
}

// The throw that comes down in the player's hands.
fn lob(fish: Fish, player: Vector) -> Vector {
  throw_to(fish, at(max(player.x, 400.0), max(player.y, 350.0)), lob_seconds)
}

// The throw that goes high over the player's hands, to the middle of their side.
fn heave(fish: Fish) -> Vector { throw_to(fish, at(400.0, 560.0), 2.0) }

fn throw_to(fish: Fish, target: Vector, seconds: F64) -> Vector {
  (target - fish.center()) / seconds - at(0.0, gravity * seconds / 2.0)
}

// The push that slides the fish back to about the middle of the player's side.
fn shove(fish: Fish) -> Vector { at(450.0 - fish.center().x, 0.0) }
