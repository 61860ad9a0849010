// The game that's being played, and the clock that drives it.
import storage
import widgets/toasts
import ./controls
import ./flourishes { Flourishes }
import ./requests
import ./rules/timing { tick }
import ./show { Show, Sight }
import ./sound
import ./stall { Stall }
import ./tricks { Progress, Trick }
import ./umpire { Call, Umpire }

pub var stall = Stall()
var umpire = Umpire()
pub var flourishes = Flourishes()
pub var is_paused = false

// A show stays here after it has closed, until its receipt is dismissed.
pub var current_show: Show? = none

// Time that has passed, but is too short for another tick.
var spare_time = 0.0

// A trick that the player has asked about, in place of the next one on the board.
var chosen: Trick? = none

live saved = storage.slot("progress", Progress {})

pub live progress = @saved.value
pub live passes = @umpire.rally.passes
pub live current_trick = if @chosen is none { @progress.next() } else { @chosen }

live next_stunt = @current_show?.next_stunt()

// What the hint under the stall is for. A waiting customer's stunt comes before the player's trick.
pub live hinted_trick = if @next_stunt is none { @current_trick } else { @next_stunt }

pub fn choose(trick: Trick) { @chosen = trick }

pub fn pause() {
  @is_paused = true
  controls.let_go()
}

pub fn resume() { @is_paused = false }

pub fn change_sheet() {
  if not @is_paused { @stall.change_sheet() }
}

pub fn start_show() {
  @current_show = Show(requests.deal(Random.below(1_000_000_000)))
}

pub fn end_show() {
  if edit @current_show is some(playing) { playing.close() }
  takings = @current_show?.takings() else return
  @saved.change(it => it.record_takings(takings))
  @flourishes.close_show()
  sound.chime()
}

pub fn dismiss_receipt() { @current_show = none }

pub fn advance(seconds: F64) {
  if @is_paused { return }
  controls.follow_keys(seconds)
  @flourishes.age(seconds)
  @spare_time += seconds
  while @spare_time >= tick {
    @spare_time -= tick
    @stall.tick(controls.wish)
    calls = @umpire.watch(@stall)
    for call in calls {
      @flourishes.react(call, @stall, @passes)
      sound.play(call)
      score(call)
    }

    play_show(calls)
  }
}

fn play_show(calls: [Call]) {
  if edit @current_show is some(playing) and playing.is_open {
    run = playing.run
    playing.tick(Sight(@umpire, calls, @stall.slime.on_fish()))
    if playing.run > run { sound.chime() }
    if not playing.is_open { end_show() }
  }
}

fn score(call: Call) {
  rally = @passes
  completed = tricks.completed_by(call, rally)
  if @chosen is some(trick) and completed.has(trick) { @chosen = none }
  new_tricks = completed.filter(trick => not @progress.done.has(trick))
  if new_tricks.is_empty() and rally <= @progress.most_passes { return }
  @saved.change(it => it.record(new_tricks, rally))
  if new_tricks.is_empty() { return }
  sound.chime()
  if @progress.next() is none { @flourishes.celebrate() }
  for trick in new_tricks {
    toasts.show("Done: {trick.title}", kind: :success, duration: 3s)
  }
}
