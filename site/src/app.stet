// A game about trying to hold a wet salmon.
import icons { Icon }
import widgets/shortcuts
import widgets/toasts
import ./boards { Advice, SlimeBoard, TrickBoard }
import ./controls
import ./focus { PlayButton }
import ./game
import ./help { Help }
import ./show_boards { Receipt, ShowBoard, StartBoard }
import ./sound
import ./stage { Stage }
import ./taps
import ./toolbar { Toolbar }

var listener = shortcuts.Listener()

fn press_key(event: KeyEvent) {
  sound.wake()
  if controls.keys.meaning(event)?.letter is some(letter) {
    controls.hold_key(event)

    // The shortcuts know a letter only as a small Latin one.
    return try_shortcut(KeyEvent { ..event, key: letter, shift: false })
  }

  // A button or a slider that has the focus keeps Space and the arrow keys. The stall listens for
  // those itself, and a slider passes Space on.
  if event.target_is_self { controls.hold_key(event) }
  try_shortcut(event)
}

fn try_shortcut(event: KeyEvent) {
  shortcut = @listener.press(event, help.commands) else return
  match shortcut {
    :swap_paper => if not event.repeat { controls.swap_paper() }
    :change_sheet => if not event.repeat { game.change_sheet() }
    :weaker => controls.set_strength(controls.strength - 10)
    :stronger => controls.set_strength(controls.strength + 10)
    :mute => if not event.repeat { sound.toggle() }
    :help => game.pause()
  }
}

view Page() {
  <main
    class="dark"
    class.has-show={game.current_show is not none}
    on.mount={taps.listen()}
    on.pointerdown={if not event.touch { sound.wake() }}
    on.pointerup={sound.wake()}
    on.keydown={press_key(event)}
    on.keyup={controls.release_key(event)}
  >
    <header>
      <hgroup>
        <h1>"A Very Slippery Salmon"</h1>
        <p>"Fishmongers make it look simple."</p>
      </hgroup>
      <PlayButton
        class="ghost icon"
        aria-label={if sound.is_on { "Turn the sound off" } else { "Turn the sound on" }}
        on.press={sound.toggle()}
      >
        <Icon name={if sound.is_on { icons.volume_2 } else { icons.volume_x }}/>
      </PlayButton>
      <button class="ghost" aria-label="How to play" on.click={game.pause()}>
        <Icon name={icons.circle_question_mark}/>
        <span class="wide-only">"How to play"</span>
      </button>
    </header>
    <div class="play">
      <Stage/>
      <Advice/>
      <Toolbar/>
    </div>
    <aside>
      if game.current_show is some(show) and show.is_open {
        <ShowBoard show={show}/>
      } else {
        <StartBoard/>
        if game.current_show is some(closed) { <Receipt show={closed}/> } else { <TrickBoard/> }
      }
      <SlimeBoard/>
    </aside>
    if game.is_paused {
      <Help
        on.close={
          game.resume()
          focus.return_to_stall()
        }
      />
    }
    <toasts.ToastList/>
  </main>
}
