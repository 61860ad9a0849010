// How to play.
import widgets/dialog
import widgets/shortcuts { Command }
import ./requests { dry_dabs, wet_dabs }

pub type Shortcut = swap_paper | change_sheet | weaker | stronger | mute | help

pub const commands: List<Command<Shortcut>> = [
  Command { id: Shortcut.swap_paper, label: "Take the paper, or give it back", keys: "p" },
  Command { id: Shortcut.change_sheet, label: "Fresh sheet", keys: "f" },
  Command { id: Shortcut.weaker, label: "Less strength", keys: "s" },
  Command { id: Shortcut.stronger, label: "More strength", keys: "w" },
  Command { id: Shortcut.mute, label: "Sound on or off", keys: "m" },
  Command { id: Shortcut.help, label: "How to play", keys: "?" },
]

const moves: List<(Text, Text)> = [
  ("Move your hands", "Mouse, one finger, or the arrow keys"),
  ("Squeeze", "Hold the mouse button, a second finger, or Space"),
  ("Squeeze with one hand", "Hold A or D"),
  ("Tilt your hands", "Mouse wheel, or Q and E"),
]

pub view Help(on.close) {
  <dialog.Dialog class="help" aria-label="How to play" on.close={on.close()}>
    <div class="topics">
      <div>
        <h2>"How to play"</h2>
        <p>
          "A salmon is two wedges, back to back. Squeeze behind its thickest part and it shoots "
          "forward. Squeeze ahead of that and it shoots back. The longer you hold, the harder you "
          "squeeze, up to the strength that you've set. A little under half strength holds best, and "
          "full strength never holds."
        </p>
        <p>
          "Slime makes everything worse. It rubs off on your mitts, and paper wipes it away and grips "
          "better after every catch. Only the sprayer changes how much there is, so an old sheet takes "
          "its slime to the bin."
        </p>
        <dl class="moves">
          for (action, how) in moves key action { <div><dt>{action}</dt><dd>{how}</dd></div> }
        </dl>
        <shortcuts.Sheet commands={commands}/>
      </div>
      <AboutTheShow/>
    </div>
    <footer>
      <button class="primary" autofocus on.click={on.close()}>"Back to the fish"</button>
    </footer>
  </dialog.Dialog>
}

view AboutTheShow() {
  <div>
    <h2>"The show"</h2>
    <p>
      "A show lasts three minutes, and its clocks stop while you read this. Up to three customers "
      "wait, for 45 seconds each. Each wants one stunt, with the fish wet ({wet_dabs} dabs or more "
      "on it) or dry ({dry_dabs} or fewer). Hold it under the sprayer to wet it, and catch it in "
      "paper to dry it."
    </p>
    <p>
      "A flip, a toss or a throw goes by the slime at take-off, and so does Morag's throw. A cradle "
      "or a dangle needs the right slime for all its time, while that customer waits. A stunt "
      "serves whoever it suits that has waited longest."
    </p>
    <p>
      "Prices run from £2 to £6, and wet pays better. Each customer that you've already served in "
      "a run adds £1, up to £3. A drop or a walk-off ends the run, but costs no money."
    </p>
  </div>
}
