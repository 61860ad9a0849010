// How to play.
import widgets/dialog
import widgets/shortcuts { Command }

pub type Shortcut = swap_paper | weaker | stronger | mute | help

pub const commands: List<Command<Shortcut>> = [
  Command { id: Shortcut.swap_paper, label: "Take the paper, or give it back", keys: "p" },
  Command { id: Shortcut.weaker, label: "Less strength", keys: "s" },
  Command { id: Shortcut.stronger, label: "More strength", keys: "w" },
  Command { id: Shortcut.mute, label: "Sound on or off", keys: "m" },
  Command { id: Shortcut.help, label: "How to play", keys: "?" },
]

const moves: List<(Text, Text)> = [
  ("Move your hands", "Mouse, one finger, or the arrow keys"),
  ("Squeeze", "Hold the mouse button, a second finger, or Space"),
  ("Squeeze with one hand", "Hold A or D"),
  ("Tilt your hands", "Mouse wheel, or Q and E"),
]

pub view Help(on.close) {
  <dialog.Dialog class="help" aria-label="How to play" on.close={on.close()}>
    <h2>"How to play"</h2>
    <p>
      "A salmon is two wedges, back to back. Squeeze behind its thickest part and it shoots "
      "forward. Squeeze ahead of that and it shoots back. The longer you hold, the harder you "
      "squeeze, up to the strength that you've set. A little under half strength holds best, and "
      "full strength never holds."
    </p>
    <p>
      "Slime makes everything worse. It rubs off on your mitts, and paper wipes it away and grips "
      "better after every catch. Only the sprayer changes how much there is."
    </p>
    <dl class="moves">
      for (action, how) in moves key action { <div><dt>{action}</dt><dd>{how}</dd></div> }
    </dl>
    <shortcuts.Sheet commands={commands}/>
    <footer>
      <button class="primary" autofocus on.click={on.close()}>"Back to the fish"</button>
    </footer>
  </dialog.Dialog>
}
