// The figures beside the stall, and the advice under it.
import icons { Icon }
import ./focus { PlayButton }
import ./game
import ./rules/grip
import ./tricks { Trick }

pub view Advice() {
  <p class="advice" role="status">
    if game.hinted_trick is some(trick) {
      <strong>"{trick.title}. "</strong>
      {trick.hint}
    } else {
      <strong>"You're a fishmonger! "</strong>
      "That's every trick. Now see how many passes you and Morag can make."
    }
  </p>
}

pub view TrickBoard() {
  <section class="board tricks" aria-label="Tricks">
    <h2>"Tricks" <span>"{game.progress.count()} of {Trick.all.size}"</span></h2>
    <ul>
      for trick in Trick.all {
        is_done = game.progress.done.has(trick)
        <li class.done={is_done}>
          <PlayButton
            class="plain"
            aria-pressed={game.current_trick == trick}
            on.press={game.choose(trick)}
          >
            <Icon name={if is_done { icons.circle_check } else { icons.circle }}/>
            {trick.title}
            if is_done { <span class="sr-only">" (done)"</span> }
          </PlayButton>
        </li>
      }
    </ul>
    <Passes/>
  </section>
}

pub view Passes() {
  <dl>
    <div>
      <dt>"Passes in a row"</dt>
      <dd id="passes">"{game.passes} (best {game.progress.most_passes})"</dd>
    </div>
  </dl>
}

pub view SlimeBoard() {
  live on_fish = game.stall.slime.on_fish()
  live on_mitts = game.stall.slime.left_mitt + game.stall.slime.right_mitt
  live on_paper = game.stall.slime.paper
  live in_bin = game.stall.slime.bin
  live total = game.stall.slime.total()
  live catches = game.stall.paper.catches

  <section class="board slime" aria-label="Slime">
    <h2>"Slime" <span id="total">{@total.with_noun("dab", "dabs")}</span></h2>
    <div class="shares" aria-hidden="true">
      <div class="fish" style.flex-grow={@on_fish}></div>
      <div class="mitts" style.flex-grow={@on_mitts}></div>
      <div class="paper" style.flex-grow={@on_paper}></div>
      <div class="bin" style.flex-grow={@in_bin}></div>
    </div>
    <dl class="dabs">
      <div><dt class="fish">"Fish"</dt><dd>{@on_fish}</dd></div>
      <div><dt class="mitts">"Mitts"</dt><dd>{@on_mitts}</dd></div>
      <div><dt class="paper">"Paper"</dt><dd>{@on_paper}</dd></div>
      if @in_bin > 0 { <div><dt class="bin">"Bin"</dt><dd>{@in_bin}</dd></div> }
    </dl>
    <dl>
      <div>
        <dt>"Paper's grip"</dt>
        <dd id="paper-grip">
          "+{grip.paper_gain(@catches)}% ({@catches.with_noun("catch", "catches")})"
        </dd>
      </div>
    </dl>
  </section>
}
