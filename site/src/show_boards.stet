// The show, as it's seen beside the stall.
import icons { Icon }
import ./boards { Passes }
import ./game
import ./show { Customer, Show, patience, second }

// Each of these buttons gives the focus back, so that Space goes on squeezing.
pub view StartBoard() {
  <section class="board start" aria-label="Show">
    <button
      class="primary"
      on.click={
        game.start_show()
        Window.focus("stall")
      }
    >
      "Start a show"
    </button>
  </section>
}

pub view ShowBoard(show: Show) {
  live seconds = show.time_left().ceil_div(second)
  live dabs = game.stall.slime.on_fish()

  <section class="board show" aria-label="Show">
    <dl class="figures">
      <div>
        <dt>"Time"</dt>
        <dd id="clock">"{@seconds / 60}:{(@seconds % 60).zero_pad(2)}"</dd>
      </div>
      <div><dt>"Takings"</dt><dd>"£{show.takings()}"</dd></div>
      <div><dt>"Run"</dt><dd>{show.run}</dd></div>
      <div><dt>"On fish"</dt><dd>{@dabs}</dd></div>
    </dl>
    <ol class="queue" aria-label="Customers">
      for customer in show.waiting() {
        <Waiting
          customer={customer}
          tip={show.tip_for(customer.request)}
          seconds={show.time_left_for(customer).ceil_div(second)}
          is_suited={customer.request.is_suited_by(@dabs)}
        />
      }
    </ol>
    <footer>
      <Passes/>
      <button
        class="small end-show"
        on.click={
          game.end_show()
          Window.focus("stall")
        }
      >
        "End the show"
      </button>
    </footer>
  </section>
}

view Waiting(customer: Customer, tip: Int, seconds: Int, is_suited: Bool) {
  live wetness = customer.request.wetness

  <li>
    <div class="request">
      <b class="stunt">{customer.request.trick.title}</b>
      <span class="wetness {@wetness.name}">
        <Icon name={if @wetness == :wet { icons.droplets } else { icons.sun }}/>
        {@wetness.title}
      </span>
      <b class="tip">"£{tip}"</b>
      <span class="need" class.suits={is_suited}>
        if is_suited {
          <Icon name={icons.check}/>
          "Fish suits"
        } else {
          <Icon name={if @wetness == :wet { icons.shower_head } else { icons.scroll }}/>
          {@wetness.remedy}
        }
      </span>
      <span class="patience">"{seconds} s"</span>
      <progress aria-hidden="true" max={patience / second} value={seconds}></progress>
    </div>
  </li>
}
