// The show, as it's seen beside the stall.
import icons { Icon }
import ./boards { Passes }
import ./focus { PlayButton }
import ./game
import ./picture/customers { Portrait }
import ./rules/timing { second }
import ./show { Customer, Show, patience, tip_for }

// How long a customer is seen for, once they've been served or have walked off.
const time_to_leave = 3 * second

fn best_takings() -> Text {
  if game.progress.best_takings is some(best) { "£{best}" } else { "None yet" }
}

pub view StartBoard() {
  <section class="board start" aria-label="Show">
    <PlayButton class="primary" on.press={game.start_show()}>"Start a show"</PlayButton>
    <dl><div><dt>"Best takings"</dt><dd id="best">{best_takings()}</dd></div></dl>
  </section>
}

pub view ShowBoard(show: Show) {
  live seconds = show.ticks_left().ceil_div(second)
  live dabs = game.stall.slime.on_fish()

  <section class="board show" aria-label="Show">
    <dl class="figures">
      <div>
        <dt>"Time"</dt>
        <dd id="clock">"{@seconds / 60}:{(@seconds % 60).zero_pad(2)}"</dd>
      </div>
      <div><dt>"Takings"</dt><dd>"£{show.takings()}"</dd></div>
      <div><dt>"Run"</dt><dd>{show.run}</dd></div>
      <div><dt>"On fish"</dt><dd>{@dabs}</dd></div>
    </dl>
    <ol class="queue" aria-label="Customers">
      if show.waiting().is_empty() { <li class="nobody">"Someone's on the way."</li> }
      for customer in show.waiting() {
        <Waiting
          customer={customer}
          tip={tip_for(customer.request, show.run)}
          seconds={show.ticks_left_for(customer).ceil_div(second)}
          is_suited={customer.request.is_suited_by(@dabs)}
        />
      }
    </ol>
    <div class="leaving" role="status">
      for customer in show.customers {
        if not customer.is_waiting() and show.now - customer.left < time_to_leave {
          <p class.cross={customer.fate == :walked_off}>
            <Portrait customer={customer}/>
            if customer.fate is :served(tip) { "Tipped £{tip}" } else { "Walked off" }
          </p>
        }
      }
    </div>
    <footer>
      <Passes/>
      <PlayButton class="small end-show" on.press={game.end_show()}>"End the show"</PlayButton>
    </footer>
  </section>
}

view Waiting(customer: Customer, tip: Int, seconds: Int, is_suited: Bool) {
  live wetness = customer.request.wetness

  <li>
    <Portrait customer={customer}/>
    <div class="request">
      <b class="stunt">{customer.request.trick.title}</b>
      <span class="wetness {@wetness.name}">
        <Icon name={if @wetness == :wet { icons.droplets } else { icons.sun }}/>
        {@wetness.title}
      </span>
      <b class="tip">"£{tip}"</b>
      <span class="need" class.suits={is_suited}>
        if is_suited {
          <Icon name={icons.check}/>
          "Fish suits"
        } else {
          <Icon name={if @wetness == :wet { icons.shower_head } else { icons.scroll }}/>
          {@wetness.remedy}
        }
      </span>
      <span class="patience">"{seconds} s"</span>
      <progress aria-hidden="true" max={patience / second} value={seconds}></progress>
    </div>
  </li>
}

// This takes neither the focus nor the pointer, so a squeeze that's held at closing goes on, and
// letting go of it presses nothing here.
pub view Receipt(show: Show) {
  <section class="board receipt" aria-label="Receipt">
    <header>
      <h2>"Receipt"</h2>
      <PlayButton class="small" aria-label="Dismiss the receipt" on.press={game.dismiss_receipt()}>
        "Dismiss"
      </PlayButton>
    </header>
    if show.served().is_empty() {
      <p>"Nobody was served."</p>
    } else {
      <ol aria-label="Requests served" tabindex="0">
        for customer in show.served() {
          <li>
            "{customer.request.trick.title}, {customer.request.wetness.name} "
            <b>"£{customer.tip()}"</b>
          </li>
        }
      </ol>
    }
    <dl>
      <div><dt>"Walk-offs"</dt><dd>{show.walk_offs()}</dd></div>
      <div class="takings"><dt>"Takings"</dt><dd>"£{show.takings()}"</dd></div>
      <div><dt>"Best takings"</dt><dd>{best_takings()}</dd></div>
    </dl>
  </section>
}
