// The controls under the stall.
import icons { Icon }
import ./controls { least_strength, narrowest_spread, steepest_tilt, widest_spread }
import ./focus { PlayButton }
import ./game

pub view Toolbar() {
  <div class="toolbar">
    // A finger on the stall only moves the hands, so a touch screen needs this as well.
    <button
      class="primary squeeze"
      tabindex="-1"
      on.pointerdown={controls.squeeze(event)}
      on.pointerup={controls.lift(event)}
      on.pointerleave={controls.lift(event)}
      on.pointercancel={controls.lift(event)}
      on.contextmenu.prevent={}
    >
      <Icon name={icons.hand_grab}/>
      "Hold to squeeze"
    </button>
    <PaperButtons/>
    <Slider
      label="Strength"
      unit="%"
      amount={controls.strength}
      low={least_strength}
      high={100}
      is_idle={controls.has_paper}
      on.slide={controls.set_strength(value)}
    />
    <Slider
      label="Tilt"
      unit="°"
      amount={controls.whole_tilt}
      low={-steepest_tilt}
      high={steepest_tilt}
      on.slide={controls.set_tilt(F64(value))}
    />
    <Slider
      label="Spread"
      unit=" cm"
      amount={controls.spread / 4}
      low={narrowest_spread / 4}
      high={widest_spread / 4}
      is_idle={controls.has_paper}
      on.slide={controls.set_spread(value * 4)}
    />
  </div>
}

view PaperButtons() {
  <div class="paper-buttons">
    <PlayButton class="swap" on.press={controls.swap_paper()}>
      <Icon name={icons.scroll}/>
      if controls.has_paper { "Give the paper back" } else { "Take the paper" }
    </PlayButton>
    // This isn't `disabled`, so that a click that comes too soon still gives the focus back.
    <PlayButton
      class="fresh"
      aria-disabled={not game.stall.can_change_sheet()}
      on.press={game.change_sheet()}
    >
      <Icon name={icons.sparkles}/>
      "Fresh sheet"
    </PlayButton>
  </div>
}

view Slider(
  label: Str,
  unit: Str,
  amount: Int,
  low: Int,
  high: Int,
  is_idle: Bool = false,
  on.slide: Int,
) {
  <label>
    <span>{label} <b>"{amount}{unit}"</b></span>
    <input
      type="range"
      aria-label={label}
      min={low}
      max={high}
      disabled={is_idle}
      value={amount}
      on.input={on.slide(value)}
      on.keydown.space={controls.hold_key(event)}
    />
  </label>
}
