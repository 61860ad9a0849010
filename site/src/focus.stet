// A button that has the focus takes Space as another press, and the arrow keys then move no hands.
// So the focus goes back to the stall whenever play goes on after a press.

pub fn return_to_stall() { Window.focus("stall") }

// A button that can be pressed in the middle of play.
pub view PlayButton(on.press, children: view(), ...button) {
  <button
    ...
    on.click={
      on.press()
      return_to_stall()
    }
  >
    children()
  </button>
}
