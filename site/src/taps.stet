// A browser makes a click of a tap only if the finger had the screen to itself. This game is played
// with fingers down, so this clicks the button for any other tap.
import browser
import ./physics/space { Vector, at }

// A finger that strays by more pixels than this is swiping, and not tapping.
const most_wobble = 15.0

data Tap { button: HTMLElement, place: Vector }

// The taps that are under way, by finger.
var taps = Map<Int, Tap>()

// Whether two fingers have been down at once, since the screen was last clear.
var is_crowded = false

// These are touch events since, once a finger has scrolled, no other gets any pointer events.
pub fn listen() {
  document.on_touchstart(event => begin(event))
  document.on_touchmove(event => follow(event))
  document.on_touchend(event => finish(event))

  // The browser has taken the fingers for a scroll or a pinch, or has been interrupted.
  document.on_pointercancel(_ => @taps.clear())
}

fn place_of(touch: Touch) -> Vector { at(touch.client_x, touch.client_y) }

fn button_at(place: Vector) -> HTMLElement? {
  try document.element_from_point(place.x, place.y)?.closest("button")
}

fn begin(event: TouchEvent) {
  @is_crowded = event.touches.size > 1
  for touch in event.changed_touches {
    place = place_of(touch)
    _ = @taps.swap_remove(touch.identifier)
    if button_at(place) is some(button) { @taps[touch.identifier] = Tap { button, place } }
  }
}

fn follow(event: TouchEvent) {
  for touch in event.changed_touches {
    tap = @taps.get(touch.identifier) else continue
    if (place_of(touch) - tap.place).length() > most_wobble {
      _ = @taps.swap_remove(touch.identifier)
    }
  }
}

fn finish(event: TouchEvent) {
  for touch in event.changed_touches {
    tap = @taps.swap_remove(touch.identifier) else continue

    // The button may have gone by now, or be under the help.
    if not @is_crowded or button_at(tap.place) != tap.button { continue }

    // No browser may add a click of its own.
    if event.cancelable { event.prevent_default() }
    click(tap.button)
  }
}

action click(button: HTMLElement) {
  overlap if running

  await button.click()
}
