// The canvases. The scenery has one of its own, so that it needn't be painted in every frame.
import browser
import ./controls
import ./game
import ./physics/space
import ./picture/pen { Pen }
import ./picture/scene
import ./picture/scenery

// A hidden tab gets no frames, so a gap of more milliseconds than this counts as this many.
const longest_frame = 50.0

var pixels_across = sharp_width()
live pixels_down = (F64(@pixels_across) * space.height / space.width).to_int_clamped()

fn sharp_width() -> Int {
  (F64(Window.size().0) * window.device_pixel_ratio).to_int_clamped(700, 2400)
}

task follow_window {
  loop {
    await Window.wait_for(["resize"])
    @pixels_across = sharp_width()
  }
}

fn animate(canvas: HTMLCanvasElement) {
  var last_frame = await Window.next_frame()
  loop {
    now = await Window.next_frame()
    game.advance(min(now - last_frame, longest_frame) / 1000.0)
    last_frame = now
    if Pen(canvas) is some(pen) { scene.draw(pen, game.stall, game.flourishes) }
  }
}

pub view Stage() {
  <div class="stage">
    <canvas
      key={@pixels_across}
      width={@pixels_across}
      height={@pixels_down}
      aria-hidden="true"
      on.mount={if Pen(element) is some(pen) { scenery.draw(pen) }}
    ></canvas>
    <canvas
      id="stall"
      width={@pixels_across}
      height={@pixels_down}
      role="application"
      aria-label="The fish stall. The arrow keys move your hands, and Space squeezes."
      tabindex="0"
      on.pointerdown={controls.press_stall(event)}
      on.pointerup={controls.lift(event)}
      on.pointercancel={controls.lift(event)}
      on.pointermove={controls.point(event)}
      on.wheel={controls.turn_wheel(event)}
      on.keydown={controls.hold_key(event)}
      on.contextmenu.prevent={}
      on.mount={await animate(element)}
    ></canvas>
  </div>
}
