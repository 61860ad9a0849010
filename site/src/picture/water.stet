// The sprayer, and the water that falls from it.
import ../physics/space { at, ice_level }
import ../physics/sprayer { spout, spray }
import ./pen { Pen, ink, scatter }

pub fn draw_sprayer(pen: Pen) {
  pen.tube(
    [at(-10.0, 120.0), at(spout.x - 50.0, 120.0), at(spout.x, 120.0), spout - at(0.0, 30.0)],
    14.0,
    "#b5c6cd",
  )
  pen.placed(spout, 0.0, at(1.0, 1.0), () => {
    pen.figure("M-13-44H13Q18-18 52-10V0H-52V-10Q-18-18-13-44Z", "#d7e3e8")
    pen.line([at(-50.0, -9.0), at(50.0, -9.0)], 2.0, ink)
  })

  pen.box(spout + at(-52.0, 48.0), at(104.0, 38.0), "#e9f5fa", radius: 8.0)
  pen.outline()
  pen.words("RINSE", spout + at(0.0, 68.0), 22.0, "#1d6fa5")
}

pub fn draw_water(pen: Pen, seconds: F64) {
  for streak in 0..90 {
    fallen = (seconds * 1.7 + scatter(streak)).floor_mod(1.0)
    side = scatter(streak + 100) * 2.0 - 1.0
    top = spout + at(side * (46.0 + (spray - 46.0) * fallen), fallen * (ice_level - spout.y))
    pen.line([top, top + at(side, 12.0 + fallen * 22.0)], 2.5, "#bfeaffb0")
  }
}
