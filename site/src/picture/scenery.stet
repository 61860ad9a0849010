// The parts of the stall that never move.
import ../physics/morag { her_side }
import ../physics/space { Vector, at, height, width }
import ./pen { Pen, ink, scatter }
import ./water

// Where the bed of ice meets the wall, and where it meets the front of the counter.
pub const back_of_ice = 575.0
const front_of_ice = 668.0

pub fn draw(pen: Pen) {
  draw_tiles(pen)
  for x in [370.0, 870.0] { draw_lamp(pen, x) }
  draw_sign(pen, at(620.0, 150.0))
  water.draw_sprayer(pen)
  draw_awning(pen)
  draw_ice(pen)
  for x in [52.0, 292.0, 905.0, 1345.0] { draw_garnish(pen, at(x, front_of_ice - 10.0)) }
  draw_counter(pen)
  draw_sides(pen)
}

fn draw_tiles(pen: Pen) {
  pen.box(at(0.0, 0.0), at(width, height), "#123f4a")
  for row in 0..15 {
    for column in 0..18 {
      corner = at(F64(column * 84 - row % 2 * 42), F64(row * 40))
      lightness = 25.0 + scatter(row * 18 + column) * 3.5
      pen.box(corner, at(81.0, 37.0), "hsl(189 54% {lightness}%)", radius: 4.0)
      pen.box(corner + at(5.0, 3.0), at(71.0, 3.0), "#ffffff0c", radius: 2.0)
    }
  }
}

fn draw_lamp(pen: Pen, x: F64) {
  pen.glow(at(x, 190.0), 400.0, "255 226 160", 0.24)
  pen.line([at(x, 0.0), at(x, 100.0)], 3.0, ink)
  pen.dot(at(x, 134.0), 14.0, "#fff3c4")
  pen.glow(at(x, 138.0), 60.0, "255 243 196", 0.6)
  pen.placed(at(x, 96.0), 0.0, at(1.0, 1.0), () => {
    pen.figure("M-8 0H8V8Q40 12 44 38H-44Q-40 12-8 8Z", "#d98a3d")
  })
}

fn draw_sign(pen: Pen, center: Vector) {
  pen.placed(center, -0.025, at(1.0, 1.0), () => {
    for x in [-90.0, 90.0] { pen.line([at(x, -130.0), at(x, -40.0)], 2.0, ink) }
    pen.box(at(-135.0, -48.0), at(270.0, 96.0), "#8a5a36", radius: 8.0)
    pen.outline()
    pen.box(at(-126.0, -39.0), at(252.0, 78.0), "#1d3134", radius: 4.0)
    pen.words("WILD SALMON", at(0.0, -12.0), 28.0, "#f7b39e")
    pen.words("please do not squeeze", at(0.0, 20.0), 17.0, "#cfe0dc")
  })
}

fn draw_awning(pen: Pen) {
  for stripe in 0..20 {
    x = F64(stripe * 70)
    color = if stripe % 2 == 0 { "#ee7a62" } else { "#fff4e2" }
    pen.oval(at(x + 35.0, 42.0), at(35.0, 26.0), "#00000030")
    pen.figure("M{x} 0h70v30a35 26 0 0 1-70 0Z", color, edge: 0.0)
  }
}

fn draw_ice(pen: Pen) {
  pen.box(at(0.0, back_of_ice), at(width, height - back_of_ice), "#cbe8f3")
  for chip in 0..1500 {
    nearness = F64(chip) / 1500.0
    center = at(scatter(chip) * width, back_of_ice + nearness * (front_of_ice - back_of_ice))
    size = 4.0 + nearness * 4.0 + scatter(chip + 2000) * 5.0
    color = "hsl(197 72% {83.0 + scatter(chip + 4000) * 17.0}%)"
    pen.placed(center, scatter(chip + 6000) * 6.0, at(size, size), () => {
      pen.figure("M-1-.4L-.2-.9L.9-.5L.8 .5L-.4 .8Z", color, edge: 0.0)
    })
  }
}

fn draw_garnish(pen: Pen, center: Vector) {
  for leaf in 0..9 {
    offset = at(12.0 + scatter(leaf) * 34.0, 6.0 - scatter(leaf + 20) * 18.0)
    pen.dot(center + offset, 7.0, if leaf % 2 == 0 { "#3f9150" } else { "#62b35f" })
  }

  pen.dot(center, 20.0, "#f7c92e")
  pen.dot(center, 16.5, "#fff6c9")
  for segment in 0..8 {
    angle = F64(segment * 45).to_radians()
    pen.oval(center + at(angle.cos(), angle.sin()) * 9.0, at(6.0, 3.2), "#fbdc55", angle: angle)
  }
}

fn draw_counter(pen: Pen) {
  for plank in 0..20 {
    color = "hsl(24 44% {35.0 + scatter(plank) * 6.0}%)"
    pen.box(at(F64(plank * 70), front_of_ice), at(70.0, 80.0), color)
    pen.outline(width: 1.0)
  }

  pen.box(at(0.0, front_of_ice + 16.0), at(width, 8.0), "#00000030")
  pen.box(at(-5.0, front_of_ice), at(width + 10.0, 18.0), "#b5c6cd")
  pen.outline()
  pen.box(at(0.0, front_of_ice + 3.0), at(width, 4.0), "#f2f8fa")
}

// Paint on the counter shows how far the player can reach.
fn draw_sides(pen: Pen) {
  paint = "#ffe9c9b0"
  pen.dashes([at(her_side, front_of_ice + 28.0), at(her_side, height)], 4.0, paint)
  pen.words("YOUR SIDE", at(her_side - 105.0, 716.0), 24.0, paint)
  pen.words("MORAG'S SIDE", at(her_side + 128.0, 716.0), 24.0, paint)
}
