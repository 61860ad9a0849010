// The salmon, painted over its spine.
import ../physics/fish { Fish, radius_at, tail_end }
import ../physics/space { Vector, at, ice_level, mix }
import ../rules/slime { Slime }
import ./pen { Pen, ink, scatter, slime_green }
import ../rules/body

// Each band runs from this far across the body to the back, and is painted over the one before.
const bands: List<(F64, Text)> = [
  (-1.0, "#dbe4e8"),
  (-0.8, "#f8f6f1"),
  (-0.42, "#fbe1d6"),
  (-0.26, "#fabfab"),
  (-0.1, "#f59d87"),
  (0.14, "#d6a9a5"),
  (0.28, "#9fb4bd"),
  (0.44, "#6c98a8"),
  (0.62, "#447a8f"),
  (0.82, "#2f5f75"),
]

const fin_color = "#4d8093"
const pale_fin_color = "#eeb09f"

// A point on the fish's side, where `across` runs from -1 at the belly to 1 at the back.
fn skin(fish: Fish, along: F64, across: F64) -> Vector {
  fish.point_at(along) + fish.heading_at(along).turned() * (radius_at(along) * across * girth(fish))
}

// Seen from the front, a fish that's rolling over gets thinner and then fills out again.
fn girth(fish: Fish) -> F64 { max(fish.roll.abs(), 0.4).copysign(fish.roll) }

// Runs `draw` with its origin on the skin, x toward the head and y toward the belly.
fn on_skin(pen: Pen, fish: Fish, along: F64, across: F64, draw: fn()) {
  angle = fish.heading_at(along).angle()
  pen.placed(skin(fish, along, across), angle, at(1.0, girth(fish)), draw)
}

// The outline of the body between one line along it and the back.
fn band(fish: Fish, across: F64) -> List<Vector> {
  var points = List<Vector>()
  for joint in reverse 0..=body.place_count { points.push(skin(fish, F64(joint), across)) }
  points.push(skin(fish, 0.0, (across + 1.0) / 2.0) + fish.heading_at(0.0) * 5.0)
  for joint in 0..=body.place_count { points.push(skin(fish, F64(joint), 1.0)) }
  points
}

// `alarm` runs from 0, for a fish at peace, to 1 for one that's being squeezed as hard as can be.
pub fn draw(pen: Pen, fish: Fish, slime: Slime, alarm: F64) {
  draw_fins(pen, fish)
  pen.faded(0.8, () => draw_slime(pen, fish, slime))
  pen.shape(band(fish, -1.0), ink)
  pen.outline(width: 5.0)
  for (across, color) in bands { pen.shape(band(fish, across), color) }
  draw_scales(pen, fish)
  draw_shine(pen, fish, slime)
  draw_face(pen, fish, alarm)
}

pub fn draw_shadow(pen: Pen, fish: Fish) {
  left = fish.beads.map(bead => bead.position.x).min() else return
  right = fish.beads.map(bead => bead.position.x).max() else return
  closeness = 1.0 - (ice_level - fish.center().y) / 700.0
  pen.faded(closeness * 0.3, () => {
    pen.oval(at(mix(left, right, 0.5), ice_level), at((right - left) / 2.0 + 30.0, 13.0), "#2b6a86")
  })
}

fn draw_fins(pen: Pen, fish: Fish) {
  on_skin(pen, fish, 6.6, 0.9, () => pen.figure("M24 2Q10-26-8-31Q-12-14-30 2Z", fin_color))
  on_skin(pen, fish, 12.6, 0.9, () => pen.figure("M9 1Q0-14-11-11Q-10-4-6 3Z", fin_color))
  on_skin(pen, fish, 8.0, -0.9, () => pen.figure("M12-2Q0 16-18 19Q-16 6-10-3Z", pale_fin_color))
  on_skin(pen, fish, 12.2, -0.9, () => pen.figure("M14-1Q4 16-10 20Q-11 6-19-4Z", pale_fin_color))

  // The tail fin carries on the curve of the last few joints, which makes it flap.
  heading = fish.heading_at(tail_end)
  flap = fish.heading_at(tail_end - 3.0).cross(heading) * 0.6
  pen.placed(fish.point_at(tail_end), heading.angle() + flap, at(1.0, girth(fish)), () => {
    pen.figure("M8-9Q-22-16-56-38Q-52-14-40 0Q-52 14-56 36Q-22 16 8 9Z", fin_color)
    for ray in -2..=2 {
      reach = 34.0 + F64(ray.abs()) * 6.0
      pen.line([at(-6.0, F64(ray) * 3.0), at(-reach, F64(ray) * 12.0)], 1.5, "#83aebd")
    }
  })
}

// The scales' free edges point to the tail, which is why the fish slides better head first.
fn draw_scales(pen: Pen, fish: Fish) {
  for column in 0..23 {
    along = 4.2 + F64(column) / 2.0
    for row in 0..4 {
      across = -0.66 + F64(row) * 0.38 + F64(column % 2) * 0.19
      edge = [
        skin(fish, along, across - 0.15),
        skin(fish, along + 0.4, across),
        skin(fish, along, across + 0.15),
      ]
      pen.line(edge, 1.1, if across > 0.2 { "#ffffff38" } else { "#8a5a5530" })
    }
  }

  for spot in 0..34 {
    center = skin(fish, 3.0 + F64(spot) * 0.37, 0.35 + scatter(spot) * 0.52)
    pen.dot(center, 1.0 + scatter(spot + 50), "#17394acc")
  }
}

// Each place has a film and a drip that grow with its dabs.
fn draw_slime(pen: Pen, fish: Fish, slime: Slime) {
  for place, dabs in slime.fish {
    if dabs == 0 { continue }
    (start, amount) = (F64(place), F64(dabs))
    for edge in [-1.0, 1.0] {
      film = [skin(fish, start, edge), skin(fish, start + 1.0, edge)]
      pen.line(film, 6.0 + amount * 1.2, slime_green)
    }

    underside = if skin(fish, start, 1.0).y > skin(fish, start, -1.0).y { 1.0 } else { -1.0 }
    length = amount * (1.2 + scatter(place + 3) * 3.0)
    pen.drip(skin(fish, start + 0.5, underside), length)
  }
}

fn draw_shine(pen: Pen, fish: Fish, slime: Slime) {
  for place in 2..body.place_count - 1 {
    start = F64(place)
    shine = [skin(fish, start + 0.2, 0.64), skin(fish, start + 0.85, 0.64)]
    pen.line(shine, radius_at(start) / 8.0, "rgb(240 255 220 / {F64(slime.fish[place]) * 0.11})")
  }
}

fn draw_face(pen: Pen, fish: Fish, alarm: F64) {
  gill = [skin(fish, 2.7, 0.7), skin(fish, 3.9, 0.0), skin(fish, 2.7, -0.92)]
  pen.line(gill, 2.2, ink)
  on_skin(pen, fish, 3.9, -0.3, () => {
    pen.figure("M2-3Q-18-8-36 4Q-22 16 1 5Z", pale_fin_color, edge: 2.0)
  })

  on_skin(pen, fish, 0.9, -0.2, () => {
    gape = 1.0 + alarm * 9.0
    pen.figure("M20 2Q6 {3.0 - gape}-12 6Q2 {6.0 + gape} 17 {3.0 + gape}Z", "#a8384b", edge: 2.0)
  })

  on_skin(pen, fish, 1.75, 0.28, () => {
    pen.dot(at(0.0, 0.0), 8.5 + alarm * 5.0, "#fffbe6")
    pen.outline(width: 2.0)
    pen.dot(at(1.5, 0.0), 5.0 - alarm * 2.0, ink)
    pen.dot(at(3.0, -2.0), 1.6, "white")
  })
}
