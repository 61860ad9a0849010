// Marks that help the player to see what a squeeze will do.
import ../physics/fish { Fish, radius_at, tail_end }
import ../physics/hands { first_squeeze }
import ../physics/pinch
import ../physics/space { Vector, at }
import ../rules/body { thickest_joint }
import ../rules/grip { Touch, Way }
import ../stall { Stall }
import ./pen { Pen, ink }

const gauge_width = 170.0

pub fn draw(pen: Pen, stall: Stall) {
  // The gauge and the chevrons go by the slime as it lies.
  spec held_by = pinch.touches(stall.hands, stall.slime)
  claim before draw_gauge(_, _, shown, limit) {
    shown == held_by and grip.breaking_point(held_by, 30) is some((squeeze, _)) and limit == squeeze
  }

  claim before pinch.possible_touches(_, _, counted) { counted == stall.slime }

  point_to_lost_fish(pen, stall.fish)
  if stall.hands.has_paper { return }
  touches = if stall.verdict is none {
    pinch.possible_touches(stall.hands, stall.fish, stall.slime)
  } else {
    stall.touches()
  }

  (limit, way) = grip.breaking_point(touches, first_squeeze.to_int_clamped(0, 100)) else return
  mark_thickest_part(pen, stall.fish)
  draw_arrow(pen, stall.fish, way, stall.seconds())
  if stall.verdict is not none {
    draw_gauge(pen, stall.hands.center - at(0.0, 112.0), touches, limit)
  }
}

fn mark_thickest_part(pen: Pen, fish: Fish) {
  along = F64(thickest_joint)
  across = fish.heading_at(along).turned() * (radius_at(along) + 16.0)
  ends = [fish.point_at(along) - across, fish.point_at(along) + across]
  pen.dashes(ends, 3.0, ink)
  for end in ends {
    pen.dot(end, 5.0, "white")
    pen.outline(width: 2.0)
  }
}

// Chevrons stream from the end of the fish that will go first.
fn draw_arrow(pen: Pen, fish: Fish, way: Way, seconds: F64) {
  (along, sign, gap) = if way == :head_first { (0.0, 1.0, 24.0) } else { (tail_end, -1.0, 76.0) }
  heading = fish.heading_at(along) * sign
  for chevron in 0..3 {
    travel = (seconds * 1.2 + F64(chevron) / 3.0).floor_mod(1.0)
    origin = fish.point_at(along) + heading * (gap + travel * 70.0)
    pen.faded(2.2 - travel * 2.2, () => {
      pen.placed(
        origin,
        heading.angle(),
        at(1.0, 1.0),
        () => pen.figure("M-8-15H2L14 0L2 15H-8L4 0Z", "#ff8a5c"),
      )
    })
  }
}

// The bar is green as far as the squeeze that the grip can stand, and the needle is the squeeze
// now.
fn draw_gauge(pen: Pen, center: Vector, touches: [Touch], limit: Int) {
  corner = at(center.x - gauge_width / 2.0, max(center.y, 40.0))
  pen.box(corner, at(gauge_width, 16.0), "#f0604d", radius: 8.0)
  pen.box(corner, at(gauge_width * F64(limit) / 100.0, 16.0), "#6fd08c", radius: 8.0)
  pen.box(corner, at(gauge_width, 16.0), "transparent", radius: 8.0)
  pen.outline()
  for touch in touches {
    x = gauge_width * F64(touch.squeeze) / 100.0
    pen.tube([corner + at(x, -5.0), corner + at(x, 21.0)], 5.0, "white")
  }
}

fn point_to_lost_fish(pen: Pen, fish: Fish) {
  center = fish.center()
  if center.y > -40.0 { return }
  pen.placed(at(center.x, 70.0), 0.0, at(1.0, 1.0), () => pen.figure("M0 0L18 24H-18Z", "#f9a58f"))
  meters = (space.ice_level - center.y) / space.units_per_meter
  pen.words("{meters.to_fixed(1)} m", at(center.x, 116.0), 26.0, "white", is_outlined: true)
}
