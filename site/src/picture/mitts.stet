// The player's padded hands. Each reaches round the fish, so part is behind it and part in front.
import ../physics/fish { Fish, radius_at }
import ../physics/hands { Hands, Mitt, first_squeeze, palm_drop }
import ../physics/space { Vector, at, mix }
import ../rules/slime { Slime }
import ./pen { Pen, scatter, slime_green }

const yellow = "#ffc933"
const stitching = "#c2850f"

// A mitt is drawn as a left hand with its palm up. `thumb` runs from the heel of the hand to the
// thumb's tip, and `palm` is the height of the palm's middle.
data Pose { origin: Vector, angle: F64, mirror: Vector, thumb: List<Vector>, palm: F64 }

fn pose(hands: Hands, mitt: Mitt, fish: Fish) -> Pose {
  mirror = at(if mitt.side == :left { 1.0 } else { -1.0 }, 1.0)
  closed = min(mitt.squeeze / first_squeeze, 1.0)
  var origin = mitt.position, axis = hands.axis(), gap = 0.0
  if mitt.pinched is some(along) {
    heading = fish.heading_at(along)
    origin = origin.mix(fish.point_at(along), closed)
    axis = (axis * 0.3 + heading * heading.dot(axis)).direction()

    // The pads sink into the fish as the squeeze gets harder.
    gap = radius_at(along) * (1.0 - mitt.squeeze / 330.0)
  }

  palm = mix(palm_drop, gap + 15.0, closed)
  top = -gap - 11.0
  thumb = [
    at(-36.0, palm),
    at(-52.0, 22.0).mix(at(-58.0, top), closed),
    at(-50.0, 6.0).mix(at(-14.0, top - 3.0), closed),
    at(-42.0, -6.0).mix(at(8.0, top), closed),
  ]

  Pose { origin, angle: axis.angle(), mirror, thumb, palm }
}

// The edge of the fingers, from the palm out to their tips and back to the heel of the hand.
const fingers = "M-20-16Q0-12 18-19C46-28 48 16 14 24Q-12 30-36 26"

pub fn draw_backs(pen: Pen, hands: Hands, fish: Fish) {
  for mitt in hands.mitts {
    Pose { origin, angle, mirror, thumb, palm } = pose(hands, mitt, fish)
    pen.placed(origin, angle, mirror, () => {
      pen.placed(
        at(0.0, palm),
        0.0,
        at(1.0, 1.0),
        () => pen.figure("{fingers}L-62 8L-50-16Z", yellow),
      )
      if mitt.pinched is none { draw_thumb(pen, thumb) }
    })
  }
}

fn draw_cuff(pen: Pen) {
  pen.box(at(-27.0, 0.0), at(54.0, 27.0), "#e8604c", radius: 8.0)
  pen.outline()
  for rib in -2..=2 {
    pen.line([at(F64(rib) * 9.0, 6.0), at(F64(rib) * 9.0, 21.0)], 2.0, "#b23f31")
  }
}

pub fn draw_pads(pen: Pen, hands: Hands, fish: Fish, slime: Slime) {
  for mitt in hands.mitts {
    Pose { origin, angle, mirror, thumb, palm } = pose(hands, mitt, fish)
    pen.placed(origin, angle, mirror, () => {
      if mitt.pinched is not none { draw_thumb(pen, thumb) }
      pen.placed(
        at(0.0, palm),
        0.0,
        at(1.0, 1.0),
        () => draw_fingers(pen, slime.on_mitt(mitt.side)),
      )
    })
  }
}

fn draw_thumb(pen: Pen, thumb: [Vector]) {
  pen.tube(thumb, 25.0, yellow)
  pen.oval(thumb[0] + at(4.0, 3.0), at(24.0, 18.0), yellow)
  pen.dashes(thumb, 1.8, stitching)
  pen.placed(thumb[0] + at(-10.0, 12.0), 0.95, at(1.0, 1.0), () => draw_cuff(pen))
}

fn draw_fingers(pen: Pen, dabs: Int) {
  pen.figure(fingers, yellow)
  for x in [-22.0, -4.0, 14.0] {
    pen.dashes([at(x - 6.0, -9.0), at(x + 12.0, 17.0)], 1.6, stitching)
    pen.dashes([at(x + 12.0, -10.0), at(x - 6.0, 20.0)], 1.6, stitching)
  }

  for dab in 0..dabs {
    top = at(-18.0 + F64(dab * 5 % 6) * 9.0, -14.0)
    pen.oval(top, at(8.0, 4.0), slime_green)
    pen.drip(top, 6.0 + scatter(dab + 1) * 18.0)
  }
}
