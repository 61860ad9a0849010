// The player's padded hands. Each reaches round the fish, so part is behind it and part in front.
import ../physics/hands { Hands, Mitt, palm_drop }
import ../physics/space { Vector, at }
import ../rules/slime { Slime }
import ./pen { Pen, scatter, slime_green }

const yellow = "#ffc933"
const shaded_yellow = "#e0a01b"

// Where a mitt's two pads are, measured from its origin as if it were an upright left hand.
data Pose { origin: Vector, angle: F64, mirror: Vector, thumb: F64, palm: F64 }

fn pose(hands: Hands, mitt: Mitt) -> Pose {
  mirror = at(if mitt.side == :left { 1.0 } else { -1.0 }, 1.0)
  Pose { origin: mitt.position, angle: hands.axis().angle(), mirror, thumb: -52.0, palm: palm_drop }
}

pub fn draw_backs(pen: Pen, hands: Hands) {
  for mitt in hands.mitts {
    Pose { origin, angle, mirror, thumb, palm } = pose(hands, mitt)
    pen.placed(origin, angle, mirror, () => {
      pen.placed(at(-30.0, palm + 6.0), 0.75, at(1.0, 1.0), () => draw_cuff(pen))
      back = [at(-12.0, thumb), at(-50.0, thumb + 6.0), at(-50.0, palm), at(-20.0, palm)]
      pen.tube(back, 28.0, shaded_yellow)
    })
  }
}

fn draw_cuff(pen: Pen) {
  pen.figure("M-19-6H19L23 30H-23Z", shaded_yellow)
  pen.box(at(-27.0, 26.0), at(54.0, 20.0), "#e8604c", radius: 7.0)
  pen.outline()
  for rib in -2..=2 {
    pen.line([at(F64(rib) * 9.0, 31.0), at(F64(rib) * 9.0, 41.0)], 2.0, "#b23f31")
  }
}

pub fn draw_pads(pen: Pen, hands: Hands, slime: Slime) {
  for mitt in hands.mitts {
    Pose { origin, angle, mirror, thumb, palm } = pose(hands, mitt)
    pen.placed(origin, angle, mirror, () => {
      draw_pad(pen, at(-16.0, thumb), at(12.0, thumb + 2.0), 25.0)
      draw_pad(pen, at(-20.0, palm), at(17.0, palm), 31.0)
      for dab in 0..slime.on_mitt(mitt.side) {
        top = at(-24.0 + F64(dab * 5 % 6) * 9.0, palm - 13.0)
        pen.oval(top, at(8.0, 4.0), slime_green)
        pen.drip(top, 12.0 + scatter(dab + 1) * 22.0)
      }
    })
  }
}

// A plump pad with a line of stitches.
fn draw_pad(pen: Pen, from: Vector, to: Vector, width: F64) {
  pen.tube([from, to], width, yellow)
  pen.dashes([from, to], 2.0, "#b97a0c")
  pen.line([from - at(0.0, width / 3.2), to - at(0.0, width / 3.2)], 3.0, "#ffe9a3")
}
