// Comic-strip words, flying water and Morag's speech bubble.
import math { pi }
import ../flourishes { Burst, burst_time }
import ../physics/space { Vector, at, gravity, width }
import ./pen { Pen, ink, scatter }

pub fn draw(pen: Pen, burst: Burst) {
  if burst.age < 0.0 { return }
  pen.faded((1.0 - burst.age / burst_time) * 3.0, () => {
    for drop in 0..burst.drops {
      angle = -pi * scatter(drop + 11)
      velocity = at(angle.cos(), angle.sin()) * (250.0 + scatter(drop + 40) * 450.0)
      position = burst.origin + (velocity + at(0.0, gravity * burst.age / 2.0)) * burst.age
      size = (2.5 + scatter(drop + 80) * 4.0) * (1.0 - burst.age / burst_time)
      pen.dot(position, size, "#dff5ff")
    }

    center = at(burst.origin.x.clamp(170.0, width - 170.0), max(burst.origin.y - 130.0, 120.0))
    growth = min(0.4 + burst.age * 7.0, 1.0)
    pen.placed(center - at(0.0, burst.age * 40.0), -0.1, at(growth, growth), () => {
      pen.words(burst.word, at(0.0, 0.0), 46.0, "#ffe27a", is_outlined: true)
    })
  })
}

// `speaker` is the point that the bubble's tail reaches toward.
pub fn draw_remark(pen: Pen, remark: Str, speaker: Vector) {
  size = at(F64(remark.size) * 13.5 + 36.0, 48.0)
  center = at(min(speaker.x, width - size.x / 2.0 - 12.0), speaker.y - 44.0)
  pen.box(center - size / 2.0, size, "#fffaf0", radius: 20.0)
  pen.outline()
  pen.placed(speaker, 0.0, at(1.0, 1.0), () => pen.figure("M-14-21.5L0 0L8-21.5", "#fffaf0"))
  pen.words(remark, center + at(0.0, 1.0), 22.0, ink)
}
