// The few kinds of mark that the whole picture is made of.
import browser
import math { tau }
import ../physics/space { Vector }

pub const ink = "#15323b"
pub const slime_green = "#a9e07a"

const lettering = `ui-rounded, "Arial Rounded MT Bold", "Trebuchet MS", system-ui, sans-serif`

pub data Pen { context: CanvasRenderingContext2D }

// Wipes the canvas, and gives a pen that draws on it in the stall's units.
pub fn Pen.new(canvas: HTMLCanvasElement) -> Pen? {
  context = try canvas.get_context("2d")
  scale = F64(canvas.width) / space.width
  context.set_transform(scale, 0, 0, scale, 0, 0)
  context.clear_rect(0, 0, space.width, space.height + 1.0)
  context.line_cap = :round
  context.line_join = :round
  Pen { context }
}

// Runs `draw` with the origin moved to `origin`, turned by `angle` and then stretched.
pub fn Pen.placed(self, origin: Vector, angle: F64, stretch: Vector, draw: fn()) {
  @context.save()
  @context.translate(origin.x, origin.y)
  @context.rotate(angle)
  @context.scale(stretch.x, stretch.y)
  draw()
  @context.restore()
}

pub fn Pen.faded(self, opacity: F64, draw: fn()) {
  @context.save()
  @context.global_alpha = opacity.clamp(0.0, 1.0)
  draw()
  @context.restore()
}

// Keeps what `draw` paints above and to the left of `corner`.
pub fn Pen.clipped(self, corner: Vector, draw: fn()) {
  @context.save()
  @context.begin_path()
  @context.rect(0, 0, corner.x, corner.y)
  @context.clip()
  draw()
  @context.restore()
}

// A curve from the first point to the last, which rounds off the corners between them.
fn Pen.trace(self, points: [Vector]) {
  @context.begin_path()
  @context.move_to(points[0].x, points[0].y)
  for i in 1..points.size {
    end = if i + 2 < points.size {
      points[i].mix(points[i + 1], 0.5)
    } else {
      points[points.size - 1]
    }

    @context.quadratic_curve_to(points[i].x, points[i].y, end.x, end.y)
  }
}

pub fn Pen.line(self, points: [Vector], width: F64, color: Str) {
  @trace(points)
  @stroke(width, color)
}

// A line with an inked edge, as for an arm or a pipe.
pub fn Pen.tube(self, points: [Vector], width: F64, color: Str) {
  @line(points, width + 5.0, ink)
  @stroke(width, color)
}

pub fn Pen.dashes(self, points: [Vector], width: F64, color: Str) {
  @context.set_line_dash([width * 2.0, width * 2.5])
  @line(points, width, color)
  @context.set_line_dash(List<F64>())
}

pub fn Pen.shape(self, points: [Vector], color: Str) {
  @trace(points)
  @context.close_path()
  @fill(color)
}

// A shape that's given as SVG path data.
pub fn Pen.figure(self, path: Str, color: Str, edge: F64 = 2.5) {
  outline = Path2D(path)
  @context.fill_style = color
  @context.fill(outline)
  if edge == 0.0 { return }
  @context.line_width = edge
  @context.stroke_style = ink
  @context.stroke(outline)
}

pub fn Pen.oval(self, center: Vector, radii: Vector, color: Str, angle: F64 = 0.0) {
  @context.begin_path()
  @context.ellipse(center.x, center.y, radii.x, radii.y, angle, 0, tau)
  @fill(color)
}

pub fn Pen.dot(self, center: Vector, radius: F64, color: Str) {
  @oval(center, Vector { x: radius, y: radius }, color)
}

pub fn Pen.box(self, corner: Vector, size: Vector, color: Str, radius: F64 = 0.0) {
  @context.begin_path()
  (left, top, right, bottom) = (corner.x, corner.y, corner.x + size.x, corner.y + size.y)
  @context.move_to(left + radius, top)
  @context.arc_to(right, top, right, bottom, radius)
  @context.arc_to(right, bottom, left, bottom, radius)
  @context.arc_to(left, bottom, left, top, radius)
  @context.arc_to(left, top, right, top, radius)
  @fill(color)
}

// Inks the edge of the last shape, oval, dot or box.
pub fn Pen.outline(self, width: F64 = 2.5) { @stroke(width, ink) }

// A round patch of light that fades out toward its rim.
pub fn Pen.glow(self, center: Vector, radius: F64, rgb: Str, opacity: F64) {
  light = @context.create_radial_gradient(center.x, center.y, 0, center.x, center.y, radius)
  light.add_color_stop(0, "rgb({rgb} / {opacity})")
  light.add_color_stop(1, "rgb({rgb} / 0)")
  @context.fill_style = light
  @context.fill_rect(center.x - radius, center.y - radius, radius * 2.0, radius * 2.0)
}

pub fn Pen.words(
  self,
  text: Str,
  center: Vector,
  size: F64,
  color: Str,
  is_outlined: Bool = false,
) {
  @context.font = "bold {size}px {lettering}"
  @context.text_align = :center
  @context.text_baseline = :middle
  if is_outlined {
    @context.line_width = size / 5.0
    @context.stroke_style = ink
    @context.stroke_text(text, center.x, center.y)
  }

  @context.fill_style = color
  @context.fill_text(text, center.x, center.y)
}

// A string of slime that hangs from `top`.
pub fn Pen.drip(self, top: Vector, length: F64) {
  end = top + Vector { y: length }
  @line([top, end], 4.0, slime_green)
  @dot(end, 2.5 + length / 12.0, slime_green)
  @dot(end - Vector { x: 1.0 }, 1.1, "white")
}

fn Pen.fill(self, color: Str) {
  @context.fill_style = color
  @context.fill()
}

fn Pen.stroke(self, width: F64, color: Str) {
  @context.line_width = width
  @context.stroke_style = color
  @context.stroke()
}

// A number from 0 to 1 that looks random, but is the same in every frame for the same seed.
pub fn scatter(seed: Int) -> F64 { ((F64(seed) * 12.9898).sin() * 43758.5453).floor_mod(1.0) }
