// Plain shapes, painted in the light of the time of day.
import browser
import math { tau }
import ./camera { Point }

// Red, green and blue, as in 0xff8800.
pub type Color = Int

pub const white = 0xffffff
pub const ink = 0x2b2622

fn channel(color: Color, shift: Int) -> F64 { F64((color >> shift) & 0xff) }

pub fn mix(from: Color, to: Color, amount: F64) -> Color {
  [16, 8, 0].sum(
    shift => between(channel(from, shift), channel(to, shift), amount)
        .to_int_clamped(low: 0, high: 255)
      << shift
  )
}

pub fn between(from: F64, to: F64, amount: F64) -> F64 { from + (to - from) * amount }

pub data Brush { pen: CanvasRenderingContext2D, light: Color = white, opacity: F64 = 1.0 }

// For things that give their own light, and for labels.
pub fn Brush.glowing(self) -> Brush { Brush { ..self, light: white } }

pub fn Brush.faded(self, opacity: F64) -> Brush { Brush { ..self, opacity: @opacity * opacity } }

pub fn Brush.style(self, color: Color) -> Text {
  lit = [16, 8, 0].map(shift => (channel(color, shift) * channel(@light, shift) / 255.0).round())
  "rgb({lit[0]} {lit[1]} {lit[2]} / {@opacity})"
}

fn Brush.trace_path(self, points: [Point]) {
  @pen.begin_path()
  for (x, y) in points { @pen.line_to(x, y) }
}

fn Brush.fill(self, color: Color) {
  @pen.fill_style = @style(color)
  @pen.fill()
}

pub fn Brush.polygon(self, points: [Point], color: Color) {
  @trace_path(points)
  @fill(color)
}

pub fn Brush.line(self, points: [Point], width: F64, color: Color) {
  @trace_path(points)
  @pen.line_width = width
  @pen.line_cap = :round
  @pen.line_join = :round
  @pen.stroke_style = @style(color)
  @pen.stroke()
}

// A smooth shape that fits inside the polygon.
pub fn Brush.blob(self, points: [Point], color: Color) {
  @pen.begin_path()
  for index in 0..=points.size {
    (corner, next) = (points[index % points.size], points[(index + 1) % points.size])
    (x, y) = ((corner.0 + next.0) / 2.0, (corner.1 + next.1) / 2.0)
    if index == 0 { @pen.move_to(x, y) } else { @pen.quadratic_curve_to(corner.0, corner.1, x, y) }
  }

  @fill(color)
}

pub fn Brush.oval(self, center: Point, radii: Point, color: Color, tilt: F64 = 0.0) {
  @pen.begin_path()
  @pen.ellipse(center.0, center.1, radii.0, radii.1, tilt, 0, tau)
  @fill(color)
}

pub fn Brush.dot(self, center: Point, radius: F64, color: Color) {
  @oval(center, (radius, radius), color)
}

// A patch of light that fades toward its edge.
pub fn Brush.glow(self, center: Point, radius: F64, color: Color) {
  (x, y) = center
  gradient = @pen.create_radial_gradient(x, y, 0, x, y, radius)
  gradient.add_color_stop(0, @glowing().style(color))
  gradient.add_color_stop(1, @glowing().faded(0.0).style(color))
  @pen.fill_style = gradient
  @pen.fill_rect(x - radius, y - radius, 2.0 * radius, 2.0 * radius)
}

// A band across the whole picture, which shades from one color down to another.
pub fn Brush.wash(self, top: F64, bottom: F64, from: Color, to: Color) {
  gradient = @pen.create_linear_gradient(0, top, 0, bottom)
  gradient.add_color_stop(0, @style(from))
  gradient.add_color_stop(1, @style(to))
  @pen.fill_style = gradient
  @pen.fill_rect(0, top, camera.scene_width, bottom - top)
}

// Runs `paint` with its own origin, scale and tilt.
pub fn Brush.placed(self, origin: Point, scale: F64, tilt: F64, paint: fn()) {
  @pen.save()
  @pen.translate(origin.0, origin.1)
  @pen.scale(scale, scale)
  @pen.rotate(tilt)
  paint()
  @pen.restore()
}
