// The parts that a vehicle is built from. An outline is seen from the side, and each of its points
// is so many meters back from the nose and up from the road.
import math { tau }
import ./brush { Brush, Color, ink, mix, white }
import ./camera { Point, project, scale_at }

const shade = 0x1d2440

// `dip` is how far the nose is pitched down by braking.
pub data Body { brush: Brush, nose: F64, across: F64, half_width: F64, dip: F64 = 0.0 }

// `side` goes from -1 on the near side to 1 on the far one.
fn Body.point(self, point: Point, side: F64) -> Point {
  (back, up) = point
  project(@nose + back, @across + side * @half_width, up: up + @dip * (back - 1.0))
}

// A solid with this outline, which has to be convex, and start at the foot of its front and go up.
pub fn Body.block(self, outline: [Point], color: Color) {
  for index in 1..outline.size {
    (from, to) = (outline[index - 1], outline[index])
    corners = @corners(from, to, 1)
    if not faces_us(corners) { continue }
    steepness = (to.1 - from.1).abs() / (to.1 - from.1).hypot(to.0 - from.0)
    @panel(corners, mix(color, white, 0.3 * (1.0 - steepness)))
  }

  @panel(outline.map(point => @point(point, -1)), mix(color, shade, 0.18))
}

fn Body.corners(self, from: Point, to: Point, side: F64) -> List<Point> {
  [@point(from, -side), @point(to, -side), @point(to, side), @point(from, side)]
}

fn faces_us(corners: [Point]) -> Bool {
  (a, b, c) = (corners[0], corners[1], corners[2])
  (b.0 - a.0) * (c.1 - b.1) > (b.1 - a.1) * (c.0 - b.0)
}

// The line round its edge closes the seams between panels.
fn Body.panel(self, corners: [Point], color: Color) {
  @brush.polygon(corners, color)
  @brush.line(corners, 1.2, color)
}

pub fn Body.on_side(self, outline: [Point], color: Color) {
  @brush.polygon(outline.map(point => @point(point, -1)), color)
}

// `share` is how much of the body's width it takes up.
pub fn Body.on_front(self, from: Point, to: Point, share: F64, color: Color) {
  @brush.polygon(@corners(from, to, share), color)
}

pub fn Body.ball(self, center: Point, radius: F64, color: Color) {
  @brush.dot(@point(center, 0), 28.0 * radius * scale_at(@nose), color)
}

pub fn Body.wheels(self, axles: [F64], radius: F64) {
  for back in axles {
    @on_side(ring((back, radius), radius), ink)
    @on_side(ring((back, radius), 0.45 * radius), 0xcfd3d8)
  }
}

// It's stretched, since the perspective squeezes whatever lies along the road.
pub fn ring(center: Point, radius: F64) -> List<Point> {
  List.filled_by(16, step => {
    angle = tau * F64(step) / 16.0
    (center.0 + 1.4 * radius * angle.cos(), center.1 + radius * angle.sin())
  })
}

pub fn box(front: F64, back: F64, bottom: F64, top: F64) -> List<Point> {
  [(front, bottom), (front, top), (back, top), (back, bottom)]
}

pub fn Body.headlamps(self, up: F64, sides: [F64], brightness: F64) {
  scale = scale_at(@nose)
  for side in sides {
    place = @point((0, up), side)
    if brightness > 0.0 {
      @brush.faded(0.7 * brightness).glow(place, 22.0 * scale, 0xffe9a0)
    }

    @brush.glowing().dot(place, 3.8 * scale, 0xfff8d6)
  }
}
