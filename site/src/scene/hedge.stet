// The hedge, which is grown to hide just what the rules say that it hides.
import math { tau }
import random { Rng }
import ../rules/level { Level }
import ./brush { Brush, between, mix }
import ./camera { Point, height_at, project, road_width, to_meters }

const tallest_vehicle = 3.1
const foot = -1.8

type Outline { left: F64, right: F64, road_width: F64 }

// `along` goes from 0 at the left to 1 at the right, and `down` from the top to the foot.
fn Outline.point(self, along: F64, down: F64) -> Point {
  x = between(@left, @right, along)
  (x, between(height_at(x, @road_width, up: tallest_vehicle), height_at(x, foot), down))
}

pub fn paint_hedge(brush: Brush, level: Level) {
  var rng = random.new(Int(level))
  stretch = level.hedge().stretch(0)

  // These are the corners of the widest vehicle, at each end of the stretch.
  outline = Outline {
    left: project(to_meters(stretch.to), 0.4).0,
    right: project(to_meters(stretch.from), 2.6).0,
    road_width: road_width(level.far_lane),
  }

  shadow = [
    outline.point(0, 0.9), outline.point(1.02, 1), outline.point(0.97, 1.1),
    outline.point(-0.04, 1.12),
  ]
  brush.faded(0.2).polygon(shadow, 0x1c3a1c)
  brush.polygon(
    [outline.point(0, 0), outline.point(1, 0), outline.point(1, 1), outline.point(0, 1)],
    0x27592f,
  )

  // The rows go from the foot upward, so that each overhangs the one below.
  rows = 8 + 2 * level.far_lane
  for row in reverse 0..=rows { paint_row(brush, outline, F64(row) / F64(rows), edit rng) }
  for _ in 0..34 {
    along = between(0.03, 0.97, rng.float())
    place = outline.point(along, 0.85 * rng.float())
    is_berries = rng.chance(0.3)
    brush.placed(place, between(0.7, 1.2, along), tau * rng.float(), () => {
      if is_berries { paint_berries(brush) } else { paint_blossom(brush) }
    })
  }
}

fn paint_row(brush: Brush, outline: Outline, down: F64, edit rng: Rng) {
  columns = 24
  var order = List.filled_by(columns + 1, column => column)
  rng.shuffle(edit order)
  for column in order {
    along = between(0.02, 0.965, F64(column) / F64(columns)) + 0.02 * (rng.float() - 0.5)
    swell = 0.04 * (along * 19.0).sin() * (1.0 - down)
    place = outline.point(along, between(0.01, 0.92, down) + swell + 0.06 * (rng.float() - 0.5))
    color = mix(0x69ad4c, 0x2b6436, 0.75 * down + 0.25 * rng.float())
    brush.placed(place, between(0.7, 1.1, along), 0, () => paint_clump(brush, color, edit rng))
  }
}

fn paint_clump(brush: Brush, color: Int, edit rng: Rng) {
  brush.dot((0, 3), 24, mix(color, 0x17402a, 0.3))
  brush.dot((0, -1), 22, color)
  for _ in 0..11 {
    (angle, reach) = (tau * rng.float(), 23.0 * rng.float().sqrt())
    leaf = mix(color, 0xcdea7e, 0.16 - 0.14 * angle.sin())
    brush.oval((reach * angle.cos(), reach * angle.sin()), (5.5, 2.8), leaf, tilt: angle)
  }
}

fn paint_blossom(brush: Brush) {
  for petal in 0..5 {
    angle = tau * F64(petal) / 5.0
    brush.dot((3.8 * angle.cos(), 3.8 * angle.sin()), 3, 0xffe9ee)
  }

  brush.dot((0, 0), 2, 0xf2b632)
}

fn paint_berries(brush: Brush) {
  for center in [(-3.0, 0.0), (3.0, 0.0), (0.0, 5.0)] { brush.dot(center, 2.7, 0xd8453e) }
}
