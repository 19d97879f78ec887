// How the ducks look. Each is drawn facing right, with its feet at the origin.
import ../rules/brood { Duck, mother }
import ./brush { Brush, Color, ink, mix, white }
import ./camera { Point }

const beak = 0xf58a1f
const duckling_colors = [0xffdf4f, 0xffe97d, 0xf3cf55, 0xffe25e, 0xe9c15a, 0xfff0a8]

pub type Gait = standing | walking | swimming

pub data Pose { place: Point, gait: Gait, is_cross: Bool = false }

pub fn paint_duck(brush: Brush, duck: Duck, pose: Pose, clock: Int) {
  // Each keeps its own time, so that they don't move as one.
  beat = F64(clock) / 1000.0 + 1.7 * F64(duck)
  stride = if pose.gait == :walking { (17.0 * beat).sin() } else { 0.0 }
  flap = if pose.is_cross { 0.8 + 0.5 * (30.0 * beat).sin() } else { 0.0 }
  brush.placed(pose.place, if duck == mother { 1.0 } else { 0.55 }, 0, () => {
    paint_footing(brush, pose.gait, stride)
    height = if pose.gait == :swimming { -8.0 + (3.0 * beat).sin() } else { -19.0 - 4.0 * flap }
    brush.placed((0, height), 1, 0.12 * stride + 0.04 * (2.0 * beat).sin(), () => {
      if duck == mother {
        paint_mother(brush, flap)
      } else {
        paint_duckling(brush, duckling_colors[duck - 1], flap)
      }
    })
  })
}

fn paint_footing(brush: Brush, gait: Gait, stride: F64) {
  if gait == :swimming {
    brush.faded(0.45).oval((0, 2), (29, 7), white)
    return
  }

  brush.faded(0.22).oval((0, 1), (19, 5), ink)
  for side in [-1.0, 1.0] {
    x = side * (3.0 + 6.0 * stride)
    brush.line([(2.0 * side, -12), (x, 0), (x + 6.0, 0)], 3.2, beak)
  }
}

fn paint_mother(brush: Brush, flap: F64) {
  feathers = 0xfffcf2
  brush.blob([(-31, -20), (-27, -16), (-10, -9), (21, -16), (23, 13), (-20, 14)], feathers)
  brush.line([(12, -4), (13, -25)], 10, feathers)
  paint_beak(brush, (21, -27), flap)
  brush.dot((14, -29), 9, feathers)

  // Her bonnet is tied under her chin.
  brush.oval((9.5, -33), (10.5, 6.5), 0x5b8fd9, tilt: -0.9)
  brush.line([(7, -24), (15, -18), (19, -15)], 2.2, 0x5b8fd9)
  brush.dot((17.5, -30), 1.7, ink)
  if flap > 0.0 { brush.line([(15, -35), (21, -32)], 1.5, ink) }
  paint_wing(brush, 0xe2dccb, flap)
}

fn paint_duckling(brush: Brush, color: Color, flap: F64) {
  edge = mix(color, 0xb9770e, 0.55)
  brush.oval((0, 1), (18.5, 13.5), edge)
  brush.dot((11, -16), 13.2, edge)
  brush.polygon([(-24, -12), (-6, -6), (-14, 6)], color)
  brush.oval((0, 0), (17, 12.5), color)
  paint_beak(brush, (20, -14), flap)
  brush.dot((11, -16), 12, color)
  brush.line([(9, -27), (6, -32)], 2.5, color)
  brush.dot((15, -18), 2.5, ink)
  paint_wing(brush, mix(color, 0xd9961a, 0.4), flap)
}

fn paint_beak(brush: Brush, hinge: Point, gape: F64) {
  (x, y) = hinge
  brush.line([(x + 9.0, y + 1.0 - 3.0 * gape), (x, y), (x + 8.0, y + 2.0 + 4.0 * gape)], 4, beak)
}

fn paint_wing(brush: Brush, color: Color, flap: F64) {
  brush.placed((5, -1), 1, 0.15 + flap, () => brush.oval((-8, 0), (11, 6), color))
}
