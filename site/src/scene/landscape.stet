// Everything that stands still behind the traffic: hills, fields, the road and the pond.
import random { Rng }
import ../rules/level { Level }
import ../rules/road { Lane, lane_width, path_reach }
import ./brush { Brush, Color, between, mix, white }
import ./camera {
  Point, patch, project, road_width, scale_at, scene_height, scene_width, to_meters,
}
import ./sky { paint_sky, sky_of }

const curb_width = 0.5

pub fn paint_landscape(brush: Brush, level: Level) {
  var rng = random.new(Int(level))
  paint_sky(brush.glowing(), level, edit rng)
  paint_hills(brush, 132, mix(0x86b79c, sky_of(level).horizon, 0.4), edit rng)
  paint_hills(brush, 156, 0x9bc77f, edit rng)
  brush.wash(176, scene_height, 0xb4d67a, 0x76b24c)
  paint_woods(brush, edit rng)
  paint_meadow(brush, edit rng)
  paint_road(brush, level.far_lane)
  paint_fence(brush, road_width(level.far_lane) + 2.0)
  brush.placed(pond_center(level.far_lane), 1, 0, () => paint_pond(brush))
}

pub fn pond_center(far_lane: Lane) -> Point { project(1.6, road_width(far_lane) + 6.0) }

// How much of the picture's width, from the left, takes in the path as far as the far curb, with a
// little to spare.
pub fn share_with_path(far_lane: Lane) -> F64 {
  (project(-to_meters(path_reach), road_width(far_lane) + curb_width).0 + 10.0) / scene_width
}

fn paint_hills(brush: Brush, height: F64, color: Color, edit rng: Rng) {
  phase = rng.float() * 6.0
  var outline: List<Point> = [(scene_width, 180), (0, 180)]
  for step in 0..=132 {
    x = F64(step) * 10.0
    outline.push((x, height + 15.0 * (x / 150.0 + phase).sin() + 6.0 * (x / 67.0 - phase).sin()))
  }

  brush.polygon(outline, color)
}

fn paint_woods(brush: Brush, edit rng: Rng) {
  for _ in 0..46 {
    place = (rng.float() * scene_width, 178.0 + 4.0 * rng.float())
    color = mix(0x5f9d62, 0x8cba6a, rng.float())
    brush.placed(place, 0.25 + 0.2 * rng.float(), 0, () => paint_tree(brush, color))
  }

  brush.placed((868, 214), 0.8, 0, () => paint_tree(brush, 0x5b9c50))
  brush.placed((935, 220), 1, 0, () => paint_cottage(brush))
  brush.placed((1010, 228), 0.65, 0, () => paint_tree(brush, 0x74a94b))
  brush.placed((1290, 240), 1.3, 0, () => paint_tree(brush, 0x52954d))
}

fn paint_tree(brush: Brush, color: Color) {
  brush.faded(0.15).oval((0, 2), (34, 6), 0x1c3a1c)
  brush.line([(0, 0), (0, -36)], 8, 0x7a5a3c)
  for center in [(-20.0, -42.0), (20.0, -44.0), (0.0, -66.0), (0.0, -42.0)] {
    brush.dot(center, 23, color)
  }

  brush.dot((5, -68), 15, mix(color, 0xe8f5a0, 0.2))
  brush.dot((24, -48), 13, mix(color, 0xe8f5a0, 0.15))
}

fn paint_cottage(brush: Brush) {
  brush.polygon([(-36, 0), (-36, -28), (36, -28), (36, 0)], 0xfbf1dc)
  brush.polygon([(14, -44), (14, -60), (23, -60), (23, -44)], 0xa9553f)
  brush.polygon([(-42, -26), (-28, -51), (28, -51), (42, -26)], 0xc8684b)
  brush.polygon([(-5, 0), (-5, -19), (6, -19), (6, 0)], 0x4c7a8c)
  for x in [-26.0, 16.0] {
    brush.glowing().polygon([(x, -9), (x, -19), (x + 11.0, -19), (x + 11.0, -9)], 0xf5cd72)
  }
}

fn paint_meadow(brush: Brush, edit rng: Rng) {
  for index in 0..620 {
    nearness = rng.float()
    place = (rng.float() * scene_width, between(250, scene_height, nearness))
    brush.placed(place, between(0.4, 1.4, nearness), 0, () => {
      brush.faded(0.5).line([(-4, -6), (-1, 0), (0, -9), (1, 0), (5, -6)], 1.3, 0x4f9340)
      if index % 4 == 0 {
        brush.dot((0, -10), 3.2, if index % 12 == 0 { 0xf4a9c0 } else { white })
        brush.dot((0, -10), 1.2, 0xf2b632)
      }
    })
  }
}

fn paint_road(brush: Brush, far_lane: Lane) {
  (width, reach) = (road_width(far_lane), to_meters(path_reach))
  brush.polygon(patch(-reach, reach, -12, width + 4.0), 0xdcc78f)
  brush.polygon(patch(-30, 130, -curb_width, width + curb_width), 0xd9d2bb)
  brush.polygon(patch(-30, 130, 0, width), 0x666b76)
  brush.faded(0.16).polygon(patch(-reach, reach, 0, width), 0xfff3cf)
  for lane in 1..=far_lane {
    across = to_meters(lane * lane_width)
    for dash in -28..130 by 6 {
      brush.polygon(patch(F64(dash), F64(dash) + 2.2, across - 0.08, across + 0.08), 0xece8d8)
    }
  }
}

fn paint_fence(brush: Brush, across: F64) {
  for up in [0.4, 0.8] {
    brush.line([project(9, across, up: up), project(130, across, up: up)], 2, 0xe9dcc0)
  }

  for post in 9..130 by 3 {
    distance = F64(post)
    brush.line(
      [project(distance, across), project(distance, across, up: 1)],
      4.5 * scale_at(distance),
      0xf6ecd6,
    )
  }
}

fn paint_pond(brush: Brush) {
  brush.oval((0, 2), (122, 52), 0xdcc78f)
  brush.oval((0, 0), (113, 45), 0x4a9fc4)
  brush.oval((0, 4), (107, 40), 0x6fc0dc)
  for (x, y) in [(-78.0, 8.0), (-60.0, 22.0), (84.0, 12.0)] {
    brush.oval((x, y), (11, 4.5), 0x4f9f58)
  }

  brush.dot((-77, 5), 3.5, 0xfbc4d6)
  for (x, y) in [(-112.0, -8.0), (-104.0, -16.0), (-94.0, -22.0), (78.0, -30.0), (88.0, -27.0)] {
    brush.line([(x - 7.0, y - 18.0), (x, y), (x + 3.0, y - 34.0)], 2, 0x4b8a45)
    brush.line([(x + 2.0, y - 24.0), (x + 3.0, y - 32.0)], 4.5, 0x7a4f30)
  }
}
