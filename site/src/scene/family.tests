import ../rules/level { Level }
import ../rules/round { time_limit }
import ./camera { distance_under, height_at, scene_height, scene_width }

test "every duck stays in the picture, and none jumps" (level: Level, seed: u8, moment: u8) {
  var play = Play(level, traffic.make_round(level, seed))
  play.start()
  while play.phase != :over {
    before = everyone.map(duck => pose_of(play, duck).place)
    if play.now >= Int(moment) * 10 { play.call() }
    play.answer(none)
    play.advance(200)
    for duck in everyone {
      (x, y) = pose_of(play, duck).place
      expect 20.0 < x < scene_width - 20.0 and 50.0 < y < scene_height - 10.0
      expect (x - before[duck].0).hypot(y - before[duck].1) < 45.0
    }
  }
}

// The proof that nobody is hurt is about the path, so a duck that was drawn off it could be hit.
test "a duck on the road is drawn on the path, as far across as the rules say" (
  level: Level,
  seed: u32,
  moment: u16,
) {
  var play = Play(level, traffic.make_round(level, seed)).rerun(Int(moment) * 7919 % time_limit)
  while play.phase != :over {
    play.advance(200)
    for duck in everyone.filter(one => play.place_of(one) == :on_road) {
      (x, y) = pose_of(play, duck).place
      across = to_meters(play.across(duck))
      expect distance_under(x, across).abs() < 1.2 and y.is_near(height_at(x, across), 0.01)
    }
  }

  expect everyone.count(duck => pose_of(play, duck).gait == :swimming) == 7
  expect pose_of(play, mother).is_cross == (play.crossing?.is_clean() == false)
}
