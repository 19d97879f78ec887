import ../rules/level { Level }
import ./camera { scene_height, scene_width }

test "every duck stays in the picture, and none jumps" (level: Level, seed: u8, moment: u8) {
  var play = Play(level, traffic.make_round(level, seed))
  play.start()
  while play.phase != :over {
    before = everyone.map(duck => pose_of(play, duck).place)
    if play.now >= Int(moment) * 10 { play.call() }
    play.answer(none)
    play.advance(200)
    for duck in everyone {
      (x, y) = pose_of(play, duck).place
      expect 20.0 < x < scene_width - 20.0 and 50.0 < y < scene_height - 10.0
      expect (x - before[duck].0).hypot(y - before[duck].1) < 45.0
    }
  }
}
