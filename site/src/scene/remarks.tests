import ../rules/level { Level }
import ../rules/round { time_limit }
import ../rules/traffic { make_round }
import ./camera { Point, scene_width }
import ./family { everyone }

// Whether a point is in the box round a bubble and its tail, even in a wide font.
fn covers(bubble: Bubble, point: Point) -> Bool {
  reach = 7.5 * F64(bubble.words.char_count())
  x = (point.0 - min(bubble.tip.0, scene_width - reach - 18.0)) / bubble.size
  y = (point.1 - bubble.tip.1) / bubble.size
  (x - bubble.lean * reach).abs() < reach + 13.0 and -40.0 < y < 0.0
}

test "no remark covers a duck's feet, body or head" (level: Level, seed: u32, moment: u16) {
  var play = Play(level, make_round(level, seed)).rerun(Int(moment) * 7919 % time_limit)
  var heard = Set<Text>()
  while play.phase != :over {
    play.advance(200)
    for remark in remarks_in(play, roadway.sightings(play, 0)) {
      _ = heard.add(remark.words)
      hidden = everyone.filter(duck => {
        (x, y) = pose_of(play, duck).place
        scale = if duck == mother { 1.0 } else { 0.45 }
        [(x, y), (x, y - 20.0 * scale), (x + 14.0 * scale, y - 48.0 * scale)].any(
          point => covers(remark, point)
        )
      })

      expect (remark.words, hidden) == (remark.words, [])
    }
  }

  is_bad = play.crossing?.is_clean() == false
  expect heard.has("SCREEECH!") == is_bad and heard.has("QUACK!") == is_bad
}
