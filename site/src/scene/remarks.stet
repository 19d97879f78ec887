// What the ducks and the drivers have to say.
import browser
import ../rules/brood { duckling_count, mother }
import ../rules/play { Play }
import ../rules/road { lane_middle }
import ./brush { Brush, Color, ink, white }
import ./camera { Point, meters, project, scene_width }
import ./family { pose_of }
import ./roadway { Sighting }

pub fn paint_remarks(brush: Brush, play: Play, sightings: [Sighting]) {
  crossing = play.crossing else return
  if sightings.last_where(seen => seen.skid is some(skid) and skid.seconds_ago < 1.6)
      is some(seen) {
    (nose, across) = (meters(seen.distance), meters(lane_middle(seen.vehicle.lane)))
    paint_bubble(brush, project(nose + 3.5, across, up: 3), "SCREEECH!", color: 0xffd84a)
  }

  (leader, straggler) = (pose_of(play, mother), pose_of(play, duckling_count))
  if leader.is_cross {
    paint_bubble(brush, (leader.place.0 + 24.0, leader.place.1 - 62.0), "QUACK!")
  } else if crossing.is_clean() and play.now >= crossing.finish() + 900 {
    paint_bubble(brush, (leader.place.0, leader.place.1 - 54.0), "…five, six!")
  }

  // This one leans away from the file, or it would hide the ducklings in front.
  if crossing.departure < play.now < crossing.departure + 1500 {
    paint_bubble(
      brush,
      (straggler.place.0 - 10.0, straggler.place.1 - 32.0),
      "Wait for me!",
      size: 0.75,
      lean: -1.0,
    )
  }
}

// A speech bubble whose tail ends at `tip`. A `lean` of -1 puts all its words to the left of that.
pub fn paint_bubble(
  brush: Brush,
  tip: Point,
  words: Str,
  color: Color = white,
  size: F64 = 1.0,
  lean: F64 = 0.0,
) {
  pen = brush.pen
  pen.font = "bold 19px ui-rounded, system-ui, sans-serif"
  pen.text_align = :center
  reach = pen.measure_text(words).width / 2.0
  middle = lean * reach
  brush.placed((min(tip.0, scene_width - reach - 18.0), tip.1), size, 0, () => {
    brush.polygon([(0, 0), (-7, -10), (7, -10)], color)
    brush.line([(middle + 3.0 - reach, -24), (middle + reach - 3.0, -24)], 32, color)
    pen.fill_style = brush.style(ink)
    pen.fill_text(words, middle, -17)
  })
}
