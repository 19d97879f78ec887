// What the ducks and the drivers have to say.
import ../rules/brood { duckling_count, mother }
import ../rules/play { Play }
import ../rules/road { lane_middle }
import ./bubble { Bubble }
import ./camera { project, to_meters }
import ./family { pose_of }
import ./roadway { Sighting }

pub fn remarks_in(play: Play, sightings: [Sighting]) -> List<Bubble> {
  crossing = play.crossing else return []
  var said = List<Bubble>()
  if sightings.last_where(seen => seen.skid is some(skid) and skid.seconds_ago < 1.6)
      is some(seen) {
    said.push(screech(seen))
  }

  (leader, straggler) = (pose_of(play, mother), pose_of(play, duckling_count))
  if leader.is_cross {
    said.push(Bubble { tip: (leader.place.0 + 24.0, leader.place.1 - 62.0), words: "QUACK!" })
  } else if crossing.is_clean() and play.now >= crossing.finish() + 900 {
    said.push(Bubble { tip: (leader.place.0, leader.place.1 - 54.0), words: "…five, six!" })
  }

  // This one leans away from the file, or it would hide the ducklings in front.
  if crossing.departure < play.now < crossing.departure + 1500 {
    tip = (straggler.place.0 - 10.0, straggler.place.1 - 32.0)
    said.push(Bubble { tip, words: "Wait for me!", size: 0.75, lean: -1.0 })
  }

  said
}

fn screech(seen: Sighting) -> Bubble {
  (nose, across) = (to_meters(seen.distance), to_meters(lane_middle(seen.vehicle.lane)))

  // Once a vehicle is past the path, the ducks are seen over its roof, so this goes by its nose.
  (back, up) = if nose < 0.0 { (-0.5, 1.0) } else { (3.5, 3.0) }
  Bubble { tip: project(nose + back, across, up: up), words: "SCREEECH!", color: 0xffd84a }
}
