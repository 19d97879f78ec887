// At the call, the player is asked where some hidden vehicles have got to. The call's own timing
// couldn't say which vehicle had been misjudged, or by how much.
import ./sight { Hedge }
import ./span { Span }
import ./vehicle { Build, Vehicle }

// There's nothing to judge about a vehicle that has only just gone in.
const shortest_absence = 400

// A vehicle that's being asked about. Its nose is at `start` until it's moved, and can be put
// anywhere in `room`, or at its end. A drag holds it `grip` behind its nose.
pub data Query { vehicle: Vehicle, room: Span, start: Int, grip: Int }

pub fn road_query(vehicle: Vehicle, hedge: Hedge) -> Query {
  room = hedge.hiding_places(vehicle)
  Query { vehicle, room, start: room.to, grip: vehicle.kind.length / 2 }
}

// `distance` is where the player put its nose.
pub data Guess { vehicle: Vehicle, time: Int, distance: Int }

// It's positive if the vehicle was judged to be farther away than it was.
pub fn Guess.error(self) -> Int { @distance - @vehicle.distance_at(@time) }

// Of each build, the hidden vehicle that's due first.
pub fn vehicles_to_place(traffic: [Vehicle], hedge: Hedge, time: Int) -> List<Vehicle> {
  hidden = traffic.filter(vehicle => {
    absence = hedge.time_hidden(vehicle)
    absence.from + shortest_absence <= time < absence.to
  })

  Build.all.filter_map(
    build => hidden
      .filter(vehicle => vehicle.kind.build == build)
      .min_by(vehicle => vehicle.arrival)
  )
}
