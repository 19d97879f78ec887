// Paints all the vehicles on the road, in the right order.
import ../rules/vehicle { Kind, Paint, Vehicle }
import ./brush { Brush }
import ./vehicles { paint_vehicle }

pub data Sighting { vehicle: Vehicle, distance: Int }

const parade_time = 21_000

// One of each kind drives by while the player gets ready. They give nothing away about the round.
pub fn parade(clock: Int) -> List<Sighting> {
  Kind.all.map(kind => {
    lane = if kind.build == :small { 0 } else { 1 }
    vehicle = Vehicle {
      kind,
      paint: Paint.all[5 - Int(kind)],
      lane,
      speed: kind.fastest,
      arrival: 15_000,
    }

    time = (clock + Int(kind) * parade_time / 3 + 9500 + 2700 * lane) % parade_time
    Sighting { vehicle, distance: vehicle.distance_at(time) }
  })
}

pub fn paint_traffic(brush: Brush, sightings: [Sighting], lamps: F64) {
  in_view = sightings.filter(sighting => -32_000 < sighting.distance < 110_000)
  for sighting in in_view.sorted_by(sighting => (-sighting.vehicle.lane, -sighting.distance)) {
    paint_vehicle(brush, sighting.vehicle, sighting.distance, lamps: lamps)
  }
}
