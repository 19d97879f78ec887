// What the mother can see of the road. She looks at it aslant, so the hedge hides a stretch that
// lies farther up the road in each lane than in the one before.
import ./road { Lane }
import ./span { Span }
import ./vehicle { Vehicle }

// The lines of sight meet this far down the road from the ducks' path, and this many lanes' widths
// to the side.
pub const viewpoint = 80_000
const slant = 26

// These two are distances in the nearest lane.
const edge_of_view = 82_000
const hedge_end = 6500

// Where a line of sight that meets the nearest lane at `distance` meets another lane.
fn sight_line(distance: Int, lane: Lane) -> Int { distance + (distance + viewpoint) * lane / slant }

pub fn comes_into_view(vehicle: Vehicle) -> Int { vehicle.time_at(view_limit(vehicle.lane)) }

pub fn view_limit(lane: Lane) -> Int { sight_line(edge_of_view, lane) }

// Where the line of sight to a vehicle's nose meets the nearest lane.
fn bearing(vehicle: Vehicle, time: Int) -> Int {
  (vehicle.distance_at(time) + viewpoint) * slant / (slant + vehicle.lane) - viewpoint
}

// A large vehicle can screen a small one that's a lane or two beyond it.
pub fn screens(screen: Vehicle, vehicle: Vehicle, time: Int) -> Bool {
  screen.kind.build == :large
    and vehicle.kind.build == :small
    and screen.lane < vehicle.lane <= screen.lane + 2
    and -screen.kind.width <= bearing(vehicle, time) - bearing(screen, time) <= screen.kind.length
}

// `reach` is how far up the nearest lane it hides.
pub data Hedge { reach: Int }

pub fn Hedge.stretch(self, lane: Lane) -> Span {
  Span { from: sight_line(hedge_end, lane), to: sight_line(@reach, lane) }
}

// Where a vehicle's nose can be while all of it is hidden.
pub fn Hedge.hiding_places(self, vehicle: Vehicle) -> Span {
  stretch = @stretch(vehicle.lane)
  Span { from: stretch.from, to: stretch.to - vehicle.kind.length }
}

// From when a vehicle's tail goes in until its nose is due out.
pub fn Hedge.time_hidden(self, vehicle: Vehicle) -> Span {
  places = @hiding_places(vehicle)
  Span { from: vehicle.time_at(places.to), to: vehicle.time_at(places.from) }
}
