// What the mother can see of the road. She looks at it aslant, so the hedge hides a stretch that
// lies farther up the road in each lane than in the one before.
import ./road { Lane }
import ./span { Span }
import ./vehicle { Vehicle }

// How far back from the ducks' path the lines of sight meet.
pub const viewpoint = 80_000

// These two are distances in the nearest lane.
const edge_of_view = 82_000
const hedge_end = 6500

// Where a line of sight that meets the nearest lane at `distance` meets another lane.
fn sight_line(distance: Int, lane: Lane) -> Int { distance + (distance + viewpoint) * lane / 26 }

pub fn comes_into_view(vehicle: Vehicle) -> Int { vehicle.time_at(view_limit(vehicle.lane)) }

pub fn view_limit(lane: Lane) -> Int { sight_line(edge_of_view, lane) }

// `reach` is how far up the nearest lane it hides.
pub data Hedge { reach: Int }

pub fn Hedge.stretch(self, lane: Lane) -> Span {
  Span { from: sight_line(hedge_end, lane), to: sight_line(@reach, lane) }
}

// Where a vehicle's nose can be while all of it is hidden.
pub fn Hedge.hiding_places(self, vehicle: Vehicle) -> Span {
  stretch = @stretch(vehicle.lane)
  Span { from: stretch.from, to: stretch.to - vehicle.kind.length }
}

// From when a vehicle's tail goes in until its nose is due out.
pub fn Hedge.time_hidden(self, vehicle: Vehicle) -> Span {
  places = @hiding_places(vehicle)
  Span { from: vehicle.time_at(places.to), to: vehicle.time_at(places.from) }
}
