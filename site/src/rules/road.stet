// The road's measurements. All the rules count in whole millimeters and milliseconds, so they're
// exact, and a speed in millimeters a millisecond is also in meters a second.
//
// A "distance" runs up the road from the middle of the ducks' path, and is negative past it.
// "Across" runs along that path, from the near curb.

pub const lane_width = 3000

// The ducks' path reaches this far up the road, and as far down it.
pub const path_reach = 1200

// Lane 0 is the nearest.
pub type Lane = Int where 0 <= it <= 3

pub fn lane_middle(lane: Lane) -> Int { lane * lane_width + lane_width / 2 }
