// Puts the rules' milliseconds and millimeters into words.

// It's in tenths, unless that would round it away.
pub fn seconds(milliseconds: Int) -> Text {
  places = if 0 < milliseconds.abs() < 50 { 3 } else { 1 }
  "{(F64(milliseconds) / 1000.0).to_fixed(places)} s"
}

pub fn meters(millimeters: Int) -> Text { "{(F64(millimeters) / 1000.0).to_fixed(1)} m" }

pub fn whole_meters(millimeters: Int) -> Text { "{(millimeters + 500).floor_div(1000)} m" }
