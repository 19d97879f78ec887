// Puts the rules' milliseconds and millimeters into words.

pub fn seconds(milliseconds: Int) -> Text { "{(F64(milliseconds) / 1000.0).to_fixed(1)} s" }

pub fn meters(millimeters: Int) -> Text { "{(F64(millimeters) / 1000.0).to_fixed(1)} m" }

pub fn whole_meters(millimeters: Int) -> Text { "{(millimeters + 500).floor_div(1000)} m" }
