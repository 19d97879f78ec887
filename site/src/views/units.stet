// Puts the rules' milliseconds into words.

pub fn seconds(milliseconds: Int) -> Text { "{(F64(milliseconds) / 1000.0).to_fixed(1)} s" }
