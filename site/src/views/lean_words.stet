// The words that the roads' answer and the eye test's have in common.
import ../rules/lean { Lean, slack }
import ./units { meters, whole_meters }

pub table answer_for(lean: Lean) -> Str {
  :too_few    => "It's too soon to say."
  :farther    => "Yes."
  :nearer     => "No, they seem nearer."
  :no_pattern => "Not consistently."
}

pub const caveat = "It's only an early sign."

pub const beyond_slack = "over {whole_meters(slack)}"

// An average this small would be written as 0.0 m.
pub fn is_negligible(average: Int) -> Bool { average.abs() < 50 }

pub fn describe_average(error: Int) -> Text {
  if is_negligible(error) { return "On average, spot on." }
  "On average, {meters(error.abs())} too {if error > 0 { "far" } else { "near" }}."
}
