// Places things along a chart's axis.
import ../rules/span { Span }

pub fn percent_along(axis: Span, point: Int) -> F64 {
  100.0 * F64(point - axis.from) / F64(axis.length())
}
