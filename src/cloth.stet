// What an inspector sees of the cloth.
import ./points { Points }
import ./units { Code, Length, Span, Stamp, Width }

pub type PointsRate = Int where 0 <= it <= 100_000  // points for each 100 square meters

// Inspected cloth of one shade group, with its narrowest width.
pub data Stretch { span: Span, width_cm: Width, shade: Code, seen: Stamp }

// `table_version` is the points table that scored it.
pub data Flaw {
  span: Span,
  kind: Code,
  size_cm: Length,
  points: Points,
  table_version: Int,
  seen: Stamp,
}
