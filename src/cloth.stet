// What an inspector sees of the cloth.
import ./points { Points, PointsTable }
import ./refusal { Refusal }
import ./units { Code, Length, Span, Stamp, Width }

pub type PointsRate = Int where 0 <= it <= 100_000  // points for each 100 square meters

// Inspected cloth of one shade group, with its narrowest width.
pub data Stretch { span: Span, width_cm: Width, shade: Code, seen: Stamp }

// `table_version` is the points table that scored it.
pub data Flaw {
  span: Span,
  kind: Code,
  size_cm: Length,
  points: Points,
  table_version: Int,
  seen: Stamp,
}

// A flaw as it's reported: the cloth that it takes up along the roll, and its size across.
pub data Sighting { kind: Code, span: Span, across_cm: Width }

const cm_per_meter = 100

// A flaw is scored by its larger dimension. One that runs along the roll scores again for each
// meter that it starts, or a piece could be flawed from end to end and only get a few points.
pub fn Sighting.score(self, scores: PointsTable, table_version: Int, seen: Stamp) -> List<Flaw> {
  size_cm = max(@span.length(), @across_cm)
  points = scores.score(@kind, size_cm) else fail Refusal.not_in_points_table
  var flaws = List<Flaw>()
  for from_cm in @span.from_cm..@span.to_cm by cm_per_meter {
    span = Span { from_cm, to_cm: min(from_cm + cm_per_meter, @span.to_cm) }
    flaws.push(Flaw { span, kind: @kind, size_cm, points, table_version, seen })
  }

  flaws
}
