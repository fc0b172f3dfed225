// Short ways to build the values that tests need.
import ./cloth { Flaw, Stretch }
import ./order { Order, Terms }
import ./points { Points }
import ./roll { Roll, Ticket }
import ./units { Code, Length, Position, Span, Stamp, Width }

pub fn stamp() -> Stamp { Stamp { by: "bilal", at: Moment.epoch() } }

pub fn span(from_cm: Position, to_cm: Position) -> Span { Span { from_cm, to_cm } }

pub fn stretch(
  from_cm: Position,
  to_cm: Position,
  width_cm: Width = 100,
  shade: Str = "A",
) -> Stretch {
  Stretch { span: span(from_cm, to_cm), width_cm, shade, seen: stamp() }
}

pub fn flaw(from_cm: Position, to_cm: Position, points: Points = 4) -> Flaw {
  Flaw {
    span: span(from_cm, to_cm),
    kind: "SLUB",
    size_cm: to_cm - from_cm,
    points,
    table_version: 1,
    seen: stamp(),
  }
}

// The cloth is a meter wide, so its 100 meters are 100 square meters.
pub fn ticket() -> Ticket {
  Ticket {
    mill: "Indus",
    fabric: "LAWN",
    length_cm: 10_000,
    width_cm: 100,
    max_points_per_100_m2: 20,
  }
}

pub fn inspected(stretches: [Stretch], flaws: [Flaw] = []) -> Roll {
  var roll = Roll(ticket())
  for seen in stretches { roll.inspect(seen) }
  for found in flaws { roll.add_flaw(found) }
  roll
}

pub fn ended(stretches: [Stretch], flaws: [Flaw] = []) -> Roll {
  var roll = inspected(stretches, flaws)
  roll.end(roll.measured_cm)
  roll
}

// A buyer who takes no flaws and no short pieces, in any shades.
pub fn strict(pieces: Int, piece_cm: Length) -> Terms {
  Terms {
    buyer: "Noor",
    fabric: "LAWN",
    pieces,
    piece_cm,
    min_width_cm: 100,
    max_points_per_100_m2: 0,
    one_shade: false,
  }
}

pub fn placed(terms: Terms) -> Order { Order(terms, Moment.epoch()) }
