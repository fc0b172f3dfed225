// Short ways to build the values that tests need.
import random
import ./cloth { Flaw, Stretch }
import ./order { Order, ShortPieces, Terms }
import ./points { Points }
import ./roll { Roll, Ticket }
import ./units { Code, Length, Position, Span, Stamp, Width }

pub fn stamp() -> Stamp { Stamp { by: "bilal", at: Moment.epoch() } }

pub fn span(from_cm: Position, to_cm: Position) -> Span { Span { from_cm, to_cm } }

pub fn stretch(
  from_cm: Position,
  to_cm: Position,
  width_cm: Width = 100,
  shade: Str = "A",
) -> Stretch {
  Stretch { span: span(from_cm, to_cm), width_cm, shade, seen: stamp() }
}

pub fn flaw(from_cm: Position, to_cm: Position, points: Points = 4) -> Flaw {
  Flaw {
    span: span(from_cm, to_cm),
    kind: "SLUB",
    size_cm: to_cm - from_cm,
    points,
    table_version: 1,
    seen: stamp(),
  }
}

// The cloth is a meter wide, so its 100 meters are 100 square meters.
pub fn ticket() -> Ticket {
  Ticket {
    mill: "Indus",
    fabric: "LAWN",
    length_cm: 10_000,
    width_cm: 100,
    max_points_per_100_m2: 20,
  }
}

pub fn inspected(stretches: [Stretch], flaws: [Flaw] = []) -> Roll {
  var roll = Roll(ticket())
  for seen in stretches { roll.inspect(seen) }
  for found in flaws { roll.add_flaw([found]) }
  roll
}

pub fn ended(stretches: [Stretch], flaws: [Flaw] = []) -> Roll {
  var roll = inspected(stretches, flaws)
  roll.end(roll.measured_cm)
  roll
}

// A buyer who takes no flaws and no short pieces, in any shades.
pub fn strict(pieces: Int, piece_cm: Length) -> Terms {
  Terms {
    buyer: "Noor",
    fabric: "LAWN",
    pieces,
    piece_cm,
    min_width_cm: 100,
    max_points_per_100_m2: 0,
    one_shade: false,
  }
}

pub fn with_shorts(terms: Terms, count: Int, min_cm: Length) -> Terms {
  Terms { ..terms, short_pieces: ShortPieces { count, min_cm } }
}

// Without a `shade`, the first piece decides which.
pub fn in_one_shade(terms: Terms, shade: Str? = none) -> Terms {
  Terms { ..terms, one_shade: true, shade }
}

pub fn placed(terms: Terms) -> Order { Order(terms, Moment.epoch()) }

// The orders with ids, which are their indexes.
pub fn numbered(orders: [Order]) -> List<(Text, Order)> {
  List.filled_by(orders.size, at => ("{at}", orders[at]))
}

// Generated rolls and orders. They're tiny, so that edges often meet and a model can try every cut.
type Few = Int where 1 <= it <= 4
type Small = Int where 1 <= it <= 16
type Place = Int where 0 <= it < 80

data DrawnStretch { length_cm: Small, is_narrow: Bool, is_dark: Bool }
data DrawnFlaw { at_cm: Place, length_cm: Few, points: Few }
type DrawnStretches = List<DrawnStretch> where 1 <= it.size <= 5
type DrawnFlaws = List<DrawnFlaw> where it.size <= 6
pub data DrawnRoll { stretches: DrawnStretches, flaws: DrawnFlaws }

// The roll, inspected to its end. Its flaws have 0 to 3 points. `scale` stretches it, though the
// flaws stay small.
pub fn DrawnRoll.build(self, scale: Int = 1) -> Roll {
  var roll = Roll(ticket())
  for drawn in @stretches {
    width_cm = if drawn.is_narrow { 80 } else { 100 }
    shade = if drawn.is_dark { "B" } else { "A" }
    to_cm = roll.measured_cm + drawn.length_cm * scale
    roll.inspect(stretch(roll.measured_cm, to_cm, width_cm, shade))
  }

  for drawn in @flaws {
    from_cm = drawn.at_cm * scale % roll.measured_cm
    roll.add_flaw([
      flaw(from_cm, min(from_cm + drawn.length_cm, roll.measured_cm), drawn.points - 1),
    ])
  }

  roll.end(roll.measured_cm)
  roll
}

// The shortest offcut, before it's scaled.
pub type DrawnShortest = Int where 1 <= it <= 20

type DrawnShade = mixed | one | dark

pub data DrawnOrder {
  pieces: Few,
  piece_cm: Small,
  short_count: Few,
  short_cm: Small,
  takes_narrow: Bool,
  leniency: Few,
  max_flaw_points: Few,
  shade: DrawnShade,
}

pub type DrawnOrders = List<DrawnOrder> where 1 <= it.size <= 3

// The order, which allows 0 to 3 points in 10 centimeters of full width, before it's scaled.
pub fn DrawnOrder.build(self, scale: Int = 1) -> Order {
  placed(Terms {
    ..strict(@pieces, @piece_cm * scale),
    short_pieces: if @short_cm < @piece_cm {
      ShortPieces { count: @short_count, min_cm: @short_cm * scale }
    } else {
      none
    },
    min_width_cm: if @takes_narrow { 80 } else { 100 },
    max_points_per_100_m2: (@leniency - 1) * 1_000 / scale,
    max_flaw_points: @max_flaw_points,
    one_shade: @shade is not :mixed,
    shade: if @shade is :dark { "B" } else { none },
  })
}

// A roll and its orders, drawn evenly. Generated parameters lean toward the ends of their ranges,
// and vary from run to run, so they don't suit a test of an average.
pub fn draw_case(edit rng: random.Rng) -> (DrawnRoll, DrawnOrders) {
  var stretches = List<DrawnStretch>(), flaws = List<DrawnFlaw>(), orders = List<DrawnOrder>()
  for _ in 0..=rng.below(5) {
    stretches.push(DrawnStretch {
      length_cm: 1 + rng.below(16),
      is_narrow: rng.below(4) == 0,
      is_dark: rng.below(4) == 0,
    })
  }

  for _ in 0..rng.below(7) {
    flaws.push(DrawnFlaw {
      at_cm: rng.below(80),
      length_cm: 1 + rng.below(4),
      points: 1 + rng.below(4),
    })
  }

  for _ in 0..=rng.below(3) {
    orders.push(DrawnOrder {
      pieces: 1 + rng.below(4),
      piece_cm: 1 + rng.below(16),
      short_count: 1 + rng.below(4),
      short_cm: 1 + rng.below(16),
      takes_narrow: rng.below(2) == 0,
      leniency: 1 + rng.below(4),
      max_flaw_points: 1 + rng.below(4),
      shade: DrawnShade.all[rng.below(3)],
    })
  }

  (DrawnRoll { stretches, flaws }, orders)
}

fn pick(edit rng: random.Rng, choices: [Int]) -> Int { choices[rng.below(choices.size)] }

// Whole meters, give or take a centimeter, so that lengths often only just fit.
fn draw_length(edit rng: random.Rng) -> Int {
  100 * (1 + rng.below(pick(edit rng, [10, 40]))) + pick(edit rng, [-1, 0, 0, 0, 1])
}

// A roll of real size in these shades, whose end hasn't been reported. Each of its stretches is
// sound, or has flaws all along it, often about as many as the ticket allows.
pub fn draw_real_roll(edit rng: random.Rng, shades: [Str] = ["A", "B", "C"]) -> Roll {
  var roll = Roll(Ticket { ..ticket(), max_points_per_100_m2: pick(edit rng, [0, 20, 20, 20, 35]) })
  for _ in 0..=rng.below(3 * shades.size) {
    (from_cm, to_cm) = (roll.measured_cm, roll.measured_cm + draw_length(edit rng))
    width_cm = pick(edit rng, [99, 100, 100, 100, 150])
    roll.inspect(stretch(from_cm, to_cm, width_cm, shades[rng.below(shades.size)]))

    most_apart_cm = pick(edit rng, [400, 1_000, 2_000, 100_000])
    var at_cm = from_cm + rng.below(most_apart_cm)
    while at_cm < to_cm {
      points = pick(edit rng, [0, 1, 1, 1, 1, 2, 4])
      roll.add_flaw([flaw(at_cm, min(at_cm + pick(edit rng, [1, 3, 60]), to_cm), points)])
      at_cm += rng.below(most_apart_cm)
    }
  }

  roll
}

// One to four orders for such a roll. Each is in any shades, in one, or in that of a stretch, which
// its pieces often just fill.
pub fn draw_real_orders(edit rng: random.Rng, roll: Roll) -> List<Order> {
  List.filled_by(1 + rng.below(4), _ => {
    seen = roll.stretches[rng.below(roll.stretches.size)]
    piece_cm = pick(edit rng, [draw_length(edit rng), seen.span.length() / (1 + rng.below(4))])
    is_named = rng.below(2) == 0
    terms = Terms {
      ..strict(1 + rng.below(8), piece_cm),
      min_width_cm: pick(edit rng, [95, 100]),
      max_points_per_100_m2: pick(edit rng, [0, 0, 10, 20, 100]),
      one_shade: is_named or rng.below(2) == 0,
      shade: if is_named { seen.shade } else { none },
    }

    if rng.below(3) > 0 { return placed(terms) }
    placed(with_shorts(terms, 1 + rng.below(3), 1 + rng.below(piece_cm - 1)))
  })
}

pub fn draw_real_shortest(edit rng: random.Rng) -> Length? {
  if rng.below(2) == 0 { none } else { draw_length(edit rng) }
}
