// The evidence for a claim against the mill: how a roll differs from its ticket.
import json { Json }
import ./cloth { Flaw, MeasuredRate, Stretch }
import ./roll { Balance, Roll, Ticket }
import ./units { Span, Stamp }

pub type Ground = short_length | narrow_width | too_many_points | shade_variation

// Waste isn't always the mill's fault, so each removal shows what was wrong with its cloth.
pub data Removal { span: Span, points: Int, narrow_cm: Int, shades: List<Text>, made: Stamp }

// The shortage is none until the roll's end is reported, and the rate until some is inspected.
pub data Evidence is Json {
  ticket: Ticket,
  is_final: Bool,
  grounds: List<Ground>,
  balance: Balance,
  shortage_cm: Int?,
  narrow_cm: Int,
  points: Int,
  allowed_points: Int,
  points_per_100_m2: MeasuredRate?,
  shades: List<Text>,
  waste: List<Removal>,
  stretches: List<Stretch>,
  flaws: List<Flaw>,
}

const whole_roll = Span { from_cm: 0, to_cm: units.max_cm }

pub fn Evidence.new(roll: Roll) -> Evidence {
  spec measured_cm2 = roll.stretches.sum(it => (it.span.to_cm - it.span.from_cm) * it.width_cm)
  spec all_points = roll.flaws.sum(flaw => flaw.points)
  spec points_by_rate = roll.ticket.max_points_per_100_m2 * measured_cm2

  // The mill is blamed for just the ways in which the roll misses its ticket.
  claim result.grounds.has(:short_length)
    == (roll.has_ended and roll.measured_cm < roll.ticket.length_cm)
  claim result.grounds.has(:narrow_width)
    == roll.stretches.any(stretch => stretch.width_cm < roll.ticket.width_cm)
  claim result.grounds.has(:too_many_points)
    == (roll.has_ended and all_points * 1_000_000 > points_by_rate)
  claim result.grounds.has(:shade_variation) == any a in roll.stretches {
    any b in roll.stretches { a.shade != b.shade }
  }

  claim result.is_final == roll.has_ended and (result.shortage_cm is not none) == roll.has_ended
  claim if result.shortage_cm is some(short) {
    short == max(roll.ticket.length_cm - roll.measured_cm, 0)
  }

  claim result.narrow_cm == roll.stretches.sum(it => {
    if it.width_cm < roll.ticket.width_cm { it.span.to_cm - it.span.from_cm } else { 0 }
  })

  // Each of the roll's flaws is listed once, and counts in each removal that it touches.
  claim is_permutation(result.flaws, roll.flaws)
  claim every removal in result.waste {
    removal.points == cloth.points_in(roll.flaws, removal.span)
  }

  claim result.points == all_points
  claim result.allowed_points == points_by_rate / 1_000_000
  claim match result.points_per_100_m2 {
    some(rate) => cloth.is_rate(rate, all_points, measured_cm2)
    none => roll.stretches.is_empty()
  }

  area_cm2 = roll.stretches.sum(stretch => stretch.span.length() * stretch.width_cm)
  points = points_in(roll, whole_roll)
  allowed_points = cloth.allowed_points(roll.ticket.max_points_per_100_m2, area_cm2)
  shortage_cm = max(roll.ticket.length_cm - roll.measured_cm, 0)
  narrow_cm = narrow_cm_in(roll, whole_roll)
  shades = shades_in(roll, whole_roll)
  prove if shades.size <= 1 {
    every stretch in roll.stretches { stretch.shade == shades[0] }
  }

  // The length and the points are judged on the whole roll, since the rest may make up for them.
  var grounds = List<Ground>()
  if roll.has_ended and shortage_cm > 0 { grounds.push(:short_length) }
  if narrow_cm > 0 { grounds.push(:narrow_width) }
  if roll.has_ended and points > allowed_points { grounds.push(:too_many_points) }
  if shades.size > 1 { grounds.push(:shade_variation) }

  waste = roll.cuts.filter(cut => cut.is_waste()).map(cut => Removal {
    span: cut.span,
    points: points_in(roll, cut.span),
    narrow_cm: narrow_cm_in(roll, cut.span),
    shades: shades_in(roll, cut.span),
    made: cut.made,
  })

  Evidence {
    ticket: roll.ticket,
    is_final: roll.has_ended,
    grounds,
    balance: roll.balance(),
    shortage_cm: if roll.has_ended { shortage_cm } else { none },
    narrow_cm,
    points,
    allowed_points,
    points_per_100_m2: if area_cm2 > 0 { cloth.measured_rate(points, area_cm2) } else { none },
    shades,
    waste,
    stretches: roll.stretches,
    flaws: roll.flaws.sorted_by(flaw => flaw.span.from_cm),
  }
}

fn points_in(roll: Roll, span: Span) -> Int {
  claim result == cloth.points_in(roll.flaws, span)

  roll.flaws.filter(flaw => flaw.span.overlaps(span)).sum(flaw => flaw.points)
}

// How much of `span` is narrower than the ticket says.
fn narrow_cm_in(roll: Roll, span: Span) -> Int {
  roll.stretches
    .filter(stretch => stretch.span.overlaps(span) and stretch.width_cm < roll.ticket.width_cm)
    .sum(stretch => min(stretch.span.to_cm, span.to_cm) - max(stretch.span.from_cm, span.from_cm))
}

fn shades_in(roll: Roll, span: Span) -> List<Text> {
  claim every stretch in roll.stretches {
    if stretch.span.overlaps(span) { result.has(stretch.shade) }
  }

  claim every shade in result {
    any stretch in roll.stretches { stretch.span.overlaps(span) and stretch.shade == shade }
  }

  claim if result.size > 1 { result[0] != result[1] }

  var shades = Set<Text>()
  for done, stretch in roll.stretches {
    invariant every seen in roll.stretches[..done] {
      if seen.span.overlaps(span) { shades.has(seen.shade) }
    }

    if stretch.span.overlaps(span) { shades.add(stretch.shade) }
  }

  shades.keys()
}
