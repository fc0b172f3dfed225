// The sample ticket is for 100 meters of cloth that's a meter wide, with at most 20 points.
import ./cloth { Tolerance }
import ./samples { DrawnRoll, ended, flaw, inspected, span, stamp, stretch }

test "a roll that just meets its ticket gives no grounds" {
  evidence = Evidence(ended([stretch(0, each(10_000, 10_001))], [flaw(0, 1, 20)]))
  expect evidence.is_final and evidence.grounds.is_empty() and evidence.shortage_cm == 0
}

test "each way of missing the ticket is a ground" {
  expect Evidence(ended([stretch(0, 9_999)])).grounds == [:short_length]
  expect Evidence(ended([stretch(0, 1, 99), stretch(1, 10_000)])).grounds == [:narrow_width]
  expect Evidence(ended([stretch(0, 10_000)], [flaw(0, 1, 21)])).grounds == [:too_many_points]
  expect Evidence(ended([stretch(0, 1, shade: "B"), stretch(1, 10_000)])).grounds
    == [:shade_variation]
}

test "a roll isn't called short or over its points before its end" {
  evidence = Evidence(each(inspected([]), inspected([stretch(0, 100)], [flaw(0, 1)])))
  expect not evidence.is_final and evidence.grounds.is_empty() and evidence.shortage_cm is none
}

test "the totals use the measured cloth, and each removal shows its own faults" {
  var roll =
    ended([stretch(0, 1_000, 90), stretch(1_000, 8_000)], [flaw(500, 510), flaw(5_000, 5_001, 3)])
  for removed in [span(0, 600), span(600, 1_200), span(1_200, 1_300)] {
    roll.remove(removed, stamp())
  }

  evidence = Evidence(roll)
  expect evidence.shortage_cm == 2_000 and evidence.narrow_cm == 1_000
  expect evidence.points == 7 and evidence.allowed_points == 15  // in 79 square meters
  expect evidence.points_per_100_m2 == 8.87
  expect evidence.waste.map(it => (it.points, it.narrow_cm)) == [(4, 600), (0, 400), (0, 0)]
}

// One centimeter of the roll, and the flaws that touch it by their indexes.
data Centimeter { width_cm: Int, shade: Text, flaws: List<Int> }

fn centimeters(roll: Roll) -> List<Centimeter> {
  var all = List<Centimeter>()
  for seen in roll.stretches {
    all.grow_to(seen.span.to_cm, Centimeter {
      width_cm: seen.width_cm,
      shade: seen.shade,
      flaws: [],
    })
  }

  for at, found in roll.flaws {
    for cm in found.span.from_cm..found.span.to_cm { all[cm].flaws.push(at) }
  }

  all
}

// The points, the narrow centimeters and the shades of some of the roll's cloth.
fn faults(roll: Roll, cloth_cm: [Centimeter]) -> (Int, Int, List<Text>) {
  touched = Set.of(cloth_cm.flat_map(cm => cm.flaws))
  (
    touched.map(at => Int(roll.flaws[at].points)).sum(),
    cloth_cm.count(cm => cm.width_cm < roll.ticket.width_cm),
    Set.of(cloth_cm.map(cm => cm.shade)).keys(),
  )
}

// The ticket is set at each of the roll's own figures, and just to either side.
type Nudge = Int where -1 <= it <= 1
type CutLength = Int where 1 <= it <= 20
data DrawnCut { length_cm: CutLength, is_piece: Bool }
type DrawnCuts = List<DrawnCut> where it.size <= 5

test "the evidence agrees with a count of each centimeter" (
  drawn: DrawnRoll,
  cuts: DrawnCuts,
  nudges: [Nudge; 3],
  is_billed_narrow: Bool,
  has_ended: Bool,
) {
  var roll = drawn.build()
  if not has_ended { roll.rewind(roll.measured_cm) }
  anything = Tolerance { min_width_cm: 1, max_points_per_100_m2: 100_000, max_flaw_points: 100 }
  var removed = List<Span>()
  for cut in cuts {
    next = span(roll.cut_cm, roll.cut_cm + cut.length_cm)
    if cut.is_piece {
      _ = roll.cut_piece(next, "O1", anything, stamp()) catch _ { continue }
    } else if next.to_cm <= roll.measured_cm {
      roll.remove(next, stamp())
      removed.push(next)
    }
  }

  all = centimeters(roll)
  area_cm2 = all.sum(cm => cm.width_cm)
  points = faults(roll, all).0
  ticket = Ticket {
    ..roll.ticket,
    length_cm: max(all.size + nudges[0], 1),
    width_cm: (if is_billed_narrow { 80 } else { 100 }) + nudges[1],
    max_points_per_100_m2: (points * 1_000_000 / area_cm2 + nudges[2]).clamp(0, 100_000),
  }

  roll.correct_ticket(ticket)

  evidence = Evidence(roll)
  (_, narrow_cm, shades) = faults(roll, all)
  expect (evidence.points, evidence.narrow_cm, evidence.shades) == (points, narrow_cm, shades)
  expect evidence.grounds == Ground.all.filter(ground => match ground {
    :short_length => has_ended and all.size < ticket.length_cm
    :narrow_width => narrow_cm > 0
    :too_many_points => has_ended and points * 1_000_000 > ticket.max_points_per_100_m2 * area_cm2
    :shade_variation => shades.size > 1
  })

  // A rate that's shown never contradicts the grounds.
  rate = evidence.points_per_100_m2 else panic("some cloth was inspected")
  expect (rate.units > 100 * ticket.max_points_per_100_m2) == (points > evidence.allowed_points)

  expect evidence.waste.map(it => it.span) == removed
  for lost in evidence.waste {
    expect (lost.points, lost.narrow_cm, lost.shades)
      == faults(roll, all[lost.span.from_cm..lost.span.to_cm])
  }

  expect evidence.ticket == ticket and evidence.stretches == roll.stretches
  expect evidence.balance.waste_cm == removed.sum(it => it.length())
  expect evidence.flaws.map(it => it.span.from_cm).is_sorted()
  expect evidence.flaws.size == roll.flaws.size
  expect roll.flaws.all(found => evidence.flaws.has(found))
}
