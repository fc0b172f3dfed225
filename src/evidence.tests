// The sample ticket is for 100 meters of cloth that's a meter wide, with at most 20 points.
import ./samples { ended, flaw, inspected, span, stamp, stretch }

test "a roll that just meets its ticket gives no grounds" {
  evidence = Evidence(ended([stretch(0, each(10_000, 10_001))], [flaw(0, 1, 20)]))
  expect evidence.is_final and evidence.grounds.is_empty() and evidence.shortage_cm == 0
}

test "each way of missing the ticket is a ground" {
  expect Evidence(ended([stretch(0, 9_999)])).grounds == [:short_length]
  expect Evidence(ended([stretch(0, 1, 99), stretch(1, 10_000)])).grounds == [:narrow_width]
  expect Evidence(ended([stretch(0, 10_000)], [flaw(0, 1, 21)])).grounds == [:too_many_points]
  expect Evidence(ended([stretch(0, 1, shade: "B"), stretch(1, 10_000)])).grounds
    == [:shade_variation]
}

test "a roll isn't called short or over its points before its end" {
  evidence = Evidence(each(inspected([]), inspected([stretch(0, 100)], [flaw(0, 1)])))
  expect not evidence.is_final and evidence.grounds.is_empty() and evidence.shortage_cm is none
}

test "the totals use the measured cloth, and each removal shows its own faults" {
  var roll =
    ended([stretch(0, 1_000, 90), stretch(1_000, 8_000)], [flaw(500, 510), flaw(5_000, 5_001, 3)])
  for removed in [span(0, 600), span(600, 1_200), span(1_200, 1_300)] {
    roll.remove(removed, stamp())
  }

  evidence = Evidence(roll)
  expect evidence.shortage_cm == 2_000 and evidence.narrow_cm == 1_000
  expect evidence.points == 7 and evidence.allowed_points == 15  // in 79 square meters
  expect evidence.points_per_100_m2 == 8.87
  expect evidence.waste.map(it => (it.points, it.narrow_cm)) == [(4, 600), (0, 400), (0, 0)]
}
