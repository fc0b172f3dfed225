import ./samples { flaw, inspected, span, stamp, stretch, strict, with_shorts }

test "a label describes its piece, and places the flaws from the piece's start" {
  terms = Terms { ..with_shorts(strict(1, 3_005), 1, 100), max_points_per_100_m2: 20 }
  var roll =
    inspected([stretch(0, 4_000, 110)], [flaw(3_099, 3_110, 3), flaw(0, 10), flaw(90, 105, 1)])
  roll.remove(span(0, 100), stamp())
  _ = roll.cut_piece(span(100, 3_100), "O1", terms.tolerance(), stamp())

  label = Label("R1", roll, 2, terms)
  expect (label.length_cm, label.short_by_cm, label.width_cm, label.points) == (3_000, 5, 110, 4)
  expect label.points_per_100_m2 == 12.13
  expect label.flaws.map(it => (it.from_cm, it.to_cm, it.points)) == [(0, 5, 1), (2_999, 3_000, 3)]
  expect label.html().text().contains("<b>30.00 m</b> (short by 0.05 m)")
}
