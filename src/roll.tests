import ./samples { ended, flaw, inspected, span, stamp, stretch }

test "reports can't skip cloth or repeat it" {
  var roll = inspected([stretch(0, 500)])
  expect roll.inspect(stretch(each(0, 499, 501), 900)) fails :not_next_stretch
  roll.inspect(stretch(500, 900))
  expect roll.measured_cm == 900
}

test "a flaw has to be in inspected cloth" {
  var roll = inspected([stretch(0, 500)], [flaw(499, 500)])
  expect roll.add_flaw([flaw(499, 501)]) fails :not_inspected
}

test "a roll ends where the last report did" {
  var roll = inspected([stretch(0, 500)])
  expect roll.end(501) fails :not_inspected
  expect roll.end(499) fails :inspected_farther
  roll.end(500)
  expect roll.inspect(stretch(500, 900)) fails :roll_ended
}

test "a roll has room for 2,000 reports and flaws" {
  var roll =
    inspected(List.filled_by(2_000, i => stretch(i, i + 1)), List.filled(2_000, flaw(0, 1)))
  expect roll.inspect(stretch(2_000, 2_001)) fails :roll_is_full
  expect roll.add_flaw([flaw(0, 1)]) fails :roll_is_full
}

test "a flaw needs room for all of its meters, on the roll or in waste" {
  var roll = inspected([stretch(0, 500)], List.filled(1_999, flaw(0, 1)))
  if each(false, true) { roll.remove(span(0, 500), stamp()) }
  expect roll.add_flaw([flaw(0, 100), flaw(100, 101)]) fails :roll_is_full
  roll.add_flaw([flaw(0, 100)])
  expect roll.add_flaw([flaw(0, 1)]) fails :roll_is_full
}

// This allows 2 points in 10 meters of cloth that's a meter wide.
const usual = Tolerance { min_width_cm: 90, max_points_per_100_m2: 20, max_flaw_points: 2 }

fn Roll.cut_to(edit self, to_cm: Position) -> Grade {
  @cut_piece(span(@cut_cm, to_cm), "O1", usual, stamp())
}

test "a piece may use all of its allowance, at its narrowest width" {
  var roll = inspected([stretch(0, 1_000)], [flaw(0, 1, 1), flaw(998, 999, 1)])
  expect roll.cut_to(999) fails :too_many_points
  expect roll.cut_to(1_000) == Grade { shade: "A", width_cm: 100, points: 2, worst_flaw: 1 }

  var pinched = inspected([stretch(0, 999), stretch(999, 1_000, 99)], [flaw(0, 1, 2)])
  expect pinched.cut_to(1_000) fails :too_many_points
}

test "a piece may end where the trouble starts, but not a centimeter later" {
  troubles: List<(Stretch, List<Flaw>, Refusal)> = [
    (stretch(500, 9_000, 89), [], :too_narrow),
    (stretch(500, 9_000, shade: "B"), [], :mixed_shades),
    (stretch(500, 9_000), [flaw(500, 510, 3)], :flaw_too_serious),
  ]
  for (next, flaws, refused) in troubles {
    var roll = inspected([stretch(0, 500), next], flaws)
    expect roll.cut_to(501) fails e and e == refused
    expect roll.cut_to(500).points == 0
  }
}

test "a flaw that a cut goes through counts in both pieces" {
  var roll = inspected([stretch(0, 2_000)], [flaw(999, 1_001, 2)])
  expect roll.cut_to(1_000).points == 2
  expect roll.cut_to(2_000).points == 2
}

test "cuts come off the loose end, from inspected cloth, and add up" {
  var roll = inspected([stretch(0, 1_000)])
  expect roll.cut_to(1_001) fails :not_inspected
  _ = roll.cut_to(600)
  expect roll.remove(span(599, 700), stamp()) fails :already_cut
  expect roll.remove(span(601, 700), stamp()) fails :not_at_loose_end
  expect roll.add_flaw([flaw(599, 601)]) fails :already_cut
  roll.remove(span(600, 700), stamp())
  expect roll.balance() == Balance {
    measured_cm: 1_000,
    pieces_cm: 600,
    waste_cm: 100,
    remainder_cm: 300,
    offcuts_cm: 0,
  }
}

test "a rewind takes back what was reported past it, but no cloth that has been cut" {
  var roll = ended([stretch(0, 600), stretch(600, 9_000)], [flaw(490, 510), flaw(500, 501)])
  _ = roll.cut_to(400)
  expect roll.rewind(399) fails :already_cut
  expect roll.rewind(9_001) fails :not_inspected
  expect roll.rewind(500) fails ThroughAFlaw { nearest_cm: 490 }
  roll.remove(span(400, 500), stamp())
  roll.rewind(500)
  expect roll.stretches == [stretch(0, 500)]
  expect roll.flaws == [Flaw { ..flaw(490, 510), span: span(490, 500) }]
  expect roll.cut_to(501) fails :not_inspected
  roll.inspect(stretch(500, 900))
}

test "a ticket can be corrected, except for the fabric of cloth that's been sold" {
  var roll = inspected([stretch(0, 500)])
  roll.correct_ticket(Ticket { ..roll.ticket, fabric: "SILK" })
  _ = roll.cut_to(400)
  expect roll.correct_ticket(Ticket { ..roll.ticket, fabric: "LAWN" }) fails :fabric_is_fixed
  roll.correct_ticket(Ticket { ..roll.ticket, length_cm: 700 })
  expect roll.ticket.fabric == "SILK" and roll.ticket.length_cm == 700
}

test "cuts from an offcut count toward a roll's 2,000, and fix its fabric" {
  var roll = inspected([stretch(0, 9_000)])
  roll.set_aside(span(0, 5_000), stamp())
  roll.correct_ticket(Ticket { ..roll.ticket, fabric: "SILK" })
  _ = roll.cut_piece(span(0, 1), "O1", usual, stamp(), offcut: 1)
  expect roll.correct_ticket(Ticket { ..roll.ticket, fabric: "LAWN" }) fails :fabric_is_fixed

  for at in 1..1_999 { roll.remove(span(at, at + 1), stamp(), offcut: 1) }
  expect roll.remove(span(1_999, 5_001), stamp(), offcut: 1) fails :outside_offcut
  expect roll.remove(span(1_999, 5_000), stamp(), offcut: 1) fails :roll_is_full
  expect roll.set_aside(span(5_000, 6_000), stamp()) fails :roll_is_full
}
