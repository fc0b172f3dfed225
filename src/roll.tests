import ./samples { ended, flaw, inspected, stretch }

test "reports can't skip cloth or repeat it" {
  var roll = inspected([stretch(0, 500)])
  expect roll.inspect(stretch(each(0, 499, 501), 900)) fails :not_next_stretch
  roll.inspect(stretch(500, 900))
  expect roll.measured_cm == 900
}

test "a flaw has to be in inspected cloth" {
  var roll = inspected([stretch(0, 500)], [flaw(499, 500)])
  expect roll.add_flaw(flaw(499, 501)) fails :not_inspected
}

test "a roll ends where the last report did" {
  var roll = inspected([stretch(0, 500)])
  expect roll.end(501) fails :not_inspected
  expect roll.end(499) fails :inspected_farther
  roll.end(500)
  expect roll.inspect(stretch(500, 900)) fails :roll_ended
}

test "a roll has room for 2,000 reports and flaws" {
  var roll =
    inspected(List.filled_by(2_000, i => stretch(i, i + 1)), List.filled(2_000, flaw(0, 1)))
  expect roll.inspect(stretch(2_000, 2_001)) fails :roll_is_full
  expect roll.add_flaw(flaw(0, 1)) fails :roll_is_full
}
