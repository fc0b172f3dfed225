import ./model
import ./roll { Ticket }
import ./samples {
  DrawnOrder, DrawnRoll, DrawnShortest, ended, flaw, inspected, span, stamp, stretch, strict,
}

test "the longest piece is the one that trying every length finds" (
  drawn: DrawnRoll,
  wanted: DrawnOrder,
  removed: u8,
) {
  var roll = drawn.build()
  if 0 < removed <= roll.measured_cm { roll.remove(span(0, removed), stamp()) }
  (survey, terms) = (Survey(roll), wanted.build().terms)
  for from_cm in roll.cut_cm..=roll.measured_cm {
    var longest: Span? = none
    for to_cm in from_cm + 1..=roll.measured_cm {
      if model.accepts(terms, roll, from_cm, to_cm) { longest = span(from_cm, to_cm) }
    }

    expect survey.longest_piece(terms, from_cm) == longest
  }
}

test "cloth is sound unless it has a flaw that scores, however narrow it is" {
  roll = ended(
    [stretch(0, 100), stretch(100, 130, 99), stretch(130, 300)],
    [flaw(10, 20), flaw(15, 25), flaw(50, 60, 0)],
  )
  expect Survey(roll).sound_cm_before(12) == 10
  expect Survey(roll).sound_cm_before(200) == 185
}

test "a roll is guessed to go on until its end is reported" {
  terms = strict(1, 500)
  expect Survey(inspected([stretch(0, 100)])).longest_piece(terms, 0) == span(0, 500)
  expect Survey(ended([stretch(0, 100)])).longest_piece(terms, 0) is none
  expect Survey(inspected([])).longest_piece(terms, 0) is none
}

test "a gap's offcuts and totals are those that going by centimeters finds" (
  drawn: DrawnRoll,
  shortest_cm: DrawnShortest,
) {
  roll = drawn.build()
  (survey, sound) =
    (Survey(roll, Subject { shortest_offcut_cm: shortest_cm }), model.sound_shades(roll))
  for from_cm in 0..roll.measured_cm {
    for to_cm in from_cm..roll.measured_cm {
      passed = model.pass_over(sound, from_cm, to_cm, shortest_cm)
      parts = survey.pass_over(from_cm, to_cm)
      expect parts.filter_map(part => if part is :set_aside(offcut) { offcut } else { none })
        == passed.offcuts
      expect survey.removals_in(from_cm, to_cm).size == passed.removals
      expect survey.gap(from_cm, to_cm) == Gap {
        scrapped_cm: model.sound_cm(passed.scrapped),
        set_aside_cm: passed.offcuts.sum(offcut => offcut.length()),
        cuts: passed.offcuts.size + passed.removals,
      }
    }
  }
}

type DrawnAllowance = Int where 0 <= it <= 4

test "a length lies in a run within an allowance just if trying it as a piece says so" (
  drawn: DrawnRoll,
  allowance: DrawnAllowance,
  length_cm: DrawnShortest,
) {
  var roll = drawn.build()
  roll.correct_ticket(Ticket { ..roll.ticket, max_points_per_100_m2: 1_250 * allowance })
  runs = Survey(roll).runs_within(roll.ticket.max_points_per_100_m2, length_cm)
  expect runs.map(run => run.from_cm).is_sorted() and runs.map(run => run.to_cm).is_sorted()
  for from_cm in 0..=roll.measured_cm - length_cm {
    to_cm = from_cm + length_cm
    expect runs.any(run => run.from_cm <= from_cm and to_cm <= run.to_cm)
      == model.holds_stock(roll, from_cm, to_cm, length_cm)
  }
}
