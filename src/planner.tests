import random
import ./model
import ./units { Length }
import ./order { Terms }
import ./samples {
  DrawnOrder, DrawnOrders, DrawnRoll, ended, flaw, in_one_shade, inspected, placed, span, stretch,
  strict, with_shorts,
}

// Each piece's order, start and end.
fn planned(roll: Roll, terms: [Terms]) -> List<(Int, Int, Int)> {
  plan(roll, terms.map(placed))
    .map(leg => leg.piece)
    .map(it => (Int(it.order), Int(it.span.from_cm), Int(it.span.to_cm)))
}

test "a flaw goes to the buyer who tolerates it, and the sound cloth to the one who doesn't" {
  roll = ended([stretch(0, 6_000)], [flaw(500, 510)])
  lenient = Terms { ..strict(1, 3_000), max_points_per_100_m2: 20 }
  expect planned(roll, [strict(1, 3_000), lenient]) == [(1, 0, 3_000), (0, 3_000, 6_000)]
}

test "lengths are chosen to fill the cloth up to a hole" {
  roll = ended([stretch(0, 7_005)], [flaw(4_000, 4_005)])
  expect planned(roll, [strict(2, 3_000), strict(2, 2_000)])
    == [(1, 0, 2_000), (1, 2_000, 4_000), (0, 4_005, 7_005)]
}

test "the older order wins a tie" {
  expect planned(ended([stretch(0, 3_000)]), [strict(1, 3_000), strict(1, 3_000)])
    == [(0, 0, 3_000)]
}

test "short pieces are used to save a long offcut, but not a small one" {
  terms = with_shorts(strict(2, 3_000), 2, 1_500)
  expect planned(ended([stretch(0, 4_400)]), [terms]) == [(0, 0, 1_500), (0, 1_500, 4_400)]
  expect planned(ended([stretch(0, 3_100)]), [terms]) == [(0, 0, 3_000)]
}

test "the end of the inspected cloth isn't taken for the end of the roll" {
  terms = with_shorts(strict(2, 3_000), 2, 1_500)
  expect planned(inspected([stretch(0, 4_400)]), [terms]) == [(0, 0, 3_000)]
}

test "a little narrow cloth is removed, but not enough to sell" {
  narrow_cm = each(2_999, 3_000)
  roll = ended([stretch(0, narrow_cm, 99), stretch(narrow_cm, 9_000)])
  expect planned(roll, [strict(2, 3_000)]).is_empty() == (narrow_cm == 3_000)
}

test "a little sound cloth in the wrong shade is removed, but not enough to sell" {
  (piece_cm, stock_cm) = each((200, 1_000), (3_000, 3_000))
  dark = in_one_shade(strict(50, piece_cm), "B")
  light_cm = each(stock_cm - 1, stock_cm)
  roll = ended([stretch(0, light_cm), stretch(light_cm, 20_000, shade: "B")])
  expect planned(roll, [dark]).is_empty() == (light_cm == stock_cm)
}

test "stock isn't removed to reach a short piece, even if it's shorter than a full one" {
  dark = in_one_shade(with_shorts(strict(3, 3_000), 1, each(1_200, 1_500)), "B")

  light_cm = each(1_499, 1_500)
  roll = ended(
    [stretch(0, light_cm), stretch(light_cm, light_cm + 7_501, shade: "B")],
    [flaw(light_cm + 1_500, light_cm + 1_501)],
  )

  // Nor are the 15 dark meters scrapped along with it, to reach the full piece behind them.
  first = plan(roll, [placed(dark)]).first()?.piece.span
  expect first == if light_cm < 1_500 { span(1_499, 2_999) } else { none }
}

test "stock isn't removed to reach a longer short piece" {
  dark = in_one_shade(with_shorts(strict(1, 1_500), 1, 100), "B")
  light_cm = each(1_399, 1_400)
  start = 100 + light_cm
  roll = ended([
    stretch(0, 100, shade: "B"),
    stretch(100, start),
    stretch(start, start + 1_400, shade: "B"),
    stretch(start + 1_400, start + 4_400, shade: "C"),
  ])

  // The last piece would pay for the removal either way.
  tail = in_one_shade(strict(1, 3_000), "C")
  expect planned(roll, [dark, tail])[0]
    == if light_cm < 1_400 { (0, start, start + 1_400) } else { (0, 0, 100) }
}

test "a longer short piece is found behind several holes, if the pieces after it pay for them" {
  holes = [500, 1_400, 2_300, 3_200, 6_100].map(at => flaw(at, at + 1))
  roll = ended([stretch(0, 9_101)], holes)
  expect planned(roll, [with_shorts(strict(2, 3_000), 1, 500)])
    == [(0, 3_201, 6_100), (0, 6_101, 9_101)]
}

test "nearly sound cloth isn't scrapped to reach one piece for a strict buyer" {
  roll = ended(
    [stretch(0, 9_001)],
    [flaw(2_000, 2_001, 1), flaw(4_000, 4_001, 1), flaw(6_000, 6_001, 1)],
  )
  expect planned(roll, [strict(1, 3_000)]).is_empty()
}

test "cloth that one buyer wants isn't scrapped because the rest makes over 200 pieces for another" {
  light = in_one_shade(strict(3, 300), "A")
  dark = in_one_shade(strict(300, 900), "B")
  roll = ended([stretch(0, 900), stretch(900, 200_000, shade: "B")])
  expect planned(roll, [light, dark])[..4]
    == [(0, 0, 300), (0, 300, 600), (0, 600, 900), (1, 900, 1_800)]
}

test "there's a plan whenever a buyer would take a piece off the loose end" (
  drawn: DrawnRoll,
  wanted: DrawnOrders,
) {
  (roll, orders) = (drawn.build(), wanted.map(order => order.build()))
  if model.wants_first_cloth(roll, orders) { expect not plan(roll, orders).is_empty() }
}

fn worth_of_plan(roll: Roll, orders: [Order], shortest_offcut_cm: Length? = none) -> Int {
  sound = model.sound_shades(roll)
  var worth = 0, loose_end = 0
  for leg in plan(roll, orders, Subject { shortest_offcut_cm }) {
    PlannedPiece { order, span: piece } = leg.piece
    passed = model.pass_over(sound, loose_end, piece.from_cm, shortest_offcut_cm)
    worth += model.piece_worth(orders[order].terms, piece.length())
      - model.sound_cm(passed.scrapped)
    loose_end = piece.to_cm
  }

  worth
}

// Four pieces for three orders can be arranged in at most 12 ways, so no round has to drop a draft.
test "the plan is the best there is, for four full pieces with no flaws and no shade to choose" (
  drawn: DrawnRoll,
  wanted: DrawnOrders,
) {
  roll = drawn.build()
  orders = List.filled_by(wanted.size, at => {
    terms = wanted[at].build().terms
    placed(Terms {
      ..terms,
      pieces: if at == 0 { 5 - wanted.size } else { 1 },
      short_pieces: none,
      max_points_per_100_m2: 0,
      one_shade: terms.shade is not none,
    })
  })

  expect worth_of_plan(roll, orders) == model.best_worth(roll, orders)
}

test "the plan is the best there is, for one piece that may be short" (
  drawn: DrawnRoll,
  wanted: DrawnOrder,
) {
  (roll, terms) = (drawn.build(), wanted.build().terms)
  for piece_cm in 2..=32 {
    orders = [
      placed(
        with_shorts(
          Terms { ..terms, pieces: 1, piece_cm, short_pieces: none },
          1,
          min(wanted.short_cm, piece_cm - 1),
        )
      ),
    ]
    expect worth_of_plan(roll, orders) == model.best_worth(roll, orders)
  }
}

test "a shade isn't among the eight largest for cloth that's only guessed at" {
  // Seven shades have 9 meters each, nearly all of it flawed, and shade A has 8.
  var stretches = List.filled_by(7, at => stretch(900 * at, 900 * (at + 1), shade: "S{at}"))
  stretches.append([stretch(6_300, 7_100), stretch(7_100, 7_101, shade: "B")])
  roll = inspected(stretches, List.filled_by(7, at => flaw(max(900 * at, 100), 900 * (at + 1))))
  expect planned(roll, [in_one_shade(strict(9, 100))]).size == 8
}

test "a lone order for full pieces does as well as if it had named any of the eight largest shades" (
  seed: Int,
) {
  var rng = random.new(seed)
  shades: List<Str> = ["A", "B", "C", "D", "E", "F", "G", "H", "I", "J", "K", "L"]
  for _ in 0..10 {
    var roll = samples.draw_real_roll(edit rng, shades[..1 + rng.below(shades.size)])
    roll.end(roll.measured_cm)
    drawn = samples.draw_real_orders(edit rng, roll)[0].terms
    terms = in_one_shade(Terms { ..drawn, short_pieces: none })
    shortest_offcut_cm = samples.draw_real_shortest(edit rng)

    free_worth = worth_of_plan(roll, [placed(terms)], shortest_offcut_cm)
    largest = shades.sorted_by(shade => -roll.stretches.sum(seen => if seen.shade == shade {
      seen.span.length()
    } else {
      0
    }))

    for shade in largest[..8] {
      expect free_worth
        >= worth_of_plan(roll, [placed(in_one_shade(terms, shade))], shortest_offcut_cm)
    }
  }
}

// Otherwise the search leaves out some lengths and starts, so one plan can be far from the best.
// These floors are just under what it reaches, so that a change for the worse is noticed.
test "over many small rolls, plans are worth nearly as much as the best ones" {
  set_time_limit(2m)
  var rng = random.new(1), planned_worth = 0, best_worth = 0, misses = 0
  for _ in 0..10_000 {
    (drawn, wanted) = samples.draw_case(edit rng)
    (roll, orders) = (drawn.build(), wanted.map(order => order.build()))
    (found, best) = (worth_of_plan(roll, orders), model.best_worth(roll, orders))
    expect found <= best
    planned_worth += found
    best_worth += best
    if found < best { misses += 1 }
  }

  expect 1_000 * planned_worth >= 994 * best_worth
  expect misses <= 280
}

test "over many small rolls, plans that may set cloth aside are worth nearly as much as the best" {
  set_time_limit(2m)
  var rng = random.new(2), planned_worth = 0, best_worth = 0, misses = 0
  for _ in 0..10_000 {
    (drawn, wanted) = samples.draw_case(edit rng)
    (roll, orders, shortest_offcut_cm) =
      (drawn.build(), wanted.map(it => it.build()), 1 + rng.below(12))
    found = worth_of_plan(roll, orders, shortest_offcut_cm)
    best = model.best_worth(roll, orders, shortest_offcut_cm)
    expect found <= best
    planned_worth += found
    best_worth += best
    if found < best { misses += 1 }
  }

  expect 1_000 * planned_worth >= 995 * best_worth
  expect misses <= 310
}
