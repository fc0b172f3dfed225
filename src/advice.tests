import ./cloth { Flaw }
import ./cutting
import ./model
import ./samples {
  DrawnOrder, DrawnOrders, DrawnRoll, ended, flaw, in_one_shade, inspected, numbered, placed, span,
  stamp, stretch, strict, with_shorts,
}
import ./order { Terms }
import ./units { Length }

// The advice for new orders with these terms.
fn advised(roll: Roll, terms: [Terms], shortest_offcut_cm: Length? = none) -> Advice {
  advise(roll, numbered(terms.map(placed)), Subject { shortest_offcut_cm })
}

fn inspect(to_cm: Position?) -> Step { :inspect(Inspect { to_cm }) }

fn cut(order: Str, from_cm: Position, to_cm: Position) -> Step {
  :cut(CutFor { order, from_cm, to_cm })
}

test "the only length on order is cut as soon as it has been inspected" {
  terms = [strict(3, 3_000)]
  expect advised(inspected([]), terms).next == inspect(3_000)
  expect advised(inspected([]), terms).reason.contains("no inspected cloth")
  expect advised(inspected([stretch(0, 2_999)]), terms).next is :inspect(_)
  expect advised(inspected([stretch(0, 3_000)]), terms).next == cut("0", 0, 3_000)
}

test "a choice of lengths waits for a look ahead, and changes with what that finds" {
  terms = [strict(2, 3_000), strict(2, 2_000)]
  early = advised(inspected([stretch(0, 3_000)]), terms)
  expect early.next == inspect(6_000) and early.plan == [cut("0", 0, 3_000)]
  expect advised(inspected([stretch(0, 6_000)]), terms).next == cut("0", 0, 3_000)
  expect advised(inspected([stretch(0, 6_000)], [flaw(4_000, 4_005)]), terms).next
    == cut("1", 0, 2_000)
  expect advised(ended([stretch(0, 3_000)]), terms).next == cut("0", 0, 3_000)
}

test "a short piece waits for a look ahead" {
  terms = [with_shorts(strict(1, 3_000), 1, 1_000)]
  expect advised(inspected([stretch(0, 1_300)], [flaw(1_200, 1_201)]), terms).next == inspect(4_200)
}

test "a short piece is passed over for a much longer one behind a hole" {
  terms = [with_shorts(strict(1, 3_000), 1, 500)]
  var roll = ended([stretch(0, 3_400)], [flaw(500, 503)])
  expect advised(roll, terms).plan == [:remove(span(0, 503)), cut("0", 503, 3_400)]
  roll.remove(span(0, 503), stamp())
  expect advised(roll, terms).next == cut("0", 503, 3_400)
}

test "a short piece isn't passed over for a longer one that isn't worth the cloth before it" {
  terms = [with_shorts(strict(1, 3_000), 1, 500)]
  roll = ended([stretch(0, 4_100)], [flaw(2_000, 2_003)])
  expect advised(roll, terms).plan == [cut("0", 0, 2_000)]
}

test "a bad stretch is removed only once the piece behind it has been seen" {
  (terms, hole) = ([strict(1, 3_000)], [flaw(100, 105)])
  expect advised(inspected([stretch(0, 3_104)], hole), terms).next is :inspect(_)
  expect advised(inspected([stretch(0, 3_105)], hole), terms).next == :remove(span(0, 105))
  expect advised(ended([stretch(0, 3_104)], hole), terms).next == :keep(span(0, 3_104))
}

test "with no orders, a roll is inspected to its end and kept" {
  expect advised(inspected([stretch(0, 500)], [flaw(0, 5)]), []).next == inspect(none)
  expect advised(ended([stretch(0, 500)], [flaw(0, 5)]), []).next == :keep(span(0, 500))
  expect advised(ended([]), [strict(1, 100)]).next == :done
}

test "the longest roll is cut without a look past its limit" {
  terms = [strict(1, 500_000), strict(1, 499_999)]
  expect advised(inspected([stretch(0, 500_000)]), terms).next == cut("0", 0, 500_000)
}

test "no cut is advised that the roll has no room to record" {
  var roll = ended([stretch(0, 3_000)])
  for at in 0..1_999 { roll.remove(span(at, at + 1), stamp()) }
  terms = [strict(5, 100)]
  expect advised(roll, terms).plan == [cut("0", 1_999, 2_099)]

  var flawed = copy roll
  flawed.add_flaw([flaw(1_999, 2_000)])
  expect advised(flawed, terms).next == :keep(span(1_999, 3_000))
  roll.remove(span(1_999, 2_000), stamp())
  expect advised(roll, terms).next == :keep(span(2_000, 3_000))
  expect roll.remove(span(2_000, 2_001), stamp()) fails :roll_is_full
}

test "a roll with room for 150 more cuts isn't given up because its plan has more" {
  var roll = ended([stretch(0, 21_850)], [flaw(1_850, 1_851)])
  for at in 0..1_850 { roll.remove(span(at, at + 1), stamp()) }
  expect advised(roll, [strict(500, 100)]).next == :remove(span(1_850, 1_851))
}

test "a roll with 2,000 reports is cut without a look ahead, which it couldn't record" {
  roll = inspected(List.filled_by(2_000, at => stretch(at, at + 1)))
  expect advised(roll, [strict(1, 2_000), strict(1, 1_500)]).next == cut("0", 0, 2_000)
  expect advised(roll, [strict(1, 2_001)]).next == :keep(span(0, 2_000))

  var spent = copy roll
  spent.remove(span(0, 2_000), stamp())
  last = advise(spent, [])
  expect last.next == :done and last.reason.contains("no room for another report")
}

test "an offcut is planned as an ended roll of just that cloth, whatever the roll has lost" (
  drawn: DrawnRoll,
  wanted: DrawnOrders,
  start: u8,
  extra: u8,
) {
  whole = drawn.build()
  from_cm = start % whole.measured_cm
  to_cm = from_cm + 1 + extra % (whole.measured_cm - from_cm)
  one_shade =
    whole.stretches.map(seen => stretch(seen.span.from_cm, seen.span.to_cm, seen.width_cm))

  var shelved = inspected(one_shade, whole.flaws)
  shelved.set_aside(span(0, to_cm), stamp())
  var alone =
    ended(cloth.stretches_before(one_shade, to_cm), cloth.flaws_before(whole.flaws, to_cm))
  if from_cm > 0 {
    shelved.remove(span(0, from_cm), stamp(), offcut: 1)
    alone.remove(span(0, from_cm), stamp())
  }

  open = numbered(wanted.map(order => order.build()))
  expect advise(shelved, open, Subject { offcut: 1 }) == advise(alone, open)
}

test "the longest piece from an offcut is the one that trying every cut finds" (
  drawn: DrawnRoll,
  wanted: DrawnOrder,
) {
  var roll = drawn.build(), order = wanted.build()
  for seen in copy roll.stretches { roll.set_aside(seen.span, stamp()) }
  for number in 1..=roll.stretches.size {
    while roll.uncut(number).span() is some(left) {
      var longest: Span? = none
      for to_cm in left.from_cm + 1..=roll.measured_cm {
        tried = span(left.from_cm, to_cm)
        _ = cutting.cut_for_order("R", roll, "O", order, tried, stamp(), number) catch _ {
          continue
        }

        longest = tried
      }

      expect longest_from_offcut(roll, number, order) == longest
      if longest is some(piece) {
        expect model.accepts(order.terms, roll, piece.from_cm, piece.to_cm)
        (roll, order) = cutting.cut_for_order("R", roll, "O", order, piece, stamp(), number)
      } else {
        roll.remove(span(left.from_cm, left.from_cm + 1), stamp(), number)
      }
    }

    expect longest_from_offcut(roll, number, order) is none
  }
}

test "no piece is offered to a closed order, one for another fabric, or from a roll that's full" {
  var roll = inspected([stretch(0, 5_000)]), order = placed(strict(1, 100))
  roll.set_aside(span(0, 100), stamp())
  for at in 100..2_098 { roll.remove(span(at, at + 1), stamp()) }
  expect longest_from_offcut(roll, 1, order) == span(0, 100)

  match each(["closed", "silk", "full"]) {
    "closed" => order.close()
    "silk" => order = placed(Terms { ..order.terms, fabric: "SILK" })
    else => roll.remove(span(2_098, 2_099), stamp())
  }

  expect longest_from_offcut(roll, 1, order) is none
}

test "an offcut isn't waste that holds up a removal, until it's scrapped" {
  var roll = inspected([stretch(0, 4_000)], [flaw(2_000, 2_003)])
  roll.set_aside(span(0, 2_000), stamp())
  expect advised(roll, [strict(1, 1_000)]).next == :remove(span(2_000, 2_003))
  roll.remove(span(0, 2_000), stamp(), offcut: 1)
  expect advised(roll, [strict(1, 1_000)]).next == inspect(5_000)
}

test "the pieces that a removal was made for aren't traded for cloth that nobody has seen" {
  terms = [in_one_shade(strict(1, 300), "B"), in_one_shade(strict(2, 1_600), "B")]
  var roll = inspected([stretch(0, 3_001), stretch(3_001, 6_201, shade: "B")], [flaw(1_500, 1_501)])
  expect advised(roll, terms).next == :remove(span(0, 3_001))
  roll.remove(span(0, 3_001), stamp())

  // Cutting the 3 meters first would sell 19 for the 30 that were scrapped, if the roll ended here.
  waiting = advised(roll, terms)
  expect waiting.next is :inspect(_) and waiting.reason.contains("make up for")
  roll.end(6_201)
  expect advised(roll, terms).next == cut("1", 3_001, 4_601)
}

test "a removal waits only for sound waste that isn't made up for, and not past the roll's end" {
  terms = [strict(1, 100)]
  var roll = inspected([stretch(0, 900)], [flaw(0, 100)])
  waste_cm = each(199, 200)
  roll.remove(span(0, waste_cm), stamp())
  expect advised(roll, terms).next is :cut(_)

  hole = flaw(waste_cm, waste_cm + 1)
  roll.add_flaw([hole])
  expect advised(roll, terms).next
    == if waste_cm == 199 { :remove(hole.span) } else { inspect(1_000) }
  roll.end(900)
  expect advised(roll, terms).next == :remove(hole.span)
}

test "a wanted piece isn't scrapped because another is planned in cloth that nobody has seen" {
  roll =
    inspected([stretch(0, 1_000, 99), stretch(1_000, 1_500), stretch(1_500, 4_600, shade: "B")])
  expect advised(roll, [in_one_shade(strict(1, 3_000), "B"), strict(1, 500)]).plan
    == [:remove(span(0, 1_000)), cut("1", 1_000, 1_500), cut("0", 1_500, 4_500)]
}

test "an order starts in a shade behind stock, if a longer piece is then planned behind both" {
  roll = ended([
    stretch(0, 1_000),
    stretch(1_000, 3_500, shade: "C"),
    stretch(3_500, 12_500, shade: "B"),
  ])

  any_shade = in_one_shade(strict(5, 500))
  expect advised(roll, [in_one_shade(strict(3, 3_000), "B"), any_shade]).plan[..2]
    == [:remove(span(0, 1_000)), cut("1", 1_000, 1_500)]

  // It's not enough that one is on order.
  too_wide = Terms { ..in_one_shade(strict(3, 3_000), "B"), min_width_cm: 101 }
  expect advised(roll, [too_wide, any_shade]).next == cut("1", 0, 500)
}

test "an order isn't tied to a poor shade because other orders can be cut in many ways" {
  roll = ended([stretch(0, 300), stretch(300, 6_300, shade: "B")])
  terms = [
    in_one_shade(strict(10, 300)),
    in_one_shade(strict(4, 100), "B"),
    in_one_shade(strict(4, 200), "B"),
    in_one_shade(strict(4, 400), "B"),
  ]
  plan = advised(roll, terms).plan
  expect plan[0] == :remove(span(0, 300)) and plan.size == 23
}

// With its hole, shade A is within its ticket over 10 meters and over 20, but not over 15.
test "a removal isn't measured against a piece that's neither the next nor the longest" {
  roll = ended(
    [stretch(0, 2_000), stretch(2_000, 2_500, shade: "C"), stretch(2_500, 8_000, shade: "B")],
    [flaw(1_200, 1_203)],
  )

  on_the_way = in_one_shade(strict(1, 500), "C")
  expect advised(roll, [in_one_shade(strict(3, 1_500), "B"), on_the_way]).next
    == :remove(span(0, 2_000))
  expect advised(roll, [
    in_one_shade(strict(1, 1_500), "B"),
    in_one_shade(strict(2, 2_000), "B"),
  ]).next == :remove(span(0, 2_500))
  expect advised(roll, [
    in_one_shade(strict(1, 1_500), "B"),
    in_one_shade(strict(2, 2_000), "B"),
    on_the_way,
  ]).next == :keep(span(0, 8_000))
}

test "a sound length is set aside if it's as long as the shortest offcut, and the tail is kept" {
  roll = ended([stretch(0, 4_100)], [flaw(500, 503), flaw(1_002, 1_005)])
  expect advised(roll, [strict(1, 3_000)], 500).plan
    == [:set_aside(span(0, 500)), :remove(span(500, 1_005)), cut("0", 1_005, 4_005)]
  expect advised(roll, [strict(1, 4_000)], 500).next == :keep(span(0, 4_100))
}

test "a head in the wrong shade only blocks a roll if it's stock that's too short to set aside" {
  roll = ended([stretch(0, 2_000), stretch(2_000, 9_000, shade: "B")])
  expect advised(roll, [in_one_shade(strict(7, 1_000), "B")], 2_000).next
    == :set_aside(span(0, 2_000))
  expect advised(roll, [in_one_shade(strict(7, 1_000), "B")], 2_001).next == :keep(span(0, 9_000))
  expect advised(roll, [in_one_shade(strict(1, 1), "B")], 2_000).next == :set_aside(span(0, 2_000))
}

test "setting aside waits for the piece behind it, and for earlier waste to be made up" {
  hole = [flaw(2_600, 2_603)]
  var roll = inspected([stretch(0, 5_602)], hole)
  expect advised(roll, [strict(1, 3_000)], 500).next is :inspect(_)
  roll.inspect(stretch(5_602, 5_603))
  expect advised(roll, [strict(1, 3_000)], 500).next == :set_aside(span(0, 2_600))

  var owing = half_removed(hole)
  expect advised(owing, [strict(1, 1_000)], 500).next is :inspect(_)
  owing.end(4_000)
  expect advised(owing, [strict(1, 1_000)], 500).next == :set_aside(span(2_000, 2_600))
}

test "a longer short piece is found behind any amount of cloth that's set aside" {
  holes = List.filled_by(100, at => flaw(601 * at + 600, 601 * at + 601))
  roll = ended([stretch(0, 63_000)], holes)
  plan = advised(roll, [with_shorts(strict(1, 3_000), 1, 500)], 500).plan
  expect plan.size == 201 and plan.last() == cut("0", 60_100, 63_000)
}

test "an order in one shade passes over a shade that has too little, but no more than it has to" {
  holes = [1_000, 2_001, 3_002].map(at => flaw(at, at + 1))
  roll = ended(
    [stretch(0, 4_003), stretch(4_003, 9_003, shade: "B"), stretch(9_003, 19_003, shade: "C")],
    holes,
  )
  (pieces, start_cm) = each((4, 0), (5, 4_003), (6, 9_003))
  plan = advised(roll, [in_one_shade(strict(pieces, 1_000))], 500).plan
  expect plan.first_where(step => step is :cut(_)) == cut("0", start_cm, start_cm + 1_000)
  expect plan.count(step => step is :cut(_)) == pieces
}

test "a piece starts a little later, if the cloth before it is then an offcut" {
  roll = ended([stretch(0, 1_200), stretch(1_200, 9_000, 110)])
  wide = Terms {
    ..each(strict(1, 1_000), with_shorts(strict(1, 1_000), 1, 500)),
    min_width_cm: 110,
  }

  expect advised(roll, [wide], 1_500).plan == [:set_aside(span(0, 1_500)), cut("0", 1_500, 2_500)]
}

test "a length is set aside whole to save scrap, but not if cutting it is as good" {
  terms = [strict(2, 3_000)]
  expect advised(ended([stretch(0, 9_403)], [flaw(3_400, 3_403)]), terms, 500).next
    == :set_aside(span(0, 3_400))
  expect advised(ended([stretch(0, 9_503)], [flaw(3_500, 3_503)]), terms, 500).plan[..2]
    == [cut("0", 0, 3_000), :set_aside(span(3_000, 3_500))]
}

test "between equal plans, fewer short pieces come first, and then less cloth set aside" {
  // Half of a piece of 20 meters counts for as much as one of 5.
  half = with_shorts(strict(1, 2_000), 1, 1_000)
  wide = Terms { ..strict(1, 500), min_width_cm: 110 }
  expect advised(ended([stretch(0, 500), stretch(500, 1_000, 110)]), [half, wide], 500).plan
    == [:set_aside(span(0, 500)), cut("1", 500, 1_000)]

  // Starting in shade A would sell as much, and cut first, but pass over all of shade B.
  roll = ended([stretch(0, 1_000), stretch(1_000, 3_000, shade: "B"), stretch(3_000, 4_000)])
  expect advised(roll, [in_one_shade(strict(2, 1_000))], 500).plan
    == [:set_aside(span(0, 1_000)), cut("0", 1_000, 2_000), cut("0", 2_000, 3_000)]
}

test "two removals in a row don't scrap an offcut's length between them, if a piece can be cut instead" {
  (slub_cm, offcut) = (each(499, 500), each(none, some(1)))
  var roll = ended([stretch(0, 400, 99), stretch(400, 5_000)], [flaw(slub_cm, slub_cm + 3, 1)])
  if offcut is not none { roll.set_aside(span(0, 5_000), stamp()) }
  subject = Subject { offcut, shortest_offcut_cm: 500 }
  lenient = placed(Terms { ..strict(1, 1_000), max_points_per_100_m2: 20 })
  if offcut is not none {
    expect advise(roll, numbered([lenient]), subject).next == :remove(span(0, 400))
  }

  roll.remove(span(0, 400), stamp(), offcut)

  long = placed(strict(1, 4_000))
  expect advise(roll, numbered([lenient, long]), subject).next
    == if slub_cm < 500 { :remove(span(400, 502)) } else { cut("0", 400, 1_400) }

  // With no piece to cut, the cloth that's already gone holds nothing up.
  expect advise(roll, numbered([long]), subject).next == :remove(span(400, slub_cm + 3))
}

test "an offcut takes one of a roll's cuts, and isn't scrapped to save one" {
  var roll = ended([stretch(0, 4_000)], [flaw(2_600, 2_603)])
  for at in 0..1_997 { roll.remove(span(at, at + 1), stamp()) }
  expect advised(roll, [strict(1, 1_000)], 500).plan.size == 3
  roll.remove(span(1_997, 1_998), stamp())
  expect advised(roll, [strict(1, 1_000)], 500).next == :keep(span(1_998, 4_000))
}

test "cloth that a buyer wants isn't set aside because the rest makes over 200 pieces for another" {
  light = in_one_shade(strict(3, 300), "A")
  roll = ended([stretch(0, 900), stretch(900, 200_000, shade: "B")])
  expect advised(roll, [light, in_one_shade(strict(300, 900), "B")], 500).plan[..3]
    == [cut("0", 0, 300), cut("0", 300, 600), cut("0", 600, 900)]

  // But an offcut isn't spoiled for a piece that's worth less than what it would leave.
  expect advised(
    roll,
    [Terms { ..light, pieces: 1 }, in_one_shade(strict(300, 900), "B")],
    900,
  ).next == :set_aside(span(0, 900))
}

test "wanted cloth isn't scrapped because the piece before it would have spoiled an offcut" {
  light = in_one_shade(with_shorts(strict(1, 5), 1, 1), "A")
  roll = ended([stretch(0, 17), stretch(17, 8_017, shade: "B")], [flaw(10, 12)])
  expect advised(roll, [light, in_one_shade(strict(200, 40), "B")], 6).plan[..3]
    == [:set_aside(span(0, 10)), :remove(span(10, 12)), cut("0", 12, 17)]
}

// 40 meters have been inspected, and the first 20 were removed by hand.
fn half_removed(flaws: [Flaw] = []) -> Roll {
  var roll = inspected([stretch(0, 4_000)], flaws)
  roll.remove(span(0, 2_000), stamp())
  roll
}

test "cloth that's already gone doesn't hold up a piece that fits" {
  expect advised(half_removed(), [strict(1, 1_000)]).next == cut("0", 2_000, 3_000)
}

test "a choice of lengths behind earlier waste gets the usual look ahead" {
  terms = [strict(1, 1_100), strict(1, 800)]
  var roll = half_removed()
  early = advised(roll, terms)
  expect early.next == inspect(4_200)
  expect early.plan == [cut("0", 2_000, 3_100), cut("1", 3_100, 3_900)]
  roll.inspect(stretch(4_000, 4_200))
  expect advised(roll, terms).next == cut("0", 2_000, 3_100)
}

test "a short piece that fits doesn't wait for a longer one whose removal has to" {
  var roll = inspected([stretch(0, 8_000)], [flaw(4_500, 4_503), flaw(7_400, 8_000)])
  roll.remove(span(0, 4_000), stamp())
  terms = [with_shorts(strict(1, 3_000), 1, 500)]
  expect advised(roll, terms).next == cut("0", 4_000, 4_500)
  roll.end(8_000)
  expect advised(roll, terms).next == :remove(span(4_000, 4_503))
}

test "cloth that's already gone holds up another removal" {
  expect advised(half_removed([flaw(2_500, 2_503)]), [strict(1, 1_000)]).next == inspect(5_000)
}
