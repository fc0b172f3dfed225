// These tests break each rule in `State.rules` on purpose. The routes never do, so nothing else
// would notice if a rule were weakened or removed. The last ones try reports on generated flaws.
import ./cutting
import ./cloth { Flaw, Tolerance }
import ./order { Terms }
import ./points { Band }
import ./refusal { ThroughAFlaw }
import ./roll { Ticket }
import ./units { Position }
import ./samples { flaw, inspected, placed, span, stamp, stretch, strict, with_shorts }

fn harmless_flaw(from_cm: Position, to_cm: Position) -> Flaw { flaw(from_cm, to_cm, points: 0) }

fn sample_state() -> State {
  var state = State {}
  state.points_tables.insert(1, PointsTable { bands: [Band { kind: "HOLE", points: 4 }] })
  state.rolls.insert("R1", inspected([stretch(0, 900)], [harmless_flaw(90, 110)]))
  state.orders.insert("O1", placed(strict(3, 100)))
  state.cut_next(:both)
  state
}

type Saved = both | roll_only | order_only

fn State.cut_next(edit self, saved: Saved) {
  uncut = @rolls.get("R1") else panic("the sample has it")
  wanted = @orders.get("O1") else panic("the sample has it")
  (roll, order) = cutting.cut_for_order(
    "R1",
    uncut,
    "O1",
    wanted,
    span(uncut.cut_cm, uncut.cut_cm + 100),
    stamp(),
  )
  if saved is not :order_only { @rolls.put("R1", roll) }
  if saved is not :roll_only { @orders.put("O1", order) }
}

fn is_allowed(make_edit: fn(edit State)) -> Bool { broken_rule(make_edit) is none }

// The name of the first rule that the edit breaks.
fn broken_rule(make_edit: fn(edit State)) -> Text? {
  before = sample_state()
  var after = copy before, tx = saved_state.fake_tx("", Moment.epoch())
  make_edit(edit after)
  saved_state.run_rules(before, after, edit tx)
  tx.broken_rule.map(broken => "{broken.text()}")
}

test "a points table never changes" {
  lenient = PointsTable { bands: [Band { kind: "HOLE", points: 1 }] }
  expect is_allowed(state => state.points_tables.put(2, lenient))
  expect not is_allowed(state => state.points_tables.put(1, lenient))
}

test "a fabric has at most 200 open orders" {
  order = placed(Terms { ..strict(1, 100), fabric: "SILK" })
  expect is_allowed(state => for i in 0..200 { state.orders.put("{i}", order) })
  expect not is_allowed(state => for i in 0..201 { state.orders.put("{i}", order) })

  var closed = copy order
  closed.close()
  expect is_allowed(state => for i in 0..201 { state.orders.put("{i}", closed) })
}

test "a cut is never lost or changed" {
  uncut = inspected([stretch(0, 900)], [harmless_flaw(90, 110)])
  var scrapped = copy uncut
  scrapped.remove(span(0, 100), stamp())
  rule = "a cut is never lost or changed"
  expect broken_rule(state => state.rolls.put("R1", scrapped)) == rule
  expect broken_rule(state => state.rolls.put("R1", uncut)) == rule
  expect broken_rule(state => state.rolls.remove("R1")) == rule
}

// A roll with the same cut as the sample's.
fn recut(flaws: [Flaw], fabric: Str = "LAWN") -> Roll {
  var roll = inspected([stretch(0, 900)], flaws)
  roll.correct_ticket(Ticket { ..roll.ticket, fabric })
  _ = roll.cut_piece(span(0, 100), "O1", strict(3, 100).tolerance(), stamp())
  roll
}

test "a piece keeps its flaws and its fabric, even if its points would be the same" {
  found = harmless_flaw(90, 110)
  fair: [[Flaw]] = [[found, flaw(100, 101)], [Flaw { ..found, span: span(90, 100) }]]
  for flaws in fair {
    expect is_allowed(state => state.rolls.put("R1", recut(flaws)))
  }

  (moved, renamed) = (Flaw { ..found, span: span(91, 110) }, Flaw { ..found, kind: "HOLE" })
  unfair: [[Flaw]] = [[], [moved], [renamed], [found, harmless_flaw(99, 100)]]
  for flaws in unfair {
    expect not is_allowed(state => state.rolls.put("R1", recut(flaws)))
  }

  expect not is_allowed(state => state.rolls.put("R1", recut([found], fabric: "SILK")))
}

// Its first 100 cm are waste. The next 300 are an offcut, with 100 each of waste, a piece and
// what's left.
fn cut_every_way(flaws: [Flaw]) -> Roll {
  var roll = inspected([stretch(0, 900)], flaws)
  roll.remove(span(0, 100), stamp())
  roll.set_aside(span(100, 400), stamp())
  roll.remove(span(100, 200), stamp(), offcut: 2)
  _ = roll.cut_piece(span(200, 300), "O1", strict(3, 100).tolerance(), stamp(), offcut: 2)
  roll
}

test "waste and offcuts may gain flaws that touch no piece, but never lose or change one" {
  found = flaw(10, 20)
  earlier = cut_every_way([found])
  for added in [flaw(0, 1), flaw(90, 200), flaw(300, 301), flaw(399, 450)] {
    expect cut_every_way([found, added]).changes_only_unsold_cloth_of(earlier)
  }

  unfair: [[Flaw]] = [
    [],
    [flaw(10, 20, points: 3)],
    [flaw(0, 1), flaw(30, 40)],
    [found, harmless_flaw(190, 201)],
    [found, flaw(0, 1), harmless_flaw(299, 301)],
  ]
  for flaws in unfair {
    expect not cut_every_way(flaws).changes_only_unsold_cloth_of(earlier)
  }
}

test "an order keeps its terms and its pieces" {
  rule = "an order keeps its terms and its pieces"
  expect broken_rule(state => state.orders.put("O1", placed(strict(3, 100)))) == rule
  expect broken_rule(state => state.orders.remove("O1")) == rule
  (_, larger) = cutting.cut_for_order(
    "R1",
    inspected([stretch(0, 900)]),
    "O1",
    placed(strict(4, 100)),
    span(0, 100),
    stamp(),
  )
  expect broken_rule(state => state.orders.put("O1", larger)) == rule
}

test "each piece is in its order" {
  expect is_allowed(state => state.cut_next(:both))
  expect not is_allowed(state => state.cut_next(:roll_only))
}

// The sample order, with its first piece and these.
fn order_with(supplies: [Supply]) -> Order {
  var order = sample_state().orders.get("O1") else panic("the sample has it")
  for supply in supplies { order.add(supply) }
  order
}

test "a piece has its order's fabric and tolerance" {
  var roll = inspected([stretch(0, 900)])
  (fabric, min_width_cm, is_fair) =
    each(("LAWN", 100, true), ("SILK", 100, false), ("LAWN", 99, false))
  roll.correct_ticket(Ticket { ..roll.ticket, fabric })
  tolerance = Tolerance { ..strict(3, 100).tolerance(), min_width_cm }
  _ = roll.cut_piece(span(0, 100), "O1", tolerance, stamp())
  broken = broken_rule(state => {
    state.rolls.put("R2", roll)
    state.orders.put("O1", order_with([
      Supply { roll_id: "R2", cut_number: 1, length_cm: 100, shade: "A" },
    ]))
  })

  if is_fair { expect broken is none } else { expect broken == "each piece is in its order" }
}

test "each of an order's pieces is a cut of its own" {
  rule = "each of an order's pieces is a cut of its own"
  expect broken_rule(state => state.cut_next(:order_only)) == rule

  first = Supply { roll_id: "R1", cut_number: 1, length_cm: 100, shade: "A" }
  for false_piece in [first, Supply { ..first, roll_id: "R2" }, Supply { ..first, cut_number: 0 }] {
    expect broken_rule(state => state.orders.put("O1", order_with([false_piece]))) == rule
  }

  // The piece is real, but it's another order's.
  var other = placed(strict(3, 100))
  other.add(first)
  expect broken_rule(state => state.orders.put("O2", other)) == rule

  // The cut is real, but it's waste.
  var scrapped = recut([harmless_flaw(90, 110)])
  scrapped.remove(span(100, 200), stamp())
  expect broken_rule(state => {
    state.rolls.put("R1", scrapped)
    state.orders.put("O1", order_with([Supply { ..first, cut_number: 2 }]))
  }) == rule
}

test "a roll and an order can't differ on a piece's length or shade" {
  (length_cm, shade) = each((100, "A"), (99, "A"), (100, "B"))
  var roll = inspected([stretch(0, 900)]), order = placed(with_shorts(strict(1, 100), 1, 50))
  _ = roll.cut_piece(span(0, 100), "O2", order.terms.tolerance(), stamp())
  order.add(Supply { roll_id: "R2", cut_number: 1, length_cm, shade })
  is_fair = is_allowed(state => {
    state.rolls.put("R2", roll)
    state.orders.put("O2", order)
  })

  expect is_fair == (length_cm == 100 and shade == "A")
}

// Places and lengths go by half meters, so that flaws often meet, overlap and run for meters.
type Halves = Int where 0 <= it <= 6
data DrawnSighting { start: Halves, extra: Halves, is_wide: Bool }
type DrawnSightings = List<DrawnSighting> where it.size <= 4

fn DrawnSighting.build(self) -> Sighting {
  along = span(50 * @start, 50 * (@start + 1 + @extra))
  Sighting { kind: "HOLE", span: along, across_cm: if @is_wide { 1_000 } else { 1 } }
}

test "reporting the same cloth again after a rewind changes none of its flaws" (
  drawn: DrawnSightings,
  removed: Halves,
) {
  (state, sightings) = (sample_state(), drawn.map(it => it.build()))
  var reported = inspected([])
  state.add_report(edit reported, stretch(0, 700), sightings)
  if removed > 0 { reported.remove(span(0, 50 * removed), stamp()) }

  for at_cm in reported.cut_cm + 25..700 by 25 {
    var roll = copy reported
    roll.rewind(at_cm) catch _ {
      expect sightings.any(it => it.span.from_cm < at_cm < it.span.to_cm)
      expect roll == reported
      continue
    }

    state.add_report(edit roll, stretch(at_cm, 700), sightings.filter(it => it.span.to_cm > at_cm))
    expect roll.flaws.size == reported.flaws.size
    for found in reported.flaws { expect roll.flaws.has(found) }
  }
}

test "a report whose flaws reach its stretch is accepted, and can be taken back with all of them" (
  drawn: DrawnSightings,
  start: Halves,
) {
  (state, sightings, from_cm) = (sample_state(), drawn.map(it => it.build()), 50 * (start + 1))
  var roll = inspected([stretch(0, from_cm)])
  state.add_report(edit roll, stretch(from_cm, 700), sightings) catch _ {
    expect sightings.any(it => it.span.to_cm <= from_cm)
    return
  }

  // Go back as far as the flaws that run into the stretch, which the refusal gives.
  roll.rewind(from_cm) catch ThroughAFlaw(refused) { roll.rewind(refused.nearest_cm) }
  expect roll.flaws.is_empty()
}
