import ./cutting
import ./model
import ./samples {
  DrawnOrders, DrawnRoll, ended, flaw, inspected, placed, span, stamp, stretch, strict, with_shorts,
}
import ./order { Terms }

fn numbered(orders: [Order]) -> List<(Text, Order)> {
  List.filled_by(orders.size, at => ("{at}", orders[at]))
}

fn next(roll: Roll, terms: [Terms]) -> Step { advise(roll, numbered(terms.map(placed))).next }

fn inspect(to_cm: Position?) -> Step { :inspect(Inspect { to_cm }) }

fn cut(order: Str, from_cm: Position, to_cm: Position) -> Step {
  :cut(CutFor { order, from_cm, to_cm })
}

test "the only length on order is cut as soon as it has been inspected" {
  terms = [strict(3, 3_000)]
  expect next(inspected([]), terms) == inspect(3_000)
  expect advise(inspected([]), numbered(terms.map(placed))).reason.contains("no inspected cloth")
  expect next(inspected([stretch(0, 2_999)]), terms) is :inspect(_)
  expect next(inspected([stretch(0, 3_000)]), terms) == cut("0", 0, 3_000)
}

test "a choice of lengths waits for a look ahead, and changes with what that finds" {
  terms = [strict(2, 3_000), strict(2, 2_000)]
  early = advise(inspected([stretch(0, 3_000)]), numbered(terms.map(placed)))
  expect early.next == inspect(6_000) and early.plan == [cut("0", 0, 3_000)]
  expect next(inspected([stretch(0, 6_000)]), terms) == cut("0", 0, 3_000)
  expect next(inspected([stretch(0, 6_000)], [flaw(4_000, 4_005)]), terms) == cut("1", 0, 2_000)
  expect next(ended([stretch(0, 3_000)]), terms) == cut("0", 0, 3_000)
}

test "a short piece waits for a look ahead" {
  terms = [with_shorts(strict(1, 3_000), 1, 1_000)]
  expect next(inspected([stretch(0, 1_300)], [flaw(1_200, 1_201)]), terms) == inspect(4_200)
}

test "a bad stretch is removed only once the piece behind it has been seen" {
  (terms, hole) = ([strict(1, 3_000)], [flaw(100, 105)])
  expect next(inspected([stretch(0, 3_104)], hole), terms) is :inspect(_)
  expect next(inspected([stretch(0, 3_105)], hole), terms) == :remove(span(0, 105))
  expect next(ended([stretch(0, 3_104)], hole), terms) == :keep(span(0, 3_104))
}

test "with no orders, a roll is inspected to its end and kept" {
  expect next(inspected([stretch(0, 500)], [flaw(0, 5)]), []) == inspect(none)
  expect next(ended([stretch(0, 500)], [flaw(0, 5)]), []) == :keep(span(0, 500))
  expect next(ended([]), [strict(1, 100)]) == :done
}

test "the longest roll is cut without a look past its limit" {
  terms = [strict(1, 500_000), strict(1, 499_999)]
  expect next(inspected([stretch(0, 500_000)]), terms) == cut("0", 0, 500_000)
}

test "no cut is advised that the roll has no room to record" {
  var roll = ended([stretch(0, 3_000)])
  for at in 0..1_999 { roll.remove(span(at, at + 1), stamp()) }
  terms = [strict(5, 100)]
  expect advise(roll, numbered(terms.map(placed))).plan == [cut("0", 1_999, 2_099)]

  var flawed = copy roll
  flawed.add_flaw(flaw(1_999, 2_000))
  expect next(flawed, terms) == :keep(span(1_999, 3_000))
  roll.remove(span(1_999, 2_000), stamp())
  expect next(roll, terms) == :keep(span(2_000, 3_000))
  expect roll.remove(span(2_000, 2_001), stamp()) fails :roll_is_full
}

// Reports the real cloth up to `to_cm`, or a little past it to take in a whole flaw.
fn unwind(edit roll: Roll, real: Roll, to_cm: Int) {
  start = roll.measured_cm
  var stop = min(to_cm, real.measured_cm)
  while real.flaws.any(it => it.span.from_cm < stop < it.span.to_cm) { stop += 1 }
  for seen in real.stretches {
    if not seen.span.overlaps(span(start, stop)) { continue }
    roll.inspect(stretch(roll.measured_cm, min(seen.span.to_cm, stop), seen.width_cm, seen.shade))
  }

  for found in real.flaws {
    if start <= found.span.from_cm < stop { roll.add_flaw(found) }
  }

  if stop == real.measured_cm { roll.end(stop) }
}

// Does as the service says until it has no more to say. Each step has to move along the roll.
fn follow_advice(real: Roll, edit orders: List<Order>) -> Roll {
  var roll = Roll(real.ticket)
  loop {
    match advise(roll, numbered(orders).filter(((_, order)) => order.status() is :open)).next {
      :inspect(look) => unwind(edit roll, real, look.to_cm else real.measured_cm)
      :remove(bad) => roll.remove(bad, stamp())
      :cut(CutFor { order: id, from_cm, to_cm }) => {
        at = id.to_int() else panic("ids are indexes")
        (cut_roll, cut_order) =
          cutting.cut_for_order("R", roll, id, orders[at], span(from_cm, to_cm), stamp())
        roll = cut_roll
        orders[at] = cut_order
      }
      :keep(_) | :done => return roll
    }
  }
}

test "following the advice along two rolls is never refused, and keeps every rule" (
  drawn: [DrawnRoll; 2],
  wanted: DrawnOrders,
) {
  var orders = wanted.map(order => order.build()), shades = List.filled(wanted.size, Set<Text>())
  for real in drawn.map(it => it.build()) {
    roll = follow_advice(real, edit orders)
    balance = roll.balance()
    expect balance.pieces_cm + balance.waste_cm + balance.remainder_cm == real.measured_cm
    for made in roll.cuts {
      piece = made.piece else continue
      at = piece.order_id.to_int() else panic("ids are indexes")
      expect model.accepts(orders[at].terms, real, made.span.from_cm, made.span.to_cm)
      for seen in real.stretches {
        if seen.span.overlaps(made.span) { shades[at].add(seen.shade) }
      }
    }
  }

  for at, order in orders {
    if order.terms.one_shade { expect shades[at].size <= 1 }
  }
}
