// The advice's rules in NOTES.md, tried on generated rolls. advice.tests has the examples.
import random
import ./advice { CutFor, Step, advise }
import ./cloth
import ./cutting
import ./model
import ./order { Order }
import ./planner
import ./roll { Roll }
import ./samples {
  DrawnOrders, DrawnRoll, DrawnShortest, ended, flaw, in_one_shade, inspected, numbered, placed,
  span, stamp, stretch, strict,
}
import ./subject { Subject }
import ./units { Length }

fn order_of(piece: CutFor) -> Int { piece.order.to_int() else panic("ids are indexes") }

// Records one of a plan's steps, which fails if the roll or the order refuses it.
fn record(edit roll: Roll, edit orders: List<Order>, step: Step, offcut: Int? = none) {
  match step {
    :cut(piece) => {
      (at, length) = (order_of(piece), span(piece.from_cm, piece.to_cm))
      (cut_roll, cut_order) =
        cutting.cut_for_order("R", roll, piece.order, orders[at], length, stamp(), offcut)
      roll = cut_roll
      orders[at] = cut_order
    }
    :remove(bad) => roll.remove(bad, stamp(), offcut)
    :set_aside(good) => roll.set_aside(good, stamp())
    else => panic("a plan only cuts, removes and sets aside")
  }
}

// Reports the real cloth up to `to_cm`, or a little past it to take in a whole flaw. The roll's end
// is only found by trying to go past it.
fn unwind(edit roll: Roll, real: Roll, to_cm: Int) {
  start = roll.measured_cm
  var stop = min(to_cm, real.measured_cm)
  while real.flaws.any(it => it.span.from_cm < stop < it.span.to_cm) { stop += 1 }
  for seen in real.stretches {
    if max(seen.span.from_cm, start) >= min(seen.span.to_cm, stop) { continue }
    roll.inspect(stretch(roll.measured_cm, min(seen.span.to_cm, stop), seen.width_cm, seen.shade))
  }

  for found in real.flaws {
    if start <= found.span.from_cm < stop { roll.add_flaw([found]) }
  }

  if to_cm > real.measured_cm { roll.end(stop) }
}

// `scrapped` has the shade of each centimeter that was sound when it was removed, and none for the
// rest.
data Outcome { roll: Roll, scrapped: List<Text?> }

// Does as the service says until it has no more to say. Each step has to move along the roll. The
// inspector unwinds `extra_cm` more than they're asked to.
fn follow_advice(
  real: Roll,
  edit orders: List<Order>,
  extra_cm: u8,
  shortest_offcut_cm: Length? = none,
) -> Outcome {
  var roll = Roll(real.ticket), scrapped = List<Text?>()
  scrapped.grow_to(real.measured_cm, none)
  sound = model.sound_shades(real)
  loop {
    open = numbered(orders).filter(((_, order)) => order.status() is :open)
    advice = advise(roll, open, Subject { shortest_offcut_cm })
    match advice.next {
      :inspect(look) => {
        unwind(edit roll, real, (look.to_cm else units.max_cm) + extra_cm)
        continue
      }
      :remove(bad) => {
        for cm in bad.from_cm..bad.to_cm { scrapped[cm] = sound[cm] }

        if shortest_offcut_cm is none { expect advice.plan[1] is :cut(_) }
        expect_no_stock_removed(roll, advice.plan)
      }
      :cut(_) => {}
      :set_aside(good) => {
        expect shortest_offcut_cm is some(least_cm)
          and model.longest_sound_cm(sound[good.from_cm..good.to_cm]) == good.length() >= least_cm
      }
      :keep(_) | :done => return Outcome { roll, scrapped }
    }

    record(edit roll, edit orders, advice.next)
  }
}

// Calls `check` with each of many rolls of real size, its orders and a shortest offcut.
fn for_real_cases(seed: Int, check: fn(Roll, [Order], Length?)) {
  var rng = random.new(seed)
  for _ in 0..100 {
    var roll = samples.draw_real_roll(edit rng)
    if rng.below(3) > 0 { roll.end(roll.measured_cm) }
    orders = samples.draw_real_orders(edit rng, roll)
    check(roll, orders, samples.draw_real_shortest(edit rng))
  }
}

// Rule 7, for one plan.
fn expect_plan_pays(roll: Roll, plan: [Step], shortest_offcut_cm: Length? = none) {
  sound = model.sound_shades(roll)
  gain_cm = plan.sum(step => match step {
    :cut(piece) => piece.to_cm - piece.from_cm
    :remove(bad) => -model.sound_cm(sound[bad.from_cm..bad.to_cm])
    :set_aside(_) if shortest_offcut_cm is not none => 0
    else => panic("a plan only cuts, removes and sets aside")
  })

  expect plan.is_empty() or gain_cm > 0
}

test "a whole plan can be cut, and sells more than the sound cloth that it scraps" (
  drawn: DrawnRoll,
  wanted: DrawnOrders,
  seen_cm: u8,
) {
  var roll = drawn.build(), orders = wanted.map(order => order.build())
  if seen_cm > 0 {
    end = min(Int(seen_cm), roll.measured_cm)
    roll =
      inspected(cloth.stretches_before(roll.stretches, end), cloth.flaws_before(roll.flaws, end))
  }

  plan = advise(roll, numbered(orders)).plan
  expect_plan_pays(roll, plan)
  for step in plan {
    if step is :cut(piece) {
      expect model.accepts(orders[order_of(piece)].terms, roll, piece.from_cm, piece.to_cm)
    }

    record(edit roll, edit orders, step)
  }
}

test "following the advice along two rolls is never refused, and keeps every rule" (
  drawn: [DrawnRoll; 2],
  wanted: DrawnOrders,
  extra_cm: u8,
) {
  var orders = wanted.map(order => order.build()), shades = List.filled(wanted.size, Set<Text>())
  for real in drawn.map(it => it.build()) {
    roll = follow_advice(real, edit orders, extra_cm).roll
    balance = roll.balance()
    expect balance.pieces_cm + balance.waste_cm + balance.remainder_cm == real.measured_cm
    for made in roll.cuts {
      piece = made.piece else continue
      at = piece.order_id.to_int() else panic("ids are indexes")
      expect model.accepts(orders[at].terms, real, made.span.from_cm, made.span.to_cm)
      for seen in real.stretches {
        if seen.span.overlaps(made.span) { shades[at].add(seen.shade) }
      }
    }
  }

  for at, order in orders {
    if order.terms.one_shade { expect shades[at].size <= 1 }
  }
}

// Rule 7, over a whole roll. A later plan can differ from the one that a removal was made for.
fn expect_advice_pays(
  real: Roll,
  take orders: List<Order>,
  extra_cm: u8,
  shortest_offcut_cm: Length? = none,
) {
  Outcome { roll, scrapped } = follow_advice(real, edit orders, extra_cm, shortest_offcut_cm)
  expect model.sound_cm(scrapped) <= roll.balance().pieces_cm

  // Nothing is removed or set aside unless a piece is cut behind it.
  if roll.cuts.last() is some(last) { expect last.piece is not none }

  if shortest_offcut_cm is some(least_cm) { expect longest_sound_waste_cm(roll) < least_cm }
}

test "following the advice scraps no more sound cloth than it sells" (
  drawn: DrawnRoll,
  wanted: DrawnOrders,
  extra_cm: u8,
) {
  scale = each(1, 200)
  expect_advice_pays(drawn.build(scale), wanted.map(order => order.build(scale)), extra_cm)
}

// Generated rolls seldom have a removal that only just pays.
test "following the advice pays on every small roll whose wanted shade lies behind another" {
  set_time_limit(2m)
  for light_cm in 1..=20 {
    for dark_cm in 1..=24 {
      real = ended([stretch(0, light_cm), stretch(light_cm, light_cm + dark_cm, shade: "B")])
      for long_cm in 1..=9 {
        for short_cm in 1..long_cm {
          expect_advice_pays(
            real,
            [
              placed(in_one_shade(strict(2, short_cm), "B")),
              placed(in_one_shade(strict(2, long_cm), "B")),
            ],
            0,
          )
        }
      }
    }
  }
}

// For rule 8, which holds even across removals that follow one another.
fn longest_sound_waste_cm(roll: Roll) -> Int {
  sound = model.sound_shades(roll)
  var wasted = List<Text?>()
  wasted.grow_to(sound.size, none)
  for waste in roll.cuts.filter(made => made.is_waste()) {
    for cm in waste.span.from_cm..waste.span.to_cm { wasted[cm] = sound[cm] }
  }

  model.longest_sound_cm(wasted)
}

test "following the advice with a shortest offcut pays, and scraps no sound length that's as long" (
  drawn: DrawnRoll,
  wanted: DrawnOrders,
  extra_cm: u8,
  shortest: DrawnShortest,
) {
  scale = each(1, 200)
  orders = wanted.map(order => order.build(scale))
  expect_advice_pays(drawn.build(scale), orders, extra_cm, shortest * scale)
}

test "following an offcut's advice scraps no sound length as long as the shortest offcut" (
  seed: Int,
) {
  var rng = random.new(seed)
  for _ in 0..50 {
    var roll = samples.draw_real_roll(edit rng, ["A"])
    var orders = samples.draw_real_orders(edit rng, roll)
    shortest_offcut_cm: Length = 1 + rng.below(1_500)
    roll.set_aside(span(0, roll.measured_cm), stamp())
    loop {
      open = numbered(orders).filter(((_, order)) => order.status() is :open)
      advice = advise(roll, open, Subject { offcut: 1, shortest_offcut_cm })
      if advice.next is :keep(_) | :done { break }
      expect advice.next is :cut(_) | :remove(_)
      expect_no_stock_removed(roll, advice.plan)
      record(edit roll, edit orders, advice.next, offcut: 1)
    }

    expect longest_sound_waste_cm(roll) < shortest_offcut_cm
  }
}

// Rule 9. A removal is measured against the next piece, or else the longest.
fn expect_no_stock_removed(roll: Roll, plan: [Step]) {
  for at, step in plan {
    :remove(bad) = step else continue
    behind = plan[at..].filter_map(later => {
      if later is :cut(piece) { max(1_000, piece.to_cm - piece.from_cm) } else { none }
    })

    next_cm = behind.first() else panic("a piece is planned behind each removal")
    expect [next_cm, behind.max() else next_cm].any(
      length_cm => not model.holds_stock(roll, bad.from_cm, bad.to_cm, length_cm)
    )
  }
}

test "no plan for a roll of real size removes a length that's within its ticket's points" (
  seed: Int,
) {
  for_real_cases(seed, (roll, orders, shortest_offcut_cm) => {
    expect_no_stock_removed(
      roll,
      advise(roll, numbered(orders), Subject { shortest_offcut_cm }).plan,
    )
  })
}

// At these scales, stretches and pieces are often just either side of 10 meters.
test "no plan for a scaled-up roll removes a length that's within its ticket's points" (
  drawn: DrawnRoll,
  wanted: DrawnOrders,
  shortest: DrawnShortest,
) {
  scale = each(100, 333)
  shortest_offcut_cm: Length? = each(none, some(shortest * scale))
  (roll, orders) = (drawn.build(scale), wanted.map(order => order.build(scale)))
  expect_no_stock_removed(roll, advise(roll, numbered(orders), Subject { shortest_offcut_cm }).plan)
}

// Rule 10. The plan is recorded, to see what the orders then want.
fn expect_no_wanted_piece_removed(take roll: Roll, take orders: List<Order>, plan: [Step]) {
  for step in plan { record(edit roll, edit orders, step) }
  for step in plan {
    :remove(bad) = step else continue
    expect not orders.any(order => model.holds_full_piece(roll, bad.from_cm, bad.to_cm, order))
  }
}

test "no plan for a roll of real size scraps a full piece that's wanted once it's cut" (seed: Int) {
  for_real_cases(seed, (roll, orders, shortest_offcut_cm) => {
    plan = advise(roll, numbered(orders), Subject { shortest_offcut_cm }).plan
    expect_no_wanted_piece_removed(roll, orders, plan)
  })
}

// The tail is in a shade of its own, for a buyer who takes all of it.
type TailPieces = Int where 1 <= it <= 400

test "no plan scraps a full piece that an order still wants, however long the roll is" (
  drawn: DrawnRoll,
  wanted: DrawnOrders,
  tail_pieces: TailPieces,
  shortest: DrawnShortest,
) {
  var roll = drawn.build(), orders = wanted.map(order => order.build())
  roll.rewind(roll.measured_cm)
  roll.inspect(stretch(roll.measured_cm, roll.measured_cm + 40 * tail_pieces, shade: "C"))
  roll.end(roll.measured_cm)
  orders.push(placed(in_one_shade(strict(tail_pieces, 40), "C")))

  plan =
    advise(roll, numbered(orders), Subject { shortest_offcut_cm: each(none, some(shortest)) }).plan
  expect_no_wanted_piece_removed(roll, orders, plan)
}

fn continue_with(edit roll: Roll, drawn: Roll) {
  start_cm = roll.measured_cm
  for seen in drawn.stretches {
    roll.inspect(stretch(roll.measured_cm, start_cm + seen.span.to_cm, seen.width_cm, seen.shade))
  }

  for found in drawn.flaws {
    roll.add_flaw([flaw(start_cm + found.span.from_cm, start_cm + found.span.to_cm, found.points)])
  }
}

type Limit = reports | length

// The drawn cloth, behind some that has been removed. It's `spare` reports or centimeters short of
// the most that a roll can have, and its end hasn't been reported.
fn near_limit(drawn: Roll, limit: Limit, spare: Int) -> Roll {
  (reports, start_cm) = match limit {
    :reports => (2_000 - drawn.stretches.size - spare, 2_000)
    :length => (1, 500_000 - drawn.measured_cm - spare)
  }

  var roll = inspected(List.filled_by(reports - 1, at => stretch(at, at + 1)))
  roll.inspect(stretch(reports - 1, start_cm))
  roll.add_flaw([flaw(reports - 1, start_cm)])
  roll.remove(span(0, start_cm), stamp())
  continue_with(edit roll, drawn)
  roll
}

test "the advice is to inspect only what can be reported, and otherwise to cut as at a roll's end" (
  drawn: DrawnRoll,
  wanted: DrawnOrders,
  limit: Limit,
  has_room: Bool,
) {
  var roll = near_limit(drawn.build(), limit, spare: if has_room { 1 } else { 0 })
  open = numbered(wanted.map(order => order.build()))
  advice = advise(roll, open)
  if advice.next is :inspect(look) {
    expect (look.to_cm else units.max_cm) > roll.measured_cm
    roll.inspect(stretch(roll.measured_cm, roll.measured_cm + 1))
  } else if not has_room {
    roll.end(roll.measured_cm)
    at_end = advise(roll, open)
    expect (advice.next, advice.plan) == (at_end.next, at_end.plan)
  }
}

type Room = Int where 0 <= it <= 6

test "near the limit of cuts, a plan fits and pays, and there's one if a first piece does both" (
  drawn: DrawnRoll,
  wanted: DrawnOrders,
  room: Room,
  shortest: DrawnShortest,
) {
  shortest_offcut_cm: Length? = each(none, some(shortest))
  (fresh, orders) = (drawn.build(), wanted.map(order => order.build()))
  var roll = inspected([stretch(0, 2_000 - room)])
  for at in 0..2_000 - room { roll.remove(span(at, at + 1), stamp()) }
  continue_with(edit roll, fresh)
  roll.end(roll.measured_cm)

  plan = advise(roll, numbered(orders), Subject { shortest_offcut_cm }).plan
  expect plan.size <= room
  expect_plan_pays(roll, plan, shortest_offcut_cm)
  if planner.plan(fresh, orders).first()?.piece is some(first) and shortest_offcut_cm is none {
    pays = model.piece_worth(orders[first.order].terms, first.span.length())
      > model.sound_cm(model.sound_shades(fresh)[..first.span.from_cm])
    if pays and room >= 2 { expect not plan.is_empty() }
  }
}

// The drawn cloth is too short to make up for the meter before it. The cloth behind it is of no
// use, and long enough for any look ahead.
test "after a great loss, a piece is advised just if one fits, and nothing more is removed" (
  drawn: DrawnRoll,
  wanted: DrawnOrders,
  shortest: DrawnShortest,
) {
  fresh = drawn.build()
  var roll = inspected([stretch(0, 100)]), orders = wanted.map(order => order.build())
  roll.remove(span(0, 100), stamp())
  continue_with(edit roll, fresh)
  roll.inspect(stretch(roll.measured_cm, roll.measured_cm + 16, width_cm: 1))

  advice =
    advise(roll, numbered(orders), Subject { shortest_offcut_cm: each(none, some(shortest)) })
  expect if model.wants_first_cloth(fresh, orders) {
    advice.next is :cut(_)
  } else {
    advice.next is :inspect(_)
  }

  for step in advice.plan {
    expect step is :cut(_)
    record(edit roll, edit orders, step)
  }
}
