// Why the rolls and the orders always agree, and what a buyer gets from that. The last proofs
// relate a flaw to its meters.
part of state

pub proof fn new_state_is_valid() { claim State {}.is_valid() }

// All the cloth that's been cut for an order in one shade is in one shade group, on whichever rolls
// it was. This is about what the inspector reported, and not the order's own list of pieces.
pub proof fn order_gets_one_shade(state: State, order_id: Text, a: Stretch, b: Stretch) {
  require state.is_valid() and state.supplies(order_id, a) and state.supplies(order_id, b)

  claim state.orders.row(order_id) is some(order)
    and (if order.terms.one_shade { a.shade == b.shade })
    and if order.terms.shade is some(named) { a.shade == named }
}

// Some of this stretch of a roll is in a piece that was cut for the order.
spec fn State.supplies(self, order_id: Text, stretch: Stretch) -> Bool {
  any id: Text {
    @rolls.row(id) is some(roll) and roll.stretches.has(stretch) and any cut in roll.cuts {
      cut.piece is some(piece) and piece.order_id == order_id and cut.span.overlaps(stretch.span)
    }
  }
}

// One piece was added to a roll and to an order, and nothing else changed.
proof fn cut_keeps_valid(before: State, after: State, roll_id: Text, order_id: Text) {
  require after.rolls.differs_only_at(before.rolls, roll_id)
  require after.orders.differs_only_at(before.orders, order_id)
  require before.rolls.row(roll_id) is some(uncut)
    and after.rolls.row(roll_id) is some(roll)
    and before.orders.row(order_id) is some(wanted)
    and after.orders.row(order_id) is some(order)
    and roll.ticket == uncut.ticket
    and order.terms == wanted.terms
    and roll.cuts.size == uncut.cuts.size + 1
    and uncut.cuts.is_prefix_of(roll.cuts)
    and order.supplied.size == wanted.supplied.size + 1
    and wanted.supplied.is_prefix_of(order.supplied)
    and order.supplied[wanted.supplied.size].roll_id == roll_id
    and order.supplied[wanted.supplied.size].cut_number == roll.cuts.size
    and after.is_in_its_order(roll_id, roll, uncut.cuts.size)
    and after.is_on_its_roll(order_id, order.supplied[wanted.supplied.size])

  claim if before.is_valid() { after.is_valid() }

  if not before.is_valid() { return }
  roll = after.rolls.row(roll_id) else return
  order = after.orders.row(order_id) else return
  wanted = before.orders.row(order_id) else return
  prove every id: Text {
    every supply: Supply {
      if before.is_on_its_roll(id, supply) { after.is_on_its_roll(id, supply) }
    }
  }

  prove every id: Text {
    if before.rolls.row(id) is some(was) {
      every at in 0..was.cuts.size { after.is_in_its_order(id, was, at) }
    }
  }

  prove every supply in wanted.supplied { before.is_on_its_roll(order_id, supply) }
  prove order.is_first_record(order.supplied.size - 1)
  prove every at in 0..order.supplied.size { order.is_first_record(at) }
  prove every at in 0..roll.cuts.size { after.is_in_its_order(roll_id, roll, at) }
}

// A flaw's meters take up just its cloth, so it's enough to check each of them.
proof fn meters_fit_as_whole(state: State, roll: Roll, sighting: Sighting, meters: [Flaw]) {
  require state.are_meters_of(sighting, meters)

  claim roll.can_have_flaw(sighting.span) == every flaw in meters { roll.can_have_flaw(flaw.span) }
  claim meters.size > 0 and meters[0].span.from_cm == sighting.span.from_cm

  whole = sighting.span
  prove every cut in roll.cuts {
    if cut.span.overlaps(whole) {
      meters[(max(cut.span.from_cm, whole.from_cm) - whole.from_cm) / 100].span.overlaps(cut.span)
    }
  }
}
