// Cutting a piece for an order, which changes the roll and the order together.
import ./order { Order, Supply }
import ./refusal { Refusal }
import ./roll { Roll }
import ./units { Span, Stamp }

// Returns the roll and the order as they are after the cut.
pub fn cut_for_order(
  roll_id: Str,
  take roll: Roll,
  order_id: Str,
  take order: Order,
  span: Span,
  made: Stamp,
  offcut: Int? = none,
) -> (Roll, Order) {
  // Both record the same piece, so what each type claims about its pieces is true of this one.
  claim if succeeds {
    result.0.cuts.last() is some(cut)
      and cut.span == span
      and cut.offcut == offcut
      and cut.piece is some(piece)
      and piece.order_id == order_id
      and piece.tolerance.min_width_cm == old order.terms.min_width_cm
      and piece.tolerance.max_points_per_100_m2 == old order.terms.max_points_per_100_m2
      and piece.tolerance.max_flaw_points == old order.terms.max_flaw_points
      and result.1.supplied.last() is some(supply)
      and supply.roll_id == roll_id
      and supply.cut_number == result.0.cuts.size
      and supply.shade == piece.grade.shade
      and supply.length_cm == span.to_cm - span.from_cm
  }

  // Nothing else is added to either, or lost.
  claim if succeeds {
    result.0.cuts[..result.0.cuts.size - 1] == old roll.cuts
      and result.1.supplied[..result.1.supplied.size - 1] == old order.supplied
  }

  roll.check_offcut(offcut)
  if order.terms.fabric != roll.ticket.fabric { fail Refusal.wrong_fabric }
  grade = roll.cut_piece(span, order_id, order.terms.tolerance(), made, offcut)
  order.add(Supply {
    roll_id,
    cut_number: roll.cuts.size,
    length_cm: span.length(),
    shade: grade.shade,
  })

  (roll, order)
}
