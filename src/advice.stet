// What the inspector should do next. It's planned afresh each time, and nothing is reserved.
import json { Json }
import ./job { PlannedPiece }
import ./order { Order }
import ./planner { Leg }
import ./roll { Roll }
import ./subject { Subject }
import ./survey { Survey }
import ./units { Position, Span }
import ./waste

// `keep` leaves the rest of the roll or the offcut for later orders, and `done` means that there's
// none.
pub type Step = inspect(Inspect) | cut(CutFor) | remove(Span) | set_aside(Span) | keep(Span) | done
pub Step is Json { tag = :member("action") }

// Inspect at least to this position, or to the roll's end if there's none or that comes first.
pub data Inspect { to_cm: Position? }

pub data CutFor { order: Text, from_cm: Position, to_cm: Position }

// `plan` is how the inspected cloth would be cut, which may change as more is seen.
pub data Advice is Json { next: Step, reason: Text, plan: List<Step> = [] }

// `open` has the ids and the open orders for the roll's fabric, oldest first.
pub fn advise(roll: Roll, open: [(Text, Order)], subject: Subject = Subject {}) -> Advice {
  orders = open.map(((_, order)) => order)
  legs = planner.plan(roll, orders, subject)
  first = legs.first()?.piece else return without_plan(roll, orders, subject)
  plan = steps(legs, open.map(((id, _)) => id))

  // A cut can't be undone, so where there's a choice, see what the next piece would meet.
  look_to_cm = one_piece_past(first.span.to_cm, orders)
  if subject.can_grow(roll) and roll.measured_cm < look_to_cm and has_choice(orders, first) {
    reason = "The cloth ahead may change which length is best to cut first."
    return Advice { next: :inspect(Inspect { to_cm: look_to_cm }), reason, plan }
  }

  reason = if plan[0] is :remove(_) {
    "This stretch is in the way of a piece that a buyer accepts."
  } else if plan[0] is :set_aside(_) {
    "This length is in the way of a piece, but is good enough to sell later."
  } else {
    "This piece meets its order's terms."
  }

  Advice { next: plan[0], reason, plan }
}

// The longest piece that the order would accept now from the offcut's loose end.
pub fn longest_from_offcut(roll: Roll, cut_number: Int, order: Order) -> Span? {
  if order.status() is not :open or order.terms.fabric != roll.ticket.fabric { return none }
  if roll.cuts_left() == 0 { return none }

  survey = Survey(roll, Subject { offcut: cut_number })
  piece = try survey.longest_piece(order.terms, roll.uncut(cut_number).from_cm)
  if piece.length() < order.shortest_cm() { return none }
  if order.required_shade() is some(shade) and shade != survey.shade_at(piece.from_cm) {
    return none
  }

  piece
}

fn without_plan(roll: Roll, orders: [Order], subject: Subject) -> Advice {
  rest = subject.uncut(roll).span()
  reason = if subject.offcut is not none and rest is none {
    "Nothing is left of the offcut."
  } else if subject.offcut is none and not roll.has_ended and not roll.can_grow() {
    "The roll has no room for another report. If it ends here, report its end."
  } else if roll.has_ended and rest is none {
    "Nothing is left of the roll."
  } else if orders.is_empty() {
    "No order is open for this fabric."
  } else if rest is none {
    "There's no inspected cloth to cut."
  } else if roll.cuts_left() < 2 {
    "The roll is too near its limit of cuts."
  } else if waste.owed_cm(roll, subject) > 0 {
    "The pieces seen so far wouldn't make up for the sound cloth that has been removed."
  } else {
    "No order's piece fits the inspected cloth without scrapping too much that's sound."
  }

  if not subject.can_grow(roll) { return Advice { next: keep(rest), reason } }

  to_cm: Position? = if orders.is_empty() { none } else { one_piece_past(roll.measured_cm, orders) }
  Advice { next: :inspect(Inspect { to_cm }), reason }
}

fn keep(rest: Span?) -> Step {
  if rest is some(span) { :keep(span) } else { :done }
}

// Where the longest piece on order would end if it started at `position`.
fn one_piece_past(position: Position, orders: [Order]) -> Position {
  longest_cm = orders.map(order => order.terms.piece_cm).max() else panic("there's an open order")
  min(position + longest_cm, units.max_cm)
}

// Whether some other length could be cut in place of the plan's first.
fn has_choice(orders: [Order], first: PlannedPiece) -> Bool {
  [only] = orders else return true
  first.span.length() < only.terms.piece_cm
    or (only.short_pieces_left() > 0 and only.pieces_left() > 1)
}

fn steps(legs: [Leg], order_ids: [Text]) -> List<Step> {
  var plan = List<Step>()
  for Leg { passed, piece } in legs {
    for part in passed {
      plan.push(match part {
        :remove(span) => :remove(span)
        :set_aside(span) => :set_aside(span)
      })
    }

    Span { from_cm, to_cm } = piece.span
    plan.push(:cut(CutFor { order: order_ids[piece.order], from_cm, to_cm }))
  }

  plan
}
