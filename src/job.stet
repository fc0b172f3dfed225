// The cloth and the orders that a plan is for, in the form that each stage of planning uses.
import ./demand { Demand, Need }
import ./order { Order }
import ./roll { Roll, Uncut }
import ./stock { Stock }
import ./subject { Subject }
import ./survey { Survey }
import ./units { Length, Span }
import ./waste

// `order` is an index into the orders that were planned for.
pub data PlannedPiece { order: Size, span: Span }

pub fn longest_cm_of(pieces: [PlannedPiece]) -> Length {
  pieces.map(piece => piece.span.length()).max() else panic("there's a piece")
}

// Each order has a demand and a need. A stage only edits the stock, which keeps what it has found.
pub data Job {
  uncut: Uncut,
  cuts_left: Int,
  owed_cm: Int,
  survey: Survey,
  stock: Stock,
  demands: List<Demand>,
  needs: List<Need>,
}

pub fn Job.new(roll: Roll, orders: [Order], subject: Subject) -> Job {
  (uncut, survey) = (subject.uncut(roll), Survey(roll, subject))
  demands = orders.map(order => Demand(order.terms, survey))
  needs = orders.map(order => Need(order))
  stock = Stock(roll, survey, () => {
    any order, need in needs { demands[order].fits_at_start_of(survey, need, uncut) }
  })

  owed_cm = waste.owed_cm(roll, subject)
  Job { uncut, cuts_left: roll.cuts_left(), owed_cm, survey, stock, demands, needs }
}

pub fn Job.use_up(self, edit needs: List<Need>, piece: PlannedPiece) {
  needs[piece.order].use_up(@demands[piece.order].terms, @survey, piece.span)
}

pub fn Job.needs_after(self, pieces: [PlannedPiece]) -> List<Need> {
  var needs = copy @needs
  for piece in pieces { @use_up(edit needs, piece) }
  needs
}

// A piece may run on into cloth that's only guessed at, but just its inspected part counts. A
// short piece counts for less than its length, since it takes a full one's place in the order.
pub fn Job.sold_cm(self, piece: PlannedPiece) -> Int {
  seen_cm = min(piece.span.to_cm, @uncut.to_cm) - piece.span.from_cm
  (seen_cm * piece.span.length()).ceil_div(@demands[piece.order].terms.piece_cm)
}
