// Chooses the pieces to cut from the cloth that has been seen. It only proposes them: a cut has to
// pass the roll's and the order's own rules to be recorded. It goes in four stages:
// 1. search.stet finds the pieces that are worth the most.
// 2. gaps.stet adds any others that are wanted and fit between them.
// 3. If a removal then holds stock, it starts again and stops short of that removal.
// 4. The cloth before each piece is divided into removals and offcuts.
import ./gaps
import ./job { Job, PlannedPiece, longest_cm_of }
import ./order { Order }
import ./roll { Roll }
import ./search
import ./subject { Subject }
import ./survey { Passed }
import ./units { Span }

// A piece, and what becomes of the cloth that's passed over to reach it.
pub data Leg { passed: List<Passed>, piece: PlannedPiece }

// `orders` are the open ones for the roll's fabric, oldest first.
pub fn plan(roll: Roll, orders: [Order], subject: Subject = Subject {}) -> List<Leg> {
  if orders.is_empty() or subject.uncut(roll).span() is none { return [] }
  var job = Job(roll, orders, subject)
  pieces = choose_pieces(edit job)
  legs_to(job, pieces)
}

fn choose_pieces(edit job: Job) -> List<PlannedPiece> {
  var horizon_cm = job.uncut.to_cm
  loop {
    pieces = match search.run(edit job, horizon_cm) {
      :best(proposal) => gaps.fill(edit job, proposal)
      :only_from_loose_end(first_pieces) => return first_pieces
    }

    // Filling a gap changes the pieces that its removals are measured against. On a rare roll one
    // then holds stock, since flaws can be too many for one length and not for a longer one.
    horizon_cm = first_behind_stock(edit job, pieces)?.from_cm else return pieces
  }
}

// The first of a plan's pieces that has stock removed in front of it.
fn first_behind_stock(edit job: Job, pieces: [PlannedPiece]) -> Span? {
  var at_cm = job.uncut.from_cm
  for at, PlannedPiece { span, .. } in pieces {
    if at_cm < span.from_cm
        and job.stock.is_scrapped(job.survey, at_cm, span, longest_cm_of(pieces[at..])) {
      return span
    }

    at_cm = span.to_cm
  }

  none
}

fn legs_to(job: Job, pieces: [PlannedPiece]) -> List<Leg> {
  var legs = List<Leg>(), at_cm = job.uncut.from_cm
  for piece in pieces {
    legs.push(Leg { passed: job.survey.pass_over(at_cm, piece.span.from_cm), piece })
    at_cm = piece.span.to_cm
  }

  legs
}
