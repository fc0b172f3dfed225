// Adds the pieces that are still wanted, and fit in the gaps between those that the search chose.
// The search skips small pieces that lie behind stock, or to have more large ones if it's short of
// rounds, which would scrap them.
import ./demand { Need }
import ./job { Job, PlannedPiece, longest_cm_of }
import ./search { Proposal }
import ./survey { Survey }
import ./units { Length, Position, Span }

// A piece that's put in a gap may divide a removal or an offcut into two.
const cuts_per_extra = 2

// What a plan hasn't used.
data Spare { needs: List<Need>, cuts: Int }

// The part of a gap to look in. Pieces in a removal only scrap less, so no stock stops them. Among
// offcuts they could turn one into waste.
data Room { span: Span, is_removal: Bool }

// The first piece behind a gap, and the length of the longest.
data Behind { next: Span, longest_cm: Length }

// Returns the sure pieces, with the extra ones among them.
pub fn fill(edit job: Job, proposal: Proposal) -> List<PlannedPiece> {
  var pieces = copy proposal.pieces[..proposal.sure_pieces]
  var spare = Spare { needs: job.needs_after(proposal.pieces), cuts: job.cuts_left - proposal.cuts }
  if job.survey.subject.may_set_aside() {
    pieces = fill_rooms(edit job, pieces, edit spare, whole_gap)
  }

  // Nothing that's wanted is scrapped, even for a piece that's proposed in cloth not yet seen.
  spare.needs = job.needs_after(pieces)
  fill_rooms(edit job, pieces, edit spare, each_removal)
}

fn whole_gap(survey: Survey, gap: Span) -> List<Room> {
  [Room { span: gap, is_removal: survey.reach_of_offcuts(gap.from_cm, gap.to_cm) is none }]
}

fn each_removal(survey: Survey, gap: Span) -> List<Room> {
  survey.removals_in(gap.from_cm, gap.to_cm).map(span => Room { span, is_removal: true })
}

fn fill_rooms(
  edit job: Job,
  planned: [PlannedPiece],
  edit spare: Spare,
  rooms_in: fn(Survey, Span) -> List<Room>,
) -> List<PlannedPiece> {
  var pieces = List<PlannedPiece>(), at_cm = job.uncut.from_cm
  for at, next in planned {
    if at_cm < next.span.from_cm {
      behind = Behind { next: next.span, longest_cm: longest_cm_of(planned[at..]) }
      for room in rooms_in(job.survey, Span { from_cm: at_cm, to_cm: next.span.from_cm }) {
        for extra in extras_in(edit job, room, at_cm, behind, spare) {
          job.use_up(edit spare.needs, extra)
          spare.cuts -= cuts_per_extra
          pieces.push(extra)
          at_cm = extra.span.to_cm
        }
      }
    }

    pieces.push(next)
    at_cm = next.span.to_cm
  }

  pieces
}

// The pieces to add in a room of the gap that starts at `from_cm`. One can leave too little of an
// offcut to set aside, so they stop where the plan is worth the most.
fn extras_in(
  edit job: Job,
  room: Room,
  from_cm: Position,
  behind: Behind,
  spare: Spare,
) -> List<PlannedPiece> {
  Behind { next, longest_cm } = behind
  var needs = copy spare.needs, extras = List<PlannedPiece>(), at_cm = from_cm, worth = 0
  var best_worth = -job.survey.gap(from_cm, next.from_cm).scrapped_cm, best_count: Size = 0
  while at_cm < room.span.to_cm and cuts_per_extra * (extras.size + 1) <= spare.cuts {
    extra = first_in(edit job, room, needs, max(at_cm, room.span.from_cm), longest_cm) else break
    job.use_up(edit needs, extra)
    extras.push(extra)
    worth += job.sold_cm(extra) - job.survey.gap(at_cm, extra.span.from_cm).scrapped_cm
    at_cm = extra.span.to_cm

    total = worth - job.survey.gap(at_cm, next.from_cm).scrapped_cm
    if total > best_worth
        and (room.is_removal or not job.stock.is_scrapped(job.survey, at_cm, next, longest_cm)) {
      (best_worth, best_count) = (total, extras.size)
    }
  }

  extras.truncate(best_count)
  extras
}

// The longest of the pieces that start first, from `from_cm` on, and end inside the room.
fn first_in(
  edit job: Job,
  room: Room,
  needs: [Need],
  from_cm: Position,
  longest_behind_cm: Length,
) -> PlannedPiece? {
  var fitting = List<PlannedPiece>()
  for order, need in needs {
    choices = job.demands[order].choices(job.survey, need, from_cm, piece => {
      not room.is_removal and job.stock.is_scrapped(job.survey, from_cm, piece, longest_behind_cm)
    })

    for span in choices {
      if span.to_cm <= room.span.to_cm { fitting.push(PlannedPiece { order, span }) }
    }
  }

  fitting.min_by(piece => (piece.span.from_cm, -piece.span.to_cm))
}
