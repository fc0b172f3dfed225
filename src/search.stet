// A beam search along the roll, for the pieces that are worth the most.
import fnv
import ./demand { Need }
import ./job { Job, PlannedPiece }
import ./roll { Uncut }
import ./units { Length, Position, Span }

// The cloth is divided among the rounds, and each round extends the best drafts that end in its
// part. That bounds the work, however long the roll is. A draft has at most one piece a round.
const round_count = 200
const drafts_per_round = 16

// A poor shade may lose nothing until it runs out. So past this many places, a round prefers the
// best draft for each choice of shades.
const places_by_loss_alone = 8

// Each round's best drafts look farther along the roll, until that has been done for this many
// orders. They look at the shades that have the most inspected cloth.
const far_looks_per_round = 32
const max_shades = 8

// Just the first `sure_pieces` can be advised yet, since they're inspected and worth more than
// their waste. `cuts` counts all of the pieces, with their removals and offcuts.
pub data Proposal { pieces: List<PlannedPiece>, sure_pieces: Size, cuts: Int }

// If any draft makes up for what's owed, the best is proposed even if it has no sure pieces yet,
// since another cut could spoil the pieces that a removal was made for. If none does, only further
// removals need wait.
pub type Outcome = best(Proposal) | only_from_loose_end(List<PlannedPiece>)

// A draft's worth is the cloth that it sells, less the sound cloth that it scraps or still owes.
type Draft { pieces: List<PlannedPiece> = [], score: Score }

data Score {
  end_cm: Position,
  worth: Int = 0,
  cuts: Int = 0,  // its pieces, its removals and its offcuts
  short_pieces: Int = 0,
  set_aside_cm: Int = 0,
  first: PlannedPiece? = none,
  chosen_shades: ChosenShades = ChosenShades {},
  // If a removal holds stock by its next piece, one this long has to follow for the draft to stand.
  awaited_cm: Length? = none,
  // how many of the first pieces are inspected, and worth more than their waste
  sure_pieces: Size = 0,
}

// The orders that a draft has tied to a shade, and those shades. Drafts are compared by this very
// often, so it's only a hash. At worst, a collision lets one draft take another's place in a round.
data ChosenShades { hash: u64 = 0 }

// With XOR, the same choices have the same hash in whatever order they were made. An order only
// chooses once, so none cancels itself out.
fn ChosenShades.add(edit self, order: Size, shade: Str) { @hash ^= fnv.hash_64("{order} {shade}") }

// Between equals, prefer fewer short pieces, then less cloth set aside, cutting before scrapping,
// the older order and the longer piece.
fn Score.tie_break(self) -> (Int, Int, Int, Int, Int) {
  first = @first else return (0, 0, 0, 0, 0)
  (@short_pieces, @set_aside_cm, first.span.from_cm, first.order, -first.span.to_cm)
}

// Drafts that end in different places are compared by what they've lost on the way.
fn Score.loses_less(self, other: Score) -> Bool {
  (@end_cm - @worth, @tie_break()) < (other.end_cm - other.worth, other.tie_break())
}

fn Score.is_worth_more(self, other: Score) -> Bool {
  (-@worth, @tie_break()) < (-other.worth, other.tie_break())
}

type Search {
  horizon_cm: Position,
  shades: List<Text>,
  piece_lengths: List<Length>,  // of the orders, from the shortest
  rounds: List<List<Draft>>,
  best: Draft,
  has_sure_draft: Bool = false,
  best_from_loose_end: Draft,  // only kept up while there's no sure draft
}

// Drafts plans in which no piece starts at or past `horizon_cm`.
pub fn run(edit job: Job, horizon_cm: Position) -> Outcome {
  empty = Draft { score: Score { end_cm: job.uncut.from_cm, worth: -job.owed_cm } }
  var search = Search {
    horizon_cm,
    shades: job.survey.shades_before(job.uncut.to_cm).first_items(max_shades),
    piece_lengths: job.demands.map(demand => demand.terms.piece_cm).sorted(),
    rounds: List.filled(round_count, List<Draft>()),
    best: empty,
    best_from_loose_end: empty,
  }

  search.rounds[0].push(empty)
  for round in 0..round_count {
    for place, draft in replace(edit search.rounds[round], []) {
      may_look_far = place * job.demands.size < far_looks_per_round
      search.extend(edit job, draft, round, may_look_far)
    }
  }

  if not search.has_sure_draft {
    return :only_from_loose_end(search.best_from_loose_end.pieces_before_waste(job.uncut))
  }

  Draft { pieces, score } = take search.best
  :best(Proposal { pieces, sure_pieces: score.sure_pieces, cuts: score.cuts })
}

// Tries each order's choices as the draft's next piece.
fn Search.extend(edit self, edit job: Job, draft: Draft, round: Int, may_look_far: Bool) {
  for order, need in job.needs_after(draft.pieces) {
    for span in @choices(edit job, order, need, draft.score.end_cm, may_look_far) {
      if span.from_cm >= @horizon_cm { continue }
      piece = PlannedPiece { order, span }
      score = @score_with(edit job, draft, piece, need)
      if score.cuts > job.cuts_left { continue }
      if score.awaited_cm is none and score.is_worth_more(@best.score) {
        @best = draft.followed_by(piece, score)
      }

      if score.sure_pieces > 0 { @has_sure_draft = true }
      if not @has_sure_draft
          and score.first?.span.from_cm == job.uncut.from_cm
          and score.is_worth_more(@best_from_loose_end.score) {
        @best_from_loose_end = draft.followed_by(piece, score)
      }

      share = (span.to_cm - job.uncut.from_cm) * round_count / (job.uncut.to_cm - job.uncut.from_cm)
      if edit @rounds.get(max(share, round + 1)) is some(rivals) {
        offer(edit rivals, draft, piece, score)
      }
    }
  }
}

fn Search.choices(
  self,
  edit job: Job,
  order: Size,
  need: Need,
  from_cm: Position,
  may_look_far: Bool,
) -> List<Span> {
  demand = job.demands[order]
  if not may_look_far {
    return demand.choices(
      job.survey,
      need,
      from_cm,
      piece => job.stock.is_scrapped(job.survey, from_cm, piece),
    )
  }

  // To reach a better shade, a removal may count on another order's longer piece behind it.
  longest_cm = @piece_lengths[@piece_lengths.size - 1]
  may_count_on = demand.has_shade_to_choose(need) and longest_cm > demand.terms.piece_cm
  demand.far_choices(job.survey, need, from_cm, @shades, piece => {
    job.stock.is_scrapped(job.survey, from_cm, piece, if may_count_on { longest_cm } else { none })
  })
}

fn Search.score_with(self, edit job: Job, draft: Draft, piece: PlannedPiece, need: Need) -> Score {
  (span, before) = (piece.span, draft.score)
  full_cm = job.demands[piece.order].terms.piece_cm
  gap = job.survey.gap(before.end_cm, span.from_cm)
  worth = before.worth + job.sold_cm(piece) - gap.scrapped_cm
  is_seen = span.to_cm <= job.uncut.to_cm
  is_awaited = is_seen and before.awaited_cm is some(least_cm) and span.length() >= least_cm
  awaited_cm = longer_of(
    if is_awaited { none } else { before.awaited_cm },
    @longer_piece_needed(edit job, before.end_cm, span),
  )

  var chosen_shades = before.chosen_shades
  if job.demands[piece.order].has_shade_to_choose(need) {
    chosen_shades.add(piece.order, job.survey.shade_at(span.from_cm))
  }

  is_sure = is_seen and worth > 0 and awaited_cm is none
  Score {
    end_cm: span.to_cm,
    worth,
    cuts: before.cuts + gap.cuts + 1,
    short_pieces: before.short_pieces + if span.length() < full_cm { 1 } else { 0 },
    set_aside_cm: before.set_aside_cm + gap.set_aside_cm,
    first: before.first else piece,
    chosen_shades,
    awaited_cm,
    sure_pieces: if is_sure { draft.pieces.size + 1 } else { before.sure_pieces },
  }
}

// If the way to one of the choices holds stock by that piece, a length on order by which it
// doesn't.
fn Search.longer_piece_needed(self, edit job: Job, from_cm: Position, piece: Span) -> Length? {
  if not job.stock.is_scrapped(job.survey, from_cm, piece) { return none }
  too_short = @piece_lengths.partition_point(length_cm => {
    length_cm <= piece.length() or job.stock.is_scrapped(job.survey, from_cm, piece, length_cm)
  })

  @piece_lengths[too_short]
}

fn longer_of(a: Length?, b: Length?) -> Length? { max(a else return b, b else return a) }

// Its first pieces, for as long as they're inspected and need no removal.
fn Draft.pieces_before_waste(self, uncut: Uncut) -> List<PlannedPiece> {
  var pieces = List<PlannedPiece>(), at_cm = uncut.from_cm
  for piece in @pieces {
    if piece.span.from_cm > at_cm or piece.span.to_cm > uncut.to_cm { break }
    pieces.push(piece)
    at_cm = piece.span.to_cm
  }

  pieces
}

fn Draft.followed_by(self, piece: PlannedPiece, score: Score) -> Draft {
  Draft { pieces: @pieces + [piece], score }
}

// Adds the extended draft to a round if it's among that round's best, which are kept in order.
fn offer(edit rivals: List<Draft>, draft: Draft, piece: PlannedPiece, score: Score) {
  place = rivals.partition_point(rival => not score.loses_less(rival.score))
  if place >= drafts_per_round
      and (has_chosen_alike(rivals, score) or last_repeat(rivals) is none) {
    return
  }

  rivals.insert(place, draft.followed_by(piece, score))
  if rivals.size > drafts_per_round { rivals.remove(last_repeat(rivals) else drafts_per_round) }
}

fn has_chosen_alike(drafts: [Draft], score: Score) -> Bool {
  drafts.any(draft => draft.score.chosen_shades == score.chosen_shades)
}

// The place of the worst draft that may give way to one with other shades.
fn last_repeat(drafts: [Draft]) -> Int? {
  for place in reverse places_by_loss_alone..drafts.size {
    if has_chosen_alike(drafts[..place], drafts[place].score) { return place }
  }

  none
}
