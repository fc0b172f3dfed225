// Chooses the pieces to cut from the cloth that has been seen, by a beam search along the roll. It
// only proposes them: a cut has to pass the roll's and the order's own rules to be recorded.
import fnv
import ./demand { Demand, Need }
import ./order { Order }
import ./roll { Roll, Uncut }
import ./stock { Stock }
import ./subject { Subject }
import ./survey { Survey }
import ./units { Length, Position, Span }
import ./waste

// The cloth is divided among the rounds, and each round extends the best drafts that end in its
// part. That bounds the work, however long the roll is. A draft has at most one piece a round.
const round_count = 200
const drafts_per_round = 16

// A poor shade may lose nothing until it runs out. So past this many places, a round prefers the
// best draft for each choice of shades.
const places_by_loss_alone = 8

// Each round's best drafts look farther along the roll, until that has been done for this many
// orders. They look at the shades that have the most inspected cloth.
const far_looks_per_round = 32
const max_shades = 8

// A piece that's put in a gap may divide a removal or an offcut into two.
const cuts_per_extra = 2

// `order` is an index into the orders that were planned for.
pub data PlannedPiece { order: Size, span: Span }

// The cloth before and between the pieces is waste, unless it's set aside.
pub data Plan { pieces: List<PlannedPiece> = [], set_aside: List<Span> = [] }

// A draft's worth is the cloth that it sells, less the sound cloth that it scraps or still owes.
type Draft { pieces: List<PlannedPiece> = [], score: Score }

data Score {
  end_cm: Position,
  worth: Int = 0,
  cuts: Int = 0,  // its pieces, its removals and its offcuts
  short_pieces: Int = 0,
  set_aside_cm: Int = 0,
  first: PlannedPiece? = none,
  chosen_shades: u64 = 0,  // a hash of the orders that it has tied to a shade, and those shades
  // If a removal holds stock by its next piece, one this long has to follow for the draft to stand.
  awaited_cm: Int = 0,
  // how many of the first pieces are inspected, and worth more than their waste
  sure_pieces: Size = 0,
}

// Between equals, prefer fewer short pieces, then less cloth set aside, cutting before scrapping,
// the older order and the longer piece.
fn Score.tie_break(self) -> (Int, Int, Int, Int, Int) {
  first = @first else return (0, 0, 0, 0, 0)
  (@short_pieces, @set_aside_cm, first.span.from_cm, first.order, -first.span.to_cm)
}

// Drafts that end in different places are compared by what they've lost on the way.
fn Score.loses_less(self, other: Score) -> Bool {
  (@end_cm - @worth, @tie_break()) < (other.end_cm - other.worth, other.tie_break())
}

fn Score.is_worth_more(self, other: Score) -> Bool {
  (-@worth, @tie_break()) < (-other.worth, other.tie_break())
}

type Search {
  uncut: Uncut,
  horizon_cm: Position,
  cuts_left: Int,
  survey: Survey,
  stock: Stock,
  shades: List<Text>,
  demands: List<Demand>,
  piece_lengths: List<Length>,  // of the orders, from the shortest
  needs: List<Need>,
  rounds: List<List<Draft>>,
  best: Draft,
  has_sure_draft: Bool = false,
  best_from_loose_end: Draft,  // only kept up while there's no sure draft
}

// `orders` are the open ones for the roll's fabric, oldest first.
pub fn plan(roll: Roll, orders: [Order], subject: Subject = Subject {}) -> Plan {
  uncut = subject.uncut(roll)
  if orders.is_empty() or uncut.span() is none { return Plan {} }
  var horizon_cm = uncut.to_cm
  loop {
    var search = search_before(horizon_cm, roll, orders, subject)

    // If any draft makes up for what's owed, wait until the best one does, since another cut could
    // spoil the pieces that a removal was made for. If none does, only further removals need wait.
    if not search.has_sure_draft {
      return Plan { pieces: search.best_from_loose_end.pieces_before_waste(uncut) }
    }

    // Filling a gap changes the pieces that its removals are measured against. On a rare roll one
    // then holds stock, since flaws can be too many for one length and not for a longer one.
    pieces = search.with_gaps_filled(search.best)
    horizon_cm = search.first_behind_stock(pieces)?.from_cm else return search.with_offcuts(pieces)
  }
}

// Drafts plans in which no piece starts at or past `horizon_cm`.
fn search_before(horizon_cm: Position, roll: Roll, orders: [Order], subject: Subject) -> Search {
  uncut = subject.uncut(roll)
  survey = Survey(roll, subject)
  empty = Draft { score: Score { end_cm: uncut.from_cm, worth: -waste.owed_cm(roll, subject) } }
  demands = orders.map(order => Demand(order.terms, survey))
  needs = orders.map(order => Need(order))
  stock = Stock(roll, survey, () => {
    any order, need in needs { demands[order].fits_at_start_of(survey, need, uncut) }
  })

  var search = Search {
    uncut,
    horizon_cm,
    cuts_left: roll.cuts_left(),
    demands,
    piece_lengths: orders.map(order => order.terms.piece_cm).sorted(),
    shades: survey.shades_before(uncut.to_cm).first_items(max_shades),
    stock,
    survey,
    needs,
    rounds: List.filled(round_count, List<Draft>()),
    best: empty,
    best_from_loose_end: empty,
  }

  search.rounds[0].push(empty)
  for round in 0..round_count {
    for place, draft in replace(edit search.rounds[round], []) {
      search.extend(draft, round, may_look_far: place * orders.size < far_looks_per_round)
    }
  }

  search
}

fn Search.with_offcuts(self, take pieces: List<PlannedPiece>) -> Plan {
  var set_aside = List<Span>(), at_cm = @uncut.from_cm
  for piece in pieces {
    set_aside.append(@survey.offcuts_in(at_cm, piece.span.from_cm))
    at_cm = piece.span.to_cm
  }

  Plan { pieces, set_aside }
}

fn Search.needs_after(self, pieces: [PlannedPiece]) -> List<Need> {
  var needs = copy @needs
  for piece in pieces {
    needs[piece.order].use_up(@demands[piece.order].terms, @survey, piece.span)
  }

  needs
}

fn Search.choices(
  edit self,
  order: Size,
  need: Need,
  from_cm: Position,
  may_look_far: Bool,
) -> List<Span> {
  demand = @demands[order]
  if not may_look_far {
    return demand.choices(
      @survey,
      need,
      from_cm,
      piece => @stock.is_scrapped(@survey, from_cm, piece),
    )
  }

  // To reach a better shade, a removal may count on another order's longer piece behind it.
  longest_cm = @piece_lengths[@piece_lengths.size - 1]
  may_count_on = demand.has_shade_to_choose(need) and longest_cm > demand.terms.piece_cm
  demand.far_choices(@survey, need, from_cm, @shades, piece => {
    @stock.is_scrapped(@survey, from_cm, piece, if may_count_on { longest_cm } else { none })
  })
}

// Tries each order's choices as the draft's next piece.
fn Search.extend(edit self, draft: Draft, round: Int, may_look_far: Bool) {
  for order, need in @needs_after(draft.pieces) {
    for span in @choices(order, need, draft.score.end_cm, may_look_far) {
      if span.from_cm >= @horizon_cm { continue }
      piece = PlannedPiece { order, span }
      score = @score_with(draft, piece, need)
      if score.cuts > @cuts_left { continue }
      if score.awaited_cm == 0 and score.is_worth_more(@best.score) {
        @best = draft.followed_by(piece, score)
      }

      if score.sure_pieces > 0 { @has_sure_draft = true }
      if not @has_sure_draft
          and score.first?.span.from_cm == @uncut.from_cm
          and score.is_worth_more(@best_from_loose_end.score) {
        @best_from_loose_end = draft.followed_by(piece, score)
      }

      share = (span.to_cm - @uncut.from_cm) * round_count / (@uncut.to_cm - @uncut.from_cm)
      if edit @rounds.get(max(share, round + 1)) is some(rivals) {
        offer(edit rivals, draft, piece, score)
      }
    }
  }
}

// A piece may run on into cloth that's only guessed at, but just its inspected part counts. A
// short piece counts for less than its length, since it takes a full one's place in the order.
fn Search.sold_cm(self, piece: PlannedPiece) -> Int {
  seen_cm = min(piece.span.to_cm, @uncut.to_cm) - piece.span.from_cm
  (seen_cm * piece.span.length()).ceil_div(@demands[piece.order].terms.piece_cm)
}

fn Search.score_with(edit self, draft: Draft, piece: PlannedPiece, need: Need) -> Score {
  (span, before) = (piece.span, draft.score)
  full_cm = @demands[piece.order].terms.piece_cm
  gap = @survey.gap(before.end_cm, span.from_cm)
  worth = before.worth + @sold_cm(piece) - gap.scrapped_cm
  is_seen = span.to_cm <= @uncut.to_cm
  awaited_cm = max(
    if is_seen and span.length() >= before.awaited_cm { 0 } else { before.awaited_cm },
    @longer_piece_needed(before.end_cm, span) else 0,
  )

  is_sure = is_seen and worth > 0 and awaited_cm == 0
  Score {
    end_cm: span.to_cm,
    worth,
    cuts: before.cuts + gap.cuts + 1,
    short_pieces: before.short_pieces + if span.length() < full_cm { 1 } else { 0 },
    set_aside_cm: before.set_aside_cm + gap.set_aside_cm,
    first: before.first else piece,
    chosen_shades: before.chosen_shades ^ @shade_chosen_by(piece, need),
    awaited_cm,
    sure_pieces: if is_sure { draft.pieces.size + 1 } else { before.sure_pieces },
  }
}

// If the way to one of the choices holds stock by that piece, a length on order by which it
// doesn't.
fn Search.longer_piece_needed(edit self, from_cm: Position, piece: Span) -> Length? {
  if not @stock.is_scrapped(@survey, from_cm, piece) { return none }
  too_short = @piece_lengths.partition_point(length_cm => {
    length_cm <= piece.length() or @stock.is_scrapped(@survey, from_cm, piece, length_cm)
  })

  @piece_lengths[too_short]
}

fn Search.shade_chosen_by(self, piece: PlannedPiece, need: Need) -> u64 {
  if not @demands[piece.order].has_shade_to_choose(need) { return 0 }
  fnv.hash_64("{piece.order} {@survey.shade_at(piece.span.from_cm)}")
}

// The draft's sure pieces, and any others that are still wanted and fit in the gaps between them.
// A draft skips small pieces that lie behind stock, or to have more large ones if it's short of
// rounds, which would scrap them.
fn Search.with_gaps_filled(edit self, draft: Draft) -> List<PlannedPiece> {
  var pieces = copy draft.pieces[..draft.score.sure_pieces]
  var spare = Spare { needs: @needs_after(draft.pieces), cuts: @cuts_left - draft.score.cuts }
  if @survey.subject.may_set_aside() {
    pieces = @fill(pieces, edit spare, (_, from_cm, to_cm) => [Span { from_cm, to_cm }])
  }

  // Nothing that's wanted is scrapped, even for a piece that the draft has in cloth not yet seen.
  spare.needs = @needs_after(pieces)
  @fill(pieces, edit spare, (survey, from_cm, to_cm) => survey.removals_in(from_cm, to_cm))
}

// What a plan hasn't used.
data Spare { needs: List<Need>, cuts: Int }

// `rooms` gives the parts of a gap to look in.
fn Search.fill(
  edit self,
  planned: [PlannedPiece],
  edit spare: Spare,
  rooms: fn(Survey, Position, Position) -> List<Span>,
) -> List<PlannedPiece> {
  var pieces = List<PlannedPiece>(), at_cm = @uncut.from_cm
  for at, next in planned {
    if at_cm < next.span.from_cm {
      for room in rooms(@survey, at_cm, next.span.from_cm) {
        for extra in @extras_in(room, at_cm, planned[at..], spare) {
          spare.needs[extra.order].use_up(@demands[extra.order].terms, @survey, extra.span)
          spare.cuts -= cuts_per_extra
          pieces.push(extra)
          at_cm = extra.span.to_cm
        }
      }
    }

    pieces.push(next)
    at_cm = next.span.to_cm
  }

  pieces
}

// The pieces to add in a part of the gap from `from_cm` to the ones `behind` it. One can leave too
// little of an offcut to set aside, so they stop where the plan is worth the most.
fn Search.extras_in(
  edit self,
  room: Span,
  from_cm: Position,
  behind: [PlannedPiece],
  spare: Spare,
) -> List<PlannedPiece> {
  // Pieces in a removal only scrap less. Measured against the longest roll, no stock stops them.
  is_removal = @survey.reach_of_offcuts(room.from_cm, room.to_cm) is none
  (next, longest_cm) = (behind[0], if is_removal { units.max_cm } else { longest_cm_of(behind) })

  var needs = copy spare.needs, extras = List<PlannedPiece>(), at_cm = from_cm, worth = 0
  var best_worth = -@survey.gap(from_cm, next.span.from_cm).scrapped_cm, best_count: Size = 0
  while at_cm < room.to_cm and cuts_per_extra * (extras.size + 1) <= spare.cuts {
    extra = @first_between(needs, max(at_cm, room.from_cm), room.to_cm, longest_cm) else break
    needs[extra.order].use_up(@demands[extra.order].terms, @survey, extra.span)
    extras.push(extra)
    worth += @sold_cm(extra) - @survey.gap(at_cm, extra.span.from_cm).scrapped_cm
    at_cm = extra.span.to_cm

    total = worth - @survey.gap(at_cm, next.span.from_cm).scrapped_cm
    if total > best_worth and not @stock.is_scrapped(@survey, at_cm, next.span, longest_cm) {
      (best_worth, best_count) = (total, extras.size)
    }
  }

  extras.truncate(best_count)
  extras
}

fn longest_cm_of(pieces: [PlannedPiece]) -> Length {
  pieces.map(piece => piece.span.length()).max() else panic("there's a piece")
}

// The first of a plan's pieces that has stock removed in front of it.
fn Search.first_behind_stock(edit self, pieces: [PlannedPiece]) -> Span? {
  var at_cm = @uncut.from_cm
  for at, PlannedPiece { span, .. } in pieces {
    if at_cm < span.from_cm
        and @stock.is_scrapped(@survey, at_cm, span, longest_cm_of(pieces[at..])) {
      return span
    }

    at_cm = span.to_cm
  }

  none
}

// The longest of the pieces that start first. `longest_cm` is the longest that's planned behind it.
fn Search.first_between(
  edit self,
  needs: [Need],
  from_cm: Position,
  to_cm: Position,
  longest_cm: Length,
) -> PlannedPiece? {
  var fitting = List<PlannedPiece>()
  for order, need in needs {
    choices = @demands[order].choices(
      @survey,
      need,
      from_cm,
      piece => @stock.is_scrapped(@survey, from_cm, piece, longest_cm),
    )
    for span in choices {
      if span.to_cm <= to_cm { fitting.push(PlannedPiece { order, span }) }
    }
  }

  fitting.min_by(piece => (piece.span.from_cm, -piece.span.to_cm))
}

// Its first pieces, for as long as they're inspected and need no removal.
fn Draft.pieces_before_waste(self, uncut: Uncut) -> List<PlannedPiece> {
  var pieces = List<PlannedPiece>(), at_cm = uncut.from_cm
  for piece in @pieces {
    if piece.span.from_cm > at_cm or piece.span.to_cm > uncut.to_cm { break }
    pieces.push(piece)
    at_cm = piece.span.to_cm
  }

  pieces
}

fn Draft.followed_by(self, piece: PlannedPiece, score: Score) -> Draft {
  Draft { pieces: @pieces + [piece], score }
}

// Adds the extended draft to a round if it's among that round's best, which are kept in order.
fn offer(edit rivals: List<Draft>, draft: Draft, piece: PlannedPiece, score: Score) {
  place = rivals.partition_point(rival => not score.loses_less(rival.score))
  if place >= drafts_per_round
      and (has_chosen_alike(rivals, score) or last_repeat(rivals) is none) {
    return
  }

  rivals.insert(place, draft.followed_by(piece, score))
  if rivals.size > drafts_per_round { rivals.remove(last_repeat(rivals) else drafts_per_round) }
}

fn has_chosen_alike(drafts: [Draft], score: Score) -> Bool {
  drafts.any(draft => draft.score.chosen_shades == score.chosen_shades)
}

// The place of the worst draft that may give way to one with other shades.
fn last_repeat(drafts: [Draft]) -> Int? {
  for place in reverse places_by_loss_alone..drafts.size {
    if has_chosen_alike(drafts[..place], drafts[place].score) { return place }
  }

  none
}
