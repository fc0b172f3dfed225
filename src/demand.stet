// Where an open order's next piece could be cut.
import ./order { Order, Terms }
import ./roll { Uncut }
import ./survey { Survey }
import ./units { Code, Position, Span }

// The search for a longer short piece stops once it has passed this many full pieces' length of
// sound cloth that would be scrapped, which bounds its work. Past the first of those, only later
// pieces can pay for it.
const reach_in_pieces = 4

// Cloth that's set aside doesn't count toward that, so with a shortest offcut this bounds it too.
const max_longer_pieces = 12

// How many later starts are tried for a piece that would spoil an offcut.
const max_later_starts = 3

// What an order still needs. A plan has its own for each order, which its pieces use up.
pub data Need { pieces: Int, short_pieces: Int, shade: Code? }

pub fn Need.new(order: Order) -> Need {
  Need {
    pieces: order.pieces_left(),
    short_pieces: order.short_pieces_left(),
    shade: order.required_shade(),
  }
}

pub type Demand {
  pub readonly terms: Terms,
  openings: List<Span>,     // the longest piece from the start of each section that has one
  next_longer: List<Size>,  // for each opening, the index of the next that's longer
  full_openings: List<Span>,
}

// Sliding a piece along the roll only improves it when it leaves a section behind, so after waste
// there's no need to try any start but a section's, except to save an offcut.
pub fn Demand.new(terms: Terms, survey: Survey) -> Demand {
  openings =
    survey.sections.filter_map(section => survey.longest_piece(terms, section.span.from_cm))
  Demand {
    terms,
    full_openings: openings.filter(piece => piece.length() == terms.piece_cm),
    next_longer: next_longer(openings),
    openings,
  }
}

// If no later piece is longer, the index is the list's size.
fn next_longer(pieces: [Span]) -> List<Size> {
  var next: List<Size> = List.filled(pieces.size, pieces.size)
  for at, piece in reverse pieces {
    var later = at + 1
    while later < pieces.size and pieces[later].length() <= piece.length() { later = next[later] }
    next[at] = later
  }

  next
}

pub fn Demand.has_shade_to_choose(self, need: Need) -> Bool {
  @terms.one_shade and need.shade is none
}

// The pieces that are worth trying once the roll has been cut up to `from_cm`. `scraps_stock` says
// whether that would be done on the way from there to a piece.
pub fn Demand.choices(
  self,
  survey: Survey,
  need: Need,
  from_cm: Position,
  scraps_stock: fn(Span) -> Bool,
) -> List<Span> {
  var choices = @nearest(survey, need, from_cm, from_cm, scraps_stock)
  choices.retain(piece => not scraps_stock(piece))
  choices
}

// The choices, and some that pass over cloth that the order could use. That can save an offcut from
// being spoiled, or start the order in another of the `shades`.
pub fn Demand.far_choices(
  self,
  survey: Survey,
  need: Need,
  from_cm: Position,
  shades: [Text],
  scraps_stock: fn(Span) -> Bool,
) -> List<Span> {
  var choices = List<Span>()
  @add_sparing(edit choices, survey, need, from_cm, scraps_stock)
  if @has_shade_to_choose(need) {
    for shade in shades {
      @add_sparing(edit choices, survey, Need { ..need, shade }, from_cm, scraps_stock)
    }
  }

  choices.retain(piece => not scraps_stock(piece))
  choices
}

// Whether the order would take an inspected piece straight off the loose end.
pub fn Demand.fits_at_start_of(self, survey: Survey, need: Need, uncut: Uncut) -> Bool {
  @choices(survey, need, uncut.from_cm, _ => false)
    .any(piece => piece.from_cm == uncut.from_cm and piece.to_cm <= uncut.to_cm)
}

// Adds the nearest pieces, and while one of them would spoil an offcut, the nearest behind that.
fn Demand.add_sparing(
  self,
  edit choices: List<Span>,
  survey: Survey,
  need: Need,
  from_cm: Position,
  scraps_stock: fn(Span) -> Bool,
) {
  var start_cm = from_cm
  for _ in 0..=max_later_starts {
    found = @nearest(survey, need, from_cm, start_cm, scraps_stock)
    for piece in found { choices.push_unique(piece) }
    later_starts = found.filter_map(piece => {
      survey.start_that_saves_head(from_cm, piece) else survey.start_that_saves_tail(from_cm, piece)
    })

    start_cm = later_starts.min() else return
  }
}

// From `start_cm` on: the first full piece, the longest and the shortest at the first place where a
// short one fits, and longer ones behind. The roll has been cut up to `from_cm`.
fn Demand.nearest(
  self,
  survey: Survey,
  need: Need,
  from_cm: Position,
  start_cm: Position,
  scraps_stock: fn(Span) -> Bool,
) -> List<Span> {
  var choices = List<Span>()
  if need.pieces == 0 { return choices }

  here = if need.takes_shade(survey, start_cm) {
    survey.longest_piece(@terms, start_cm)
  } else {
    none
  }

  full_here = if here?.length() == @terms.piece_cm { here } else { none }
  if need.first_usable(survey, start_cm, full_here, @full_openings) is some(full) {
    choices.push(full)
  }

  if need.short_pieces > 0
      and @terms.short_pieces is some(short)
      and need.first_usable(survey, start_cm, here, @openings) is some(longest) {
    // A full piece farther on would scrap the same stock, and this piece too, unless that
    // would make it long enough to set aside.
    if scraps_stock(longest) and survey.start_that_saves_head(from_cm, longest) is none {
      return []
    }

    choices.push_unique(longest)
    if survey.longest_piece(@terms, longest.from_cm, at_most_cm: short.min_cm) is some(shortest) {
      choices.push_unique(shortest)
    }

    choices.append(@longer_short_pieces(survey, need, longest))
  }

  choices
}

// The short pieces that start behind `first`, and are longer than any before them. The others would
// scrap more to sell no more.
fn Demand.longer_short_pieces(self, survey: Survey, need: Need, first: Span) -> List<Span> {
  if first.length() == @terms.piece_cm { return [] }
  reach_cm = reach_in_pieces * @terms.piece_cm
  var longer = List<Span>(), longest_cm = first.length()
  var at = @openings.partition_point(it => it.from_cm <= first.from_cm)
  while need.first_in_shade(survey, @openings, at) is some(found) {
    piece = @openings[found]
    at = @next_longer[found]
    if piece.length() <= longest_cm { continue }
    if piece.length() == @terms.piece_cm { break }

    // The first test only saves time.
    if piece.from_cm - first.from_cm >= reach_cm
        and survey.gap(first.from_cm, piece.from_cm).scrapped_cm >= reach_cm {
      break
    }

    longest_cm = piece.length()
    longer.push(piece)
    if longer.size == max_longer_pieces and survey.subject.may_set_aside() { break }
  }

  longer
}

// The piece that's `here`, or else the first of the `later` ones that's in the right shade.
fn Need.first_usable(self, survey: Survey, from_cm: Position, here: Span?, later: [Span]) -> Span? {
  if here is not none { return here }
  later[try @first_in_shade(survey, later, later.partition_point(it => it.from_cm <= from_cm))]
}

fn Need.takes_shade(self, survey: Survey, position: Position) -> Bool {
  shade = @shade else return true
  survey.next_in_shade(shade, position) == position
}

// The index of the first of these pieces, from `start` on, that's in the right shade.
fn Need.first_in_shade(self, survey: Survey, pieces: [Span], start: Size) -> Size? {
  var at = start
  while pieces.get(at) is some(piece) {
    shade = @shade else return at
    next_cm = try survey.next_in_shade(shade, piece.from_cm)
    if next_cm == piece.from_cm { return at }
    at = pieces.partition_point(it => it.from_cm < next_cm)
  }

  none
}

pub fn Need.use_up(edit self, terms: Terms, survey: Survey, piece: Span) {
  @pieces -= 1
  if piece.length() < terms.piece_cm { @short_pieces -= 1 }
  if terms.one_shade and @shade is none { @shade = survey.shade_at(piece.from_cm) }
}
