// Stock is cloth that another buyer could use, and not a bad stretch, so no removal may hold it.
// There are three kinds:
// - A sound length that's as long as the shortest offcut, where it can't be set aside.
// - The rest of such a length whose start has just been removed, if a wanted piece fits there.
// - A length in one shade whose points the ticket allows, of 10 meters or of a piece that's planned
//   behind it if that's longer.
import ./cloth { PointsRate }
import ./roll { Roll }
import ./survey { Survey }
import ./units { Length, Position, Span }
import ./waste

const least_stock_cm = 1_000

// Where a survey has stock. Each length is looked for once, when it's first asked about.
pub type Stock {
  rest_of_wasted_run: Span?,
  allowance: PointsRate,
  by_length: Map<Length, Places> = Map(),
}

data Places {
  runs: List<Span>,
  removals: List<Span>,  // those between the roll's offcuts that hold stock
}

// Unless a piece fits at the loose end, cloth that's already gone would block the roll for good.
pub fn Stock.new(roll: Roll, survey: Survey, fits_at_loose_end: fn() -> Bool) -> Stock {
  rest = waste.rest_of_wasted_run(roll, survey.subject)
  Stock {
    rest_of_wasted_run: if rest is not none and fits_at_loose_end() { rest } else { none },
    allowance: roll.ticket.max_points_per_100_m2,
  }
}

// Whether stock would be removed, and not set aside, on the way from `from_cm` to the piece.
// `longest_cm` is the longest piece that's planned behind that cloth, if it may be counted on.
pub fn Stock.is_scrapped(
  edit self,
  survey: Survey,
  from_cm: Position,
  piece: Span,
  longest_cm: Length? = none,
) -> Bool {
  scraps_long_run(survey, from_cm, piece.from_cm)
    or @scraps_rest_of_wasted_run(survey, from_cm, piece.from_cm)
    or @scraps_cloth_within_ticket(survey, from_cm, piece, longest_cm)
}

fn scraps_long_run(survey: Survey, from_cm: Position, to_cm: Position) -> Bool {
  not survey.subject.may_set_aside() and survey.has_long_run_in(from_cm, to_cm)
}

// So the piece that a removal was made for isn't dropped for a second removal, if the two would
// scrap a length that's worth keeping.
fn Stock.scraps_rest_of_wasted_run(
  self,
  survey: Survey,
  from_cm: Position,
  to_cm: Position,
) -> Bool {
  rest = @rest_of_wasted_run else return false
  from_cm == rest.from_cm
    and rest.to_cm <= to_cm
    and survey.reach_of_offcuts(from_cm, to_cm)?.from_cm != from_cm
}

// The way has to hold such cloth by the piece's own length, and by `longest_cm` too.
fn Stock.scraps_cloth_within_ticket(
  edit self,
  survey: Survey,
  from_cm: Position,
  piece: Span,
  longest_cm: Length?,
) -> Bool {
  if not @lies_between(survey, from_cm, piece.from_cm, piece.length()) { return false }
  @lies_between(survey, from_cm, piece.from_cm, longest_cm else return true)
}

// Whether a removal between these positions holds a length within the ticket, for a piece this
// long.
fn Stock.lies_between(
  edit self,
  survey: Survey,
  from_cm: Position,
  to_cm: Position,
  piece_cm: Length,
) -> Bool {
  length_cm: Length = max(least_stock_cm, piece_cm)
  if to_cm - from_cm < length_cm { return false }

  allowance = @allowance
  edit places = @by_length.get_or_insert_by(length_cm, () => Places(survey, allowance, length_cm))
  offcuts = survey.reach_of_offcuts(from_cm, to_cm)
    else return has_run(places.runs, from_cm, to_cm, length_cm)
  has_run(places.runs, from_cm, offcuts.from_cm, length_cm)
    or has_run(places.removals, offcuts.from_cm, offcuts.to_cm, length_cm)
    or has_run(places.runs, offcuts.to_cm, to_cm, length_cm)
}

fn Places.new(survey: Survey, allowance: PointsRate, length_cm: Length) -> Places {
  runs = survey.runs_within(allowance, length_cm)
  removals = survey.removals_in(0, units.max_cm)
    .filter(removal => has_run(runs, removal.from_cm, removal.to_cm, length_cm))
  Places { runs, removals }
}

// Whether one of the runs has this much between these positions. None of them is shorter than that.
fn has_run(runs: [Span], from_cm: Position, to_cm: Position, length_cm: Length) -> Bool {
  run = runs.get(runs.partition_point(it => it.to_cm < from_cm + length_cm)) else return false
  max(run.from_cm, from_cm) + length_cm <= to_cm
}
