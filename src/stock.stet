// Stock is cloth that another buyer could use, and not a bad stretch: a length in one shade whose
// points the ticket allows, of 10 meters or of a piece that's planned behind it if that's longer.
// So is a sound length that's as long as the shortest offcut, where it can't be set aside.
import ./cloth { PointsRate }
import ./survey { Survey }
import ./units { Length, Position, Span }

const least_stock_cm = 1_000

// Where a survey has stock. Each length is looked for once, when it's first asked about.
pub type Stock {
  allowance: PointsRate,
  by_length: Map<Length, Places> = Map(),
  pub spared_head: Span? = none,  // cloth at the loose end that no removal may hold all of
}

data Places {
  runs: List<Span>,
  removals: List<Span>,  // those between the roll's offcuts that hold stock
}

pub fn Stock.new(allowance: PointsRate) -> Stock { Stock { allowance } }

// Whether stock would be removed, and not set aside, on the way from `from_cm` to the piece. That's
// measured against the piece, or else against `longest_cm`, if one so long is planned behind it.
pub fn Stock.is_scrapped(
  edit self,
  survey: Survey,
  from_cm: Position,
  piece: Span,
  longest_cm: Length? = none,
) -> Bool {
  if not survey.subject.may_set_aside() and survey.has_long_run_in(from_cm, piece.from_cm) {
    return true
  }

  if @spared_head is some(head)
      and from_cm == head.from_cm
      and head.to_cm <= piece.from_cm
      and survey.reach_of_offcuts(from_cm, piece.from_cm)?.from_cm != from_cm {
    return true
  }

  if not @lies_between(survey, from_cm, piece.from_cm, piece.length()) { return false }
  @lies_between(survey, from_cm, piece.from_cm, longest_cm else return true)
}

fn Stock.lies_between(
  edit self,
  survey: Survey,
  from_cm: Position,
  to_cm: Position,
  piece_cm: Length,
) -> Bool {
  length_cm: Length = max(least_stock_cm, piece_cm)
  if to_cm - from_cm < length_cm { return false }

  allowance = @allowance
  edit places = @by_length.get_or_insert_by(length_cm, () => Places(survey, allowance, length_cm))
  offcuts = survey.reach_of_offcuts(from_cm, to_cm)
    else return has_run(places.runs, from_cm, to_cm, length_cm)
  has_run(places.runs, from_cm, offcuts.from_cm, length_cm)
    or has_run(places.removals, offcuts.from_cm, offcuts.to_cm, length_cm)
    or has_run(places.runs, offcuts.to_cm, to_cm, length_cm)
}

fn Places.new(survey: Survey, allowance: PointsRate, length_cm: Length) -> Places {
  runs = survey.runs_within(allowance, length_cm)
  removals = survey.removals_in(0, units.max_cm)
    .filter(removal => has_run(runs, removal.from_cm, removal.to_cm, length_cm))
  Places { runs, removals }
}

// Whether one of the runs has this much between these positions. None of them is shorter than that.
fn has_run(runs: [Span], from_cm: Position, to_cm: Position, length_cm: Length) -> Bool {
  run = runs.get(runs.partition_point(it => it.to_cm < from_cm + length_cm)) else return false
  max(run.from_cm, from_cm) + length_cm <= to_cm
}
