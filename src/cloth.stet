// What an inspector sees of the cloth.
import json { Json }
import server/store
import ./points { Points, PointsTable }
import ./refusal { Refusal }
import ./units { Code, Length, Position, Span, Stamp, Width, runs_to }

pub type PointsRate = Int where 0 <= it <= 100_000  // points for each 100 square meters

// Inspected cloth of one shade group, with its narrowest width.
pub data Stretch { span: Span, width_cm: Width, shade: Code, seen: Stamp }

// A flaw, or one meter of a running flaw. `table_version` is the points table that scored it.
pub data Flaw {
  span: Span,
  kind: Code,
  size_cm: Length,
  points: Points,
  table_version: Int,
  seen: Stamp,
  // How much of a running flaw lies before this meter. Rolls that were saved without it have 0.
  earlier_cm: Position = 0,
}

pub Flaw is store.Row
pub Flaw is Json { skip earlier_cm }

// Where the whole flaw starts.
pub fn Flaw.start_cm(self) -> Int { @span.from_cm - @earlier_cm }

// A flaw as it's reported: the cloth that it takes up along the roll, and its size across.
pub data Sighting { kind: Code, span: Span, across_cm: Width }

const cm_per_meter = 100

pub spec fn Sighting.size_cm(self) -> Int { max(@span.to_cm - @span.from_cm, @across_cm) }

// How many meters it starts.
pub spec fn Sighting.meters(self) -> Int { (@span.to_cm - @span.from_cm + 99) / 100 }

// `flaw` is this meter of the sighting, counted from 0, with the points that the table gives it.
pub spec fn Sighting.has_meter(self, meter: Int, flaw: Flaw, scores: PointsTable) -> Bool {
  flaw.span.from_cm == @span.from_cm + 100 * meter
    and flaw.span.to_cm == min(flaw.span.from_cm + 100, @span.to_cm)
    and flaw.start_cm() == @span.from_cm
    and flaw.kind == @kind
    and flaw.size_cm == @size_cm()
    and scores.gives(@kind, @size_cm(), flaw.points)
}

// Each of its meters is among the flaws, so none of its length is taken for sound cloth.
pub spec fn Sighting.is_recorded(self, flaws: [Flaw], scores: PointsTable) -> Bool {
  every meter in 0..@meters() {
    any flaw in flaws { @has_meter(meter, flaw, scores) }
  }
}

// A flaw is scored by its larger dimension. One that runs along the roll scores again for each
// meter that it starts, or a piece could be flawed from end to end and only get a few points.
pub fn Sighting.score(self, scores: PointsTable, table_version: Int, seen: Stamp) -> List<Flaw> {
  claim succeeds == scores.can_score(@kind, @size_cm())
  claim if succeeds {
    result.size == @meters() and every meter, flaw in result {
      @has_meter(meter, flaw, scores) and flaw.table_version == table_version and flaw.seen == seen
    }
  }

  size_cm = max(@span.length(), @across_cm)
  points = scores.score(@kind, size_cm) else fail Refusal.not_in_points_table
  var flaws = List<Flaw>()
  for from_cm in @span.from_cm..@span.to_cm by cm_per_meter {
    span = Span { from_cm, to_cm: min(from_cm + cm_per_meter, @span.to_cm) }
    earlier_cm = from_cm - @span.from_cm
    flaws.push(Flaw { span, kind: @kind, size_cm, points, table_version, seen, earlier_cm })
  }

  flaws
}

// What a length of cloth in one shade is like: its narrowest width, the points of all the flaws
// that it touches, and the points of the worst.
pub data Grade { shade: Code, width_cm: Width, points: Size, worst_flaw: Points }

// A flaw that a cut goes through counts in full on both sides.
pub spec fn points_in(flaws: [Flaw], span: Span) -> Int {
  flaws.sum(flaw => if flaw.span.overlaps(span) { flaw.points } else { 0 })
}

// The cloth in `span` is just as this grade says, and neither worse nor better.
pub spec fn Grade.describes(self, stretches: [Stretch], flaws: [Flaw], span: Span) -> Bool {
  @describes_stretches(stretches, span) and @describes_flaws(flaws, span)
}

pub spec fn Grade.describes_stretches(self, stretches: [Stretch], span: Span) -> Bool {
  (every stretch in stretches {
    if stretch.span.overlaps(span) { stretch.shade == @shade and stretch.width_cm >= @width_cm }
  })
    and any stretch in stretches {
      stretch.span.overlaps(span) and stretch.width_cm == @width_cm
    }
}

pub spec fn Grade.describes_flaws(self, flaws: [Flaw], span: Span) -> Bool {
  @points == points_in(flaws, span)
    and (every flaw in flaws {
      if flaw.span.overlaps(span) { flaw.points <= @worst_flaw }
    })
    and (@worst_flaw == 0
      or any flaw in flaws { flaw.span.overlaps(span) and flaw.points == @worst_flaw })
}

pub spec fn is_one_shade(stretches: [Stretch], span: Span) -> Bool {
  every a in stretches {
    every b in stretches {
      if a.span.overlaps(span) and b.span.overlaps(span) { a.shade == b.shade }
    }
  }
}

// Returns none if the shade changes in `span`, which has to have been inspected.
pub fn grade(stretches: [Stretch], flaws: [Flaw], span: Span) -> Grade? {
  claim (result is not none) == is_one_shade(stretches, span)
  claim if result is some(found) { found.describes(stretches, flaws, span) }

  inside = stretches.filter(stretch => stretch.span.overlaps(span))
  narrowest = inside.min_by(stretch => stretch.width_cm) else panic("the span was inspected")
  if inside.any(stretch => stretch.shade != narrowest.shade) { return none }

  var points: Size = 0, worst_flaw: Points = 0
  for flaw in flaws {
    if not flaw.span.overlaps(span) { continue }
    points += flaw.points
    worst_flaw = max(worst_flaw, flaw.points)
  }

  Grade { shade: narrowest.shade, width_cm: narrowest.width_cm, points, worst_flaw }
}

// The parts of the stretches that lie before `end`.
pub fn stretches_before(stretches: [Stretch], end: Position) -> List<Stretch> {
  claim if stretches.is_empty() { result.is_empty() }
  claim if stretches.last() is some(last)
      and end <= last.span.to_cm
      and runs_to(stretches.map(stretch => stretch.span), last.span.to_cm) {
    runs_to(result.map(stretch => stretch.span), end)
  }

  claim if stretches.last() is some(last)
      and runs_to(stretches.map(stretch => stretch.span), last.span.to_cm) {
    every span: Span {
      every found: Grade {
        if span.to_cm <= end and found.describes_stretches(stretches, span) {
          found.describes_stretches(result, span)
        }
      }
    }
  }

  var kept = List<Stretch>()
  for done, stretch in stretches {
    invariant kept.size == done
    invariant every i in 0..done {
      stretches[i].span.from_cm < end
        and kept[i] == Stretch { ..stretches[i], span: stretches[i].span.before(end) }
    }

    if stretch.span.from_cm >= end { break }
    kept.push(Stretch { ..stretch, span: stretch.span.before(end) })
  }

  kept
}

// The parts of the flaws that lie before `end`, with all of their points.
pub fn flaws_before(flaws: [Flaw], end: Position) -> List<Flaw> {
  claim every flaw in result { flaw.span.to_cm <= end }
  claim every span: Span {
    if span.to_cm <= end { points_in(result, span) == points_in(flaws, span) }
  }

  claim every span: Span {
    every found: Grade {
      if span.to_cm <= end and found.describes_flaws(flaws, span) {
        found.describes_flaws(result, span)
      }
    }
  }

  flaws
    .filter(flaw => flaw.span.from_cm < end)
    .map(flaw => Flaw { ..flaw, span: flaw.span.before(end) })
}

pub proof fn earlier_end_decides(flaws: [Flaw], end: Position, earlier_end: Position) {
  require earlier_end <= end

  claim flaws_before(flaws_before(flaws, end), earlier_end) == flaws_before(flaws, earlier_end)

  last = flaws.last() else return
  rest = flaws[..flaws.size - 1]
  earlier_end_decides(rest, end, earlier_end)
  prove flaws == rest + [last]
  prove flaws_before(flaws, end) == flaws_before(rest, end) + flaws_before([last], end)
  prove flaws_before(flaws, earlier_end)
    == flaws_before(rest, earlier_end) + flaws_before([last], earlier_end)
  prove flaws_before(flaws_before([last], end), earlier_end) == flaws_before([last], earlier_end)
}

const cm2_per_100_m2 = 1_000_000

// The poorest cloth that a buyer takes.
pub data Tolerance {
  min_width_cm: Width,
  max_points_per_100_m2: PointsRate,
  max_flaw_points: Points,
}

pub spec fn Tolerance.accepts(self, found: Grade, length_cm: Int) -> Bool {
  found.width_cm >= @min_width_cm
    and found.worst_flaw <= @max_flaw_points
    and found.points * 100 * 100 * 100 <= @max_points_per_100_m2 * length_cm * found.width_cm
}

// The most points that a rate allows in this much cloth. It's rounded down, in the buyer's favor.
pub fn allowed_points(rate: PointsRate, area_cm2: Int) -> Int { rate * area_cm2 / cm2_per_100_m2 }

pub type MeasuredRate = Decimal(2)

// The rate is the least hundredth of a point for each 100 square meters that isn't too low.
pub spec fn is_rate(rate: MeasuredRate, points: Int, area_cm2: Int) -> Bool {
  (rate.units - 1) * area_cm2 < points * 100 * 100 * 100 * 100 <= rate.units * area_cm2
}

// Points for each 100 square meters. It's rounded up, so cloth that's over a limit never looks as
// if it met it.
pub fn measured_rate(points: Int, area_cm2: Int) -> MeasuredRate {
  require area_cm2 > 0
  claim is_rate(result, points, area_cm2)

  MeasuredRate.units((100 * points * cm2_per_100_m2).ceil_div(area_cm2))
}

pub fn Tolerance.refusal(self, found: Grade, length_cm: Length) -> Refusal? {
  claim (result is none) == @accepts(found, length_cm)

  if found.width_cm < @min_width_cm { return :too_narrow }
  if found.worst_flaw > @max_flaw_points { return :flaw_too_serious }
  if found.points > allowed_points(@max_points_per_100_m2, length_cm * found.width_cm) {
    return :too_many_points
  }

  none
}
