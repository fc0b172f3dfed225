// The cloth that's still on a roll or in an offcut, arranged so that the planner can quickly ask
// where a piece fits, and what would be set aside or scrapped on the way to it.
import ./cloth { Grade, PointsRate }
import ./order { Terms }
import ./points { Points }
import ./roll { Roll, Uncut }
import ./subject { Subject }
import ./units { Code, Length, Position, Span, Width }

// Cloth that's the same throughout, since no stretch or flaw starts or ends inside it.
pub data Section {
  span: Span,
  width_cm: Width,
  shade: Code,
  points: Size = 0,      // of all the flaws in it
  new_points: Size = 0,  // of the flaws that aren't in the section before
  worst_flaw: Points = 0,
  sound_before_cm: Int = 0,
}

// Cloth is sound unless it has a flaw that scores, however narrow it is.
fn Section.is_sound(self) -> Bool { @points == 0 }

// One part of the cloth that a plan passes over to reach a piece.
pub type Passed = remove(Span) | set_aside(Span)

// The totals for all of that cloth.
pub data Gap {
  scrapped_cm: Int = 0,  // of sound cloth
  set_aside_cm: Int = 0,
  cuts: Int = 0,
}

// An unbroken length of sound cloth in one shade, which is as long as the shortest offcut.
// `before` is the gap from the start of the first such length to the start of this one.
data LongRun { span: Span, before: Gap }

// The sections run from the loose end. If there's more to inspect, the last is a guess that the
// cloth goes on as it is, without flaws. Otherwise a plan would be cut to suit a false end.
pub type Survey {
  pub readonly subject: Subject = Subject {},
  pub readonly sections: List<Section>,
  section_ends: List<Position>,  // apart from the sections, since they're searched so often
  long_runs: List<LongRun> = [],
  shade_runs: Map<Text, List<Span>> = Map(),
}

pub fn Survey.new(roll: Roll, subject: Subject = Subject {}) -> Survey {
  Uncut { from_cm, to_cm } = subject.uncut(roll)
  end = if subject.can_grow(roll) { units.max_cm } else { to_cm }
  var survey = between(from_cm, end, roll)
  survey.subject = subject
  for run in survey.runs_of(_ => true) {
    shade = copy survey.shade_at(run.from_cm)
    survey.shade_runs.get_or_insert(shade, []).push(run)
  }

  survey.find_long_runs()
  survey
}

fn Survey.find_long_runs(edit self) {
  shortest_cm = @subject.shortest_offcut_cm else return
  for span in @sound_runs() {
    if span.length() < shortest_cm { continue }
    var before = Gap {}
    if @long_runs.last() is some(last) {
      removed = @removal(last.span.to_cm, span.from_cm)
      before = Gap {
        scrapped_cm: last.before.scrapped_cm + removed.scrapped_cm,
        set_aside_cm: last.before.set_aside_cm + last.span.length(),
        cuts: last.before.cuts + 1 + removed.cuts,
      }
    }

    @long_runs.push(LongRun { span, before })
  }
}

// Just the sections between these positions, which may be in cloth that has been cut.
pub fn between(start: Position, end: Position, roll: Roll) -> Survey {
  sections = divide(roll, start, end)
  var survey = Survey { section_ends: sections.map(section => section.span.to_cm), sections }
  for flaw in roll.flaws {
    first = survey.section_at(flaw.span.from_cm)
    for at in first..survey.sections.size {
      edit section = survey.sections[at]
      if not section.span.overlaps(flaw.span) { break }
      section.points += flaw.points
      section.worst_flaw = max(section.worst_flaw, flaw.points)
      if at == first { section.new_points += flaw.points }
    }
  }

  var sound_cm = 0
  for edit section in survey.sections {
    section.sound_before_cm = sound_cm
    if section.is_sound() { sound_cm += section.span.length() }
  }

  survey
}

fn divide(roll: Roll, start: Position, end: Position) -> List<Section> {
  if roll.stretches.is_empty() { return [] }
  var edges: List<Position> = [start, end]
  for stretch in roll.stretches { edges.push(stretch.span.to_cm) }
  for flaw in roll.flaws { edges.extend([flaw.span.from_cm, flaw.span.to_cm]) }
  edges.retain(edge => start <= edge <= end)
  edges.sort()
  edges.dedup()

  List.filled_by(edges.size - 1, at => {
    span = Span { from_cm: edges[at], to_cm: edges[at + 1] }
    begun = roll.stretches.partition_point(stretch => stretch.span.from_cm <= span.from_cm)
    latest = roll.stretches[begun - 1]
    Section { span, width_cm: latest.width_cm, shade: latest.shade }
  })
}

// The index of the first section that ends after `position`.
fn Survey.section_at(self, position: Int) -> Size {
  @section_ends.partition_point(end => end <= position)
}

pub fn Survey.shade_at(self, position: Position) -> Str { @sections[@section_at(position)].shade }

// The first position, from this one on, where the cloth is in this shade.
pub fn Survey.next_in_shade(self, shade: Str, position: Position) -> Position? {
  runs = try @shade_runs.get(shade)
  run = try runs.get(runs.partition_point(it => it.to_cm <= position))
  max(run.from_cm, position)
}

// The shades, from the one with the most cloth before this position to the one with the least.
pub fn Survey.shades_before(self, end: Position) -> List<Text> {
  totals = @shade_runs.map((shade, runs) => (-runs.sum(run => run.before(end).length()), shade))
  totals.sorted().map(((_, shade)) => shade)
}

// How much sound cloth lies between the loose end and `position`, where a piece could start.
pub fn Survey.sound_cm_before(self, position: Position) -> Int {
  section = @sections[@section_at(position)]
  section.sound_before_cm + if section.is_sound() { position - section.span.from_cm } else { 0 }
}

// The unbroken lengths of sound cloth in one shade.
pub fn Survey.sound_runs(self) -> List<Span> { @runs_of(section => section.is_sound()) }

fn Survey.runs_of(self, belongs: fn(Section) -> Bool) -> List<Span> {
  var runs = List<Span>()
  for at, section in @sections {
    if not belongs(section) { continue }
    if at > 0 and belongs(@sections[at - 1]) and @sections[at - 1].shade == section.shade {
      runs[runs.size - 1].to_cm = section.span.to_cm
    } else {
      runs.push(section.span)
    }
  }

  runs
}

// Where a piece of just this length could lie, for a buyer with this allowance and no least width.
// It could lie anywhere inside one of these runs. They may overlap, but start and end in order.
pub fn Survey.runs_within(self, allowance: PointsRate, length_cm: Length) -> List<Span> {
  // The piece slides along the roll, from the section at `first` to the one at `last`. `widths` has
  // those of their widths that have no narrower one after them, so its first is the narrowest.
  var runs = List<Span>(), first = 0, new_points = 0, widths = Deque<Width>()
  for last, end in @sections {
    if end.shade != @sections[first].shade {
      (first, new_points) = (last, 0)
      widths.clear()
    }

    new_points += end.new_points
    while widths.last() is some(width_cm) and width_cm > end.width_cm { widths.pop_back() }
    widths.push_back(end.width_cm)

    loop {
      start = @sections[first]
      from_cm = max(start.span.from_cm, end.span.from_cm + 1 - length_cm)
      to_cm = min(start.span.to_cm - 1 + length_cm, end.span.to_cm)
      if to_cm - from_cm >= length_cm
          and start.points - start.new_points + new_points
            <= cloth.allowed_points(allowance, length_cm * widths[0]) {
        if runs.last()?.to_cm == from_cm + length_cm - 1 {
          runs[runs.size - 1].to_cm = to_cm
        } else {
          runs.push(Span { from_cm, to_cm })
        }
      }

      if start.span.to_cm + length_cm > end.span.to_cm { break }
      new_points -= start.new_points
      if widths[0] == start.width_cm { widths.pop_front() }
      first += 1
    }
  }

  runs
}

// The long runs that have at least the shortest offcut between these positions.
fn Survey.long_runs_in(self, from_cm: Position, to_cm: Position) -> [LongRun] {
  shortest_cm = @subject.shortest_offcut_cm else return []
  if to_cm - from_cm < shortest_cm { return [] }
  later = @long_runs[@long_runs.partition_point(run => run.span.to_cm < from_cm + shortest_cm)..]
  later[..later.partition_point(run => run.span.from_cm + shortest_cm <= to_cm)]
}

// Whether a sound length that's as long as the shortest offcut lies between these positions.
pub fn Survey.has_long_run_in(self, from_cm: Position, to_cm: Position) -> Bool {
  not @long_runs_in(from_cm, to_cm).is_empty()
}

// The runs that a plan sets cloth aside from, if it passes over the cloth between these positions.
fn Survey.runs_set_aside(self, from_cm: Position, to_cm: Position) -> [LongRun] {
  if @subject.may_set_aside() { @long_runs_in(from_cm, to_cm) } else { [] }
}

// The run that could be set aside, and has the centimeter after this position.
fn Survey.run_to_save_at(self, position: Position) -> Span? {
  if not @subject.may_set_aside() { return none }
  run = try @long_runs.get(@long_runs.partition_point(it => it.span.to_cm <= position))
  if run.span.from_cm <= position { run.span } else { none }
}

// If the cloth from `from_cm` to the piece ends in a long run, but has too little of it to set
// aside, this is where it would have enough.
pub fn Survey.start_that_saves_head(self, from_cm: Position, piece: Span) -> Position? {
  run = try @run_to_save_at(piece.from_cm)
  start = max(run.from_cm, from_cm)
  enough = start + try @subject.shortest_offcut_cm
  if start < piece.from_cm < enough <= run.to_cm { enough } else { none }
}

// If the piece would leave too little of a long run to set aside, and passing over it wouldn't,
// this is that run's end.
pub fn Survey.start_that_saves_tail(self, from_cm: Position, piece: Span) -> Position? {
  run = try @run_to_save_at(piece.to_cm)
  last_start = run.to_cm - try @subject.shortest_offcut_cm
  if from_cm <= last_start < piece.to_cm { run.to_cm } else { none }
}

// What a plan does with the cloth between these positions if it passes over it, in order.
pub fn Survey.pass_over(self, from_cm: Position, to_cm: Position) -> List<Passed> {
  var parts = List<Passed>(), at_cm = from_cm
  for run in @runs_set_aside(from_cm, to_cm) {
    offcut = Span { from_cm: max(run.span.from_cm, from_cm), to_cm: min(run.span.to_cm, to_cm) }
    if at_cm < offcut.from_cm {
      parts.push(:remove(Span { from_cm: at_cm, to_cm: offcut.from_cm }))
    }

    parts.push(:set_aside(offcut))
    at_cm = offcut.to_cm
  }

  if at_cm < to_cm { parts.push(:remove(Span { from_cm: at_cm, to_cm })) }
  parts
}

// Just the removals among those parts.
pub fn Survey.removals_in(self, from_cm: Position, to_cm: Position) -> List<Span> {
  @pass_over(from_cm, to_cm).filter_map(part => if part is :remove(span) { span } else { none })
}

// From the start of the first offcut among those parts to the end of the last.
pub fn Survey.reach_of_offcuts(self, from_cm: Position, to_cm: Position) -> Span? {
  runs = @runs_set_aside(from_cm, to_cm)
  (first, last) = (try runs.first(), try runs.last())
  Span { from_cm: max(first.span.from_cm, from_cm), to_cm: min(last.span.to_cm, to_cm) }
}

// The totals for those parts, without visiting each.
pub fn Survey.gap(self, from_cm: Position, to_cm: Position) -> Gap {
  runs = @runs_set_aside(from_cm, to_cm)
  if runs.is_empty() { return @removal(from_cm, to_cm) }

  (first, last) = (runs[0], runs[runs.size - 1])
  (start, end) = (max(first.span.from_cm, from_cm), min(last.span.to_cm, to_cm))
  (head, tail) = (@removal(from_cm, start), @removal(end, to_cm))
  whole_runs_cm = last.before.set_aside_cm + last.span.length() - first.before.set_aside_cm
  Gap {
    scrapped_cm: head.scrapped_cm
      + last.before.scrapped_cm
      - first.before.scrapped_cm
      + tail.scrapped_cm,
    set_aside_cm: whole_runs_cm - (start - first.span.from_cm) - (last.span.to_cm - end),
    cuts: head.cuts + last.before.cuts + 1 - first.before.cuts + tail.cuts,
  }
}

fn Survey.removal(self, from_cm: Position, to_cm: Position) -> Gap {
  if from_cm == to_cm { return Gap {} }
  Gap { scrapped_cm: @sound_cm_before(to_cm) - @sound_cm_before(from_cm), cuts: 1 }
}

// The longest piece that starts at `from_cm` and whose length, width and flaws meet the terms.
pub fn Survey.longest_piece(
  self,
  terms: Terms,
  from_cm: Position,
  at_most_cm: Int = units.max_cm,
) -> Span? {
  first = @section_at(from_cm)
  start = try @sections.get(first)
  tolerance = terms.tolerance()
  shortest_cm = terms.short_pieces?.min_cm else terms.piece_cm
  full_end = from_cm + min(terms.piece_cm, at_most_cm)
  var grade = Grade {
    shade: start.shade,
    width_cm: start.width_cm,
    points: start.points - start.new_points,
    worst_flaw: 0,
  }

  var longest: Span? = none
  for section in @sections[first..] {
    if section.span.from_cm >= full_end or section.shade != grade.shade { break }
    grade.width_cm = min(grade.width_cm, section.width_cm)
    grade.points += section.new_points
    grade.worst_flaw = max(grade.worst_flaw, section.worst_flaw)

    // A longer piece is allowed more points, so only give up once a full one would be refused.
    if tolerance.refusal(grade, terms.piece_cm) is not none { break }
    piece = Span { from_cm, to_cm: min(section.span.to_cm, full_end) }
    if piece.length() >= shortest_cm and tolerance.refusal(grade, piece.length()) is none {
      longest = piece
    }
  }

  longest
}
