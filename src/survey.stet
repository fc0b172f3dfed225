// The cloth that's still on a roll or in an offcut, arranged so that the planner can quickly ask
// where a piece fits and what a removal would lose.
import ./cloth { Grade }
import ./order { Terms }
import ./points { Points }
import ./roll { Roll, Uncut }
import ./units { Code, Position, Span, Width }

// Which of a roll's cloth is being planned: what's still on it, or what's left of one offcut.
pub type Subject = roll | offcut(cut_number: Int)

pub fn Subject.uncut(self, roll: Roll) -> Uncut {
  roll.uncut(if self is :offcut(number) { number } else { none })
}

pub fn Subject.can_grow(self, roll: Roll) -> Bool { self is :roll and roll.can_grow() }

// Cloth that's the same throughout, since no stretch or flaw starts or ends inside it.
pub data Section {
  span: Span,
  width_cm: Width,
  shade: Code,
  points: Size = 0,      // of all the flaws in it
  new_points: Size = 0,  // of the flaws that aren't in the section before
  worst_flaw: Points = 0,
  is_sound: Bool = false,
  sound_before_cm: Int = 0,
}

// The sections run from the loose end. If there's more to inspect, the last is a guess that the
// cloth goes on as it is, without flaws. Otherwise a plan would be cut to suit a false end.
pub type Survey { pub readonly sections: List<Section> }

// Cloth is sound unless it has a flaw that scores, or is narrower than `sound_width_cm`.
pub fn Survey.new(roll: Roll, sound_width_cm: Int, subject: Subject = :roll) -> Survey {
  Uncut { from_cm, to_cm } = subject.uncut(roll)
  end = if subject.can_grow(roll) { units.max_cm } else { to_cm }
  survey_between(from_cm, end, roll, sound_width_cm)
}

// How much of the roll's waste was sound.
pub fn sound_waste_cm(roll: Roll, sound_width_cm: Int) -> Int {
  require roll.cut_cm < roll.measured_cm

  whole = survey_between(0, roll.measured_cm, roll, sound_width_cm)
  roll.cuts
    .filter(cut => cut.is_waste())
    .sum(cut => whole.sound_cm_before(cut.span.to_cm) - whole.sound_cm_before(cut.span.from_cm))
}

fn survey_between(start: Position, end: Position, roll: Roll, sound_width_cm: Int) -> Survey {
  var survey = Survey { sections: divide(roll, start, end) }
  for flaw in roll.flaws {
    first = survey.section_at(flaw.span.from_cm)
    for at in first..survey.sections.size {
      edit section = survey.sections[at]
      if not section.span.overlaps(flaw.span) { break }
      section.points += flaw.points
      section.worst_flaw = max(section.worst_flaw, flaw.points)
      if at == first { section.new_points += flaw.points }
    }
  }

  var sound_cm = 0
  for edit section in survey.sections {
    section.is_sound = section.points == 0 and section.width_cm >= sound_width_cm
    section.sound_before_cm = sound_cm
    if section.is_sound { sound_cm += section.span.length() }
  }

  survey
}

fn divide(roll: Roll, start: Position, end: Position) -> List<Section> {
  if roll.stretches.is_empty() { return [] }
  var edges: List<Position> = [start, end]
  for stretch in roll.stretches { edges.push(stretch.span.to_cm) }
  for flaw in roll.flaws { edges.extend([flaw.span.from_cm, flaw.span.to_cm]) }
  edges.retain(edge => start <= edge <= end)
  edges.sort()
  edges.dedup()

  List.filled_by(edges.size - 1, at => {
    span = Span { from_cm: edges[at], to_cm: edges[at + 1] }
    begun = roll.stretches.partition_point(stretch => stretch.span.from_cm <= span.from_cm)
    latest = roll.stretches[begun - 1]
    Section { span, width_cm: latest.width_cm, shade: latest.shade }
  })
}

// The index of the first section that ends after `position`.
fn Survey.section_at(self, position: Int) -> Size {
  @sections.partition_point(section => section.span.to_cm <= position)
}

pub fn Survey.shade_at(self, position: Position) -> Str { @sections[@section_at(position)].shade }

// How much sound cloth lies between the loose end and `position`, where a piece could start.
pub fn Survey.sound_cm_before(self, position: Position) -> Int {
  section = @sections[@section_at(position)]
  section.sound_before_cm + if section.is_sound { position - section.span.from_cm } else { 0 }
}

// The unbroken lengths of sound cloth in one shade.
pub fn Survey.sound_runs(self) -> List<Span> {
  var runs = List<Span>()
  for at, section in @sections {
    if not section.is_sound { continue }
    if at > 0 and @sections[at - 1].is_sound and @sections[at - 1].shade == section.shade {
      runs[runs.size - 1].to_cm = section.span.to_cm
    } else {
      runs.push(section.span)
    }
  }

  runs
}

// The longest piece that starts at `from_cm` and whose length, width and flaws meet the terms.
pub fn Survey.longest_piece(
  self,
  terms: Terms,
  from_cm: Position,
  at_most_cm: Int = units.max_cm,
) -> Span? {
  first = @section_at(from_cm)
  start = try @sections.get(first)
  tolerance = terms.tolerance()
  shortest_cm = terms.short_pieces?.min_cm else terms.piece_cm
  full_end = from_cm + min(terms.piece_cm, at_most_cm)
  var grade = Grade {
    shade: start.shade,
    width_cm: start.width_cm,
    points: start.points - start.new_points,
    worst_flaw: 0,
  }

  var longest: Span? = none
  for section in @sections[first..] {
    if section.span.from_cm >= full_end or section.shade != grade.shade { break }
    grade.width_cm = min(grade.width_cm, section.width_cm)
    grade.points += section.new_points
    grade.worst_flaw = max(grade.worst_flaw, section.worst_flaw)

    // A longer piece is allowed more points, so only give up once a full one would be refused.
    if tolerance.refusal(grade, terms.piece_cm) is not none { break }
    piece = Span { from_cm, to_cm: min(section.span.to_cm, full_end) }
    if piece.length() >= shortest_cm and tolerance.refusal(grade, piece.length()) is none {
      longest = piece
    }
  }

  longest
}
