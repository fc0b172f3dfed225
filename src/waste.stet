// What the waste that has already left a roll means for its next plan.
import ./roll { Balance, Roll, Uncut }
import ./subject { Subject }
import ./survey
import ./units { Span }

// The sound cloth that has been scrapped and not yet made up for by pieces. A plan has to sell this
// much from inspected cloth, or it could trade the pieces that a removal was made for against cloth
// that's only guessed at. Once the roll can't grow there's no guess, and nothing to wait for.
pub fn owed_cm(roll: Roll, subject: Subject) -> Int {
  require subject.uncut(roll).span() is not none

  Balance { pieces_cm, waste_cm, .. } = roll.balance()
  if not subject.can_grow(roll) or waste_cm <= pieces_cm { return 0 }
  max(sound_waste_cm(roll) - pieces_cm, 0)
}

// How much of the roll's waste was sound.
fn sound_waste_cm(roll: Roll) -> Int {
  require roll.cut_cm < roll.measured_cm

  whole = survey.between(0, roll.measured_cm, roll)
  roll.cuts
    .filter(cut => cut.is_waste())
    .sum(cut => whole.sound_cm_before(cut.span.to_cm) - whole.sound_cm_before(cut.span.from_cm))
}

// The cloth at the loose end that would make the sound length in the waste before it as long as the
// shortest offcut, if it were removed too.
pub fn rest_of_wasted_run(roll: Roll, subject: Subject) -> Span? {
  shortest_cm = try subject.shortest_offcut_cm
  Uncut { from_cm, to_cm } = subject.uncut(roll)
  var waste_from_cm = from_cm
  for cut in reverse roll.cuts {
    if cut.offcut != subject.offcut { continue }
    if not cut.is_waste() { break }
    waste_from_cm = cut.span.from_cm
  }

  if waste_from_cm == from_cm { return none }
  runs = survey.between(waste_from_cm, to_cm, roll).sound_runs()
  run = try runs.last_where(it => it.from_cm < from_cm)
  enough_cm = run.from_cm + shortest_cm
  if from_cm < enough_cm <= run.to_cm { Span { from_cm, to_cm: enough_cm } } else { none }
}
