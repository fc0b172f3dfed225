// One roll: what the mill says of it, and what the inspector has seen.
import server/store
import ./cloth { Flaw, PointsRate, Stretch }
import ./refusal { Refusal }
import ./units { Code, Length, Name, Position, Span, Width }

// The most stretches, flaws or cuts on one roll. Each change saves the whole roll.
pub const max_records = 2_000

// What the mill billed for.
pub data Ticket {
  mill: Name,
  invoice: Name? = none,
  fabric: Code,
  length_cm: Length,
  width_cm: Width,
  max_points_per_100_m2: PointsRate,
}

pub type Roll {
  pub readonly ticket: Ticket,
  pub readonly stretches: List<Stretch> = [],
  pub readonly flaws: List<Flaw> = [],
  pub readonly measured_cm: Position = 0,
  pub readonly has_ended: Bool = false,
}
  // The inspector's reports cover the measured roll, with no gap and no overlap.
  claim runs_to(@stretches.map(stretch => stretch.span), @measured_cm)
  claim every flaw in @flaws { flaw.span.to_cm <= @measured_cm }

pub Roll is store.Row

// The spans lie end to end, from the start of the roll to `end`.
spec fn runs_to(spans: [Span], end: Int) -> Bool {
  (every i in 1..spans.size { spans[i - 1].to_cm == spans[i].from_cm })
    and if spans.size == 0 {
      end == 0
    } else {
      spans[0].from_cm == 0 and spans[spans.size - 1].to_cm == end
    }
}

pub fn Roll.new(take ticket: Ticket) -> Roll { Roll { ticket } }

pub fn Roll.inspect(edit self, take stretch: Stretch) {
  if @has_ended { fail Refusal.roll_ended }
  if stretch.span.from_cm != @measured_cm { fail Refusal.not_next_stretch }
  if @stretches.size >= max_records { fail Refusal.roll_is_full }
  @measured_cm = stretch.span.to_cm
  @stretches.push(stretch)
}

pub fn Roll.add_flaw(edit self, take flaw: Flaw) {
  if flaw.span.to_cm > @measured_cm { fail Refusal.not_inspected }
  if @flaws.size >= max_records { fail Refusal.roll_is_full }
  @flaws.push(flaw)
}

// The inspector says where the roll ends, so that a lost report can't pass for a short roll.
pub fn Roll.end(edit self, at_cm: Position) {
  if at_cm > @measured_cm { fail Refusal.not_inspected }
  if at_cm < @measured_cm { fail Refusal.inspected_farther }
  @has_ended = true
}
