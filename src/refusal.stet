// Why the service turns down a request that's well formed.
import error
import ./units { Position }

pub table Refusal     | message: Literal {
  id_taken            | "That id is already in use."
  not_in_points_table | "The points table has no band for a flaw of that kind and size."
  not_next_stretch    | "A report has to start where the last one ended."
  flaw_outside_report | "Each flaw in a report has to touch that report's stretch."
  roll_ended          | "The end of this roll has been reported."
  not_inspected       | "Some of that cloth hasn't been inspected."
  inspected_farther   | "The roll has been inspected past that position."
  already_cut         | "Some of that cloth has been cut off the roll."
  not_at_loose_end    | "A cut has to start where the last one ended."
  not_an_offcut       | "That cut isn't an offcut."
  outside_offcut      | "That runs past the end of the offcut."
  mixed_shades        | "The shade changes within that piece."
  too_narrow          | "That piece is narrower than the buyer accepts."
  flaw_too_serious    | "That piece has a flaw with more points than the buyer accepts."
  too_many_points     | "That piece is over the buyer's flaw allowance."
  order_not_open      | "That order is filled or closed."
  wrong_fabric        | "That order is for another fabric."
  wrong_length        | "That order doesn't take a piece of that length."
  wrong_shade         | "That order needs another shade group."
  fabric_is_fixed     | "A roll's fabric can't change once a piece has been cut from it."
  roll_is_full        | "A roll can have 2,000 reports, 2,000 flaws and 2,000 cuts."
}

pub fn Refusal.to_error(self) -> error.Error {
  if self is :not_an_offcut { return error.not_found("{@message}") }
  error.conflict("{@message}", code: "{self}")
}

// A rewind would part a flaw. `nearest_cm` is the nearest earlier position that would be accepted.
pub data ThroughAFlaw { nearest_cm: Position }

pub fn ThroughAFlaw.to_error(self) -> error.Error {
  error.conflict(
    "That would part a flaw. Rewind to {@nearest_cm} cm instead.",
    code: "through_a_flaw",
  )
}
