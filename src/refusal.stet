// Why the service turns down a request that's well formed.
import error

pub table Refusal     | message: Literal {
  id_taken            | "That id is already in use."
  not_in_points_table | "The points table has no band for a flaw of that kind and size."
  not_next_stretch    | "A report has to start where the last one ended."
  roll_ended          | "The end of this roll has been reported."
  not_inspected       | "Some of that cloth hasn't been inspected."
  inspected_farther   | "The roll has been inspected past that position."
  already_cut         | "Some of that cloth has been cut off the roll."
  roll_is_full        | "A roll can have 2,000 reports, 2,000 flaws and 2,000 cuts."
}

pub fn Refusal.to_error(self) -> error.Error { error.conflict("{@message}", code: "{self}") }
