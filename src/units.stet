// The measures and names that the other modules share.

// Five kilometers, which is far longer than any roll.
pub const max_cm = 500_000

pub type Position = Int where 0 <= it <= max_cm  // from the roll's outer end, before any cut
pub type Length = Int where 1 <= it <= max_cm
pub type Width = Int where 1 <= it <= 1_000

// The cloth between two positions. Two spans that only meet at a position don't overlap.
pub data Span { from_cm: Position, to_cm: Position }
  where from_cm < to_cm, "must have from_cm before to_cm"

pub fn Span.length(self) -> Length { @to_cm - @from_cm }

pub fn Span.overlaps(self, other: Span) -> Bool {
  claim result == (max(@from_cm, other.from_cm) < min(@to_cm, other.to_cm))

  @from_cm < other.to_cm and other.from_cm < @to_cm
}

// The part that lies before `end`.
pub fn Span.before(self, end: Position) -> Span {
  require @from_cm < end

  Span { from_cm: @from_cm, to_cm: min(@to_cm, end) }
}

// The spans lie end to end, from the start of the roll to `end`.
pub spec fn runs_to(spans: [Span], end: Int) -> Bool {
  (every i in 1..spans.size { spans[i - 1].to_cm == spans[i].from_cm })
    and if spans.size == 0 {
      end == 0
    } else {
      spans[0].from_cm == 0 and spans[spans.size - 1].to_cm == end
    }
}

// Who did something, and when.
pub data Stamp { by: Text, at: Moment }

// A name that's only shown, such as a buyer's.
pub type Name = Text where not it.is_blank() and it.size <= 400, "must be 1 to 400 bytes"

// A name that's compared, such as a shade group or an order's number. It has only one spelling.
pub type Code = Text where is_code(it), "must be 1 to 40 capital letters, digits or hyphens"

fn is_code(text: Str) -> Bool {
  1 <= text.size <= 40 and text.bytes.all(byte => byte is 'A'..='Z' | '0'..='9' | '-')
}

expect is_code("LAWN-60") and not is_code(each("", "a", "A ", "A/B", "A".repeat(41)))
