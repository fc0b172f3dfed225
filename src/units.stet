// The measures and names that the other modules share.

// Five kilometers, which is far longer than any roll.
pub const max_cm = 500_000

pub type Length = Int where 1 <= it <= max_cm

// A name that's compared, such as a shade group or an order's number. It has only one spelling.
pub type Code = Text where is_code(it), "must be 1 to 40 capital letters, digits or hyphens"

fn is_code(text: Str) -> Bool {
  1 <= text.size <= 40 and text.bytes.all(byte => byte is 'A'..='Z' | '0'..='9' | '-')
}

expect is_code("LAWN-60") and not is_code(each("", "a", "A ", "A/B", "A".repeat(41)))
