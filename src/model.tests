// What a buyer accepts, worked out a centimeter at a time. It calls none of the code's rules.
import ./order { Terms }
import ./roll { Roll }

pub fn accepts(terms: Terms, roll: Roll, from_cm: Int, to_cm: Int) -> Bool {
  length_cm = to_cm - from_cm
  is_fair_short = terms.short_pieces is some(short) and short.min_cm <= length_cm < terms.piece_cm
  if length_cm != terms.piece_cm and not is_fair_short { return false }

  var shades = Set<Text>(), touched = Set<Int>(), width_cm = 1_000
  for cm in from_cm..to_cm {
    seen = roll.stretches.first_where(it => it.span.from_cm <= cm < it.span.to_cm) else return false
    shades.add(seen.shade)
    width_cm = min(width_cm, seen.width_cm)
    for at, flaw in roll.flaws {
      if flaw.span.from_cm <= cm < flaw.span.to_cm { touched.add(at) }
    }
  }

  scores = touched.map(at => Int(roll.flaws[at].points))
  shades.size == 1
    and width_cm >= terms.min_width_cm
    and scores.all(points => points <= terms.max_flaw_points)
    and scores.sum() * 1_000_000 <= terms.max_points_per_100_m2 * length_cm * width_cm
}

// The centimeters that are as wide as the ticket says, and have no flaw that scores.
pub fn sound_cm(roll: Roll, from_cm: Int, to_cm: Int) -> Int {
  var total = 0
  for cm in from_cm..to_cm {
    is_narrow = roll.stretches.any(
      it => it.span.from_cm <= cm < it.span.to_cm and it.width_cm < roll.ticket.width_cm
    )
    is_flawed = roll.flaws.any(it => it.span.from_cm <= cm < it.span.to_cm and it.points > 0)
    if not is_narrow and not is_flawed { total += 1 }
  }

  total
}
