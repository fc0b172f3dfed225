// What a buyer accepts, worked out a centimeter at a time. It calls none of the code's rules.
import ./order { Order, Terms }
import ./roll { Roll }
import ./units { Span }

pub fn accepts(terms: Terms, roll: Roll, from_cm: Int, to_cm: Int) -> Bool {
  length_cm = to_cm - from_cm
  is_fair_short = terms.short_pieces is some(short) and short.min_cm <= length_cm < terms.piece_cm
  if length_cm != terms.piece_cm and not is_fair_short { return false }

  var shades = Set<Text>(), touched = Set<Int>(), width_cm = 1_000
  for cm in from_cm..to_cm {
    seen = roll.stretches.first_where(it => it.span.from_cm <= cm < it.span.to_cm) else return false
    shades.add(seen.shade)
    width_cm = min(width_cm, seen.width_cm)
    for at, flaw in roll.flaws {
      if flaw.span.from_cm <= cm < flaw.span.to_cm { touched.add(at) }
    }
  }

  scores = touched.map(at => Int(roll.flaws[at].points))
  shades.size == 1
    and width_cm >= terms.min_width_cm
    and scores.all(points => points <= terms.max_flaw_points)
    and scores.sum() * 1_000_000 <= terms.max_points_per_100_m2 * length_cm * width_cm
}

// Whether one of these new orders would take a piece off the start of the roll.
pub fn wants_first_cloth(roll: Roll, orders: [Order]) -> Bool {
  orders.any(order => {
    (order.terms.shade is none or order.terms.shade == roll.stretches[0].shade)
      and any to_cm in 1..=roll.measured_cm { accepts(order.terms, roll, 0, to_cm) }
  })
}

// The shade of each centimeter that's sound, however narrow, and none for one that has a flaw that
// scores.
pub fn sound_shades(roll: Roll) -> List<Text?> {
  var shades = List<Text?>()
  for seen in roll.stretches { shades.grow_to(seen.span.to_cm, seen.shade) }
  for flaw in roll.flaws {
    if flaw.points == 0 { continue }
    for cm in flaw.span.from_cm..flaw.span.to_cm { shades[cm] = none }
  }

  shades
}

pub fn sound_cm(shades: [Text?]) -> Int { shades.count(shade => shade is not none) }

// The longest unbroken length of sound cloth in one shade.
pub fn longest_sound_cm(shades: [Text?]) -> Int {
  var longest = 0, run = 0
  for cm, shade in shades {
    run = if shade is none { 0 } else if cm > 0 and shades[cm - 1] == shade { run + 1 } else { 1 }
    longest = max(longest, run)
  }

  longest
}

// Whether this order would take a full piece from somewhere between these positions. It's quicker
// than trying each with `accepts`, for rolls of real size.
pub fn holds_full_piece(roll: Roll, from_cm: Int, to_cm: Int, order: Order) -> Bool {
  terms = order.terms
  if order.supplied.size == terms.pieces { return false }
  shade = if terms.one_shade { terms.shade else order.supplied.first()?.shade } else { none }
  any start in from_cm..=to_cm - terms.piece_cm {
    judge(roll, Span { from_cm: start, to_cm: start + terms.piece_cm }) is some(found)
      and (shade is none or shade == found.shade)
      and found.width_cm >= terms.min_width_cm
      and found.worst_flaw <= terms.max_flaw_points
      and found.points * 1_000_000 <= terms.max_points_per_100_m2 * terms.piece_cm * found.width_cm
  }
}

// Whether there's a length of just `length_cm` between these positions that's in one shade, and has
// no more points than the ticket allows at its narrowest width.
pub fn holds_stock(roll: Roll, from_cm: Int, to_cm: Int, length_cm: Int) -> Bool {
  any start in from_cm..=to_cm - length_cm {
    judge(roll, Span { from_cm: start, to_cm: start + length_cm }) is some(found)
      and found.points * 1_000_000 <= roll.ticket.max_points_per_100_m2 * length_cm * found.width_cm
  }
}

data Judged { shade: Text, width_cm: Int, points: Int = 0, worst_flaw: Int = 0 }

// Returns none if the length isn't in one shade.
fn judge(roll: Roll, length: Span) -> Judged? {
  first = roll.stretches.first_where(it => touches(it.span, length)) else panic("it's inspected")
  var found = Judged { shade: first.shade, width_cm: first.width_cm }
  for seen in roll.stretches {
    if not touches(seen.span, length) { continue }
    if seen.shade != first.shade { return none }
    found.width_cm = min(found.width_cm, seen.width_cm)
  }

  for flaw in roll.flaws {
    if not touches(flaw.span, length) { continue }
    found.points += flaw.points
    found.worst_flaw = max(found.worst_flaw, flaw.points)
  }

  found
}

fn touches(a: Span, b: Span) -> Bool { max(a.from_cm, b.from_cm) < min(a.to_cm, b.to_cm) }

// `scrapped` has the shade of each centimeter that's sound and is removed, and none for the rest.
pub data Passed { offcuts: List<Span> = [], removals: Int = 0, scrapped: List<Text?> = [] }

// What becomes of cloth that a plan would remove. `sound` is from `sound_shades`.
pub fn pass_over(sound: [Text?], from_cm: Int, to_cm: Int, shortest_cm: Int?) -> Passed {
  var passed = Passed {}, start = from_cm, is_removing = false
  while start < to_cm {
    var end = start + 1
    while end < to_cm and sound[end] == sound[start] { end += 1 }
    if sound[start] is not none and shortest_cm is some(least_cm) and end - start >= least_cm {
      passed.offcuts.push(Span { from_cm: start, to_cm: end })
      passed.scrapped.grow_by(end - start, none)
      is_removing = false
    } else {
      if not is_removing { passed.removals += 1 }
      passed.scrapped.extend(sound[start..end])
      is_removing = true
    }

    start = end
  }

  passed
}

// What a piece counts for in a plan: its length, times its share of a full one, rounded up.
pub fn piece_worth(terms: Terms, length_cm: Int) -> Int {
  (length_cm * length_cm).ceil_div(terms.piece_cm)
}

// What an order has been given so far. `shade` is "" until an order in one shade has one.
data Given { pieces: Int = 0, short_pieces: Int = 0, shade: Text }

// The most that any plan is worth, for new orders and a roll that's too short to hold stock. At
// each centimeter it tries scrapping that, every length that could be set aside, and every length
// for every order.
pub fn best_worth(roll: Roll, orders: [Order], shortest_offcut_cm: Int? = none) -> Int {
  sound = sound_shades(roll)
  var best_at = List.filled(roll.measured_cm + 1, Map<List<Given>, Int>()), best = 0
  best_at[0][orders.map(order => Given { shade: order.terms.shade else "" })] = 0
  for from_cm in 0..roll.measured_cm {
    reached = replace(edit best_at[from_cm], Map())
    for given, worth in reached {
      keep_best(edit best_at[from_cm + 1], given, worth - sound_cm(sound[from_cm..from_cm + 1]))
    }

    for to_cm in from_cm + 1..=roll.measured_cm {
      if sound[to_cm - 1] is none or sound[to_cm - 1] != sound[from_cm] { break }
      if to_cm - from_cm < (shortest_offcut_cm else break) { continue }
      for given, worth in reached { keep_best(edit best_at[to_cm], given, worth) }
    }

    shade =
      roll.stretches.first_where(it => from_cm < it.span.to_cm)?.shade else panic("it's inspected")
    for at, order in orders {
      for to_cm in from_cm + 1..=roll.measured_cm {
        if not accepts(order.terms, roll, from_cm, to_cm) { continue }
        for given, worth in reached {
          var next = copy given
          next[at] = given[at].with_piece(order.terms, to_cm - from_cm, shade) else continue
          total = worth + piece_worth(order.terms, to_cm - from_cm)
          keep_best(edit best_at[to_cm], next, total)
          best = max(best, total)
        }
      }
    }
  }

  best
}

// Returns none if the order can't have another piece like this.
fn Given.with_piece(self, terms: Terms, length_cm: Int, shade: Str) -> Given? {
  short_pieces = @short_pieces + if length_cm < terms.piece_cm { 1 } else { 0 }
  if @pieces == terms.pieces or short_pieces > (terms.short_pieces?.count else 0) { return none }
  if @shade != "" and @shade != shade { return none }
  Given { pieces: @pieces + 1, short_pieces, shade: if terms.one_shade { shade } else { "" } }
}

fn keep_best(edit best: Map<List<Given>, Int>, given: [Given], worth: Int) {
  edit kept = best.get_or_insert(given, worth)
  kept = max(kept, worth)
}
