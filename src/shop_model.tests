// What the whole service should accept, written from SPEC.md and NOTES.md with none of its code. It
// has two rolls and two orders, and its lengths go by half meters, so that they often meet.
import json

const half_cm = 50

type Which = Int where 0 <= it <= 1
type Halves = Int where 1 <= it <= 5

// It starts `back` half meters before the end of the inspected cloth, or of the cut cloth.
pub data DrawnFlaw { back: Halves, length: Halves, is_wide: Bool }
type DrawnFlaws = List<DrawnFlaw> where it.size <= 2
pub data DrawnReport { length: Halves, is_narrow: Bool, is_dark: Bool, flaws: DrawnFlaws }

pub type Action =
  | report(DrawnReport)
  | missed_flaw(DrawnFlaw)
  | flaw_in_cut_cloth(DrawnFlaw)
  | rewind(Halves)
  | end
  | piece(order: Which, length: Halves)
  | waste(Halves)
  | set_aside(Halves)
  | offcut_piece(offcut: Which, order: Which, length: Halves)
  | offcut_waste(offcut: Which, length: Halves)

pub data Step { roll: Which, action: Action }

// Each roll starts with some clean cloth, in a shade of its own, so that cuts are soon possible.
// Half of it is an offcut.
pub fn opening_steps() -> List<Step> {
  var steps = List<Step>()
  for roll in 0..2 {
    clean = DrawnReport { length: 4, is_narrow: false, is_dark: roll == 1, flaws: [] }
    actions: [Action] = [:report(clean), :set_aside(4), :report(clean)]
    for action in actions { steps.push(Step { roll, action }) }
  }

  steps
}

pub const points_table =
  `{"bands": [{"kind":"SLUB","points":3}, {"kind":"SLUB","up_to_cm":50,"points":1}]}`

// The first takes one short piece, and a point in each meter. The second takes narrow cloth.
pub const terms = [
  """
    \{"buyer": "Noor", "fabric": "LAWN", "pieces": 3, "piece_cm": 150, "min_width_cm": 100,
      "short_pieces": \{"count": 1, "min_cm": 100}, "max_points_per_100_m2": 100, "one_shade": true}
    """,
  """
    \{"buyer": "Zia", "fabric": "LAWN", "pieces": 4, "piece_cm": 50, "min_width_cm": 80,
      "max_points_per_100_m2": 700, "max_flaw_points": 1, "one_shade": false}
    """,
]

data Half { width_cm: Int, shade: Text }
data Mark { from: Int, to: Int, points: Int }
pub data Piece { order: Which, length_cm: Int, width_cm: Int, shade: Text, points: Int }

// What's left of an offcut.
data Shelved { cut_number: Int, from: Int, to: Int }

data Removal { from: Int, to: Int }

// Positions are in half meters. `flaws` are whole, as they were sent, and `marks` are their meters.
pub data ModelRoll {
  halves: List<Half> = [],
  flaws: List<Mark> = [],
  marks: List<Mark> = [],
  loose_end: Int = 0,
  has_ended: Bool = false,
  pieces: List<Piece> = [],
  sold_halves: List<Int> = [],
  removals: List<Removal> = [],
  cuts: Int = 0,
  shelf: List<Shelved> = [],
}

// The measured length, and its pieces, waste, remainder and offcuts.
pub fn ModelRoll.balance(self) -> [Int; 5] {
  measured_cm = @halves.size * half_cm
  waste_cm = @removals.sum(removal => removal.to - removal.from) * half_cm
  pieces_cm = @pieces.sum(piece => piece.length_cm)
  offcuts_cm = @shelf.sum(left => left.to - left.from) * half_cm
  [measured_cm, pieces_cm, waste_cm, measured_cm - pieces_cm - waste_cm, offcuts_cm]
}

fn ModelRoll.scores_between(self, from: Int, to: Int) -> List<Int> {
  @marks.filter(mark => mark.from < to and from < mark.to).map(mark => mark.points)
}

// The claim's count of flaws, its points, and each removal's points.
pub fn ModelRoll.claimed(self) -> (Int, Int, List<Int>) {
  removals = @removals.map(removal => @scores_between(removal.from, removal.to).sum())
  (@marks.size, @marks.sum(mark => mark.points), removals)
}

// The points of the flaws on each tag, from the least.
pub fn ModelRoll.tags(self) -> List<List<Int>> {
  @shelf
    .filter(left => left.from < left.to)
    .map(left => @scores_between(left.from, left.to).sorted())
}

pub data Shop { rolls: List<ModelRoll> = [ModelRoll {}, ModelRoll {}] }

pub fn Shop.pieces_for(self, order: Which) -> List<Piece> {
  @rolls.flat_map(roll => roll.pieces.filter(piece => piece.order == order))
}

// What to post to one of the roll's routes, and whether that has to be accepted or refused.
pub data Sent { route: Text, body: Text, is_fair: Bool }

pub fn Shop.perform(edit self, step: Step) -> Sent {
  var roll = @rolls[step.roll]
  measured = roll.halves.size
  sent = match step.action {
    :report(drawn) => roll.report(drawn)
    :missed_flaw(drawn) => roll.add_flaw(drawn, measured)
    :flaw_in_cut_cloth(drawn) => roll.add_flaw(drawn, roll.loose_end)
    :rewind(back) => roll.rewind(max(measured - back + 1, 0))
    :end => {
      roll.has_ended = true
      Sent { route: "end", body: place(measured), is_fair: true }
    }
    :piece(order, length) => roll.cut(none, order, length, @pieces_for(order))
    :waste(length) => roll.remove(none, length)
    :set_aside(length) => roll.set_aside(length)
    :offcut_piece(offcut, order, length) => roll.cut(offcut, order, length, @pieces_for(order))
    :offcut_waste(offcut, length) => roll.remove(offcut, length)
  }

  if sent.is_fair { @rolls[step.roll] = roll }
  sent
}

fn span(from: Int, to: Int) -> json.Writer {
  json.object().put("from_cm", from * half_cm).put("to_cm", to * half_cm)
}

fn place(at: Int) -> Text { json.object().put("at_cm", at * half_cm).finish() }

fn ModelRoll.report(edit self, drawn: DrawnReport) -> Sent {
  half = Half {
    width_cm: if drawn.is_narrow { 80 } else { 100 },
    shade: if drawn.is_dark { "B" } else { "A" },
  }

  from = @halves.size
  @halves.grow_by(drawn.length, half)
  var flaws = List<Sent>()
  for flaw in drawn.flaws { flaws.push(@add_flaw(flaw, @halves.size)) }
  body = """
    \{"from_cm": {from * half_cm}, "to_cm": {@halves.size * half_cm}, "width_cm": {half.width_cm},
      "shade": "{half.shade}", "flaws": [{flaws.map(flaw => flaw.body).join(",")}]}
    """

  all_in_place =
    @flaws.last_items(flaws.size).all(flaw => flaw.from >= @loose_end and flaw.to > from)
  is_fair = not @has_ended and flaws.all(flaw => flaw.is_fair) and all_in_place
  Sent { route: "reports", body, is_fair }
}

fn ModelRoll.add_flaw(edit self, drawn: DrawnFlaw, end: Int) -> Sent {
  from = max(end - drawn.back, 0)
  to = from + drawn.length
  points = if drawn.is_wide or drawn.length > 1 { 3 } else { 1 }
  @flaws.push(Mark { from, to, points })
  for meter in from..to by 2 {
    @marks.push(Mark { from: meter, to: min(meter + 2, to), points })
  }

  body = span(from, to).put("kind", "SLUB").put("across_cm", if drawn.is_wide { 51 } else { 50 })
  is_fair = to <= @halves.size and not @sold_halves.any(half => from <= half < to)
  Sent { route: "flaws", body: body.finish(), is_fair }
}

fn ModelRoll.rewind(edit self, at: Int) -> Sent {
  parts_a_flaw = @flaws.any(flaw => flaw.from < at < flaw.to)
  is_fair = at == @loose_end or (at > @loose_end and not parts_a_flaw)
  @halves.truncate(at)
  @flaws = marks_before(@flaws, at)
  @marks = marks_before(@marks, at)
  @has_ended = false
  Sent { route: "rewind", body: place(at), is_fair }
}

fn marks_before(marks: [Mark], at: Int) -> List<Mark> {
  marks.filter(mark => mark.from < at).map(mark => Mark { ..mark, to: min(mark.to, at) })
}

data Taken { from: Int, to: Int, body: json.Writer, is_there: Bool }

// Takes the next cloth off the roll, or else off its first offcut or its last.
fn ModelRoll.take_next(edit self, offcut: Which?, length: Halves) -> Taken {
  @cuts += 1
  which = offcut else {
    (from, to) = (@loose_end, @loose_end + length)
    @loose_end = to
    return Taken { from, to, body: span(from, to), is_there: to <= @halves.size }
  }

  edit left = @shelf[if which == 0 { 0 } else { @shelf.size - 1 }]
  (from, to) = (left.from, left.from + length)
  left.from = to
  Taken { from, to, body: span(from, to).put("offcut", left.cut_number), is_there: to <= left.to }
}

fn ModelRoll.remove(edit self, offcut: Which?, length: Halves) -> Sent {
  Taken { from, to, body, is_there } = @take_next(offcut, length)
  @removals.push(Removal { from, to })
  Sent { route: "waste", body: body.finish(), is_fair: is_there }
}

fn ModelRoll.set_aside(edit self, length: Halves) -> Sent {
  Taken { from, to, body, is_there } = @take_next(none, length)
  @shelf.push(Shelved { cut_number: @cuts, from, to })
  is_fair = is_there and @halves[from..to].all(half => half.shade == @halves[from].shade)
  Sent { route: "offcuts", body: body.finish(), is_fair }
}

// `earlier` are the pieces that the order has had.
fn ModelRoll.cut(
  edit self,
  offcut: Which?,
  order: Which,
  length: Halves,
  earlier: [Piece],
) -> Sent {
  Taken { from, to, body: taken, is_there } = @take_next(offcut, length)
  body = taken.put("order", "O{order}").finish()
  if not is_there { return Sent { route: "pieces", body, is_fair: false } }

  scores = @scores_between(from, to)
  piece = Piece {
    order,
    length_cm: (to - from) * half_cm,
    width_cm: @halves[from..to].map(half => half.width_cm).min() else panic("it has a length"),
    shade: @halves[from].shade,
    points: scores.sum(),
  }

  pieces = earlier + [piece]
  is_wanted = if order == 0 {
    pieces.size <= 3
      and pieces.all(it => it.length_cm is 100 | 150 and it.shade == piece.shade)
      and pieces.count(it => it.length_cm == 100) <= 1
      and piece.width_cm == 100
      and piece.points * 100 <= piece.length_cm
  } else {
    pieces.size <= 4
      and piece.length_cm == 50
      and scores.all(points => points == 1)
      and piece.points <= (if piece.width_cm == 100 { 3 } else { 2 })
  }

  is_one_shade = @halves[from..to].all(half => half.shade == piece.shade)
  @pieces.push(piece)
  for half in from..to { @sold_halves.push(half) }
  Sent { route: "pieces", body, is_fair: is_wanted and is_one_shade }
}
