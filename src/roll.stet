// One roll: what the mill says of it, what the inspector has seen, and what has been cut off it.
part proofs/roll

import json { Json }
import server/store
import ./cloth { Flaw, Grade, PointsRate, Stretch, Tolerance }
import ./refusal { Refusal, ThroughAFlaw }
import ./units { Code, Length, Name, Position, Span, Stamp, Width, runs_to }

// The most stretches, flaws or cuts on one roll. Each change saves the whole roll.
pub const max_records = 2_000

// What the mill billed for.
pub data Ticket is Json {
  mill: Name,
  invoice: Name? = none,
  fabric: Code,
  length_cm: Length,
  width_cm: Width,
  max_points_per_100_m2: PointsRate,
}

// A piece keeps its buyer's tolerance, so that a roll can vouch for its pieces by itself.
pub data Piece { order_id: Text, tolerance: Tolerance, grade: Grade }

// An offcut is a length in one shade that's kept on the shelf, to cut from later.
pub data SetAside { shade: Code }

// Cloth that has left the roll. It's waste unless it has a piece, or was set aside. `offcut` is the
// number of the offcut that it was cut from, or none if it came straight off the roll.
pub data Cut {
  span: Span,
  piece: Piece?,
  made: Stamp,
  set_aside: SetAside? = none,
  offcut: Int? = none,
}

pub fn Cut.is_waste(self) -> Bool { @piece is none and @set_aside is none }

// How much it took from this offcut, or for none, from the roll itself.
spec fn Cut.taken_from(self, offcut: Int?) -> Int {
  if @offcut == offcut { @span.to_cm - @span.from_cm } else { 0 }
}

// The cuts from each offcut lie end to end from its start, and stay inside it.
spec fn offcuts_are_cut_in_turn(cuts: [Cut]) -> Bool {
  every at, cut in cuts {
    if cut.offcut is some(number) {
      1 <= number <= at
        and cuts[number - 1].set_aside is not none
        and cut.span.from_cm
          == cuts[number - 1].span.from_cm + cuts[..at].sum(earlier => earlier.taken_from(number))
        and cut.span.to_cm <= cuts[number - 1].span.to_cm
    }
  }
}

// Cloth is cut from the roll's loose end, which is at `cut_cm`, or from an offcut's.
pub type Roll {
  pub readonly ticket: Ticket,
  pub readonly stretches: List<Stretch> = [],
  pub readonly flaws: List<Flaw> = [],
  pub readonly cuts: List<Cut> = [],
  pub readonly cut_cm: Position = 0,
  pub readonly measured_cm: Position = 0,
  pub readonly has_ended: Bool = false,
}
  // The inspector's reports cover the measured roll, with no gap and no overlap.
  claim runs_to(@stretches.map(stretch => stretch.span), @measured_cm)
  claim every flaw in @flaws { flaw.span.to_cm <= @measured_cm }

  // No cloth is cut twice, or before it's inspected.
  claim runs_to(@cuts.filter(cut => cut.offcut is none).map(cut => cut.span), @cut_cm)
  claim @cut_cm <= @measured_cm and every cut in @cuts { cut.span.to_cm <= @cut_cm }
  claim @cuts.sum(cut => cut.taken_from(none)) == @cut_cm
  // allow(slow-guard): max_records bounds the list.
  claim offcuts_are_cut_in_turn(@cuts)

  // Each piece is just as its label says, and good enough for its buyer.
  // allow(slow-guard): max_records bounds all three lists.
  claim every cut in @cuts {
    if cut.piece is some(piece) {
      piece.grade.describes(@stretches, @flaws, cut.span)
        and piece.tolerance.accepts(piece.grade, cut.span.to_cm - cut.span.from_cm)
    }
  }

  // An offcut comes straight off the roll, unsold, and all of it is in one shade.
  // allow(slow-guard): max_records bounds both lists.
  claim every cut in @cuts {
    if cut.set_aside is some(kept) {
      cut.piece is none and cut.offcut is none and every stretch in @stretches {
        if stretch.span.overlaps(cut.span) { stretch.shade == kept.shade }
      }
    }
  }

pub Roll is store.Row

pub fn Roll.new(take ticket: Ticket) -> Roll { Roll { ticket } }

// Whether more cloth can be reported. If not, what has been measured is all there is to cut.
pub fn Roll.can_grow(self) -> Bool {
  not @has_ended and @stretches.size < max_records and @measured_cm < units.max_cm
}

// How many more pieces, removals and offcuts can be recorded.
pub fn Roll.cuts_left(self) -> Int { max_records - @cuts.size }

pub fn Roll.inspect(edit self, take stretch: Stretch) {
  claim succeeds
    == old (not @has_ended
      and stretch.span.from_cm == @measured_cm
      and @stretches.size < max_records)
  claim if succeeds { @stretches == old @stretches + [old stretch] }

  if @has_ended { fail Refusal.roll_ended }
  if stretch.span.from_cm != @measured_cm { fail Refusal.not_next_stretch }
  if @stretches.size >= max_records { fail Refusal.roll_is_full }
  @measured_cm = stretch.span.to_cm
  @stretches.push(stretch)
}

// The cloth has been inspected, and none of it has been sold.
pub spec fn Roll.can_have_flaw(self, span: Span) -> Bool {
  span.to_cm <= @measured_cm and every cut in @cuts {
    cut.piece is none or cut.span.to_cm <= span.from_cm or span.to_cm <= cut.span.from_cm
  }
}

spec fn Roll.can_add(self, meters: [Flaw]) -> Bool {
  @flaws.size + meters.size <= max_records and every flaw in meters { @can_have_flaw(flaw.span) }
}

// Adds all the meters of one flaw, or none. It may lie anywhere but in a piece, whose label it
// would make false.
pub fn Roll.add_flaw(edit self, meters: [Flaw]) {
  require meters.size > 0
  claim succeeds == old @can_add(meters)
  claim if succeeds { @flaws == old @flaws + meters }
  claim @changes_only_unsold_cloth_of(old self)
  claim if every flaw in meters { @cut_cm <= flaw.span.from_cm } {
    @changes_only_uncut_cloth_of(old self)
  }

  // Both refuse just the same flaws. They only differ in which fault they give, if there are
  // several, and callers can see that.
  refusal = if @is_cut_but_unsold(meters[0].span.from_cm) {
    @refusal_of_whole(meters)
  } else {
    @refusal_of_first_bad_meter(meters)
  }

  if refusal is some(refused) { fail refused }
  @flaws.extend(meters)
}

// Whether the centimeter after this position is in waste, or in what's left of an offcut.
fn Roll.is_cut_but_unsold(self, at_cm: Position) -> Bool {
  at_cm < @cut_cm and not @has_piece_in(Span { from_cm: at_cm, to_cm: at_cm + 1 })
}

// Running on into a piece is the last fault that's looked for.
fn Roll.refusal_of_whole(self, meters: [Flaw]) -> Refusal? {
  claim (result is none) == @can_add(meters)

  if meters.any(flaw => flaw.span.to_cm > @measured_cm) { return :not_inspected }
  if @flaws.size + meters.size > max_records { return :roll_is_full }
  if meters.any(flaw => @has_piece_in(flaw.span)) { return :already_cut }
  none
}

fn Roll.refusal_of_first_bad_meter(self, meters: [Flaw]) -> Refusal? {
  require meters.size > 0
  claim (result is none) == @can_add(meters)

  for earlier, flaw in meters {
    invariant earlier == 0 or @flaws.size + earlier <= max_records

    if flaw.span.to_cm > @measured_cm { return :not_inspected }
    if @has_piece_in(flaw.span) { return :already_cut }
    if @flaws.size + earlier >= max_records { return :roll_is_full }
  }

  none
}

// Fails unless all of this cloth has been inspected, and is still on the roll.
pub fn Roll.check_uncut(self, span: Span) {
  if span.to_cm > @measured_cm { fail Refusal.not_inspected }
  if span.from_cm < @cut_cm { fail Refusal.already_cut }
}

// The inspector says where the roll ends, so that a lost report can't pass for a short roll.
pub fn Roll.end(edit self, at_cm: Position) {
  claim succeeds == (at_cm == old @measured_cm)
  claim @has_ended == (succeeds or old @has_ended)

  if at_cm > @measured_cm { fail Refusal.not_inspected }
  if at_cm < @measured_cm { fail Refusal.inspected_farther }
  @has_ended = true
}

// A flaw that was parted would count twice once it was reported again. The loose end has to be
// allowed even so, or a mistake in the cloth just behind it could never be corrected.
spec fn Roll.can_rewind_to(self, at_cm: Int) -> Bool {
  @cut_cm <= at_cm <= @measured_cm
    and (at_cm == @cut_cm
      or every flaw in @flaws { at_cm <= flaw.start_cm() or flaw.span.to_cm <= at_cm })
}

// The last position, up to `at_cm`, that the roll can be rewound to.
fn Roll.nearest_rewind(self, at_cm: Position) -> Position {
  require @cut_cm <= at_cm <= @measured_cm
  claim result <= at_cm and @can_rewind_to(result)
  claim every later in result + 1..=at_cm { not @can_rewind_to(later) }

  var nearest_cm = at_cm
  while nearest_cm > @cut_cm {
    parted = @flaws.first_where(flaw => flaw.start_cm() < nearest_cm < flaw.span.to_cm) else break
    nearest_cm = max(parted.start_cm(), @cut_cm)
  }

  nearest_cm
}

// Takes back all that was reported past `at_cm`, and the roll's end, so that the inspector can
// report it again. A flaw that's parted at the loose end keeps its size and its points.
pub fn Roll.rewind(edit self, at_cm: Position) {
  claim @cuts == old @cuts
  claim @changes_only_uncut_cloth_of(old self)
  claim succeeds == old @can_rewind_to(at_cm)
  claim if fails { self == old self }
  claim if fails ThroughAFlaw(refused) { refused.nearest_cm == @nearest_rewind(at_cm) }
  claim if succeeds { @measured_cm == at_cm and not @has_ended }

  // No flaw is cut short, unless the rewind is to the loose end. A running flaw's meters share
  // their start, so they all stay or all go.
  claim if succeeds and at_cm != @cut_cm {
    @flaws == (old @flaws).filter(flaw => flaw.start_cm() < at_cm)
  }

  // The cloth that's left is no better or worse than it was reported to be.
  claim every span: Span {
    every found: Grade {
      if span.to_cm <= at_cm and found.describes(old @stretches, old @flaws, span) {
        found.describes(@stretches, @flaws, span)
      }
    }
  }

  if at_cm > @measured_cm { fail Refusal.not_inspected }
  if at_cm < @cut_cm { fail Refusal.already_cut }
  nearest_cm = @nearest_rewind(at_cm)
  if nearest_cm < at_cm { fail ThroughAFlaw { nearest_cm } }
  @stretches = cloth.stretches_before(@stretches, at_cm)
  proof cloth.earlier_end_decides(@flaws, at_cm, @cut_cm)
  @flaws = cloth.flaws_before(@flaws, at_cm)
  @measured_cm = at_cm
  @has_ended = false
}

pub fn Roll.correct_ticket(edit self, take ticket: Ticket) {
  if ticket.fabric != @ticket.fabric and @cuts.any(cut => cut.piece is not none) {
    fail Refusal.fabric_is_fixed
  }

  @ticket = ticket
}

// Whether there's a cut with this number, and it was set aside.
pub fn Roll.has_offcut(self, cut_number: Int) -> Bool {
  1 <= cut_number <= @cuts.size and @cuts[cut_number - 1].set_aside is not none
}

// The inspected cloth that's left to cut, from its loose end. There may be none.
pub data Uncut { from_cm: Position, to_cm: Position }

pub fn Uncut.span(self) -> Span? {
  if @from_cm == @to_cm { none } else { Span { from_cm: @from_cm, to_cm: @to_cm } }
}

// What's left of this offcut, or for none, of the roll itself.
pub fn Roll.uncut(self, offcut: Int?) -> Uncut {
  require if offcut is some(number) { @has_offcut(number) }
  claim never panics
  claim result.from_cm <= result.to_cm

  number = offcut else return Uncut { from_cm: @cut_cm, to_cm: @measured_cm }
  whole = @cuts[number - 1].span
  taken_cm = @cuts.sum(cut => if cut.offcut == offcut { cut.span.length() } else { 0 })
  prove taken_cm == @cuts.sum(cut => cut.taken_from(number))
  prove left_cm(@cuts, number - 1) >= 0 by { shelf_adds_up(@cuts) }
  Uncut { from_cm: whole.from_cm + taken_cm, to_cm: whole.to_cm }
}

pub fn Roll.check_offcut(self, offcut: Int?) {
  if offcut is some(number) and not @has_offcut(number) { fail Refusal.not_an_offcut }
}

// The cloth is at the loose end of the roll and has been inspected, or is at the loose end of the
// offcut and inside it. And there's room to record a cut.
spec fn Roll.can_cut(self, span: Span, offcut: Int?) -> Bool {
  @cuts.size < max_records and match offcut {
    none => span.from_cm == @cut_cm and span.to_cm <= @measured_cm
    some(number) => @has_offcut(number)
      and span.from_cm == @cuts[number - 1].span.from_cm + @cuts.sum(cut => cut.taken_from(number))
      and span.to_cm <= @cuts[number - 1].span.to_cm
  }
}

fn Roll.check_cut(self, span: Span, offcut: Int?) {
  @check_offcut(offcut)
  uncut = @uncut(offcut)
  if span.from_cm < uncut.from_cm { fail Refusal.already_cut }
  if span.from_cm > uncut.from_cm { fail Refusal.not_at_loose_end }
  if span.to_cm > uncut.to_cm {
    fail if offcut is none { Refusal.not_inspected } else { Refusal.outside_offcut }
  }

  if @cuts.size >= max_records { fail Refusal.roll_is_full }
}

pub fn Roll.cut_piece(
  edit self,
  span: Span,
  order_id: Str,
  tolerance: Tolerance,
  made: Stamp,
  offcut: Int? = none,
) -> Grade {
  // A piece that the buyer accepts is never refused.
  claim every found: Grade {
    if found.describes(@stretches, @flaws, span) and tolerance.accepts(found, span.length()) {
      succeeds == old @can_cut(span, offcut)
    }
  }

  @check_cut(span, offcut)
  grade = cloth.grade(@stretches, @flaws, span) else fail Refusal.mixed_shades
  if tolerance.refusal(grade, span.length()) is some(refused) { fail refused }
  @cuts.push(Cut { span, piece: Piece { order_id, tolerance, grade }, made, offcut })
  if offcut is none { @cut_cm = span.to_cm }
  grade
}

pub fn Roll.remove(edit self, span: Span, made: Stamp, offcut: Int? = none) {
  claim succeeds == old @can_cut(span, offcut)

  @check_cut(span, offcut)
  @cuts.push(Cut { span, piece: none, made, offcut })
  if offcut is none { @cut_cm = span.to_cm }
}

// Shelves the cloth as an offcut, which goes by this cut's number.
pub fn Roll.set_aside(edit self, span: Span, made: Stamp) {
  claim succeeds == old (@can_cut(span, none) and cloth.is_one_shade(@stretches, span))
  claim if succeeds {
    @has_offcut(@cuts.size) and @cuts[@cuts.size - 1].span == span
  }

  @check_cut(span, none)
  grade = cloth.grade(@stretches, @flaws, span) else fail Refusal.mixed_shades
  @cuts.push(Cut { span, piece: none, made, set_aside: SetAside { shade: grade.shade } })
  @cut_cm = span.to_cm
}

// Whether any of this cloth is in a piece, from the roll itself or from an offcut.
fn Roll.has_piece_in(self, span: Span) -> Bool {
  // The first test only saves time.
  span.from_cm < @cut_cm and @cuts.any(cut => cut.piece is not none and cut.span.overlaps(span))
}

// Whether the pieces that had been cut from `earlier` have the same flaws and fabric, which a label
// is made from, as well as from its cut. Its waste and offcuts may have gained flaws, but have lost
// none. Every change to a roll has to meet this.
pub fn Roll.changes_only_unsold_cloth_of(self, earlier: Roll) -> Bool {
  if @ticket.fabric != earlier.ticket.fabric and earlier.cuts.any(cut => cut.piece is not none) {
    return false
  }

  // This test only saves a cut from copying every flaw.
  if @flaws == earlier.flaws { return true }

  had = cloth.flaws_before(earlier.flaws, earlier.cut_cm)
  has = cloth.flaws_before(@flaws, earlier.cut_cm)
  has.first_items(had.size) == had
    and has[had.size..].all(added => not earlier.has_piece_in(added.span))
}

// Whether all the cloth that had been cut from `earlier` has the same flaws, even its waste and
// offcuts, and the ticket is the same. Reports and rewinds meet this stricter rule.
pub spec fn Roll.changes_only_uncut_cloth_of(self, earlier: Roll) -> Bool {
  cloth.flaws_before(@flaws, earlier.cut_cm) == cloth.flaws_before(earlier.flaws, earlier.cut_cm)
    and @ticket == earlier.ticket
}

// `offcuts_cm` is the part of the remainder that's on the shelf.
pub data Balance {
  measured_cm: Int,
  pieces_cm: Int,
  waste_cm: Int,
  remainder_cm: Int,
  offcuts_cm: Int,
}

pub fn Roll.balance(self) -> Balance {
  claim result.pieces_cm + result.waste_cm + result.remainder_cm == result.measured_cm
  claim result.measured_cm == @measured_cm
  claim result.pieces_cm == @cuts.sum(cut => if cut.piece is none { 0 } else { cut.span.length() })
  claim result.waste_cm == @cuts.sum(cut => {
    if cut.piece is none and cut.set_aside is none { cut.span.length() } else { 0 }
  })

  claim result.remainder_cm == @measured_cm - @cut_cm + result.offcuts_cm
  claim result.remainder_cm >= result.offcuts_cm >= 0
  claim result.offcuts_cm == all_left_cm(@cuts)

  var pieces_cm = 0, waste_cm = 0, offcuts_cm = 0
  for done, cut in @cuts {
    invariant pieces_cm + waste_cm + offcuts_cm == @cuts[..done].sum(made => made.taken_from(none))
    invariant offcuts_cm == @cuts[..done].sum(made => made.shelf_change_cm())

    if cut.piece is not none { pieces_cm += cut.span.length() }
    if cut.is_waste() { waste_cm += cut.span.length() }
    if cut.set_aside is not none { offcuts_cm += cut.span.length() }
    if cut.offcut is not none { offcuts_cm -= cut.span.length() }
  }

  proof shelf_adds_up(@cuts)
  remainder_cm = @measured_cm - @cut_cm + offcuts_cm
  Balance { measured_cm: @measured_cm, pieces_cm, waste_cm, remainder_cm, offcuts_cm }
}
