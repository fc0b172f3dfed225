// Why no cloth is lost or counted twice once it's on the shelf.
part of roll

// Each centimeter of an offcut is in just one piece or removal from it, or else in what's left.
pub proof fn offcut_is_accounted_for(roll: Roll, number: Int, cm: Int) {
  require roll.has_offcut(number) and roll.cuts[number - 1].covers(cm)

  claim roll.cuts.count(cut => cut.offcut == number and cut.covers(cm))
    == if roll.uncut(number).from_cm <= cm < roll.uncut(number).to_cm { 0 } else { 1 }

  cut_once(roll.cuts, number, cm)
}

spec fn Cut.covers(self, cm: Int) -> Bool { @span.from_cm <= cm < @span.to_cm }

// What has been cut from an offcut is each centimeter before its loose end, once.
proof fn cut_once(cuts: [Cut], number: Int, cm: Int) {
  require offcuts_are_cut_in_turn(cuts) and 1 <= number <= cuts.size

  spec start = cuts[number - 1].span.from_cm
  claim cuts.count(cut => cut.offcut == number and cut.covers(cm))
    == if start <= cm < start + cuts.sum(cut => cut.taken_from(number)) { 1 } else { 0 }

  rest = cuts[..cuts.size - 1]
  if number < cuts.size { cut_once(rest, number, cm) }
}

proof fn without_last(cuts: [Cut]) {
  require offcuts_are_cut_in_turn(cuts) and cuts.size > 0

  claim offcuts_are_cut_in_turn(cuts[..cuts.size - 1])
  claim cuts.sum(cut => cut.taken_from(cuts.size)) == 0
}

// What's left of the cut at this index, if it's an offcut.
spec fn left_cm(cuts: [Cut], at: Int) -> Int {
  if not (0 <= at < cuts.size) or cuts[at].set_aside is none { return 0 }
  cuts[at].span.to_cm - cuts[at].span.from_cm - cuts.sum(cut => cut.taken_from(at + 1))
}

spec fn all_left_cm(cuts: [Cut]) -> Int { range_list(0, cuts.size).sum(at => left_cm(cuts, at)) }

spec fn Cut.shelf_change_cm(self) -> Int {
  length_cm = @span.to_cm - @span.from_cm
  (if @set_aside is none { 0 } else { length_cm }) - if @offcut is none { 0 } else { length_cm }
}

// All that was put on the shelf, less all that was taken from it, is what's left of each offcut.
proof fn shelf_adds_up(cuts: [Cut]) {
  require offcuts_are_cut_in_turn(cuts)

  claim every at in 0..cuts.size { left_cm(cuts, at) >= 0 }
  claim cuts.sum(cut => cut.shelf_change_cm()) == all_left_cm(cuts)
  claim all_left_cm(cuts) >= 0

  last = cuts.last() else return
  rest = cuts[..cuts.size - 1]
  without_last(cuts)
  shelf_adds_up(rest)
  prove cuts == rest + [last]

  // The last cut only changes what's left of the offcut that it came from.
  prove every at in 0..rest.size {
    left_cm(cuts, at) == left_cm(rest, at) - last.taken_from(at + 1)
  }

  earlier = range_list(0, rest.size)
  if last.offcut is some(number) {
    sum_differs_at(earlier, number - 1, at => left_cm(cuts, at), at => left_cm(rest, at))
  } else {
    sum_same(earlier, at => left_cm(cuts, at), at => left_cm(rest, at))
  }

  prove range_list(0, cuts.size) == earlier + [rest.size]
}
