// The label that goes on a piece, and the tag that goes on an offcut.
import json { Json }
import markup
import ./cloth { Flaw, MeasuredRate }
import ./order { Terms }
import ./roll { Roll }
import ./units { Position, Span, Stamp }

// A flaw's place is measured from the start of the piece, or of what's left of the offcut.
pub data MarkedFlaw { kind: Text, from_cm: Int, to_cm: Int, points: Int }

spec fn MarkedFlaw.shows(self, flaw: Flaw, piece: Span) -> Bool {
  @kind == flaw.kind
    and @points == flaw.points
    and piece.from_cm + @from_cm == max(flaw.span.from_cm, piece.from_cm)
    and piece.from_cm + @to_cm == min(flaw.span.to_cm, piece.to_cm)
}

pub data Label is Json {
  roll: Text,
  cut_number: Int,
  offcut: Int?,
  span: Span,
  order: Text,
  buyer: Text,
  fabric: Text,
  length_cm: Int,
  short_by_cm: Int,
  width_cm: Int,
  shade: Text,
  points: Int,
  points_per_100_m2: MeasuredRate,
  flaws: List<MarkedFlaw>,
  made: Stamp,
}

// `terms` are those of the order that the piece was cut for.
pub fn Label.new(roll_id: Str, roll: Roll, cut_number: Int, terms: Terms) -> Label {
  spec cut_span = roll.cuts[cut_number - 1].span
  claim result.span == cut_span and result.length_cm == cut_span.to_cm - cut_span.from_cm
  claim result.short_by_cm == terms.piece_cm - result.length_cm
  claim result.fabric == roll.ticket.fabric and result.offcut == roll.cuts[cut_number - 1].offcut

  // All of the piece is in this shade, and this is the narrowest width that was measured in it.
  claim every stretch in roll.stretches {
    if stretch.span.overlaps(cut_span) {
      stretch.shade == result.shade and stretch.width_cm >= result.width_cm
    }
  }

  claim any stretch in roll.stretches {
    stretch.span.overlaps(cut_span) and stretch.width_cm == result.width_cm
  }

  // It marks each flaw that the piece touches, and no others, and they add up to its points.
  claim result.flaws == in_order(marks(roll.flaws, cut_span))
  claim result.flaws.size == roll.flaws.count(flaw => flaw.span.overlaps(cut_span))
  claim every flaw in roll.flaws {
    if flaw.span.overlaps(cut_span) {
      any mark in result.flaws { mark.shows(flaw, cut_span) }
    }
  }

  claim result.points == cloth.points_in(roll.flaws, cut_span)
  claim result.points == result.flaws.sum(mark => mark.points)
  claim cloth.is_rate(result.points_per_100_m2, result.points, result.length_cm * result.width_cm)

  cut = roll.cuts[cut_number - 1]
  piece = cut.piece else panic("only a piece has a label")
  (span, grade) = (cut.span, piece.grade)
  Label {
    roll: roll_id,
    cut_number,
    offcut: cut.offcut,
    span,
    order: piece.order_id,
    buyer: terms.buyer,
    fabric: roll.ticket.fabric,
    length_cm: span.length(),
    short_by_cm: terms.piece_cm - span.length(),
    width_cm: grade.width_cm,
    shade: grade.shade,
    points: grade.points,
    points_per_100_m2: cloth.measured_rate(grade.points, span.length() * grade.width_cm),
    flaws: in_order(marks(roll.flaws, span)),
    made: cut.made,
  }
}

fn marks(flaws: [Flaw], piece: Span) -> List<MarkedFlaw> {
  flaws.filter(flaw => flaw.span.overlaps(piece)).map(flaw => MarkedFlaw {
    kind: flaw.kind,
    from_cm: max(flaw.span.from_cm, piece.from_cm) - piece.from_cm,
    to_cm: min(flaw.span.to_cm, piece.to_cm) - piece.from_cm,
    points: flaw.points,
  })
}

fn in_order(marked: [MarkedFlaw]) -> List<MarkedFlaw> { marked.sorted_by(mark => mark.from_cm) }

// What `State.rules` keeps of a roll and an order is all that a label is made from.
pub proof fn label_never_changes(
  id: Str,
  earlier: Roll,
  later: Roll,
  cut_number: Int,
  terms: Terms,
) {
  require earlier.cuts.is_prefix_of(later.cuts) and later.changes_only_unsold_cloth_of(earlier)
  require 1 <= cut_number <= earlier.cuts.size and earlier.cuts[cut_number - 1].piece is not none

  claim Label(id, later, cut_number, terms) == Label(id, earlier, cut_number, terms)

  piece = earlier.cuts[cut_number - 1].span
  later_flaws_leave_no_mark(earlier.flaws, earlier.cut_cm, piece)
  later_flaws_leave_no_mark(later.flaws, earlier.cut_cm, piece)

  // Both rolls have the same flaws in the cloth that had been cut, and no others touch the piece.
  prove marks(later.flaws, piece) == marks(earlier.flaws, piece)
}

proof fn later_flaws_leave_no_mark(flaws: [Flaw], end: Position, piece: Span) {
  require piece.to_cm <= end

  claim marks(cloth.flaws_before(flaws, end), piece) == marks(flaws, piece)

  last = flaws.last() else return
  rest = flaws[..flaws.size - 1]
  later_flaws_leave_no_mark(rest, end, piece)
  prove flaws == rest + [last]
  prove cloth.flaws_before(flaws, end)
    == cloth.flaws_before(rest, end) + cloth.flaws_before([last], end)
  prove marks(flaws, piece) == marks(rest, piece) + marks([last], piece)
  prove marks(cloth.flaws_before([last], end), piece) == marks([last], piece)
}

// It describes what's left of the offcut, so it changes as that's cut.
pub data Tag is Json {
  roll: Text,
  cut_number: Int,
  fabric: Text,
  span: Span,
  length_cm: Int,
  width_cm: Int,
  shade: Text,
  points: Int,
  flaws: List<MarkedFlaw>,
}

// Returns none if that cut isn't an offcut, or is used up.
pub fn tag(roll_id: Str, roll: Roll, cut_number: Int) -> Tag? {
  claim (result is not none)
    == (roll.has_offcut(cut_number)
      and roll.uncut(cut_number).from_cm < roll.uncut(cut_number).to_cm)
  claim if result is some(found) {
    found.span.from_cm == roll.uncut(cut_number).from_cm
      and found.span.to_cm == roll.cuts[cut_number - 1].span.to_cm
      and found.length_cm == found.span.to_cm - found.span.from_cm
      and found.fabric == roll.ticket.fabric
      and found.points == cloth.points_in(roll.flaws, found.span)
      and found.flaws == in_order(marks(roll.flaws, found.span))
  }

  // It marks each flaw that touches what's left, and no others.
  claim if result is some(found) {
    found.flaws.size == roll.flaws.count(flaw => flaw.span.overlaps(found.span))
      and every flaw in roll.flaws {
        if flaw.span.overlaps(found.span) {
          any mark in found.flaws { mark.shows(flaw, found.span) }
        }
      }
  }

  // All that's left is in this shade, and this is the narrowest width that was measured in it.
  claim if result is some(found) {
    (every stretch in roll.stretches {
      if stretch.span.overlaps(found.span) {
        stretch.shade == found.shade and stretch.width_cm >= found.width_cm
      }
    })
      and any stretch in roll.stretches {
        stretch.span.overlaps(found.span) and stretch.width_cm == found.width_cm
      }
  }

  if not roll.has_offcut(cut_number) { return none }
  span = try roll.uncut(cut_number).span()
  grade = cloth.grade(roll.stretches, roll.flaws, span) else panic("an offcut is in one shade")
  Tag {
    roll: roll_id,
    cut_number,
    fabric: roll.ticket.fabric,
    span,
    length_cm: span.length(),
    width_cm: grade.width_cm,
    shade: grade.shade,
    points: grade.points,
    flaws: in_order(marks(roll.flaws, span)),
  }
}

fn meters(cm: Int) -> Text { "{cm / 100}.{(cm % 100).zero_pad(2)} m" }

fn listed(flaws: [MarkedFlaw]) -> Text {
  if flaws.is_empty() { return "None" }
  flaws.map(flaw => "{flaw.kind} at {meters(flaw.from_cm)}").join(", ")
}

// What's printed for a label or a tag. A row that's none is left out.
data Sheet {
  title: Text,
  heading: Html,
  order: Text? = none,
  fabric: Text,
  shade: Text,
  length_cm: Int,
  length_note: Text = "",
  position: Span? = none,
  width_cm: Int,
  points: Int,
  points_note: Text = "",
  flaws: List<MarkedFlaw>,
  cut_by: Text? = none,
}

fn row(name: Str, value: Html) -> Html { "  <tr><td>{name}</td><td>{value}</td></tr>\n" }

fn Sheet.html(self) -> Html {
  var rows = List<Html>()
  if @order is some(order) { rows.push(row("Order", "<b>{order}</b>")) }
  rows.push(row("Fabric", "<b>{@fabric}</b>"))
  rows.push(row("Shade", "<b>{@shade}</b>"))
  rows.push(row("Length", "<b>{meters(@length_cm)}</b>{@length_note}"))
  if @position is some(span) {
    rows.push(row("Position", "{span.from_cm} to {span.to_cm} cm"))
  }

  rows.push(row("Width", "<b>{@width_cm} cm</b>"))
  rows.push(row("Points", "<b>{@points}</b>{@points_note}"))
  rows.push(row("Flaws", "{listed(@flaws)}"))
  if @cut_by is some(cut_by) { rows.push(row("Cut by", "{cut_by}")) }
  """
    <!doctype html>
    <meta charset="utf-8">
    <title>{@title}</title>
    <body style="font: 12pt sans-serif; width: 90mm; padding: 4mm; border: 1px solid">
    <h1 style="margin: 0">{@title}</h1>
    {@heading}
    <table>
    {rows}</table>
    </body>
    """
}

// A page to print.
pub fn Label.html(self) -> Html {
  source = if @offcut is some(number) { ", from offcut {@roll}/{number}" } else { "" }
  Sheet {
    title: "{@roll}/{@cut_number}",
    heading: "<h2 dir=\"auto\" style=\"margin: 2mm 0\">{@buyer}</h2>",
    order: @order,
    fabric: @fabric,
    shade: @shade,
    length_cm: @length_cm,
    length_note: if @short_by_cm > 0 { " (short by {meters(@short_by_cm)})" } else { "" },
    width_cm: @width_cm,
    points: @points,
    points_note: " ({@points_per_100_m2.text()} per 100 m²)",
    flaws: @flaws,
    cut_by: "{@made.by}{source}",
  }.html()
}

pub fn Tag.html(self) -> Html {
  Sheet {
    title: "{@roll}/{@cut_number}",
    heading: `<h2 style="margin: 2mm 0">OFFCUT</h2>`,
    fabric: @fabric,
    shade: @shade,
    length_cm: @length_cm,
    position: @span,
    width_cm: @width_cm,
    points: @points,
    flaws: @flaws,
  }.html()
}
