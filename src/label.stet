// The label that goes on a piece.
import json { Json }
import markup
import ./cloth { MeasuredRate }
import ./order { Terms }
import ./roll { Roll }
import ./units { Span, Stamp }

// A flaw's place is measured from the start of the piece.
pub data MarkedFlaw { kind: Text, from_cm: Int, to_cm: Int, points: Int }

pub data Label is Json {
  roll: Text,
  cut_number: Int,
  span: Span,
  order: Text,
  buyer: Text,
  fabric: Text,
  length_cm: Int,
  short_by_cm: Int,
  width_cm: Int,
  shade: Text,
  points: Int,
  points_per_100_m2: MeasuredRate,
  flaws: List<MarkedFlaw>,
  made: Stamp,
}

// `terms` are those of the order that the piece was cut for.
pub fn Label.new(roll_id: Str, roll: Roll, cut_number: Int, terms: Terms) -> Label {
  cut = roll.cuts[cut_number - 1]
  piece = cut.piece else panic("waste has no label")
  (span, grade) = (cut.span, piece.grade)
  flaws = roll.flaws.filter(flaw => flaw.span.overlaps(span)).map(flaw => MarkedFlaw {
    kind: flaw.kind,
    from_cm: max(flaw.span.from_cm, span.from_cm) - span.from_cm,
    to_cm: min(flaw.span.to_cm, span.to_cm) - span.from_cm,
    points: flaw.points,
  })

  Label {
    roll: roll_id,
    cut_number,
    span,
    order: piece.order_id,
    buyer: terms.buyer,
    fabric: roll.ticket.fabric,
    length_cm: span.length(),
    short_by_cm: terms.piece_cm - span.length(),
    width_cm: grade.width_cm,
    shade: grade.shade,
    points: grade.points,
    points_per_100_m2: cloth.measured_rate(grade.points, span.length() * grade.width_cm),
    flaws: flaws.sorted_by(flaw => flaw.from_cm),
    made: cut.made,
  }
}

fn meters(cm: Int) -> Text { "{cm / 100}.{(cm % 100).zero_pad(2)} m" }

// A page to print.
pub fn Label.html(self) -> Html {
  shortfall = if @short_by_cm > 0 { " (short by {meters(@short_by_cm)})" } else { "" }
  flaws = if @flaws.is_empty() {
    "None"
  } else {
    @flaws.map(flaw => "{flaw.kind} at {meters(flaw.from_cm)}").join(", ")
  }

  """
    <!doctype html>
    <meta charset="utf-8">
    <title>{@roll}/{@cut_number}</title>
    <body style="font: 12pt sans-serif; width: 90mm; padding: 4mm; border: 1px solid">
    <h1 style="margin: 0">{@roll}/{@cut_number}</h1>
    <h2 dir="auto" style="margin: 2mm 0">{@buyer}</h2>
    <table>
      <tr><td>Order</td><td><b>{@order}</b></td></tr>
      <tr><td>Fabric</td><td><b>{@fabric}</b></td></tr>
      <tr><td>Shade</td><td><b>{@shade}</b></td></tr>
      <tr><td>Length</td><td><b>{meters(@length_cm)}</b>{shortfall}</td></tr>
      <tr><td>Width</td><td><b>{@width_cm} cm</b></td></tr>
      <tr><td>Points</td><td><b>{@points}</b> ({@points_per_100_m2.text()} per 100 m²)</td></tr>
      <tr><td>Flaws</td><td>{flaws}</td></tr>
      <tr><td>Cut by</td><td>{@made.by}</td></tr>
    </table>
    </body>
    """
}
