// A buyer's order, and the pieces that have been cut for it.
import server/store
import ./cloth { PointsRate, Tolerance }
import ./points { Points }
import ./refusal { Refusal }
import ./units { Code, Length, Name, Width }

type PieceCount = Int where 1 <= it <= 10_000

// Up to `count` of an order's pieces may be short, if each is at least `min_cm` long.
pub data ShortPieces { count: PieceCount, min_cm: Length }

// `shade` names the one shade group in advance. Without it, the first piece decides.
pub data Terms {
  buyer: Name,
  fabric: Code,
  pieces: PieceCount,
  piece_cm: Length,
  short_pieces: ShortPieces? = none,
  min_width_cm: Width,
  max_points_per_100_m2: PointsRate,
  max_flaw_points: Points = points.max_points,
  one_shade: Bool,
  shade: Code? = none,
}
  where if short_pieces is some(short) { short.min_cm < piece_cm },
    "must have short pieces that are shorter than piece_cm",
    one_shade or shade is none, "can only name a shade if one_shade is true"

pub fn Terms.tolerance(self) -> Tolerance {
  Tolerance {
    min_width_cm: @min_width_cm,
    max_points_per_100_m2: @max_points_per_100_m2,
    max_flaw_points: @max_flaw_points,
  }
}

// A piece that was cut for the order. A roll's cuts are numbered from 1.
pub data Supply { roll_id: Text, cut_number: Int, length_cm: Length, shade: Code }

pub type Order {
  pub readonly terms: Terms,
  pub readonly placed_at: Moment,
  pub readonly supplied: List<Supply> = [],
  pub readonly is_closed: Bool = false,
}
  // An order in one shade has only that shade.
  claim if @terms.one_shade {
    every piece in @supplied { piece.shade == @supplied[0].shade }
  }
  claim if @terms.shade is some(named) {
    every piece in @supplied { piece.shade == named }
  }

  // The buyer gets no more pieces, shorter pieces or more short pieces than they agreed to.
  claim @supplied.size <= @terms.pieces
  claim every piece in @supplied {
    (@terms.short_pieces?.min_cm else @terms.piece_cm) <= piece.length_cm <= @terms.piece_cm
  }
  claim @supplied.count(piece => piece.length_cm < @terms.piece_cm)
    <= (@terms.short_pieces?.count else 0)

pub Order is store.Row

pub fn Order.new(take terms: Terms, placed_at: Moment) -> Order { Order { terms, placed_at } }

pub type Status = open | filled | closed

pub fn Order.status(self) -> Status {
  if @pieces_left() == 0 { :filled } else if @is_closed { :closed } else { :open }
}

pub fn Order.pieces_left(self) -> Int { @terms.pieces - @supplied.size }

pub fn Order.short_pieces_left(self) -> Int {
  (@terms.short_pieces?.count else 0) - @supplied.count(piece => piece.length_cm < @terms.piece_cm)
}

// The shortest that the next piece may be.
pub fn Order.shortest_cm(self) -> Length {
  if @terms.short_pieces is some(short) and @short_pieces_left() > 0 {
    short.min_cm
  } else {
    @terms.piece_cm
  }
}

// The shade that the next piece has to have, or none if any will do.
pub fn Order.required_shade(self) -> Code? {
  if @terms.one_shade { @supplied.first()?.shade else @terms.shade } else { none }
}

// Whether no piece before the one at this index is the same cut.
pub fn Order.is_first_record(self, at: Size) -> Bool {
  piece = @supplied[at]
  every i in 0..at {
    @supplied[i].roll_id != piece.roll_id or @supplied[i].cut_number != piece.cut_number
  }
}

spec fn Order.has_room_for(self, piece: Supply) -> Bool {
  shorts = @supplied.count(other => other.length_cm < @terms.piece_cm)
  is_fair_short = @terms.short_pieces is some(short)
    and shorts < short.count
    and short.min_cm <= piece.length_cm < @terms.piece_cm

  not @is_closed
    and @supplied.size < @terms.pieces
    and (piece.length_cm == @terms.piece_cm or is_fair_short)
    and (if @terms.shade is some(named) { piece.shade == named })
    and if @terms.one_shade {
      every other in @supplied { other.shade == piece.shade }
    }
}

pub fn Order.add(edit self, take piece: Supply) {
  // A piece is refused only if it breaks the terms, or the order is closed.
  claim succeeds == old @has_room_for(piece)

  if @status() is not :open { fail Refusal.order_not_open }
  if not (@shortest_cm() <= piece.length_cm <= @terms.piece_cm) { fail Refusal.wrong_length }
  if @required_shade() is some(shade) and shade != piece.shade { fail Refusal.wrong_shade }
  @supplied.push(piece)
}

pub fn Order.close(edit self) { @is_closed = true }
