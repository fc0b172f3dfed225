// A buyer's order.
import server/store
import ./cloth { PointsRate }
import ./points { Points }
import ./units { Code, Length, Name, Width }

type PieceCount = Int where 1 <= it <= 10_000

// Up to `count` of an order's pieces may be short, if each is at least `min_cm` long.
pub data ShortPieces { count: PieceCount, min_cm: Length }

// `shade` names the one shade group in advance. Without it, the first piece decides.
pub data Terms {
  buyer: Name,
  fabric: Code,
  pieces: PieceCount,
  piece_cm: Length,
  short_pieces: ShortPieces? = none,
  min_width_cm: Width,
  max_points_per_100_m2: PointsRate,
  max_flaw_points: Points = points.max_points,
  one_shade: Bool,
  shade: Code? = none,
}
  where if short_pieces is some(short) { short.min_cm < piece_cm },
    "must have short pieces that are shorter than piece_cm",
    one_shade or shade is none, "can only name a shade if one_shade is true"

pub type Order {
  pub readonly terms: Terms,
  pub readonly placed_at: Moment,
  pub readonly is_closed: Bool = false,
}

pub Order is store.Row

pub fn Order.new(take terms: Terms, placed_at: Moment) -> Order { Order { terms, placed_at } }

pub type Status = open | closed

pub fn Order.status(self) -> Status {
  if @is_closed { :closed } else { :open }
}

pub fn Order.close(edit self) { @is_closed = true }
