// The points table, which scores a flaw by its kind and its size.
import json { Json }
import ./units { Code, Length }

pub const max_points = 100
pub type Points = Int where 0 <= it <= max_points

// A flaw of this kind gets these points if it's no larger than `up_to_cm`. A band with no limit
// takes every flaw that's too large for the kind's other bands.
pub data Band { kind: Code, up_to_cm: Length? = none, points: Points }

fn Band.limit(self) -> Length { @up_to_cm else units.max_cm }

type Bands = List<Band> where 1 <= it.size <= 500

pub data PointsTable is Json { bands: Bands }
  where has_no_repeats(bands), "can't have two bands of one kind and size"

fn has_no_repeats(bands: [Band]) -> Bool {
  bands.all(a => bands.count(b => a.kind == b.kind and a.limit() == b.limit()) == 1)
}

// Whether the band takes a flaw of this kind and size. It doesn't share `limit` with the code.
spec fn Band.fits(self, kind: Str, size_cm: Int) -> Bool {
  @kind == kind and if @up_to_cm is some(limit) { size_cm <= limit } else { true }
}

// These are the points of a band that the flaw fits, and it fits no smaller one.
pub spec fn PointsTable.gives(self, kind: Str, size_cm: Int, points: Int) -> Bool {
  any band in @bands {
    band.fits(kind, size_cm) and band.points == points and every other in @bands {
      if other.fits(kind, size_cm) {
        (band.up_to_cm else units.max_cm) <= (other.up_to_cm else units.max_cm)
      }
    }
  }
}

pub spec fn PointsTable.can_score(self, kind: Str, size_cm: Int) -> Bool {
  any band in @bands { band.fits(kind, size_cm) }
}

// Returns the points of the smallest band that the flaw fits, or none if it fits no band.
pub fn PointsTable.score(self, kind: Str, size_cm: Length) -> Points? {
  claim (result is not none) == @can_score(kind, size_cm)
  claim if result is some(points) { @gives(kind, size_cm, points) }

  fitting = @bands.filter(band => band.kind == kind and size_cm <= band.limit())
  fitting.min_by(band => band.limit())?.points
}
