// A ring on the water, with an unmarked point inside it.
import ../river/point { Point }
import ../river/river { River, mark_reach }
import ./logbook { Logbook }

// The first ring is wide and off center. Asking again draws it tight, so nobody stays stuck.
pub data Hint { id: Int, is_tight: Bool = false }

pub fn nearest_to(place: Point, river: River, logbook: Logbook) -> Hint? {
  // Until the map is finished there's always a hint, and it's for a point that's left to mark.
  claim (result is none) == logbook.has_finished(river)
  claim if result is some(hint) {
    0 <= hint.id < river.points.size and not logbook.has(hint.id)
  }

  unmarked = List.filled_by(river.points.size, id => id).filter(id => not logbook.has(id))
  Hint { id: try unmarked.min_by(id => river.points[id].at.distance_to(place)) }
}

pub fn Hint.center(self, river: River) -> Point {
  offset = if @is_tight { 0.0 } else { 45.0 }
  river.points[@id].at + Point.toward(F64(@id) * 2.4) * offset
}

pub fn Hint.radius(self) -> F64 {
  if @is_tight { mark_reach } else { 90.0 }
}
