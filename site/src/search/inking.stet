// How far the ink has run. A mark's borders aren't drawn at once, but spread from it.
import ../river/eddy { Eddy }
import ../river/river { River }
import ./logbook { Logbook }

// After this many seconds, a mark's drawing is complete.
const drying_time = 4.0

// For each marked point, the seconds since it was first drawn.
pub type Inking { ages: Map<Int, F64> = Map() }

pub fn Inking.new() -> Inking { Inking {} }

// It has ink for the points that are marked, and for no others.
pub spec fn Inking.follows(self, logbook: Logbook) -> Bool {
  every id: Int { @ages.has(id) == logbook.has(id) }
}

// Returns true if the drawing has changed.
pub fn Inking.advance(edit self, logbook: Logbook, seconds: F64) -> Bool {
  claim @follows(logbook)

  ages = Map.of(logbook.entries, id => (id, min((@ages.get(id) else 0.0) + seconds, drying_time)))
  has_changed = ages != @ages
  @ages = ages
  has_changed
}

// These run from 0, before the last mark that's needed, to 1 when its ink is dry.
pub fn Inking.of_point(self, id: Int) -> F64 { (@ages.get(id) else 0.0) / drying_time }

pub fn Inking.of_eddy(self, eddy: Eddy) -> F64 { @least(eddy.corners + [eddy.whirl]) }

pub fn Inking.of_river(self, river: River) -> F64 {
  // The boot and its flag are painted by this, so they don't show until the map is finished.
  claim every logbook: Logbook {
    if @follows(logbook) and result > 0.0 { logbook.has_finished(river) }
  }

  @least(List.filled_by(river.points.size, id => id))
}

fn Inking.least(self, ids: [Int]) -> F64 {
  claim if result > 0.0 {
    every id in ids { @ages.has(id) }
  }

  ids.map(id => @of_point(id)).min() else 0.0
}
