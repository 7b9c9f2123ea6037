// How far the ink has run. A mark's borders aren't drawn at once, but spread from it.
import ../river/eddy { Eddy }
import ../river/river { River }
import ./fishing
import ./logbook { Logbook }
import ./mystery { Mystery }

// After this many seconds, a mark's drawing is complete.
const drying_time = 4.0

// For each marked point, and each eddy that she has cast into, the seconds since it was first
// drawn.
pub type Inking { ages: Map<Int, F64> = Map(), cast_ages: Map<Int, F64> = Map() }

pub fn Inking.new() -> Inking { Inking {} }

// It has ink for the points that are marked and the casts that were made, and for no others.
pub spec fn Inking.follows(self, logbook: Logbook) -> Bool {
  (every id: Int { @ages.has(id) == logbook.has(id) })
    and every eddy: Int { @cast_ages.has(eddy) == logbook.has_cast_into(eddy) }
}

// Returns true if the marks' drawing has changed.
pub fn Inking.advance(edit self, logbook: Logbook, seconds: F64) -> Bool {
  claim @follows(logbook)

  @cast_ages = Map.of(logbook.casts, it => (it.eddy, older(@cast_ages.get(it.eddy), seconds)))
  ages = Map.of(logbook.entries, id => (id, older(@ages.get(id), seconds)))
  has_changed = ages != @ages
  @ages = ages
  has_changed
}

fn older(age: F64?, seconds: F64) -> F64 { min((age else 0.0) + seconds, drying_time) }

// These run from 0, before the last mark that's needed, to 1 when its ink is dry.
pub fn Inking.of_point(self, id: Int) -> F64 { (@ages.get(id) else 0.0) / drying_time }

pub fn Inking.of_eddy(self, eddy: Eddy) -> F64 { @least(eddy.corners + [eddy.whirl]) }

pub fn Inking.of_river(self, river: River) -> F64 {
  // The streams are painted by this, so they don't show until the map is finished.
  claim every logbook: Logbook {
    if @follows(logbook) and result > 0.0 { logbook.has_finished(river) }
  }

  @least(List.filled_by(river.points.size, id => id))
}

// How far the boot has risen. It comes up faster on a hook than by itself.
pub fn Inking.of_boot(self, river: River, mystery: Mystery) -> F64 {
  // The boot and its flag are painted by this, so they don't show until the boot is up.
  claim every logbook: Logbook {
    if @follows(logbook) and result > 0.0 { fishing.is_boot_up(river, mystery, logbook) }
  }

  on_a_hook = (@cast_ages.get(mystery.hiding_place) else 0.0) * 4.0
  min(max(on_a_hook, @of_river(river) * 2.0), 1.0)
}

fn Inking.least(self, ids: [Int]) -> F64 {
  claim if result > 0.0 {
    every id in ids { @ages.has(id) }
  }

  ids.map(id => @of_point(id)).min() else 0.0
}
