// How the search of one river stands.
import ../river/river { River }
import ./logbook { Logbook }
import ./mystery { Mystery }

// As much of a river as it takes to read its logbook. A whole river is slow to make, and large.
pub data Outline { is_redrawn: Bool, point_count: Size, hiding_place: Int, hiding_name: Text }

pub type Standing =
  | searching(marked: Int, total: Int)
  | hooked(eddy: Text, marked: Int, total: Int)
  | finished(eddy: Text, is_hooked: Bool)

pub fn Outline.new(river: River, mystery: Mystery) -> Outline {
  Outline {
    is_redrawn: river.is_redrawn,
    point_count: river.points.size,
    hiding_place: mystery.hiding_place,
    hiding_name: mystery.haunts[mystery.hiding_place].name,
  }
}

// This is none while the notebook has no entry.
pub fn Outline.standing(self, logbook: Logbook) -> Standing? {
  marked = logbook.entries.count(id => 0 <= id < @point_count)
  if marked == 0 { return none }
  is_hooked = logbook.has_cast_into(@hiding_place)
  if marked == @point_count { return :finished(@hiding_name, is_hooked) }
  if is_hooked {
    :hooked(@hiding_name, marked, @point_count)
  } else {
    :searching(marked, @point_count)
  }
}
