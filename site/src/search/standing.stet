// How the search of one river stands.
import ../river/river { River }
import ./fishing { catch_in, is_boot_up }
import ./logbook { Logbook }
import ./mystery { Mystery }

// As much of a river as it takes to read its logbook. A whole river is slow to make, and large.
pub data RiverSummary { is_redrawn: Bool, point_count: Size, hiding_place: Int, hiding_name: Text }

pub type Standing =
  | searching(marked: Int, total: Int)
  | hooked(eddy: Text, marked: Int, total: Int)
  | finished(eddy: Text, is_hooked: Bool)

pub fn RiverSummary.new(river: River, mystery: Mystery) -> RiverSummary {
  RiverSummary {
    is_redrawn: river.is_redrawn,
    point_count: river.points.size,
    hiding_place: mystery.hiding_place,
    hiding_name: mystery.boots_haunt().name,
  }
}

// This is none while the notebook has no entry.
pub fn RiverSummary.standing(self, logbook: Logbook) -> Standing? {
  marked = logbook.count_marked(@point_count)
  if marked == 0 { return none }
  is_hooked = logbook.has_cast_into(@hiding_place)
  if logbook.has_marked_all(@point_count) { return :finished(@hiding_name, is_hooked) }
  if is_hooked {
    :hooked(@hiding_name, marked, @point_count)
  } else {
    :searching(marked, @point_count)
  }
}

// A line says what that river's own notebook would, and so never gives the boot away.
pub proof fn standing_agrees_with_notebook(river: River, mystery: Mystery, logbook: Logbook) {
  spec standing = RiverSummary(river, mystery).standing(logbook)
  spec marks = logbook.entries.count(id => 0 <= id < river.points.size)
  spec hiding_name = mystery.haunts[mystery.hiding_place].name
  spec is_caught = catch_in(mystery, logbook) is not none
  claim match standing {
    none => marks == 0
    some(:searching(marked, total)) => marked == marks
      and marks > 0
      and total == river.points.size
      and not is_boot_up(river, mystery, logbook)
    some(:hooked(eddy, marked, total)) => eddy == hiding_name
      and marked == marks
      and total == river.points.size
      and is_caught
      and not logbook.has_finished(river)
    some(:finished(eddy, is_hooked)) =>
      eddy == hiding_name and is_hooked == is_caught and logbook.has_finished(river)
  }

  claim if standing is some(:hooked(_, _, _) | :finished(_, _)) {
    is_boot_up(river, mystery, logbook)
  }
}
