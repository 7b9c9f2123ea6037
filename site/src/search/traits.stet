// The things that a clue can say about an eddy.
import ../river/current { Current }
import ../river/eddy { Eddy }
import ../river/point { Point }
import ../river/reach
import ../river/river { River }

// An eddy may lie across two reaches, or both sides of the river, so those go by its whirl.
pub table Trait    | label: Str         | denial: Str {
  clockwise        | "clockwise"        | "The boot doesn’t circle clockwise."
  counterclockwise | "counterclockwise" | "The boot doesn’t circle counterclockwise."
  upper            | "upper reach"      | "The boot’s whirl isn’t in the upper reach."
  middle           | "middle reach"     | "The boot’s whirl isn’t in the middle reach."
  lower            | "lower reach"      | "The boot’s whirl isn’t in the lower reach."
  north            | "north"            | "The boot’s whirl isn’t on the north side."
  south            | "south"            | "The boot’s whirl isn’t on the south side."
  backwater        | "backwater"        | "The boot isn’t in a backwater."
  offshore         | "offshore"         | "The boot isn’t offshore."
}

pub const reaches: [Trait; reach.count] = [:upper, :middle, :lower]

pub fn reach_of(current: Current, place: Point) -> Trait { reaches[reach.index_at(current, place)] }

pub fn traits_of(river: River, eddy: Eddy) -> List<Trait> {
  is_north = eddy.center.y < river.current.across(eddy.center.x, 0.5).y
  touches_bank = eddy.corners.any(id => river.points[id].shore is some(:north_bank | :south_bank))
  [
    if eddy.is_clockwise { :clockwise } else { :counterclockwise },
    reach_of(river.current, eddy.center),
    if is_north { :north } else { :south },
    if touches_bank { :backwater } else { :offshore },
  ]
}
