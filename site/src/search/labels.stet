// Where the eddies' names and the snagged hooks go on the map, and how large they and the pins are.
import ../river/current { Rock }
import ../river/eddy { Eddy }
import ../river/point { Point }
import ../river/river { River }
import ./camera { Camera }

// These are in a symbol's own units, which `Camera.symbol_size` turns into the river's.
pub const name_height = 20.0
pub const hook_radius = 17.0
pub const divide_pin_radius = 10.0
pub const whirl_pin_radius = 11.0
pub const pin_edging = 1.5

// Either kind of pin fits within this, with its edging.
pub const pin_radius = (max(divide_pin_radius, whirl_pin_radius) + pin_edging / 2.0).ceil()

// -1 for the north side, or 1 for the south, whichever is away from the eddy's numbered corners.
pub fn open_side(river: River, eddy: Eddy) -> F64 {
  if river.points[eddy.corners[0]].at.y < eddy.center.y { 1.0 } else { -1.0 }
}

pub fn farthest_toward(eddy: Eddy, way: Point) -> Point {
  eddy.rim.points.max_by(point => point.dot(way)) else panic("an eddy has no rim")
}

pub fn name_center(river: River, eddy: Eddy, camera: Camera) -> Point {
  way = Point(0.0, open_side(river, eddy))
  farthest_toward(eddy, way) + way * (16.0 * camera.symbol_size())
}

pub fn name_half_width(name: Str) -> F64 { F64(name.char_count()) * 3.4 }

// The bridge hides the middle of a pier, so its hook is upstream of that.
pub fn snag_on(rock: Rock) -> Point {
  rock.shape.center - Point(if rock.is_pier { 52.0 } else { 0.0 }, 0.0)
}
