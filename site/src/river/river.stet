// A whole river, with everything that there is to find on it.
import json { Json }
import math { tau }
import random
import ./border { Border }
import ./census
import ./current { Current, rock_influence }
import ./eddy { Eddy }
import ./layout { Feature }
import ./point { Point }
import ./still { StillPoint }
import ./winding

// A mark counts if it's this near to a still point.
pub const mark_reach = 26.0

// No still point lies farther north or south than this, so the glass needn't go farther.
pub const farthest_y = 700.0

// An eddy has at least this much water on every side of its whirl, for lost things to circle in.
pub const least_eddy_radius = 38.0

pub table Length | label: Str        | feature_count: Int | eddy_count: Int {
  short          | "A short stroll"  | 3                  | 4
  medium         | "An afternoon"    | 6                  | 7
  long           | "A whole day out" | 11                 | 11
}

pub Length is Json

// A river has as many of these as its length allows.
const features: List<Feature> = [
  :backwater, :lee, :swirl, :twins, :backwater, :boulder, :lee, :swirl, :backwater, :boulder,
  :swirl,
]

pub type RiverNumber = Int where 1 <= it <= 99_999, "Rivers are numbered from 1 to 99999."

// The same choice always gives the same river.
pub data Choice { number: RiverNumber = 1, length: Length = :short }
pub Choice is Json

// `borders[i]` has the borders that run from `points[i]`, which for a whirl is none.
//
// A few rivers had still points that were overlooked until there was a census. Those are
// `is_redrawn`, since the same choice now gives a different river.
pub type River {
  pub readonly choice: Choice,
  pub readonly current: Current,
  pub readonly points: List<StillPoint>,
  pub readonly borders: List<List<Border>>,
  pub readonly eddies: List<Eddy>,
  pub readonly is_redrawn: Bool,
}
  // Each point is classed from the flow around it.
  claim every point in @points { winding.classify(@current, point.at) == point.kind }
  // The proofs about distances hold on a map of this size.
  claim @current.length <= 4900.0
  // The glass can be brought over each point, and the bridge doesn't hide it.
  claim every point in @points { is_in_sight(@current, point.at) }
  // Any two points are more than twice a mark's reach apart.
  claim are_spread_out(@points)
  // Each point has its own borders, and none of them passes through rock.
  claim @borders.size == @points.size
  claim every id, point in @points {
    every traced in @borders[id] {
      traced.runs_from(point.at) and traced.is_afloat(@current, @points)
    }
  }
  // Marking a dividing point always draws something.
  claim every id, point in @points {
    @borders[id].size == if point.kind == :whirl { 0 } else if point.shore is none { 4 } else { 1 }
  }
  // Each eddy circles a whirl, and each whirl has just one eddy.
  claim @eddies.size == @choice.length.eddy_count
  claim every found in @eddies { found.fits(@current, @points) and found.corners.size > 0 }
  claim every id, point in @points {
    if point.kind == :whirl {
      any found in @eddies { found.whirl == id }
    }
  }
  claim every later in 0..@eddies.size {
    every earlier in 0..later { @eddies[earlier].whirl != @eddies[later].whirl }
  }

// The position in `eddies` of the one whose rim encloses the place.
pub fn River.eddy_at(self, place: Point) -> Int? {
  claim (result is none) == not @eddies.any(found => found.rim.encloses(place))
  claim if result is some(index) {
    0 <= index < @eddies.size and @eddies[index].rim.encloses(place)
  }

  @eddies.find_where(found => found.rim.encloses(place))
}

// The point is on the map, with some water showing between it and the bridge.
spec fn is_in_sight(current: Current, at: Point) -> Bool {
  0.0 <= at.x <= current.length
    and at.y.abs() <= farthest_y
    and (at.x - layout.bridge_x).abs() > layout.bridge_half_width + 10.0
}

spec fn are_spread_out(points: [StillPoint]) -> Bool {
  every later in 0..points.size {
    every earlier in 0..later {
      points[earlier].at.distance_to(points[later].at) > 2.0 * mark_reach
    }
  }
}

pub fn generate(choice: Choice) -> River {
  claim result.choice == choice

  var rng = random.stream(choice.number, Int(choice.length))
  var is_redrawn = false
  loop {
    current = layout.propose(edit rng, features[..choice.length.feature_count])
    if not rocks_have_room(current) { continue }
    points = still.find_all(current)
    if not still.are_balanced(current, points) or not can_all_be_marked(current, points) {
      continue
    }

    whirls = whirls_among(points)
    if whirls.size != choice.length.eddy_count { continue }
    eddies = eddy.find_all(current, points)
    if eddies.map(it => it.whirl) != whirls or not eddies.all(is_roomy) { continue }
    if has_false_calm(current, points) { continue }

    // These checks come last, so that they only mark a layout that would once have been kept.
    borders = points.map(point => border.trace_all(current, point.at, points))
    if borders.map(it => it.size) != points.map(border_count)
        or not census.is_complete(current, points) {
      is_redrawn = true
      continue
    }

    return River { choice, current, points, borders, eddies, is_redrawn }
  }
}

// If one rock bent the water at another shore, the current would run into that shore.
fn rocks_have_room(current: Current) -> Bool {
  for rock in current.rocks {
    for stop in 0..90 {
      edge = rock.shape.edge(tau * F64(stop) / 90.0, scale: rock_influence + 0.1)
      if not current.is_water(edge) { return false }
    }
  }

  true
}

// No point is off the map or hidden by the bridge, and no mark is within reach of two.
fn can_all_be_marked(current: Current, points: [StillPoint]) -> Bool {
  claim if result {
    are_spread_out(points) and every point in points { is_in_sight(current, point.at) }
  }

  for i, point in points {
    if not (0.0 <= point.at.x <= current.length and point.at.y.abs() <= farthest_y) { return false }
    if point.at.x.is_near(layout.bridge_x, layout.bridge_half_width + 15.0) { return false }
    if not points[..i].all(other => other.at.distance_to(point.at) > 2.0 * mark_reach) {
      return false
    }
  }

  true
}

fn whirls_among(points: [StillPoint]) -> List<Int> {
  claim every id, point in points { result.has(id) == (point.kind == :whirl) }
  claim every later in 0..result.size {
    every earlier in 0..later { result[earlier] != result[later] }
  }

  List.filled_by(points.size, id => id).filter(id => points[id].kind == :whirl)
}

// On a shore, two of a dividing point's branches are the shore itself, and one is inland.
fn border_count(point: StillPoint) -> Int {
  if point.kind == :whirl { 0 } else if point.shore is none { 4 } else { 1 }
}

fn is_roomy(found: Eddy) -> Bool { found.shortest_radius().length() >= least_eddy_radius }

// Water that almost stops, far from any still point, would invite a mark and then refuse it.
fn has_false_calm(current: Current, points: [StillPoint]) -> Bool {
  for x in 0..current.length.to_int_clamped() by 16 {
    for row in 1..60 {
      place = current.across(F64(x), F64(row) / 60.0)
      if current.velocity(place).length() > 4.0 or not current.is_water(place) { continue }
      if points.all(point => point.at.distance_to(place) > 1.5 * mark_reach) { return true }
    }
  }

  false
}
