// A whole river, with everything that there is to find on it.
import json { Json }
import math { tau }
import random
import ./border { Border }
import ./census
import ./current { Current, rock_influence }
import ./eddy { Eddy }
import ./layout { Feature }
import ./still { StillPoint }

// A mark counts if it's this near to a still point.
pub const mark_reach = 26.0

// An eddy has at least this much water on every side of its whirl, for lost things to circle in.
pub const least_eddy_radius = 38.0

pub table Length | label: Str        | feature_count: Int | eddy_count: Int {
  short          | "A short stroll"  | 3                  | 4
  medium         | "An afternoon"    | 6                  | 7
  long           | "A whole day out" | 11                 | 11
}

pub Length is Json

// A river has as many of these as its length allows.
const features: List<Feature> = [
  :backwater, :lee, :swirl, :twins, :backwater, :boulder, :lee, :swirl, :backwater, :boulder,
  :swirl,
]

pub type RiverNumber = Int where 1 <= it <= 99_999, "Rivers are numbered from 1 to 99999."

// The same choice always gives the same river.
pub data Choice { number: RiverNumber = 1, length: Length = :short }
pub Choice is Json

// `borders[i]` has the borders that run from `points[i]`, which for a whirl is none.
//
// A few rivers had still points that were overlooked until there was a census. Those are
// `is_redrawn`, since the same choice now gives a different river.
pub data River {
  choice: Choice,
  current: Current,
  points: List<StillPoint>,
  borders: List<List<Border>>,
  eddies: List<Eddy>,
  is_redrawn: Bool,
}

pub fn generate(choice: Choice) -> River {
  var rng = random.stream(choice.number, Int(choice.length))
  var is_redrawn = false
  loop {
    current = layout.propose(edit rng, features[..choice.length.feature_count])
    if not rocks_have_room(current) { continue }
    points = still.find_all(current)
    if not still.are_balanced(current, points) or not can_all_be_marked(points) { continue }
    if points.count(point => point.kind == :whirl) != choice.length.eddy_count { continue }
    eddies = eddy.find_all(current, points)
    if eddies.count(is_roomy) != choice.length.eddy_count { continue }
    if has_false_calm(current, points) { continue }

    // This comes last, so that it only marks a layout that would once have been kept.
    if not census.is_complete(current, points) {
      is_redrawn = true
      continue
    }

    borders = points.map(point => border.trace_all(current, point.at, points))
    return River { choice, current, points, borders, eddies, is_redrawn }
  }
}

// If one rock bent the water at another shore, the current would run into that shore.
fn rocks_have_room(current: Current) -> Bool {
  for rock in current.rocks {
    for stop in 0..90 {
      edge = rock.shape.edge(tau * F64(stop) / 90.0, scale: rock_influence + 0.1)
      if not current.is_water(edge) { return false }
    }
  }

  true
}

// No point is hidden by the bridge, and no mark is within reach of two.
fn can_all_be_marked(points: [StillPoint]) -> Bool {
  for i, point in points {
    if point.at.x.is_near(layout.bridge_x, layout.bridge_half_width + 15.0) { return false }
    if points[..i].any(other => other.at.distance_to(point.at) <= 2.0 * mark_reach) { return false }
  }

  true
}

fn is_roomy(found: Eddy) -> Bool { found.shortest_radius().length() >= least_eddy_radius }

// Water that almost stops, far from any still point, would invite a mark and then refuse it.
fn has_false_calm(current: Current, points: [StillPoint]) -> Bool {
  for x in 0..current.length.to_int_clamped() by 16 {
    for row in 1..60 {
      place = current.across(F64(x), F64(row) / 60.0)
      if current.velocity(place).length() > 4.0 or not current.is_water(place) { continue }
      if points.all(point => point.at.distance_to(place) > 1.5 * mark_reach) { return true }
    }
  }

  false
}
