// The borders that run from a dividing point. No water ever crosses one.
import math { tau }
import ./current { Current }
import ./drifter { Drifter }
import ./line { Line }
import ./point { Point }
import ./still { StillPoint }
import ./winding

// A border is looked for this far from its dividing point, since nothing moves at the point itself.
const start_radius = 3.0

// The pen only crawls near a still point, so from this near the border is joined straight to it.
const join_radius = 1.5
const most_steps = 20_000

// The line begins at the dividing point. If it's outgoing, the water runs that way too.
pub data Border { line: Line, is_outgoing: Bool }

// All of the border is in the water and clear of rocks, but for the joins to the still points at
// its ends, which may lie on a rock. A join is straight and isn't checked, so it has to be short.
pub spec fn Border.is_afloat(self, current: Current, points: [StillPoint]) -> Bool {
  path = @line.points
  path.size >= 2
    and path[0].distance_to(path[1]) < 1.5
    and (current.floats(path[1..])
      or (path.size >= 3 and current.floats(path[1..path.size - 1]) and any end in points {
        identical(end.at, path[path.size - 1]) and end.at.distance_to(path[path.size - 2]) < 1.5
      }))
}

pub spec fn Border.runs_from(self, source: Point) -> Bool {
  @line.points.size > 0 and identical(@line.points[0], source)
}

// Traces each border until it leaves the map, or reaches one of `points`.
pub fn trace_all(current: Current, source: Point, points: [StillPoint]) -> List<Border> {
  claim every border in result {
    border.runs_from(source) and border.is_afloat(current, points)
  }

  // Four branches meet at a dividing point, but two that are very close can hide between stops.
  var angles = branch_angles(current, source)
  if angles.size != 4 and winding.classify(current, source) == :divide {
    angles = branch_angles(current, source, stops: 1440)
  }

  angles.filter_map(angle => {
    start = source + Point.toward(angle) * start_radius

    // Two of a shore point's branches are just the shore.
    if still.shore_at(current, start) is not none { return none }
    trace(current, source, start, points)
  })
}

// The directions in which the water has the same level as at `source`, in clockwise order.
pub fn branch_angles(current: Current, source: Point, stops: Int = 48) -> List<F64> {
  var angles = List<F64>()
  for stop in 0..stops {
    // The walk doesn't begin due downstream, where a branch is likely to lie.
    var low = 0.5 + tau * F64(stop) / F64(stops)
    var high = 0.5 + tau * F64(stop + 1) / F64(stops)
    side = is_uphill(current, source, low)
    if is_uphill(current, source, high) == side { continue }
    for _ in 0..40 {
      middle = (low + high) / 2.0
      if is_uphill(current, source, middle) == side { low = middle } else { high = middle }
    }

    angles.push(low)
  }

  angles
}

fn is_uphill(current: Current, source: Point, angle: F64) -> Bool {
  current.level(source + Point.toward(angle) * start_radius).value > current.level(source).value
}

fn trace(current: Current, source: Point, start: Point, points: [StillPoint]) -> Border? {
  claim if result is some(border) {
    border.runs_from(source) and border.is_afloat(current, points)
  }

  level = current.level(source).value
  ends = points.filter(point => current.level(point.at).value.is_near(level, 1e-3))
  is_outgoing = current.velocity(start).dot(start - source) > 0.0
  seconds = if is_outgoing { drifter.longest_step } else { -drifter.longest_step }
  var pen = try pen_beside(current, source, start, -seconds)
  var line = Line { points: [source, pen.at] }
  for _ in 0..most_steps {
    invariant line.points.size >= 2 and identical(line.points[0], source)
    invariant line.points[0].distance_to(line.points[1]) < join_radius
    invariant current.floats(line.points[1..]) and line.ends_at(pen.at)

    before = pen.at
    pen.step(current, seconds: seconds)
    line.points.push(pen.at)
    if pen.at.x < 0.0 or pen.at.x > current.length { break }
    if ends.first_where(end => arrives_at(end.at, before, pen.at)) is some(end) {
      line.points.push(end.at)
      break
    }
  }

  Border { line, is_outgoing }
}

// The water may curve between `source` and `start`, so the pen first backs up along the border.
fn pen_beside(current: Current, source: Point, start: Point, seconds: F64) -> Drifter? {
  claim if result is some(pen) {
    current.is_water(pen.at) and source.distance_to(pen.at) < join_radius
  }

  var pen = try drifter.drop(current, start)
  for _ in 0..most_steps {
    if source.distance_to(pen.at) < join_radius { return pen }
    pen.step(current, seconds: seconds)
  }

  none
}

// A step that leads away from a point doesn't arrive there, however near it ends.
fn arrives_at(point: Point, from: Point, to: Point) -> Bool {
  point.distance_to(to) < join_radius and point.distance_to(to) < point.distance_to(from)
}
