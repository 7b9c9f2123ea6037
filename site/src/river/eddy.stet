// An eddy is the water that circles one whirl, and never leaves.
import math { tau }
import ./border
import ./current { Current }
import ./drifter
import ./line { Line }
import ./point { Point }
import ./still { StillPoint }

// No eddy reaches this far from a point on its rim.
const widest = 600.0

// `whirl` and `corners` are positions in the river's list of still points. The corners are the
// dividing points whose borders fence the eddy in.
pub data Eddy { whirl: Int, center: Point, corners: List<Int>, rim: Line, is_clockwise: Bool }

// The eddy's rim is afloat, and goes round its whirl and no other point. Its corners are dividing
// points.
pub spec fn Eddy.fits(self, current: Current, points: [StillPoint]) -> Bool {
  0 <= @whirl < points.size
    and points[@whirl].kind == :whirl
    and identical(@center, points[@whirl].at)
    and current.floats(@rim.points)
    and @rim.encloses(@center)
    and points.count(other => @rim.encloses(other.at)) == 1
    and every corner in @corners { 0 <= corner < points.size and points[corner].kind == :divide }
}

// Drops a drifter in each gap between the borders of each dividing point. If it comes back, and has
// gone round one whirl and nothing else, then it has drawn the rim of that whirl's eddy.
pub fn find_all(current: Current, points: [StillPoint]) -> List<Eddy> {
  claim every eddy in result { eddy.fits(current, points) and eddy.corners.size > 0 }

  var eddies = Map<Int, Eddy>()
  for corner, point in points {
    invariant every _, eddy in eddies { eddy.fits(current, points) and eddy.corners.size > 0 }

    if point.kind != :divide { continue }
    for start in gaps_around(current, point.at) {
      rim = circuit_from(current, start) else continue
      if points.count(other => rim.encloses(other.at)) != 1 { continue }
      whirl = points.find_where(it => it.kind == :whirl and rim.encloses(it.at)) else continue
      center = points[whirl].at
      is_clockwise = current.velocity(center + Point(1.0, 0.0)).y > 0.0
      eddy = Eddy { whirl, center, corners: [], rim, is_clockwise }
      eddies.get_or_insert(whirl, eddy).corners.push(corner)
    }
  }

  eddies.values().sorted_by(eddy => eddy.whirl)
}

fn gaps_around(current: Current, at: Point) -> List<Point> {
  angles = border.branch_angles(current, at)
  List.filled_by(angles.size, i => {
    next = angles.get(i + 1) else (angles[0] + tau)
    at + Point.toward((angles[i] + next) / 2.0) * 6.0
  })
}

// The path of a drifter that's dropped at `start`, if it comes round to there again.
pub fn circuit_from(current: Current, start: Point) -> Line? {
  claim if result is some(line) { current.floats(line.points) }

  var pen = try drifter.drop(current, start)
  var line = Line { points: [start] }
  var has_left = false
  for _ in 0..4000 {
    invariant current.floats(line.points) and line.ends_at(pen.at)

    before = pen.at
    pen.step(current)
    line.points.push(pen.at)
    distance = pen.at.distance_to(start)
    if distance > widest { return none }
    if has_left and distance < max(1.5, pen.at.distance_to(before)) { return line }
    if distance > 15.0 { has_left = true }
  }

  none
}

// The way from the whirl to the nearest part of the rim.
pub fn Eddy.shortest_radius(self) -> Point {
  (@rim.points.min_by(point => point.distance_to(@center)) else @center) - @center
}
