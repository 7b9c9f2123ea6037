// A path that a drifter has taken.
import ./point { Point }

pub data Line { points: List<Point> }

// Where the water is slow a drifter takes many tiny steps, which aren't worth keeping.
pub fn Line.extend_to(edit self, point: Point) {
  if @points.last() is some(last) and last.distance_to(point) < 1.0 { return }
  @points.push(point)
}

// Whether the point is inside the line, once its ends are joined.
pub fn Line.encloses(self, point: Point) -> Bool {
  var previous = @points.last() else return false
  var is_inside = false
  for next in @points {
    if (previous.y > point.y) != (next.y > point.y) {
      share = (point.y - previous.y) / (next.y - previous.y)
      if previous.x + (next.x - previous.x) * share > point.x { is_inside = not is_inside }
    }

    previous = next
  }

  is_inside
}
