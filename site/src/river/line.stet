// A path that a drifter has taken.
import ./point { Point }

// Every step is kept, since a line that skipped some could cut the corner of a rock.
pub data Line { points: List<Point> }

pub spec fn Line.ends_at(self, point: Point) -> Bool {
  @points.size > 0 and identical(@points[@points.size - 1], point)
}

// Whether the point is inside the line, once its ends are joined.
pub fn Line.encloses(self, point: Point) -> Bool {
  var previous = @points.last() else return false
  var is_inside = false
  for next in @points {
    if (previous.y > point.y) != (next.y > point.y) {
      share = (point.y - previous.y) / (next.y - previous.y)
      if previous.x + (next.x - previous.x) * share > point.x { is_inside = not is_inside }
    }

    previous = next
  }

  is_inside
}
