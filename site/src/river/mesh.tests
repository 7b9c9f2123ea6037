// A search for still points that shares no working with still.stet or winding.stet.
import ./current { Current }
import ./point { Point }

const block_size = 12
const mesh = 1.5

// Lays a fine mesh of triangles over the slow water. A triangle holds a still point if the
// velocities at its corners don't all lie on one side of some line.
pub fn places_of_rest(current: Current) -> List<Point> {
  var places = List<Point>()
  for x in 0..current.length.to_int_clamped() by block_size {
    for y in -720..720 by block_size {
      corner = Point(F64(x) + 0.123, F64(y) + 0.456)
      if current.velocity(corner + F64(block_size) / 2.0).length() > 28.0 { continue }
      places += places_in_block(current, corner)
    }
  }

  places
}

fn places_in_block(current: Current, corner: Point) -> List<Point> {
  nodes = List.filled_by(81, i => corner + Point(F64(i % 9), F64(i / 9)) * mesh)
  flows = nodes.map(node => current.velocity(node))
  var places = List<Point>()
  for i in 0..71 {
    if i % 9 == 8 { continue }
    for (a, b, c) in [(i, i + 1, i + 9), (i + 10, i + 9, i + 1)] {
      (of_a, of_b, of_c) =
        (flows[b].cross(flows[c]), flows[c].cross(flows[a]), flows[a].cross(flows[b]))
      if of_a * of_b > 0.0 and of_b * of_c > 0.0 {
        places.push((nodes[a] * of_a + nodes[b] * of_b + nodes[c] * of_c) / (of_a + of_b + of_c))
      }
    }
  }

  places
}
