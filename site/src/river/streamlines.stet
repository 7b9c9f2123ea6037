// Lines that show the way the water goes, between the borders.
import ./current { Current }
import ./drifter
import ./eddy { Eddy, circuit_from }
import ./line { Line }

// The nested circuits of an eddy.
pub fn around(current: Current, eddy: Eddy) -> List<Line> {
  claim every line in result { current.floats(line.points) }

  radius = eddy.shortest_radius()
  [0.3, 0.55, 0.8].filter_map(share => circuit_from(current, eddy.center + radius * share))
}

// The streams that run from the top of the map to the bottom.
pub fn down_the_river(current: Current) -> List<Line> {
  claim every line in result { current.floats(line.points) }

  count = 44
  var lines = List<Line>()
  for stream in 1..=count {
    var pen = drifter.drop(current, current.across(0.0, F64(stream) / F64(count + 1))) else continue
    var line = Line { points: [pen.at] }
    while pen.at.x < current.length and line.points.size < 20_000 {
      invariant current.floats(line.points) and line.ends_at(pen.at)

      pen.step(current, seconds: 2.0 * drifter.longest_step)
      line.points.push(pen.at)
    }

    lines.push(line)
  }

  lines
}
