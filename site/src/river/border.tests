import ./samples { canal_with_rock, canal_with_swirl, crooked_reach }

fn borders_near(current: Current, place: Point) -> List<Border> {
  points = still.find_all(current)
  source = points.min_by(point => point.at.distance_to(place)) else panic("no still points")
  trace_all(current, source.at, points)
}

fn end_of(border: Border) -> Point { border.line.points.last() else panic("an empty line") }

test "one border runs straight into a rock's nose, and one straight out of its tail" {
  (x, end_x, is_outgoing) = each((450.0, 0.0, false), (550.0, 1000.0, true))
  borders = borders_near(canal_with_rock(), Point(x, 0.0))
  expect borders.size == 1 and borders[0].is_outgoing == is_outgoing
  expect borders[0].line.points.all(point => point.y.abs() < 0.001)
  expect end_of(borders[0]).x.is_near(end_x, 2.0)
}

test "in open water, two borders leave the map and two loop back to where they began" {
  borders = borders_near(canal_with_swirl(), Point(500.0, 155.0))
  ends = borders.map(border => ((end_of(border).x / 10.0).round(), border.is_outgoing))
  expect ends.sorted() == [(0.0, false), (50.0, false), (50.0, true), (100.0, true)]
}

test "a backwater's border runs from one point on the bank to the other" {
  on_bank = still.find_all(crooked_reach()).filter(point => point.shore == :north_bank)
  borders = borders_near(crooked_reach(), on_bank[0].at)
  expect borders.size == 1 and end_of(borders[0]) == on_bank[1].at
}
