import ./samples { canal, canal_with_rock, canal_with_swirl, crooked_reach }

fn summary(current: Current) -> List<(F64, F64, Kind, Shore?)> {
  find_all(current).map(point => (point.at.x.round(), point.at.y.round(), point.kind, point.shore))
}

expect summary(canal()).is_empty()

expect summary(canal_with_rock())
  == [(450.0, 0.0, :divide, :rock(0)), (550.0, 0.0, :divide, :rock(0))]

expect summary(canal_with_swirl()).sorted_by(it => it.1)
  == [(500.0, 26.0, :whirl, none), (500.0, 155.0, :divide, none)]

test "a backwater has a whirl between two dividing points on its bank" {
  points = find_all(crooked_reach()).filter(point => point.at.y < -300.0)
  expect points.map(point => (point.kind, point.shore))
    == [(:divide, :north_bank), (:whirl, none), (:divide, :north_bank)]
}

test "the points balance only if none is left out" {
  var points = find_all(crooked_reach())
  expect are_balanced(crooked_reach(), points)
  _ = points.remove(each(0..5))
  expect not are_balanced(crooked_reach(), points)
}
