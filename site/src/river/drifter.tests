import ./samples { canal, canal_with_rock, canal_with_swirl, crooked_reach, somewhere }

fn afloat(current: Current, x: F64, y: F64) -> Drifter {
  drop(current, Point(x, y)) else panic("that's not water")
}

test "a drifter goes at the water's speed" {
  var drifter = afloat(canal(), 100.0, 50.0)
  drifter.drift(canal(), 10.0)
  expect drifter.at.distance_to(Point(400.0, 50.0)) < 1e-6
}

test "nothing can be dropped on a rock" {
  expect drop(canal_with_rock(), Point(500.0, 0.0)) is none
}

test "a drifter aimed at a rock goes round on its own side, and doesn't stick" {
  side = each(-1.0, 1.0)
  current = canal_with_rock()
  var drifter = afloat(current, 300.0, side * each(0.001, 1.0, 30.0))
  for _ in 0..1200 {
    drifter.step(current)
    expect drifter.at.distance_to(Point(500.0, 0.0)) > 50.0 and drifter.at.y * side > 0.0
  }

  expect drifter.at.x > 700.0
}

test "after ten minutes in an eddy, a drifter is on the circuit where it began" {
  current = canal_with_swirl()
  var drifter = afloat(current, 500.0, 100.0)
  drifter.drift(current, 600.0)
  var nearest = 1000.0, farthest = 0.0
  for _ in 0..1000 {
    drifter.drift(current, 0.01)
    nearest = min(nearest, drifter.at.distance_to(Point(500.0, 100.0)))
    farthest = max(farthest, drifter.at.distance_to(Point(500.0, 100.0)))
  }

  expect nearest < 0.25 and farthest > 100.0
}

test "a step goes the way that the water does" (x: u8, y: u8) {
  current = crooked_reach()
  start = somewhere(x, y)
  var drifter = drop(current, start) else return
  drifter.step(current, seconds: 0.001)
  expect ((drifter.at - start) / 0.001).distance_to(current.velocity(start)) < 0.2
}
