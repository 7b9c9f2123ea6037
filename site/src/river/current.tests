import ./samples { canal, canal_with_rock, canal_with_swirl, crooked_reach, somewhere }

test "a plain channel runs evenly downstream" (x: u8, y: u8) {
  expect canal().velocity(somewhere(x, y)).distance_to(Point(30.0, 0.0)) < 1e-9
}

test "water goes clockwise round a hill in the level" {
  expect canal_with_swirl().velocity(Point(500.0, -100.0)).distance_to(Point(97.5, 0.0)) < 1e-9
  expect canal_with_swirl().velocity(Point(500.0, 100.0)).distance_to(Point(-37.5, 0.0)) < 1e-9
}

test "the slopes agree with the levels nearby" (x: u8, y: u8) {
  current = crooked_reach()
  point = somewhere(x, y)
  level = current.level(point)
  for (step, slope) in [(Point(1e-4, 0.0), level.dx), (Point(0.0, 1e-4), level.dy)] {
    rise = current.level(point + step).value - current.level(point - step).value
    expect slope.is_near(rise / 2e-4, 1e-4)
  }
}

test "each shore has one level, so no water crosses it" {
  current = crooked_reach()
  rock = current.rocks[0]
  for step in 0..100 {
    x = F64(step) * 10.0
    expect current.level(current.across(x, 0.0)).value.is_near(0.0, 1e-6)
    expect current.level(current.across(x, 1.0)).value.is_near(24_000.0, 1e-6)
    expect current.level(rock.shape.edge(F64(step))).value.is_near(rock.level, 1e-6)
  }
}

test "rocks and banks aren't water" {
  current = canal_with_rock()
  expect current.is_water(Point(449.0, 0.0)) and not current.is_water(Point(451.0, 0.0))
  expect current.is_water(Point(0.0, -399.0)) and not current.is_water(Point(0.0, -401.0))
  expect current.is_water(Point(0.0, 399.0)) and not current.is_water(Point(0.0, 401.0))
  expect not current.is_water(Point(F64.nan(), 0.0))
}

test "a rock blocks a line that jumps it or clips it, but not one that passes by" {
  shape = canal_with_rock().rocks[0].shape
  expect shape.blocks(Point(400.0, 0.0), Point(600.0, 0.0))
  expect shape.blocks(Point(400.0, 49.0), Point(600.0, 49.0))
  expect not shape.blocks(Point(400.0, 51.0), Point(600.0, 51.0))
  expect not shape.blocks(Point(400.0, 0.0), Point(440.0, 0.0))
}
