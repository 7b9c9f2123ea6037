// The geometry behind `Oval.blocks`. Once it's squeezed, a rock is the circle of radius 1.
part of oval

spec fn square_of(point: Point) -> F64 { point.dot(point) }

proof fn squeezing_keeps_lines_straight(rock: Oval, from: Point, to: Point, share: F64) {
  require rock.is_rock_sized(), from.is_within(5000.0), to.is_within(5000.0), 0.0 <= share <= 1.0

  spec start = rock.squeezed(from)
  spec end = rock.squeezed(to)
  claim start.is_within(700.0) and end.is_within(700.0)
  claim (rock.squeezed(from + (to - from) * share) - (start + (end - start) * share)).is_within(
    1e-9
  )
}

proof fn near_place_misses_too(exact: Point, near: Point) {
  require exact.is_within(3000.0), (near - exact).is_within(1e-9), square_of(exact) > 0.9995
  claim square_of(near) > 0.999
}

proof fn line_misses_circle(start: Point, end: Point, share: F64) {
  spec line = end - start

  require start.is_within(700.0), end.is_within(700.0), 0.0 <= share <= 1.0
  require square_of(start) > 1.0, square_of(end) > 1.0
  require if 0.0 < -start.dot(line) < square_of(line) {
    not (start.cross(line) * start.cross(line) <= square_of(line))
  }

  claim square_of(start + line * share) > 0.9995

  // A line that heads away from the center needs no argument.
  if start.dot(line) >= 0.0 { return }
  if -start.dot(line) >= square_of(line) {
    arriving_line_misses(start, end, share)
  } else if square_of(line) >= 1e-8 {
    // A shorter line than this can't get anywhere.
    passing_line_misses(start, line, share)
  }
}

// The line is nearest to the center at its end.
proof fn arriving_line_misses(start: Point, end: Point, share: F64) {
  spec line = end - start

  require start.is_within(700.0), end.is_within(700.0), 0.0 <= share <= 1.0
  require square_of(end) > 1.0, -start.dot(line) >= square_of(line)

  claim square_of(start + line * share) > 0.9995

  prove end.dot(line) * (1.0 - share) <= 1e-6
  prove square_of(line * (1.0 - share)) >= 0.0
}

// Every place along the line has the same cross product with it, and that's too large for a place
// in the circle.
proof fn passing_line_misses(start: Point, line: Point, share: F64) {
  spec place = start + line * share

  require start.is_within(700.0), line.is_within(1401.0), 0.0 <= share <= 1.0
  require start.cross(line) * start.cross(line) > square_of(line) >= 1e-8

  claim square_of(place) > 0.9995

  prove (place.cross(line) - start.cross(line)).abs() <= 5e-9
  near_numbers_have_near_squares(start.cross(line), place.cross(line), square_of(line))
  if square_of(place) <= 0.9995 { cross_is_small_inside(place, line) }
}

proof fn near_numbers_have_near_squares(exact: F64, near: F64, least: F64) {
  require exact.abs() <= 1e8, near.abs() <= 1e8, (near - exact).abs() <= 5e-9
  require 1e-8 <= least <= 1e8, exact * exact > least
  claim near * near > 0.9997 * least

  prove exact.abs() >= 0.99e-4
}

// This follows from Lagrange's identity.
proof fn cross_is_small_inside(place: Point, line: Point) {
  require place.is_within(1.0), line.is_within(1401.0)
  require square_of(place) <= 0.9995, square_of(line) >= 1e-8
  claim place.cross(line) * place.cross(line) <= 0.9996 * square_of(line)

  prove place.dot(line) * place.dot(line) >= 0.0
}
