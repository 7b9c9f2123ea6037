import ./river { Choice, generate }
import ./samples { canal, canal_with_rock, canal_with_swirl, crooked_reach }
import ./still

expect is_complete(canal(), [])

test "a list is complete until any point is left out, on a shore or off it" {
  current = each(canal_with_rock(), canal_with_swirl(), crooked_reach())
  points = still.find_all(current)
  expect is_complete(current, points)
  for i in 0..points.size {
    expect not is_complete(current, points[..i] + points[i + 1..])
  }
}

test "a pair that cancels in the count of points is noticed" {
  expect still.are_balanced(canal_with_swirl(), []) and not is_complete(canal_with_swirl(), [])
}

// How fast the velocity changes in the steepest direction, which is the larger singular value.
fn steepness(current: Current, place: Point) -> F64 {
  here = current.velocity(place)
  east = (current.velocity(place + Point(0.01, 0.0)) - here) / 0.01
  south = (current.velocity(place + Point(0.0, 0.01)) - here) / 0.01
  ((east + south.turned()).length() + (east - south.turned()).length()) / 2.0
}

test "the velocity changes no faster than the census supposes" (choice: Choice) {
  expect_gentle(generate(choice).current)
}

test "nor does it on the steepest river that's known" {
  expect_gentle(generate(Choice { number: 79_594, length: :long }).current)
}

fn expect_gentle(current: Current) {
  var steepest = 0.0
  for x in 0..current.length.to_int_clamped() by 20 {
    for row in 0..=40 {
      place = current.across(F64(x), F64(row) / 40.0)
      if current.is_water(place) { steepest = max(steepest, steepness(current, place)) }
    }
  }

  // It's steepest at a rock. The census reads the middle of each square, which may be just inside.
  deepest = Point(F64(square_size), F64(square_size)).length() / 2.0
  for rock in current.rocks {
    for stop in 0..200 {
      for depth in [0.0, deepest / 2.0, deepest] {
        place = rock.shape.edge(F64(stop), scale: 1.0 - depth / rock.shape.across)
        steepest = max(steepest, steepness(current, place))
      }
    }
  }

  expect 1.0 < steepest < steepest_change
}
