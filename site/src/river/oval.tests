import math { tau }

// A pier, the longest boulder and the roundest one.
fn tilted_rock(angle: F64) -> Oval {
  (along, across) = each((92.0, 32.0), (68.0, 46.0), (52.0, 46.0))
  Oval { center: Point(900.0, -150.0), along, across, axis: Point.toward(angle) }
}

// A gardener's oval: the distances to two pegs add up to the length of a string. This gives how
// much longer the string would have to be, and shares no working with oval.stet.
fn string_lacking(rock: Oval, place: Point) -> F64 {
  peg = rock.axis * (rock.along.powi(2) - rock.across.powi(2)).sqrt()
  place.distance_to(rock.center + peg) + place.distance_to(rock.center - peg) - 2.0 * rock.along
}

test "a tilted rock has the same edge to the water, to the painter and to a gardener" {
  rock = tilted_rock(each(0.0, 0.7, 1.6, 2.9))
  for stop in 0..60 {
    angle = tau * F64(stop) / 60.0
    expect string_lacking(rock, rock.edge(angle)).abs() < 1e-9
    expect rock.spread(rock.edge(angle)).value.is_near(1.0, 1e-9)
    expect rock.contains(rock.edge(angle, scale: 0.9999))
    expect not rock.contains(rock.edge(angle, scale: 1.0001))
  }
}

test "a line that shaves a tilted rock is blocked, and one a hair outside isn't" {
  rock = tilted_rock(each(0.0, 0.7, 1.6, 2.9))
  for stop in 0..60 {
    angle = tau * F64(stop) / 60.0
    tangent = rock.edge(angle + tau / 4.0) - rock.center
    (inside, outside) = (rock.edge(angle, scale: 0.9999), rock.edge(angle, scale: 1.0001))
    expect rock.blocks(inside - tangent * 0.03, inside + tangent * 2.0)
    expect not rock.blocks(outside - tangent * 0.03, outside + tangent * 2.0)

    // These point at the rock, or away from it, and stop short.
    far = rock.edge(angle, scale: 3.0)
    expect not rock.blocks(far, outside) and not rock.blocks(outside, far)
    expect rock.blocks(far, inside) and rock.blocks(inside, far)
    expect not rock.blocks(outside, outside)
  }
}

test "a rock blocks just the lines that a walk along them finds in it" (tilt: u8, ends: [i8; 4]) {
  rock = tilted_rock(F64(tilt) / 80.0)
  from = rock.center + Point(F64(ends[0]), F64(ends[1]))
  to = rock.center + Point(F64(ends[2]), F64(ends[3]))
  walk = List.filled_by(2001, i => string_lacking(rock, from + (to - from) * (F64(i) / 2000.0)))
  least = walk.min() else panic("an empty walk")

  // A walk could step over a touch that's finer than this, which the test above tries.
  if least.abs() > 0.01 { expect rock.blocks(from, to) == (least < 0.0) }
}
