import ./drifter
import ./mesh
import ./oval { Oval }
import ./point { Point }

test "the same choice gives the same river, and another gives another" {
  expect generate(Choice { number: 7 }) == generate(Choice { number: 7 })
  expect generate(Choice { number: 7 }).points != generate(Choice { number: 8 }).points
}

test "the first rivers keep the rules" {
  set_time_limit(120s)
  expect_rules(generate(Choice { number: each(1..=30), length: each(:short, :medium, :long) }))
}

test "any river keeps the rules" (choice: Choice) { expect_rules(generate(choice)) }

test "a border that hugs a rock doesn't cut its corner" {
  expect_true_borders(generate(Choice { number: 58, length: :long }))
}

test "a border that leaves a rock at a very shallow angle is found" {
  made = generate(Choice { number: 41_266, length: :long })
  expect not made.is_redrawn
  expect_true_borders(made)
}

test "a border sets out along the current, where that curves sharply at its dividing point" {
  (number, length) = each((61_231, Length.short), (78_688, :medium), (96_952, :medium))
  made = generate(Choice { number, length })
  expect not made.is_redrawn
  expect_true_borders(made)
}

// Each of these once had a pair of still points, close together, that couldn't be marked.
test "a whirl and a dividing point that cancel each other aren't overlooked" {
  (number, length) = each(
    (6580, Length.long),
    (6771, :long),
    (9037, :long),
    (9242, :medium),
    (11_029, :medium),
    (18_958, :short),
  )
  redrawn = generate(Choice { number, length })
  expect redrawn.is_redrawn
  expect_all_found(redrawn)
}

test "a search of its own finds the same still points on any river" (choice: Choice) {
  set_time_limit(120s)
  expect_all_found(generate(choice))
}

fn expect_all_found(river: River) {
  places = mesh.places_of_rest(river.current)
  for point in river.points {
    expect places.any(place => place.distance_to(point.at) < 3.0)
  }

  for place in places.filter(it => river.current.is_water(it)) {
    expect river.points.any(point => place.distance_to(point.at) < 3.0)
  }
}

fn expect_rules(river: River) {
  // The proof of `Oval.blocks` is for rocks and rivers of this size.
  expect river.current.rocks.all(rock => rock.shape.is_rock_sized())
    and river.current.length < 4900.0
  expect_sealed_shores(river.current)
  expect_true_kinds(river)
  expect_true_borders(river)
  expect_closed_eddies(river)

  // The notebook promises this.
  for index in 0..river.current.rocks.size {
    expect river.points.count(point => point.shore == :rock(index)) >= 2
  }
}

fn expect_sealed_shores(current: Current) {
  for stop in 0..200 {
    x = current.length * F64(stop) / 200.0
    expect current.level(current.across(x, 0.0)).value.is_near(0.0, 1e-6)
    expect current.level(current.across(x, 1.0)).value.is_near(current.discharge, 1e-6)
    for rock in current.rocks {
      expect current.level(rock.shape.edge(F64(stop))).value.is_near(rock.level, 1e-6)
    }
  }
}

// A textbook classes a still point by a determinant, which owes nothing to winding.stet.
fn expect_true_kinds(river: River) {
  for point in river.points {
    expect river.current.velocity(point.at).length() < 1e-6
    east = river.current.velocity(point.at + Point(0.01, 0.0))
    south = river.current.velocity(point.at + Point(0.0, 0.01))
    expect (point.kind == :whirl) == (east.x * south.y - east.y * south.x > 0.0)
  }
}

fn expect_true_borders(river: River) {
  for i, point in river.points {
    count = if point.kind == :whirl { 0 } else if point.shore is none { 4 } else { 1 }
    expect river.borders[i].size == count
    for traced in river.borders[i] {
      line = traced.line.points
      end = line[line.size - 1]
      expect line[0] == point.at
      expect end.x < 1.0
        or end.x > river.current.length - 1.0
        or river.points.any(it => it.at == end)
      expect_follows_current(river.current, traced)
    }
  }
}

fn expect_follows_current(current: Current, traced: Border) {
  line = traced.line.points
  for i in 1..line.size {
    middle = (line[i - 1] + line[i]) / 2.0
    stride = if traced.is_outgoing { line[i] - line[i - 1] } else { line[i - 1] - line[i] }
    velocity = current.velocity(middle)
    expect current.is_water(middle)
    expect_off_land(current, line[i - 1], line[i])
    expect stride.dot(velocity) > 0.99 * stride.length() * velocity.length()
  }
}

// A still point is on its shore only to within rounding, so the land is shrunk by a hair. The
// proofs leave out the joins at a line's ends, and any bank that lies between two steps.
fn expect_off_land(current: Current, from: Point, to: Point) {
  for rock in current.rocks {
    shape = rock.shape
    expect not Oval { ..shape, along: shape.along - 1e-3, across: shape.across - 1e-3 }.blocks(
      from, to,
    )
  }

  for share in [0.0, 0.25, 0.75, 1.0] {
    at = from + (to - from) * share
    expect current.north.y(at.x) - 1e-3 < at.y < current.south.y(at.x) + 1e-3
  }
}

fn expect_closed_eddies(river: River) {
  for found in river.eddies {
    rim = found.rim.points
    expect_off_land(river.current, rim[rim.size - 1], rim[0])
    start = found.center + found.shortest_radius() * 0.8
    var leaf = drifter.drop(river.current, start) else panic("an eddy is dry")
    var swept = 0.0
    for _ in 0..600 {
      before = leaf.at
      leaf.step(river.current)
      swept += (before - found.center).cross(leaf.at - before)
    }

    expect found.rim.encloses(leaf.at) and found.is_clockwise == (swept > 0.0)
  }
}
