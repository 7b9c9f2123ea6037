// Makes sure that no still point has been overlooked.
//
// A whirl and a dividing point that lie close together can slip through still.stet's grid, and they
// cancel in its count. So this rules out the rest of the water, a square at a time.
import ./current { Current }
import ./point { Point }
import ./still { StillPoint }

// On a generated river, the velocity changes by less than this over each unit of distance.
pub const steepest_change = 6.0

// Most of the river is fast enough to be ruled out in squares of this size.
const square_size = 6

// A square this small that can't be ruled out has water that's as good as still.
const smallest_radius = 1e-6

pub fn is_complete(current: Current, points: [StillPoint]) -> Bool {
  half = F64(square_size) / 2.0
  for x in 0..current.length.to_int_clamped() by square_size {
    middle = F64(x) + half
    top = current.north.y(middle).to_int_clamped() - 2 * square_size
    bottom = current.south.y(middle).to_int_clamped() + 2 * square_size
    for y in top..bottom by square_size {
      if hides_point(current, points, Point(middle, F64(y) + half), half) { return false }
    }
  }

  true
}

// Whether a square, which reaches `half` each way from its center, has a point that isn't listed.
fn hides_point(current: Current, points: [StillPoint], center: Point, half: F64) -> Bool {
  radius = Point(half, half).length()
  if current.velocity(center).length() > steepest_change * radius { return false }
  if is_inland(current, center, radius) { return false }
  if points.any(point => point.at.distance_to(center) + radius < 1.0) { return false }
  if radius < smallest_radius { return true }
  quarters = [Point(-0.5, -0.5), Point(0.5, -0.5), Point(-0.5, 0.5), Point(0.5, 0.5)]
  quarters.any(way => hides_point(current, points, center + way * half, half / 2.0))
}

// Whether it's land for at least `radius` all round. Twice that allows for the slope of a bank.
fn is_inland(current: Current, place: Point, radius: F64) -> Bool {
  place.y < current.north.y(place.x) - 2.0 * radius
    or place.y > current.south.y(place.x) + 2.0 * radius
    or current.rocks.any(rock => {
      (1.0 - rock.shape.spread(place).value.sqrt()) * min(rock.shape.along, rock.shape.across)
        > radius
    })
}
