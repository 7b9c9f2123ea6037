// Finds the places where the water stands still.
import ./current { Current }
import ./point { Point }
import ./winding { Kind }

const cell_size = 14.0

// A point this near to a shore is taken to be on it.
const shore_tolerance = 0.01

// A dividing point may lie on a shore, where a stream meets it or leaves it.
pub type Shore = rock(index: Int) | north_bank | south_bank

pub data StillPoint { at: Point, kind: Kind, shore: Shore? = none }

// Lists them from upstream to downstream.
pub fn find_all(current: Current) -> List<StillPoint> {
  claim every point in result { winding.classify(current, point.at) == point.kind }

  var found = List<StillPoint>()
  for guess in guesses(current) {
    at = home_in(current, guess) else continue
    shore = shore_at(current, at)
    if shore is none and not current.is_water(at) { continue }
    if found.any(other => other.at.distance_to(at) < 0.1) { continue }
    kind = winding.classify(current, at) else continue
    found.push(StillPoint { at, kind, shore })
  }

  found.sort_by(point => point.at.x)
  found
}

// By the Poincaré–Hopf theorem, each whirl and each rock is paid for by one dividing point in open
// water, or by two on a shore. If the sum comes out wrong, the search has missed something.
pub fn are_balanced(current: Current, points: [StillPoint]) -> Bool {
  whirls = points.count(point => point.kind == :whirl)
  on_shore = points.count(point => point.kind == :divide and point.shore is not none)
  in_the_open = points.size - whirls - on_shore
  2 * (whirls + current.rocks.size) == 2 * in_the_open + on_shore
}

// The middles of those cells of a grid in which the water runs both up and down, and both north and
// south.
fn guesses(current: Current) -> List<Point> {
  top = (current.north.knots.min() else 0.0) - cell_size
  bottom = (current.south.knots.max() else 0.0) + cell_size
  rows = ((bottom - top) / cell_size).ceil().to_int_clamped(1, 1000)
  var middles = List<Point>()
  var left = velocities_down(current, Point(0.0, top), rows + 1)
  for column in 1..(current.length / cell_size).to_int_clamped() {
    x = F64(column) * cell_size
    right = velocities_down(current, Point(x, top), rows + 1)
    for row in 0..rows {
      if run_every_way([left[row], left[row + 1], right[row], right[row + 1]]) {
        middles.push(Point(x - cell_size / 2.0, top + (F64(row) + 0.5) * cell_size))
      }
    }

    left = right
  }

  middles
}

fn velocities_down(current: Current, top: Point, count: Int) -> List<Point> {
  List.filled_by(count, row => current.velocity(Point(top.x, top.y + F64(row) * cell_size)))
}

fn run_every_way(velocities: [Point]) -> Bool {
  velocities.any(it => it.x <= 0.0)
    and velocities.any(it => it.x >= 0.0)
    and velocities.any(it => it.y <= 0.0)
    and velocities.any(it => it.y >= 0.0)
}

// Newton's method, for a place where the velocity is zero.
fn home_in(current: Current, guess: Point) -> Point? {
  var at = guess
  for _ in 0..20 {
    velocity = current.velocity(at)
    if velocity.length() < 1e-8 { return at }
    per_x = (current.velocity(at + Point(1e-4, 0.0)) - velocity) / 1e-4
    per_y = (current.velocity(at + Point(0.0, 1e-4)) - velocity) / 1e-4
    overshoot = Point(velocity.cross(per_y), per_x.cross(velocity)) / per_x.cross(per_y)
    at -= overshoot.limited_to(cell_size)
  }

  none
}

pub fn shore_at(current: Current, at: Point) -> Shore? {
  if at.y.is_near(current.north.y(at.x), shore_tolerance) { return :north_bank }
  if at.y.is_near(current.south.y(at.x), shore_tolerance) { return :south_bank }
  :rock(try current.rocks.find_where(rock => {
    rock.shape.spread(at).value.is_near(1.0, shore_tolerance / rock.shape.longest_radius())
  }))
}
