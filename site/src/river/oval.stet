// The shape of a rock, a pier or a swirl.
import ./point { Point }
import ./sloped { Sloped }

part proofs/oval

// `axis` has a length of 1. `along` is the radius in that direction, and `across` is the other.
pub data Oval { center: Point, along: F64, across: F64, axis: Point = Point { x: 1.0 } }

// Where a point would be if the oval were squeezed into a circle of radius 1 about the origin.
fn Oval.squeezed(self, point: Point) -> Point {
  offset = point - @center
  Point(@axis.dot(offset) / @along, @axis.cross(offset) / @across)
}

// This is 0 at the center, 1 on the edge, and 4 on the edge of an oval of twice the size.
pub fn Oval.spread(self, point: Point) -> Sloped {
  inner = @squeezed(point)
  slope = @axis * (2.0 * inner.x / @along) + @axis.turned() * (2.0 * inner.y / @across)
  Sloped { value: inner.dot(inner), dx: slope.x, dy: slope.y }
}

pub fn Oval.contains(self, point: Point) -> Bool {
  inner = @squeezed(point)
  inner.dot(inner) <= 1.0
}

// Whether any part of the straight line between two points is in the oval.
pub fn Oval.blocks(self, from: Point, to: Point) -> Bool {
  (start, end) = (@squeezed(from), @squeezed(to))
  if start.dot(start) <= 1.0 or end.dot(end) <= 1.0 { return true }
  line = end - start
  passes_center = 0.0 < -start.dot(line) < line.dot(line)
  passes_center and start.cross(line) * start.cross(line) <= line.dot(line)
}

// The rocks of every river are like this, with room to spare.
pub fn Oval.is_rock_sized(self) -> Bool {
  @center.is_within(5000.0)
    and @axis.is_within(1.0)
    and 30.0 <= min(@along, @across) <= @longest_radius() <= 200.0
}

// If a rock doesn't block a line, then no place along that line is in the rock, however long and
// tilted the rock is. The allowance for rounding is a two-thousandth of the rock's radius.
pub proof fn unblocked_line_stays_out(rock: Oval, from: Point, to: Point, share: F64) {
  require rock.is_rock_sized(), from.is_within(5000.0), to.is_within(5000.0), 0.0 <= share <= 1.0
  require not rock.blocks(from, to)
  claim rock.spread(from + (to - from) * share).value > 0.999

  squeezing_keeps_lines_straight(rock, from, to, share)
  (start, end) = (rock.squeezed(from), rock.squeezed(to))
  line_misses_circle(start, end, share)
  near_place_misses_too(start + (end - start) * share, rock.squeezed(from + (to - from) * share))
}

pub fn Oval.longest_radius(self) -> F64 { max(@along, @across) }

// A point on the edge, or on the edge of an oval `scale` times the size.
pub fn Oval.edge(self, angle: F64, scale: F64 = 1.0) -> Point {
  @center + (@axis * (@along * angle.cos()) + @axis.turned() * (@across * angle.sin())) * scale
}
