// Anything that the river carries. Foam, lost things and the pen that traces a border are all
// drifters, and only this file can move one, so they all follow the same current.
import ./current { Current }
import ./point { Point }

// Longer steps than this would cut corners that the eye can see.
pub const longest_step = 0.05

// A drifter remembers the level that it was dropped on, and keeps to it. Otherwise small errors
// would add up, and a boot would spiral out of its eddy.
pub type Drifter { pub readonly at: Point, level: F64 }

// Returns none if there's no water there.
pub fn drop(current: Current, at: Point) -> Drifter? {
  claim (result is not none) == current.is_water(at)
  claim if result is some(drifter) { identical(drifter.at, at) }

  if not current.is_water(at) { return none }
  Drifter { at, level: current.level(at).value }
}

pub fn Drifter.drift(edit self, current: Current, seconds: F64) {
  // However long it drifts, what was afloat never ends up in a rock or on a bank.
  claim if current.is_water(old @at) { current.is_water(@at) }

  steps = (seconds / longest_step).ceil().to_int_clamped(low: 0)
  for _ in 0..steps { @step(current, seconds / F64(steps)) }
}

// Makes one straight move. If that would graze a shore, it makes a shorter one.
pub fn Drifter.step(edit self, current: Current, seconds: F64 = longest_step) {
  claim if current.is_water(old @at) { current.is_water(@at) }
  claim identical(@at, old @at)
    or every rock in current.rocks { not rock.shape.blocks(old @at, @at) }
  claim if current.is_water(old @at) { current.is_clear(old @at, @at) }

  for share in [1.0, 0.5, 0.2, 0.05, 0.01] {
    to = @destination(current, seconds * share)
    if current.is_water(to) and current.is_clear(@at, to) {
      @at = to
      return
    }
  }
}

// Takes a step by the midpoint method, and then nudges it sideways, back to the drifter's level.
fn Drifter.destination(self, current: Current, seconds: F64) -> Point {
  halfway = @at + current.velocity(@at) * (seconds / 2.0)
  stride = current.velocity(halfway) * seconds
  level = current.level(@at + stride)
  uphill = Point(level.dx, level.dy)
  nudge = uphill * ((@level - level.value) / (uphill.dot(uphill) + 1e-12))
  @at + stride + nudge.limited_to(stride.length() / 4.0)
}
