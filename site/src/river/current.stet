// The one current that everything follows.
//
// Each place has a level, which physicists call the stream function, and the water runs along the
// lines of equal level, faster where they crowd together. Each bank and each rock has one level all
// along its edge, so the water slides past it and never into it.
import ./bank { Bank }
import ./oval { Oval }
import ./point { Point }
import ./sloped { Sloped, flat }

// A rock bends the water out to this many times its own size. No other shore may be that near.
pub const rock_influence = 2.2

// Swirls die away over this distance from a bank.
const bank_influence = 130.0

// A boulder or a pier, and the level of the water that touches it.
pub data Rock { shape: Oval, level: F64, is_pier: Bool }

// A hill or a hollow in the level. The water goes clockwise round a hill.
pub data Swirl { shape: Oval, height: F64 }

// The level is 0 on the north bank, and `discharge` on the south.
pub data Current {
  length: F64,
  north: Bank,
  south: Bank,
  discharge: F64,
  swirls: List<Swirl> = [],
  rocks: List<Rock> = [],
}

// Stands a rock in the stream that ran through its center, which then parts round it.
pub fn Current.add_rock(edit self, shape: Oval, is_pier: Bool = false) {
  @rocks.push(Rock { shape, level: @level(shape.center).value, is_pier })
}

pub fn Current.level(self, point: Point) -> Sloped {
  var level = @level_without_rocks(point)
  for rock in @rocks {
    if is_beyond(rock.shape, rock_influence, point) { continue }
    remoteness = (rock.shape.spread(point) - flat(1.0)) / (rock_influence * rock_influence - 1.0)
    level += (flat(rock.level) - level) * remoteness.fade()
  }

  level
}

fn Current.level_without_rocks(self, point: Point) -> Sloped {
  var swirling = flat(0.0)
  for swirl in @swirls {
    if is_beyond(swirl.shape, 1.0, point) { continue }
    swirling += swirl.shape.spread(point).fade() * swirl.height
  }

  y = Sloped { value: point.y, dy: 1.0 }
  from_north = y - @north.at(point.x)
  from_south = @south.at(point.x) - y
  shelter = (from_north / bank_influence).fade() + (from_south / bank_influence).fade()
  from_north / (from_north + from_south) * @discharge + swirling * (flat(1.0) - shelter)
}

// A quick test that spares most of the work for shapes far up or down the river.
fn is_beyond(shape: Oval, scale: F64, point: Point) -> Bool {
  (point.x - shape.center.x).abs() > shape.longest_radius() * scale
}

// In units a second.
pub fn Current.velocity(self, point: Point) -> Point {
  level = @level(point)
  Point(level.dy, -level.dx)
}

pub fn Current.is_between_banks(self, point: Point) -> Bool {
  @north.y(point.x) < point.y < @south.y(point.x)
}

pub fn Current.is_water(self, point: Point) -> Bool {
  @is_between_banks(point) and not @rocks.any(rock => rock.shape.contains(point))
}

// Whether the straight line between two points touches no rock.
pub fn Current.is_clear(self, from: Point, to: Point) -> Bool {
  not @rocks.any(rock => rock.shape.blocks(from, to))
}

// Every point of the path is in the water, and no rock lies between one and the next.
pub spec fn Current.floats(self, path: [Point]) -> Bool {
  (every point in path { @is_water(point) })
    and every i in 1..path.size { @is_clear(path[i - 1], path[i]) }
}

// The point at `x` that's this share of the way from the north bank to the south.
pub fn Current.across(self, x: F64, share: F64) -> Point {
  Point(x, @north.y(x) + (@south.y(x) - @north.y(x)) * share)
}
