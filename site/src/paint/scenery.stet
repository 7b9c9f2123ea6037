// The shapes of everything that stands still. The map and the glass each paint them their own way.
import browser
import math { tau }
import random { Rng }
import ../river/bank { Bank }
import ../river/current { Current }
import ../river/layout { between, bridge_x }
import ../river/oval { Oval }
import ../river/point { Point }
import ../river/river { River }
import ./drawing { add_line, add_oval, polygon }

// The glass can see this far past the ends of the map.
pub const overhang = 320.0

pub data Tree { at: Point, radius: F64, crown: Path2D, sunlit: Path2D, hue: F64 }
pub data Stone { at: Point, ledges: List<Path2D> }

// `depths` are outlines of the water. The first is the shore, and each lies inside the one before.
pub data Scenery {
  depths: List<Path2D>,
  trees: List<Tree>,
  stones: List<Stone>,
  tufts: Path2D,
  pebbles: Path2D,
  riverbed: Path2D,
}

pub fn Scenery.new(river: River) -> Scenery {
  var rng = random.new(river.choice.number)
  current = river.current
  var scenery = Scenery {
    depths: List.filled_by(16, depth => water_outline(current, F64(depth))),
    trees: [],
    stones: current.rocks.filter(rock => not rock.is_pier).map(rock => stone(edit rng, rock.shape)),
    tufts: Path2D(),
    pebbles: Path2D(),
    riverbed: sunken_stones(edit rng, current),
  }

  scenery.plant(edit rng, current.north, -1.0, current.length)
  scenery.plant(edit rng, current.south, 1.0, current.length)
  scenery
}

fn water_outline(current: Current, depth: F64) -> Path2D {
  var north = List<Point>(), south = List<Point>()
  for x in stations(current.length, 12.0) {
    shoal = 1.0 + 0.2 * (x / 130.0).sin() + 0.08 * (x / 47.0 + depth * 0.4).sin()
    inset = depth * (5.0 + depth * 0.55) * shoal
    north.push(Point(x, current.north.y(x) + inset))
    south.push(Point(x, current.south.y(x) - inset))
  }

  polygon(north + south.reversed())
}

fn sunken_stones(edit rng: Rng, current: Current) -> Path2D {
  path = Path2D()
  for x in stations(current.length, 7.0) {
    add_oval(path, pebble(edit rng, current.across(x, between(edit rng, 0.05, 0.95)), 20.0))
  }

  path
}

// Evenly spaced places along all that can be seen of the river.
fn stations(length: F64, spacing: F64) -> List<F64> {
  count = ((length + 2.0 * overhang) / spacing).to_int_clamped(0, 10_000)
  List.filled_by(count + 1, i => F64(i) * spacing - overhang)
}

// `inland` is -1 for the north bank, and 1 for the south.
fn Scenery.plant(edit self, edit rng: Rng, bank: Bank, inland: F64, length: F64) {
  phase = between(edit rng, 0.0, tau)
  for x in stations(length, 7.0) {
    shore = Point(x, bank.y(x))
    away = Point(0.0, inland)
    add_oval(@pebbles, pebble(edit rng, shore - away * (rng.float().powi(2) * 60.0), 6.0))
    if x.is_near(bridge_x, 75.0) { continue }
    if rng.chance(0.45) {
      add_tuft(@tufts, shore + away * between(edit rng, 24.0, 420.0))
    }

    if (x / 70.0 + phase).sin() > 0.6 and rng.chance(0.4) {
      @stones.push(
        stone(edit rng, pebble(edit rng, shore + away * between(edit rng, 24.0, 44.0), 17.0))
      )
    }

    at = shore + away * between(edit rng, 68.0, 560.0)
    is_wooded = (x / 170.0 + phase).sin() + (at.y / 110.0).sin() * 0.5 > -0.2
    if is_wooded and @trees.all(other => other.at.distance_to(at) > 46.0) {
      @trees.push(tree(edit rng, at))
    }
  }
}

fn pebble(edit rng: Rng, center: Point, largest: F64) -> Oval {
  along = between(edit rng, largest / 3.0, largest)
  Oval { center, along, across: along * 0.7, axis: Point.toward(between(edit rng, 0.0, tau)) }
}

fn add_tuft(path: Path2D, root: Point) {
  for lean in [-1.0, 0.0, 1.0] {
    add_line(path, [
      root + Point(lean * 2.0, 0.0),
      root + Point(lean * 6.0, lean.abs() * 3.0 - 10.0),
    ])
  }
}

fn tree(edit rng: Rng, at: Point) -> Tree {
  radius = between(edit rng, 24.0, 44.0)
  Tree {
    at,
    radius,
    crown: foliage(edit rng, at, radius),
    sunlit: foliage(edit rng, at - radius * 0.17, radius * 0.6),

    // A canvas is slow to read a color that it hasn't seen before, so there are only a few.
    hue: F64(rng.between(7, 13)) * 10.0,
  }
}

// A ring of scallops.
fn foliage(edit rng: Rng, center: Point, radius: F64) -> Path2D {
  lobes = rng.between(8, 11)
  path = Path2D()
  path.move_to(center.x + radius * 0.85, center.y)
  for lobe in 1..=lobes {
    angle = tau * F64(lobe) / F64(lobes)
    bulge = center + Point.toward(angle - 0.33) * radius * between(edit rng, 1.05, 1.35)
    end = center + Point.toward(angle) * radius * 0.85
    path.quadratic_curve_to(bulge.x, bulge.y, end.x, end.y)
  }

  path
}

// Each ledge is a lumpy outline inside the one before, a little nearer to the sun.
fn stone(edit rng: Rng, shape: Oval) -> Stone {
  count = if shape.along > 30.0 { 4 } else { 2 }
  ledges = List.filled_by(count, height => {
    scale = 1.0 - 0.9 * F64(height) / F64(count)
    sunward = (1.0 - scale) * shape.across * 0.24
    polygon(List.filled_by(11, corner => {
      angle = tau * (F64(corner) + between(edit rng, -0.35, 0.35)) / 11.0
      shape.edge(angle, scale: scale - between(edit rng, 0.0, 0.17 - 0.14 * scale)) - sunward
    }))
  })

  Stone { at: shape.center, ledges }
}
