// One of the river's two banks.
import ./sloped { Sloped }

pub const knot_spacing = 100.0

// A smooth curve that passes near its knots. Each is a y, and the first is at an x of 0.
pub data Bank { knots: List<F64> } where knots.size > 0

// The bank's y at `x`. It's a cubic B-spline, which runs straight on past its ends.
pub fn Bank.at(self, x: F64) -> Sloped {
  position = x / knot_spacing
  index = position.floor().to_int_clamped(-3, 1_000_000)
  t = position - position.floor()
  (a, b, c, d) = (@knot(index - 1), @knot(index), @knot(index + 1), @knot(index + 2))
  linear = (c - a) / 2.0
  square = (a + c) / 2.0 - b
  cube = (d - a) / 6.0 + (b - c) / 2.0
  Sloped {
    value: (a + 4.0 * b + c) / 6.0 + t * (linear + t * (square + t * cube)),
    dx: (linear + t * (2.0 * square + t * 3.0 * cube)) / knot_spacing,
  }
}

pub fn Bank.y(self, x: F64) -> F64 { @at(x).value }

fn Bank.knot(self, index: Int) -> F64 { @knots[index.clamp(0, @knots.size - 1)] }
