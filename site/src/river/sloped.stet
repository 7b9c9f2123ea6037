// A number that varies over the river, with its slope each way. Arithmetic carries the slopes
// along, so the current's velocity is exact and has no formula of its own to get wrong.

pub data Sloped { value: F64, dx: F64 = 0.0, dy: F64 = 0.0 }
pub Sloped is vector

// A number that's the same everywhere.
pub fn flat(value: F64) -> Sloped { Sloped { value } }

pub fn Sloped.times(self, other: Sloped) -> Sloped {
  Sloped {
    value: @value * other.value,
    dx: @dx * other.value + @value * other.dx,
    dy: @dy * other.value + @value * other.dy,
  }
}

pub fn Sloped.over(self, other: Sloped) -> Sloped {
  value = @value / other.value
  Sloped {
    value,
    dx: (@dx - value * other.dx) / other.value,
    dy: (@dy - value * other.dy) / other.value,
  }
}

// Falls smoothly from 1 where this number is 0, to nothing where it's 1 or more.
pub fn Sloped.fade(self) -> Sloped {
  rest = max(1.0 - @value, 0.0)
  steepness = -3.0 * rest * rest
  Sloped { value: rest * rest * rest, dx: steepness * @dx, dy: steepness * @dy }
}
