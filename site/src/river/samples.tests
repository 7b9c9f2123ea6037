// Small currents whose answers can be worked out by hand.
import ./bank { Bank }
import ./current { Current, Swirl }
import ./oval { Oval }
import ./point { Point }

// A straight channel, 1000 long and 800 wide, that runs at 30 units a second.
pub fn canal() -> Current {
  Current {
    length: 1000.0,
    north: Bank { knots: [-400.0] },
    south: Bank { knots: [400.0] },
    discharge: 24_000.0,
  }
}

// The stream parts at (450, 0), and joins again at (550, 0).
pub fn canal_with_rock() -> Current {
  var current = canal()
  current.add_rock(Oval { center: Point(500.0, 0.0), along: 50.0, across: 50.0 })
  current
}

// At 200r south of the swirl's center, the speed is 30 - 240r(1 - r²)². That's 0 at a clockwise
// whirl at (500, 25.86), and at a dividing point at (500, 154.66).
pub fn canal_with_swirl() -> Current {
  shape = Oval { center: Point(500.0, 0.0), along: 200.0, across: 200.0 }
  Current { ..canal(), swirls: [Swirl { shape, height: 8000.0 }] }
}

// Crooked banks, a backwater on the north one, and a tilted rock.
pub fn crooked_reach() -> Current {
  shape = Oval { center: Point(400.0, -440.0), along: 250.0, across: 200.0 }
  var current = Current {
    ..canal(),
    north: Bank { knots: [-400.0, -380.0, -400.0, -500.0, -540.0, -490.0, -390.0, -410.0] },
    south: Bank { knots: [400.0, 430.0, 380.0, 350.0, 390.0, 440.0] },
    swirls: [Swirl { shape, height: -7000.0 }],
  }

  current.add_rock(Oval {
    center: Point(600.0, 50.0),
    along: 70.0,
    across: 40.0,
    axis: Point.toward(0.7),
  })

  current
}

// Spreads two generated bytes over the canal.
pub fn somewhere(x: u8, y: u8) -> Point { Point(F64(x) * 3.9, F64(y) * 3.1 - 395.0) }
