// Classes a place by the flow around it.
//
// Walk once round a small ring, holding a weathervane in the water. Round a whirl, the vane turns
// once in the direction of the walk. Round a dividing point it turns once against it, and in
// running water it only wavers.
import math { tau }
import ./current { Current }
import ./point { Point }

const ring_radius = 1.0
const ring_stops = 72

pub type Kind = whirl | divide

// The quarter of the compass that the vane points to, in clockwise order.
type Heading = southeast | southwest | northwest | northeast

// Returns none if the water runs on through that place.
pub fn classify(current: Current, place: Point) -> Kind? {
  kind_of(List.filled_by(ring_stops, stop => {
    offset = Point.toward(tau * F64(stop) / F64(ring_stops)) * ring_radius
    velocity = current.velocity(place + offset)
    heading(velocity.x >= 0.0, velocity.y >= 0.0)
  }))
}

table heading(is_eastward: Bool, is_southward: Bool) -> Heading {
  true  | true  => :southeast
  false | true  => :southwest
  false | false => :northwest
  true  | false => :northeast
}

// The headings are those of a clockwise walk.
fn kind_of(ring: [Heading]) -> Kind? {
  // Water that never heads upstream is never taken for a still point.
  claim if ring.all(it => it is :southeast | :northeast) { result is none }

  var previous = try ring.last()
  var turns = 0
  for next in ring {
    invariant if ring.all(it => it is :southeast | :northeast) {
      (previous == :southeast and 0 <= turns <= 1) or (previous == :northeast and -1 <= turns <= 0)
    }

    turns += try quarter_turns(previous, next)
    previous = next
  }

  match turns {
    4 => :whirl
    -4 => :divide
    else => none
  }
}

// Clockwise is positive. A half turn could have gone either way, so that gives none.
fn quarter_turns(from: Heading, to: Heading) -> Int? {
  match (Int(to) - Int(from)).floor_mod(4) {
    0 => 0
    1 => 1
    3 => -1
    else => none
  }
}
