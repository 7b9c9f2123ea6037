// The bridge's deck, which hides whatever is under it.
import ./current { Current }
import ./layout { bridge_half_width, bridge_x }
import ./point { Point }

// The deck runs on this far over each bank.
const overhang = 45.0

pub data Deck { left: F64, top: F64, right: F64, bottom: F64 }

pub fn Deck.new(current: Current) -> Deck {
  Deck {
    left: bridge_x - bridge_half_width,
    top: current.north.y(bridge_x) - overhang,
    right: bridge_x + bridge_half_width,
    bottom: current.south.y(bridge_x) + overhang,
  }
}

pub fn Deck.covers(self, place: Point) -> Bool {
  @left <= place.x <= @right and @top <= place.y <= @bottom
}
