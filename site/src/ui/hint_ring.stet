// The hint that's on the map. Only the count of hints is saved, so each tab has its own ring.
import ../river/point { Point }
import ../search/hint { Hint }
import ./address
import ./game

var latest: Hint? = none

// A hint goes once its point is marked.
pub live shown = if @latest is some(last) and not game.logbook.has(last.id) {
  @latest
} else {
  none
}

// It's on the river that's open, even between one frame and the next.
tested claim if @shown is some(ring) { 0 <= ring.id < game.river.points.size }

// This doesn't wait for a frame, since keys that were pressed while the river was made come first.
task change_river {
  restart on address.choice

  clear()
}

pub fn clear() { @latest = none }

// Gives none if no point is left. Asking for a hint that can't be made any plainer costs nothing.
pub fn ask(near: Point) -> Hint? {
  next = match @shown {
    some(ring) => Hint { id: ring.id, is_tight: true }
    none => try hint.nearest_to(near, game.river, game.logbook)
  }

  if @shown != next { game.record_hint() }
  @latest = next
  next
}
