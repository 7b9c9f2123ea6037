// What her moves leave on the water for a while: a leaf for each miss, and a splash for a cast.
import ../river/point { Point }
import ../search/fishing { Splash, splash_lifetime }
import ../search/foam { Speck, leaf_lifetime, leaf_tail_size, speck_at }
import ./address
import ./game

pub var leaves: List<Speck> = []
pub var splash: Splash? = none

// The leaves are on the river that's open, even between one frame and the next.
tested claim every leaf in @leaves { game.river.current.is_water(leaf.body.at) }

task change_river {
  restart on address.choice

  clear()
}

pub fn clear() {
  @leaves = []
  @splash = none
}

// A leaf shows where that water goes.
pub fn drop_leaf(place: Point) {
  if speck_at(game.river.current, place) is some(leaf) { @leaves.push(leaf) }
}

pub fn make_splash(place: Point) { @splash = Splash { at: place } }

pub fn advance(seconds: F64) {
  drift_leaves(seconds)
  spread_splash(seconds)
}

fn drift_leaves(seconds: F64) {
  for edit leaf in @leaves { leaf.drift(game.river.current, seconds, leaf_tail_size) }
  @leaves.retain(leaf => leaf.age < leaf_lifetime)
}

fn spread_splash(seconds: F64) {
  last = @splash else return
  age = last.age + seconds
  @splash = if age < splash_lifetime { Splash { ..last, age } } else { none }
}
