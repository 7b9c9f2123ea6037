// Where the lost things are. They circle all the while, whether or not they've been found.
import ../river/current { Current }
import ../river/drifter { Drifter, drop }
import ../river/eddy { Eddy }
import ../river/river { River }

// There's one of `things` for each eddy, in order.
pub data Flotsam { things: List<Drifter>, boot: Drifter }

pub spec fn Flotsam.is_afloat(self, current: Current) -> Bool {
  current.is_water(@boot.at) and every thing in @things { current.is_water(thing.at) }
}

pub fn Flotsam.new(river: River, hiding_place: Int) -> Flotsam {
  claim result.is_afloat(river.current) and result.things.size == river.eddies.size

  home = river.eddies[hiding_place]

  // The boot shares a circuit with its eddy's other thing, half a lap ahead, so they never collide.
  var boot = launch(river.current, home)
  start = boot.at - home.center
  for _ in 0..1000 {
    boot.step(river.current)
    if (start.cross(boot.at - home.center) > 0.0) != home.is_clockwise { break }
  }

  Flotsam { things: river.eddies.map(eddy => launch(river.current, eddy)), boot }
}

fn launch(current: Current, eddy: Eddy) -> Drifter {
  drop(current, eddy.center + eddy.shortest_radius() * 0.55) else panic("an eddy is dry")
}

pub fn Flotsam.advance(edit self, current: Current, seconds: F64) {
  claim if (old self).is_afloat(current) { @is_afloat(current) }
  claim @things.size == old @things.size

  for edit thing in @things { thing.drift(current, seconds) }
  @boot.drift(current, seconds)
}
