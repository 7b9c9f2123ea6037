// Where the boot's flag goes on the map.
import math { tau }
import ../river/eddy { Eddy }
import ../river/point { Point }
import ../river/river { River }
import ./camera { Camera }
import ./labels {
  farthest_toward, hook_radius, name_center, name_half_width, name_height, open_side, pin_radius,
  snag_on,
}
import ./mystery { Mystery }

// These are in the flag's own units, which `Flag.size` turns into the river's.
pub const half_cloth = Point(78.0, 26.0)
pub const arrow_half_width = 4.0
const pole_lengths = [20.0, 30.0, 42.0, 56.0, 74.0, 94.0, 120.0, 150.0, 190.0, 240.0]

// An eddy's rim runs up to this far inside the borders that are drawn round it.
const border_gap = 7.0

// The flag keeps out of this many pixels of the map, for the status line at its top and one row of
// buttons at its bottom. Where the buttons take two rows, the upper one may lie over the flag.
const top_bar = 80.0
const bottom_bar = 50.0

// A pole runs straight from `tip`, at the edge of the boot's eddy, to the `center` of the cloth.
pub data Flag { tip: Point, center: Point, size: F64 }

// Something that the flag shouldn't hide.
data Disc { at: Point, radius: F64 }

// `marks` are the pins and rims, apart from the whirl and rim of the boot's eddy. The extras are
// names and hooks.
data Obstacles { own_rim: List<Disc>, marks: List<Disc>, extras: List<Disc> }

// What may be wrong with a flag's place, the worst first.
data Faults {
  hides_marks: Bool = false,
  out_of_sight: Int = 0,
  pole_over_marks: Int = 0,
  hides_extras: Bool = false,
  pole_over_extras: Int = 0,
}

Faults is Ordered

// Tries poles in every direction, the shortest first, and takes the first flag that has no fault,
// or else the one whose faults matter least. It goes by the camera's scale and size, and not by
// where that's looking, so the flag stays put as she pans.
pub fn place_flag(river: River, mystery: Mystery, camera: Camera) -> Flag {
  home = river.eddies[mystery.hiding_place]
  obstacles = Obstacles(river, mystery, camera)
  view = view_to_fit(river, home, camera)
  var tried = List<(Faults, Flag)>()
  for flag in flags_round(home, open_side(river, home), camera) {
    faults = flag.faults(obstacles, view)
    if faults == (Faults {}) { return flag }
    tried.push((faults, flag))
  }

  tried.min_by(it => it.0)?.1 else panic("no flag was tried")
}

fn Obstacles.new(river: River, mystery: Mystery, camera: Camera) -> Obstacles {
  home = river.eddies[mystery.hiding_place]
  var marks = List<Disc>()
  var extras = river.current.rocks.map(rock => Disc {
    at: snag_on(rock),
    radius: hook_radius * camera.symbol_size(),
  })

  for id, point in river.points {
    if id != home.whirl {
      marks.push(Disc { at: point.at, radius: pin_radius * camera.symbol_size() })
    }
  }

  for i, eddy in river.eddies {
    if i == mystery.hiding_place { continue }
    marks += rim_discs(eddy)
    extras += name_discs(name_center(river, eddy, camera), mystery.haunts[i].name, camera)
  }

  Obstacles { own_rim: rim_discs(home), marks, extras }
}

// The flag has to be in sight when the map is seen whole, and when the view has gone to the boot.
fn view_to_fit(river: River, home: Eddy, camera: Camera) -> Camera {
  length = river.current.length
  center = if camera.can_zoom_out(length) { home.center } else { Point(length / 2.0, 0.0) }
  Camera { ..camera, center }
}

fn Flag.faults(self, obstacles: Obstacles, view: Camera) -> Faults {
  Faults {
    hides_marks: @covers(obstacles.marks) or @covers(obstacles.own_rim),
    out_of_sight: @overhang(view),
    pole_over_marks: @intrusion(obstacles.marks),
    hides_extras: @covers(obstacles.extras),
    pole_over_extras: @intrusion(obstacles.extras),
  }
}

fn flags_round(eddy: Eddy, side: F64, camera: Camera) -> List<Flag> {
  // The flag doesn't shrink as far as other symbols do, so that it can be read on a phone.
  size = max(camera.symbol_size(), 0.8 / camera.scale)
  tips = List.filled_by(32, i => {
    // This fans out to the left and right by turns, from the open side.
    turn = tau * F64((i + 1) / 2) / 32.0 * (if i % 2 == 0 { 1.0 } else { -1.0 })
    way = Point(turn.sin(), turn.cos() * side)
    edge = farthest_toward(eddy, way)

    // From far away, the whirl's pin is larger than its eddy.
    outgrowth = pin_radius * camera.symbol_size() - (edge - eddy.center).dot(way)
    (edge + way * max(outgrowth, 0.0), way)
  })

  var flags = List<Flag>()
  for pole in pole_lengths {
    for (tip, way) in tips {
      under_cloth = 1.0 / max(way.x.abs() / half_cloth.x, way.y.abs() / half_cloth.y)
      flags.push(Flag { tip, center: tip + way * ((pole + under_cloth) * size), size })
    }
  }

  flags
}

// A string of overlapping beads along the rim.
fn rim_discs(eddy: Eddy) -> List<Disc> {
  var discs = List<Disc>()
  for at in eddy.rim.points {
    if discs.last() is some(last) and last.at.distance_to(at) < border_gap { continue }
    discs.push(Disc { at, radius: border_gap })
  }

  discs
}

fn name_discs(center: Point, name: Str, camera: Camera) -> List<Disc> {
  stride = Point(name_half_width(name) * camera.symbol_size() / 4.0, 0.0)
  radius = name_height * camera.symbol_size() / 2.0
  List.filled_by(9, i => Disc { at: center + stride * F64(i - 4), radius })
}

// Whether the cloth, with its edging, lies over any of them.
fn Flag.covers(self, discs: [Disc]) -> Bool {
  half = (half_cloth + 1.0) * @size
  discs.any(disc => {
    (disc.at.x - @center.x).abs() < half.x + disc.radius
      and (disc.at.y - @center.y).abs() < half.y + disc.radius
  })
}

// How far the pole, if it were as wide as its arrowhead, would cut into any of them.
fn Flag.intrusion(self, discs: [Disc]) -> Int {
  pole = @center - @tip
  var deepest = 0.0
  for disc in discs {
    share = ((disc.at - @tip).dot(pole) / pole.dot(pole)).clamp(0.0, 1.0)
    gap = disc.at.distance_to(@tip + pole * share) - disc.radius
    deepest = max(deepest, arrow_half_width - gap / @size)
  }

  deepest.ceil().to_int_clamped()
}

// By how many pixels the cloth is off the screen, or under what lies over the map.
fn Flag.overhang(self, camera: Camera) -> Int {
  northwest = camera.pixel_of(@center - half_cloth * @size)
  southeast = camera.pixel_of(@center + half_cloth * @size) - camera.size
  across = max(-northwest.x, southeast.x)
  down = max(top_bar - northwest.y, southeast.y + bottom_bar)
  (max(across, 0.0) + max(down, 0.0)).ceil().to_int_clamped()
}
