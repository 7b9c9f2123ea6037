// The specks that show the current. There are none but those in and around the glass.
import ../river/current { Current }
import ../river/drifter { Drifter, drop, longest_step }
import ../river/point { Point }
import ./camera { Camera }

// How many specks would fill the square around the glass, if it were all water.
const population = 1500
const lifetime = 5.0
const tail_size = 16

// A leaf is a speck that the searcher drops, and it lasts longer.
pub const leaf_lifetime = 14.0
pub const leaf_tail_size = 140

// Specks are born a little outside the glass too, so that its upstream edge isn't bare.
pub const margin = 60.0

// A drifter, and where it has lately been. The oldest place is first.
pub data Speck { body: Drifter, tail: List<Point>, age: F64 }

// The speck is in the water, and so is its tail, which passes through no rock on the way to it.
pub spec fn Speck.is_afloat(self, current: Current) -> Bool {
  @tail.size > 0
    and current.floats(@tail)
    and current.is_water(@body.at)
    and current.is_clear(@tail[@tail.size - 1], @body.at)
}

// Returns none if there's no water there.
pub fn speck_at(current: Current, place: Point, age: F64 = 0.0) -> Speck? {
  claim (result is not none) == current.is_water(place)
  claim if result is some(speck) { speck.is_afloat(current) }

  Speck { body: try drop(current, place), tail: [place], age }
}

pub fn Speck.drift(edit self, current: Current, seconds: F64, longest_tail: Int) {
  require longest_tail > 0
  claim if (old self).is_afloat(current) { @is_afloat(current) }

  @age += seconds
  var remaining = seconds
  while remaining > 0.0 {
    invariant if (old self).is_afloat(current) { @is_afloat(current) }

    stride = min(remaining, longest_step)
    before = @body.at
    @body.step(current, seconds: stride)
    remaining -= stride

    // A tail skips most steps, but not one that it needs to get round a rock.
    if not current.is_clear(@tail[@tail.size - 1], @body.at) {
      extend_tail(edit @tail, before, longest_tail)
    }

    // A tail is measured in distance and not in time, so that slow water can be read too.
    if @tail[@tail.size - 1].distance_to(@body.at) > 2.9 {
      extend_tail(edit @tail, @body.at, longest_tail)
    }
  }
}

fn extend_tail(edit tail: List<Point>, place: Point, longest: Int) {
  require longest > 0, tail.size > 0
  claim tail.size > 0 and identical(tail[tail.size - 1], place)
  claim every current: Current {
    if current.floats(old tail)
        and current.is_water(place)
        and current.is_clear(old tail[tail.size - 1], place) {
      current.floats(tail)
    }
  }

  tail.push(place)
  if tail.size > longest { _ = tail.remove(0) }
}

// From 0 to 1. A speck fades in and out.
pub fn Speck.brightness(self) -> F64 { min(@age * 3.0, (lifetime - @age) * 1.2).clamp(0.0, 1.0) }

pub type Foam { pub readonly specks: List<Speck> = [], births: Int = 0, last_view: Camera? = none }

pub fn Foam.new() -> Foam {
  claim result.specks.is_empty()

  Foam {}
}

pub spec fn Foam.is_afloat(self, current: Current) -> Bool {
  every speck in @specks { speck.is_afloat(current) }
}

pub fn Foam.advance(edit self, current: Current, camera: Camera, seconds: F64) {
  claim every speck in @specks { camera.has_in_glass(speck.body.at, margin: margin) }
  claim if (old self).is_afloat(current) { @is_afloat(current) }

  for edit speck in @specks { speck.drift(current, seconds, tail_size) }
  if @last_view != camera { @fill_new_water(current, camera) }
  for _ in 0..(F64(population) * seconds / lifetime).ceil().to_int_clamped(0, population) {
    if speck_at(current, @next_place(camera)) is some(speck) { @specks.push(speck) }
  }

  @specks.retain(it => it.age < lifetime and camera.has_in_glass(it.body.at, margin: margin))
}

// Water that has just come into view gets its foam at once, as if that had been there all along.
fn Foam.fill_new_water(edit self, current: Current, camera: Camera) {
  claim if (old self).is_afloat(current) { @is_afloat(current) }

  for i in 0..population {
    place = @next_place(camera)
    if not camera.has_in_glass(place, margin: margin) { continue }
    if @last_view is some(before) and before.has_in_glass(place, margin: margin) { continue }
    age = lifetime * F64(i) / F64(population)
    if speck_at(current, place, age: age) is some(speck) { @specks.push(speck) }
  }

  @last_view = camera
}

// Steps through Roberts' R2 sequence, since random places would leave gaps that look like still
// water. Without the jitter, the sequence keeps pace with the current, and the foam forms clumps.
fn Foam.next_place(edit self, camera: Camera) -> Point {
  @births = (@births + 1) % 1_000_000
  count = F64(@births)
  jitter = Point.toward(count * count) * 0.03
  steps = Point(0.7548776662466927, 0.5698402909980532) * count + jitter
  offset = Point(steps.x.floor_mod(1.0), steps.y.floor_mod(1.0)) * 2.0 - 1.0
  camera.center + offset * (camera.glass_radius() + margin)
}
