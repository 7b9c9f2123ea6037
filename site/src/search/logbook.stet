// What the searcher has found on one river. A still point's id is its position in `river.points`.
import json { Json }
import ../river/deck { Deck }
import ../river/eddy { Eddy }
import ../river/point { Point }
import ../river/river { River, mark_reach }
import ../river/winding { Kind }
import ./traits { Trait, reach_of }

pub type Outcome = found(id: Int) | found_before(id: Int) | running_water | dry_land | bridge

// `eddy` is a position in `river.eddies`, and the rest is how the search stood. Whether the cast
// was empty isn't saved, so a logbook can never disagree with its river about where the boot is.
pub data Cast { eddy: Int, marked: Int, misses: u32, hints: u32 }

pub type Logbook {
  pub readonly entries: List<Int> = [],
  pub readonly misses: u32 = 0,
  pub readonly hints: u32 = 0,
  pub readonly casts: List<Cast> = [],
}
  // Each point has one entry, however often it's marked.
  // allow(slow-guard): A river has only a few dozen points.
  claim every later in 0..@entries.size {
    every earlier in 0..later { @entries[earlier] != @entries[later] }
  }
  // Nothing takes a cast back, or changes its figures.
  claim every method {
    old @casts.size <= @casts.size and @casts[..old @casts.size] == old @casts
  }

pub Logbook is Json

pub fn Logbook.new() -> Logbook { Logbook {} }

pub fn Logbook.mark(edit self, river: River, place: Point) -> Outcome {
  claim result == (old self).judge(river, place)
  claim @entries == if result is :found(id) { old @entries + [id] } else { old @entries }

  // The notebook says how many misses it took to find the boot, so later ones don't count.
  spec is_miss = result == :running_water and not (old self).has_finished(river)
  claim @misses == old @misses + if is_miss { 1 } else { 0 }
  claim @hints == old @hints and @casts == old @casts

  // She's never charged for land, or for water that the bridge hides.
  claim if @misses != old @misses {
    river.current.is_water(place) and not Deck(river.current).covers(place)
  }

  // Only a new point can gain her a hook, and no mark costs her one.
  claim if result is not :found(_) { @hooks_held(river) == (old self).hooks_held(river) }
  claim @hooks_freed(river) >= (old self).hooks_freed(river)
  claim if (old self).is_honest(river) { @is_honest(river) }

  outcome = @judge(river, place)
  if not @has_finished(river) { @record(outcome) }
  outcome
}

// Says what a mark at this place would find.
pub fn Logbook.judge(self, river: River, place: Point) -> Outcome {
  claim (result is :found(_) | :found_before(_))
    == river.points.any(point => is_within_reach(point.at, place))
  claim if result is :found(id) | :found_before(id) {
    0 <= id < river.points.size
      and is_within_reach(river.points[id].at, place)
      and (result is :found_before(_)) == @entries.has(id)
  }

  claim if result is :running_water | :dry_land | :bridge {
    (result == :bridge) == Deck(river.current).covers(place)
  }

  claim if result is :running_water | :dry_land {
    (result == :running_water) == river.current.is_water(place)
  }

  match river.points.find_where(point => is_within_reach(point.at, place)) {
    some(id) => if @has(id) { :found_before(id) } else { :found(id) }
    none if Deck(river.current).covers(place) => :bridge
    none => if river.current.is_water(place) { :running_water } else { :dry_land }
  }
}

fn is_within_reach(point: Point, mark: Point) -> Bool { point.distance_to(mark) <= mark_reach }

// No point steals a mark that's meant for another, so each can be marked, and the map finished. The
// last hundredth of the reach is left out, for rounding.
pub proof fn mark_finds_its_own_point(logbook: Logbook, river: River, id: Int, place: Point) {
  require 0 <= id < river.points.size, place.is_within(6000.0)
  require river.points[id].at.distance_to(place) <= mark_reach - 0.01
  claim logbook.judge(river, place) == if logbook.has(id) { :found_before(id) } else { :found(id) }

  if logbook.judge(river, place) is :found(other) | :found_before(other) {
    near_points_are_close(river.points[id].at, river.points[other].at, place)
  }
}

// This is the triangle inequality.
proof fn near_points_are_close(a: Point, b: Point, place: Point) {
  require a.is_within(5000.0), b.is_within(5000.0), place.is_within(6000.0)
  require a.distance_to(place) <= mark_reach - 0.01, b.distance_to(place) <= mark_reach
  claim a.distance_to(b) <= 2.0 * mark_reach and b.distance_to(a) <= 2.0 * mark_reach

  (from_a, from_b) = (place - a, place - b)
  prove (from_a + from_b).dot(from_a + from_b) >= 0.0
}

pub fn Logbook.record(edit self, outcome: Outcome) {
  // A new point is entered last, and nothing else adds an entry or loses one.
  claim if outcome is :found(id) and not (old @entries).has(id) {
    @entries == old @entries + [id]
  } else {
    @entries == old @entries
  }

  match outcome {
    :found(id) => if not @has(id) { @entries.push(id) }
    :running_water => @misses += 1
    :found_before(_) | :dry_land | :bridge => {}
  }
}

pub fn Logbook.record_hint(edit self) {
  claim identical(self, Logbook { ..old self, hints: @hints })

  @hints += 1
}

pub fn Logbook.record_cast(edit self, river: River, eddy: Int) {
  proved require @hooks_held(river) > 0

  marked = @count_marked(river.points.size)
  @casts.push(Cast { eddy, marked, misses: @misses, hints: @hints })
}

pub fn Logbook.has_cast_into(self, eddy: Int) -> Bool { @casts.any(it => it.eddy == eddy) }

pub fn Logbook.has(self, id: Int) -> Bool { @entries.has(id) }

// Of a river that has this many points. A saved id that it doesn't have is left out.
pub fn Logbook.count_marked(self, point_count: Size) -> Int {
  @entries.count(id => 0 <= id < point_count)
}

// In the order that they were marked. A saved id that the river doesn't have is left out.
pub fn Logbook.entries_of(self, river: River, kind: Kind) -> List<Int> {
  // The notebook lists each marked point under its own kind, and never twice.
  claim every id, point in river.points {
    result.has(id) == (@entries.has(id) and point.kind == kind)
  }

  claim every later in 0..result.size {
    every earlier in 0..later { result[earlier] != result[later] }
  }

  @entries.filter(id => river.points.get(id)?.kind == kind)
}

pub fn Logbook.count_unmarked(self, river: River, reach: Trait) -> Int {
  var count = 0
  for id, point in river.points {
    if not @has(id) and reach_of(river.current, point.at) == reach { count += 1 }
  }

  count
}

// An eddy is charted once its whirl and every dividing point on its rim are marked.
pub fn Logbook.has_charted(self, eddy: Eddy) -> Bool {
  @has(eddy.whirl) and eddy.corners.all(corner => @has(corner))
}

// One hook is snagged on each rock, until the last of that rock's dividing points is marked.
pub fn Logbook.has_freed(self, river: River, rock: Int) -> Bool {
  claim result
    == (river.points.any(point => point.shore == :rock(rock)) and every id, point in river.points {
      if point.shore == :rock(rock) { @entries.has(id) }
    })

  var has_points = false
  for id, point in river.points {
    if point.shore != :rock(rock) { continue }
    if not @has(id) { return false }
    has_points = true
  }

  has_points
}

// Hooks aren't saved, but counted from the marks, so marking a point again can't earn another.
pub fn Logbook.hooks_freed(self, river: River) -> Int {
  claim result == range_list(0, river.current.rocks.size).count(rock => @has_freed(river, rock))
  claim if @entries.is_empty() { result == 0 }

  var count = 0
  for rock in 0..river.current.rocks.size {
    if @has_freed(river, rock) { count += 1 }
  }

  count
}

// She has cast no hook that she hadn't freed. Only a save that was damaged, or written by hand,
// isn't like this.
pub spec fn Logbook.is_honest(self, river: River) -> Bool { @casts.size <= @hooks_freed(river) }

pub fn Logbook.hooks_held(self, river: River) -> Int {
  claim result >= 0
  claim if @is_honest(river) { result == @hooks_freed(river) - @casts.size }
  claim if @entries.is_empty() { result == 0 }

  max(@hooks_freed(river) - @casts.size, 0)
}

pub fn Logbook.has_finished(self, river: River) -> Bool {
  claim result == every id in 0..river.points.size { @entries.has(id) }
  claim if @entries.is_empty() { not result }

  @has_marked_all(river.points.size)
}

pub fn Logbook.has_marked_all(self, point_count: Size) -> Bool {
  claim result == every id in 0..point_count { @entries.has(id) }

  for id in 0..point_count {
    if not @has(id) { return false }
  }

  true
}
