import json
import ../river/river { Choice, generate }
import ../testing/fixtures { Saved, SavedCast }

// The rules under "Fishing" in README.md, kept as running totals.
data Model {
  marked: Set<Int> = Set(),
  emptied: Set<Int> = Set(),
  hooks: Int = 0,
  misses: u32 = 0,
  hints: u32 = 0,
  caught: Catch? = none,
}

fn Model.is_finished(self, made: River) -> Bool { @marked.size == made.points.size }

fn Model.mark(edit self, made: River, id: Int) {
  if @marked.has(id) { return }
  @marked.add(id)
  shore = made.points[id].shore
  if shore is not some(:rock(_)) { return }
  for other, point in made.points {
    if point.shore == shore and not @marked.has(other) { return }
  }

  @hooks += 1
}

fn Model.has_charted(self, made: River, index: Int) -> Bool {
  (made.eddies[index].corners + [made.eddies[index].whirl]).all(id => @marked.has(id))
}

fn Model.has_crossed_off(self, made: River, mystery: Mystery, index: Int) -> Bool {
  for witness, haunt in mystery.haunts {
    if @has_charted(made, witness) and mystery.haunts[index].traits.any(it => haunt.clue == it) {
      return true
    }
  }

  @emptied.has(index)
}

fn Model.cast(edit self, made: River, mystery: Mystery, eddy: Int?) -> Haul {
  if @caught is not none or @is_finished(made) { return :refused(:boot_is_up) }
  index = eddy else return :refused(:not_charted)
  if not @has_charted(made, index) { return :refused(:not_charted) }
  if @has_crossed_off(made, mystery, index) { return :refused(:crossed_off) }
  if @hooks == 0 { return :refused(:no_hook) }
  @hooks -= 1
  if index != mystery.hiding_place {
    @emptied.add(index)
    return :empty(index)
  }

  @caught = Catch {
    marked: @marked.size,
    empty_casts: @emptied.size,
    misses: @misses,
    hints: @hints,
  }

  :boot
}

// Most steps make several marks, so that a short list of them gets as far as a cast.
type Step =
  | mark(u8)
  | clear_rock(u8)
  | chart_and_cast(u8)
  | cast(u8)
  | cast_in_the_open
  | miss
  | hint
  | reload

// Nothing stands still this far upstream.
const open_water = Point(20.0, 0.0)

fn ids_marked_by(step: Step, made: River) -> List<Int> {
  ids = List.filled_by(made.points.size, id => id)
  match step {
    :mark(n) => [Int(n) % ids.size]
    :clear_rock(n) =>
      ids.filter(id => made.points[id].shore == :rock(Int(n) % made.current.rocks.size))
    :chart_and_cast(n) => {
      eddy = made.eddies[Int(n) % made.eddies.size]
      eddy.corners + [eddy.whirl]
    }
    else => []
  }
}

fn expect_follows_model(made: River, steps: [Step]) {
  mystery = Mystery(made)
  var logbook = Logbook(), model = Model {}

  // Whatever she has cast, she then marks every point.
  for step in steps + List.filled_by(made.points.size, id => Step.mark(u8(id))) {
    for id in ids_marked_by(step, made) {
      _ = logbook.mark(made, made.points[id].at)
      model.mark(made, id)
    }

    match step {
      :chart_and_cast(n) | :cast(n) => {
        index = Int(n) % made.eddies.size
        haul = cast(edit logbook, made, mystery, made.eddies[index].center)
        expect haul == model.cast(made, mystery, index)
      }
      :cast_in_the_open =>
        expect cast(edit logbook, made, mystery, open_water) == model.cast(made, mystery, none)
      :miss => {
        _ = logbook.mark(made, open_water)
        if not model.is_finished(made) { model.misses += 1 }
      }
      :hint => {
        logbook.record_hint()
        model.hints += 1
      }
      :reload => logbook = json.decode<Logbook>(json.encode(logbook))
      :mark(_) | :clear_rock(_) => {}
    }

    expect logbook.hooks_held(made) == model.hooks and catch_in(mystery, logbook) == model.caught
    expect (logbook.entries.size, logbook.misses) == (model.marked.size, model.misses)
    expect is_boot_up(made, mystery, logbook)
      == (model.caught is not none or model.is_finished(made))
    for index in 0..made.eddies.size {
      expect mystery.is_ruled_out(index, made, logbook)
        == model.has_crossed_off(made, mystery, index)
      expect mystery.came_up_empty(index, logbook) == model.emptied.has(index)
    }

    expect not mystery.is_ruled_out(mystery.hiding_place, made, logbook)
  }

  expect logbook.has_finished(made)
}

test "fishing follows a plain model, on any river" (choice: Choice, steps: List<Step>) {
  set_time_limit(120s)
  expect_follows_model(generate(choice), steps)
}

test "it does so when she frees some hooks, and then tries every eddy in turn" {
  set_time_limit(120s)
  made = generate(Choice { number: each(1, 152), length: each(:short, :medium, :long) })
  for rocks in 0..=made.current.rocks.size {
    for first in 0..made.eddies.size {
      freeing = List.filled_by(rocks, rock => Step.clear_rock(u8(rock)))
      trying = List.filled_by(made.eddies.size, i => Step.chart_and_cast(u8(first + i)))
      expect_follows_model(made, freeing + [:miss] + trying + [:miss, :hint, :reload] + trying)
    }
  }
}

test "a cast goes into the eddy whose rim encloses it, right up to that rim" (choice: Choice) {
  made = generate(choice)
  for index, eddy in made.eddies {
    expect made.eddy_at(eddy.center) == index
    expect made.eddy_at(eddy.center + eddy.shortest_radius() * 0.97) == index
    expect made.eddy_at(eddy.center + eddy.shortest_radius() * 1.03) != index
  }
}

test "a damaged save leaves her no fewer hooks than none, and can't cross off the boot's eddy" {
  made = generate(Choice {})
  casts = [-1, 99, 1, 1, 3].map(eddy => SavedCast { eddy, marked: 0 })
  logbook = json.decode<Logbook>(json.encode(Saved { entries: [0, 2], casts }))
  expect logbook.hooks_held(made) == 0 and not Mystery(made).is_ruled_out(3, made, logbook)
}
