// The search that's under way.
import ../river/point { Point }
import ../river/river as rivers
import ../search/fishing { Haul, Splash, splash_lifetime }
import ../search/foam { Speck, leaf_lifetime, leaf_tail_size, speck_at }
import ../search/hint as hints { Hint }
import ../search/logbook as logbooks { Logbook, Outcome }
import ../search/mystery as mysteries { Mystery }
import ../search/shelf { title_of }
import ./address
import ./saves
import ./words

pub live river = rivers.generate(address.choice)
pub live mystery = Mystery(@river)

live title = title_of(address.choice, @river.is_redrawn)
pub live logbook: Logbook = saves.shelf.get(@title) else Logbook()
pub live is_finished = @logbook.has_finished(@river)
pub live hooks_held = @logbook.hooks_held(@river)
pub live caught = fishing.catch_in(@mystery, @logbook)
pub live is_boot_up = fishing.is_boot_up(@river, @mystery, @logbook)

pub var message: Text = words.welcome
pub var leaves: List<Speck> = []
pub var splash: Splash? = none
var last_hint: Hint? = none

// A hint goes once its point is marked.
pub live hint = if @last_hint is some(last) and not @logbook.has(last.id) {
  @last_hint
} else {
  none
}

// Whatever shows is on the river that's open, even between one frame and the next.
tested claim if @hint is some(shown) { 0 <= shown.id < @river.points.size }
tested claim every leaf in @leaves { @river.current.is_water(leaf.body.at) }

// The status line never says the opposite of the notebook.
tested claim @message != if @is_finished { words.welcome } else { words.ending(@mystery) }
tested claim @message != if @caught is none { words.hooked(@mystery) } else { words.welcome }

// This doesn't wait for a frame, since keys that were pressed while the river was made come first.
task change_river {
  restart on address.choice

  begin()
}

// Another tab may hook the boot, finish the map, or start it again.
task follow_the_map {
  restart on @is_finished, @is_boot_up

  tell_how_it_stands()
}

// Clears away whatever belonged to the last search.
fn begin() {
  @leaves = []
  @splash = none
  @last_hint = none
  tell_how_it_stands()
}

fn tell_how_it_stands() {
  @message = if @is_finished {
    words.ending(@mystery)
  } else if @is_boot_up {
    words.hooked(@mystery)
  } else {
    words.welcome
  }
}

// Every move that may save something asks this first. She's told if it's too soon.
pub fn admit_move() -> Bool {
  if saves.are_restored() { return true }
  @message = words.too_soon
  false
}

pub fn start_again() {
  saves.change_logbook(@title, it => it = Logbook())
  begin()
}

pub fn mark(place: Point) -> Outcome {
  open_river = @river
  outcome = saves.change_logbook(@title, it => it.mark(open_river, place))
  if outcome is :found(_) { saves.put_first(open_river.choice) }
  @message = words.about_mark(@river, @mystery, @logbook, outcome, place)

  // A miss drops a leaf, which shows where that water goes.
  if outcome == :running_water and speck_at(@river.current, place) is some(leaf) {
    @leaves.push(leaf)
  }

  outcome
}

// The cast is judged against the newest saved logbook, so another tab can't spend the same hook.
pub fn cast(place: Point) -> Haul {
  (open_river, open_mystery) = (@river, @mystery)
  haul = saves.change_logbook(@title, it => fishing.cast(edit it, open_river, open_mystery, place))
  @message = words.about_cast(@mystery, haul)
  if haul is not :refused(_) {
    @splash = Splash { at: place }
    saves.put_first(open_river.choice)
  }

  haul
}

pub fn can_cast_into(eddy: Int) -> Bool {
  fishing.refusal(@river, @mystery, @logbook, eddy) is none
}

// Asking for a hint that can't be made any plainer costs nothing.
pub fn ask_for_hint(near: Point) {
  next = match @hint {
    some(shown) => Hint { id: shown.id, is_tight: true }
    none => hints.nearest_to(near, @river, @logbook) else return
  }

  if @hint != next { saves.change_logbook(@title, it => it.record_hint()) }
  @last_hint = next
  @message = words.about_hint(@river, next.id)
}

pub fn drift_leaves(seconds: F64) {
  for edit leaf in @leaves { leaf.drift(@river.current, seconds, leaf_tail_size) }
  @leaves.retain(leaf => leaf.age < leaf_lifetime)
}

pub fn spread_splash(seconds: F64) {
  last = @splash else return
  age = last.age + seconds
  @splash = if age < splash_lifetime { Splash { ..last, age } } else { none }
}
