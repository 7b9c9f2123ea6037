// What the searcher does, and all that follows from it in her search, the status line and the view.
import widgets/dialog
import ../river/point { Point }
import ../river/reach
import ../search/logbook { Logbook, Outcome }
import ./animations
import ./chimes { Chime }
import ./game
import ./hint_ring
import ./saves
import ./status
import ./viewpoint
import ./words

// Every move that may save something asks this first. She's told if it's too soon.
fn admit_move() -> Bool {
  if saves.are_restored() { return true }
  status.say(words.too_soon)
  false
}

// Only water that can be seen can be marked. A tap on the paper brings the glass there.
pub fn tap(place: Point) {
  if viewpoint.camera.shows(place) { mark(place) } else { viewpoint.look_at(place) }
}

fn mark(place: Point) {
  if not admit_move() { return }
  before = game.logbook
  outcome = game.mark(place)
  status.say(words.about_mark(game.river, game.mystery, game.logbook, outcome, place))
  if outcome == :running_water { animations.drop_leaf(place) }
  chime = chime_for(outcome, before, game.logbook) else return
  if chime == :boot { visit_boot() }
  chimes.play(chime)
}

fn chime_for(outcome: Outcome, before: Logbook, after: Logbook) -> Chime? {
  if outcome == :running_water { return :plop }
  if outcome is not :found(_) { return none }
  if after.has_finished(game.river) { return :boot }
  closes_eddy = game.river.eddies.any(it => after.has_charted(it) and not before.has_charted(it))
  if closes_eddy { :eddy } else { :find }
}

pub fn cast(place: Point) {
  if not admit_move() { return }
  haul = game.cast(place)
  status.say(words.about_cast(game.mystery, haul))
  if haul is not :refused(_) { animations.make_splash(place) }
  match haul {
    :refused(_) => {}
    :empty(_) => chimes.play(:splash)
    :boot => {
      visit_boot()
      chimes.play(:boot)
    }
  }
}

// The view goes to the eddy too, so that she sees the cast.
pub fn cast_into(eddy: Int) {
  whirl = game.river.eddies[eddy].center
  viewpoint.look_at(whirl)
  cast(whirl)
}

pub fn ask_for_hint() {
  if not admit_move() { return }
  hint = hint_ring.ask(viewpoint.camera.center) else return
  status.say(words.about_hint(game.river, hint.id))
  if hint_ring.shown is some(ring) { viewpoint.look_at(ring.center(game.river)) }
}

pub action start_again() {
  skip if running

  if not admit_move() { return }
  is_sure = await dialog.confirm(
    "Start this river again?",
    detail: "Its marks, borders and casts will be rubbed out.",
    accept: "Rub them out",
    is_destructive: true,
  )
  if not is_sure { return }
  game.start_again()
  animations.clear()
  hint_ring.clear()
  status.tell_how_it_stands()
  viewpoint.begin()
}

pub fn visit_reach(index: Int) {
  current = game.river.current
  viewpoint.look_at(current.across(reach.middle_x(current, index), 0.5))
}

pub fn visit(id: Int) { viewpoint.look_at(game.river.points[id].at) }

pub fn visit_boot() { visit(game.river.eddies[game.mystery.hiding_place].whirl) }
