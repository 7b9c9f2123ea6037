// The search that's under way: the open river, and its logbook.
import ../river/point { Point }
import ../river/river as rivers
import ../search/fishing { Haul }
import ../search/logbook as logbooks { Logbook, Outcome }
import ../search/mystery as mysteries { Mystery }
import ../search/shelf { title_of }
import ./address
import ./saves

pub live river = rivers.generate(address.choice)
pub live mystery = Mystery(@river)

live title = title_of(address.choice, @river.is_redrawn)
pub live logbook = saves.logbook_of(@title)
pub live is_finished = @logbook.has_finished(@river)
pub live hooks_held = @logbook.hooks_held(@river)
pub live caught = fishing.catch_in(@mystery, @logbook)
pub live is_boot_up = fishing.is_boot_up(@river, @mystery, @logbook)

pub fn can_cast_into(eddy: Int) -> Bool {
  fishing.refusal(@river, @mystery, @logbook, eddy) is none
}

pub fn mark(place: Point) -> Outcome {
  open_river = @river
  outcome = saves.change_logbook(@title, it => it.mark(open_river, place))
  if outcome is :found(_) { saves.put_first(open_river.choice) }
  outcome
}

// The cast is judged against the newest saved logbook, so another tab can't spend the same hook.
pub fn cast(place: Point) -> Haul {
  (open_river, open_mystery) = (@river, @mystery)
  haul = saves.change_logbook(@title, it => fishing.cast(edit it, open_river, open_mystery, place))
  if haul is not :refused(_) { saves.put_first(open_river.choice) }
  haul
}

pub fn record_hint() { saves.change_logbook(@title, it => it.record_hint()) }

pub fn start_again() { saves.change_logbook(@title, it => it = Logbook()) }
