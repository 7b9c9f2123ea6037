// What the browser keeps of her searches. No other file can reach these two slots.
//
// A save is safe when both of these hold:
// - What a crash took is back. That comes a moment after the page opens, and a save that's made
//   before then is built on older ones, and takes their place for good. So each move that may save
//   begins by asking `are_restored`, and the claims in app.stet prove that none skips it.
// - It's built on the newest saved value, which another tab may have written. So a change is passed
//   in as a function, which the slot applies to that value.
import storage
import ../river/river { Choice }
import ../search/logbook { Logbook }
import ../search/listing
import ../search/shelf as shelves { read_shelf }

// Earlier versions of the page saved in `:local`, so that's what she has until her next mark.
var earlier_shelf = read_shelf(Storage.get(:local, "logbooks") else "") else Map<Text, Logbook>()

// Each river has its own logbook, which every tab shares. Only this area outlasts a crash.
live shelf_slot = storage.slot("logbooks", @earlier_shelf, from_text: read_shelf, area: :unsent)
pub live shelf = @shelf_slot.value

// The order of her rivers is saved by itself, where an earlier version of the page can't drop it.
live recent_slot = storage.slot("recent-rivers", List<Choice>(), area: :unsent)
pub live recent = @recent_slot.value

var has_waited = false

// No event says that there was nothing to put back. But Storage answers about a file only once it
// has put back what there is, so any file will do. test/killed_browser.mjs checks that.
task wait_for_storage {
  _ = await Storage.get_file("none")
  @has_waited = true
}

pub fn are_restored() -> Bool { @has_waited }

// This reads the slot itself, so that a move doesn't wait for all of `shelf` to be worked out.
pub fn logbook_of(title: Str) -> Logbook { @shelf_slot.value.get(title) else Logbook() }

// `change` runs again if another tab saves meanwhile, so it can't use a var.
pub fn change_logbook<R: Owned>(title: Str, change: pure fn(edit Logbook) -> R) -> R {
  @shelf_slot.change(it => change(edit it.get_or_insert(title, Logbook())))
}

pub fn put_first(choice: Choice) {
  @recent_slot.change(it => listing.note_addition(edit it, choice))
}
