// Where Lost Boots Go: chart a river's eddies, and find the one that holds the boot.
import widgets/dialog
import ./ui/address
import ./ui/chimes
import ./ui/double_clicks
import ./ui/game
import ./ui/hint_ring
import ./ui/keys
import ./ui/notebook { Notebook }
import ./ui/saves
import ./ui/stage { Stage }

// Marks are never rubbed out unless she has said that she's sure.
claim before game.start_again() { dialog.confirm returned true }

// Nothing is saved over what a crash took, until that has come back. The sound's switch and the
// last river that was open are kept apart from her searches, and needn't wait.
claim before game.mark(_) { saves.are_restored returned true }
claim before game.cast(_) { saves.are_restored returned true }
claim before hint_ring.ask(_) { saves.are_restored returned true }
claim before game.start_again() { saves.are_restored returned true }

claim never uses Storage.set except [
  game.mark,
  game.cast,
  hint_ring.ask,
  game.start_again,
  chimes.toggle,
  address.remember,
]

view Page() {
  <double_clicks.Main class="light" on.keydown={keys.press(event)}>
    <Stage/>
    <Notebook/>
    <dialog.ConfirmDialog/>
  </double_clicks.Main>
}
