// Where Lost Boots Go: chart a river's eddies, and find the one that holds the boot.
import widgets/dialog
import ./ui/cover { Cover }
import ./ui/game
import ./ui/keys
import ./ui/notebook { Notebook }
import ./ui/stage { Stage }

// Marks are never rubbed out unless she has said that she's sure.
claim before game.start_again() { dialog.confirm returned true }

view Page() {
  <main class="light" on.keydown={keys.press(event)}>
    <Stage/>
    <Notebook/>
    <Cover/>
    <dialog.ConfirmDialog/>
  </main>
}
