// Where Lost Boots Go: chart a river's eddies, and find the one that holds the boot.
import widgets/dialog
import ./ui/keys
import ./ui/notebook { Notebook }
import ./ui/stage { Stage }

view Page() {
  <main class="light" on.keydown={keys.press(event)}>
    <Stage/>
    <Notebook/>
    <dialog.ConfirmDialog/>
  </main>
}
