// Where Lost Boots Go: chart a river's eddies, and find the one that holds the boot.
import ./ui/notebook { Notebook }
import ./ui/stage { Stage }

view Page() {
  <main class="light">
    <Stage/>
    <Notebook/>
  </main>
}
