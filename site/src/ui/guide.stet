// The dialog that explains the search.
import widgets/dialog
import widgets/shortcuts
import ./keys
import ./notebook { Hook, Sketch }

pub view Guide(on.close) {
  <dialog.Dialog aria-label="How to read a river" on.close={on.close()}>
    <div class="stack">
      <h2>"How to read a river"</h2>
      <p>
        "The glass shows the living water. Drag to move, scroll or pinch to zoom, and click or tap wherever the foam stands still."
      </p>
      <p class="lesson">
        <Sketch kind={:whirl}/>
        <span><b>"A whirl"</b>" is the eye of an eddy. What circles it never gets out."</span>
      </p>
      <p class="lesson">
        <Sketch kind={:divide}/>
        <span>
          <b>"A dividing point"</b>
          " is where streams meet and part, in open water or against a rock, a pier or a bank. Mark one to draw its borders."
        </span>
      </p>
      <p>
        "Mark a whirl and the dividing points on its rim, and something lost comes up, often with a clue. The boot lies deepest, and rises when the map is finished, unless you hook it first."
      </p>
      <p class="lesson">
        <span class="large"><Hook/></span>
        <span>
          <b>"A hook"</b>
          " is snagged on each pier and boulder. Mark all of that rock’s dividing points to free it. To fish in a charted eddy, choose “Cast here” in its entry, or press C with the cross inside its rim. Each cast spends a hook, and either raises the boot or crosses that eddy off."
        </span>
      </p>
      <details>
        <summary>"Keys"</summary>
        <shortcuts.Sheet commands={keys.commands}/>
      </details>
      <div class="foot">
        <button class="primary" autofocus on.click={on.close()}>"Back to the river"</button>
      </div>
    </div>
  </dialog.Dialog>
}
