// The buttons in the corner of the map.
import icons { Icon }
import ./chooser { Chooser }
import ./game
import ./moves

pub view Toolbar() {
  var is_choosing = false

  <div class="tools">
    <button disabled={game.is_finished} on.click={moves.ask_for_hint()}>
      <Icon name={icons.lightbulb}/>"Hint"
    </button>
    <button aria-label="Another river" on.click={@is_choosing = true}>
      <Icon name={icons.map}/><span class="wide-only">"Another river"</span>
    </button>
  </div>
  if @is_choosing { <Chooser on.close={@is_choosing = false}/> }
}
