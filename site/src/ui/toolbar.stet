// The buttons in the corner of the map.
import icons { Icon }
import ./game
import ./moves

pub view Toolbar() {
  <div class="tools">
    <button disabled={game.is_finished} on.click={moves.ask_for_hint()}>
      <Icon name={icons.lightbulb}/>"Hint"
    </button>
  </div>
}
