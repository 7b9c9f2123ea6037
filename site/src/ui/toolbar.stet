// The buttons along the foot of the map.
import icons { Icon }
import extra/zoomable/buttons
import widgets/tooltips
import ./chimes
import ./chooser { Chooser }
import ./game
import ./guide { Guide }
import ./moves
import ./viewpoint

pub view Toolbar() {
  var is_choosing = false
  var is_reading = false

  <div class="toolbar">
    <div>
      <button disabled={game.is_finished} on.click={moves.ask_for_hint()}>
        <Icon name={icons.lightbulb}/>"Hint"
      </button>
      <button aria-label="Another river" on.click={@is_choosing = true}>
        <Icon name={icons.map}/><span class="wide-only">"Another river"</span>
      </button>
      <button
        class="icon"
        aria-label="How to search"
        data-tip="How to search"
        on.click={@is_reading = true}
      >
        <Icon name={icons.circle_question_mark}/>
      </button>
      <button
        class="icon"
        aria-label="Sound"
        aria-pressed={chimes.is_on}
        data-tip="Sound"
        on.click={chimes.toggle()}
      >
        <Icon name={if chimes.is_on { icons.volume_2 } else { icons.volume_x }}/>
      </button>
    </div>
    <buttons.Buttons
      can_zoom_in={viewpoint.can_zoom_in}
      can_zoom_out={viewpoint.can_zoom_out}
      on.zoom={viewpoint.zoom(value)}
    />
  </div>
  <tooltips.Tooltips/>
  if @is_reading { <Guide on.close={@is_reading = false}/> }
  if @is_choosing { <Chooser on.close={@is_choosing = false}/> }
}
