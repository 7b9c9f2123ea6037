// The list of the rivers that she has searched, and how each search stands.
import worker
import ../river/river { Choice, generate }
import ../search/mystery { Mystery }
import ../search/listing
import ../search/standing { RiverSummary, Standing }
import ./address
import ./game
import ./saves
import ./words

// A river's summary is made when its line is first drawn.
var summaries = Map<Choice, RiverSummary>()
var last_busy_frame = 0.0

live saved = listing.list(saves.shelf, saves.recent)
pub live listed = listing.without_blanks(@saved, saves.shelf, @summaries)

pub view YourRivers(on.choose: Choice) {
  <section class="your-rivers" aria-labelledby="your-rivers">
    <h3 id="your-rivers">"Your rivers"</h3>
    <ul tabindex="-1">
      for choice in @listed key choice row_height 52 {
        <li><Line choice={choice} on.choose={on.choose(choice)}/></li>
      }
    </ul>
  </section>
}

view Line(choice: Choice, on.choose) {
  task fill_in { await look_up(choice) }

  <button class="plain line" on.click={on.choose()}>
    <b>{words.name_of(choice)}</b>
    if choice == address.choice { <small class="here">"You’re here"</small> }
    <span class="standing">
      if standing_on(choice) is some(standing) { {words.about_standing(standing)} } else { "…" }
    </span>
  </button>
}

// This is none until the river's summary has been made.
fn standing_on(choice: Choice) -> Standing? {
  listing.standing_on(saves.shelf, choice, try @summaries.get(choice))
}

fn look_up(choice: Choice) {
  if @summaries.has(choice) { return }
  summary = if choice == game.river.choice {
    RiverSummary(game.river, game.mystery)
  } else {
    await make_summary(choice)
  }

  @summaries[choice] = summary
}

// A worker's script can't be loaded offline. The page then makes the rivers itself, one to a frame,
// so that it still hears her in between.
fn make_summary(choice: Choice) -> RiverSummary {
  if await worker.run(() => summary_of(choice)) is some(summary) { return summary }
  var frame = await Window.next_frame()
  while frame == @last_busy_frame { frame = await Window.next_frame() }
  @last_busy_frame = frame
  summary_of(choice)
}

fn summary_of(choice: Choice) -> RiverSummary {
  made = generate(choice)
  RiverSummary(made, Mystery(made))
}
