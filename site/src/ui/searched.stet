// The rivers that she has searched, and how each search stands.
import worker
import ../river/river { Choice, generate }
import ../search/mystery { Mystery }
import ../search/searches
import ../search/standing { Outline, Standing }
import ./game
import ./saves

// A river's outline is made when its line is first drawn.
var outlines = Map<Choice, Outline>()
var last_busy_frame = 0.0

live saved = searches.list(saves.shelf, saves.recent)
pub live rivers = searches.without_blanks(@saved, saves.shelf, @outlines)

// This is none until the river's outline has been made.
pub fn standing_on(choice: Choice) -> Standing? {
  searches.standing_on(saves.shelf, choice, try @outlines.get(choice))
}

pub fn look_up(choice: Choice) {
  if @outlines.has(choice) { return }
  outline = if choice == game.river.choice {
    Outline(game.river, game.mystery)
  } else {
    await make_outline(choice)
  }

  @outlines[choice] = outline
}

// A worker's script can't be loaded offline. The page then makes the rivers itself, one to a frame,
// so that it still hears her in between.
fn make_outline(choice: Choice) -> Outline {
  if await worker.run(() => outline_of(choice)) is some(outline) { return outline }
  var frame = await Window.next_frame()
  while frame == @last_busy_frame { frame = await Window.next_frame() }
  @last_busy_frame = frame
  outline_of(choice)
}

fn outline_of(choice: Choice) -> Outline {
  made = generate(choice)
  Outline(made, Mystery(made))
}
