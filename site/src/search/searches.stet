// Which rivers she has searched, and in what order they're listed.
import ../river/river { Choice }
import ./logbook { Logbook }
import ./shelf as shelves { choice_in, title_of }
import ./standing { Outline, Standing }

// `recent` has the rivers that she has added a mark or a cast to, with the latest at its end.
pub fn note_addition(edit recent: List<Choice>, choice: Choice) {
  recent.retain(other => other != choice)
  recent.push(choice)
}

// This goes by what's saved alone, since making every river would take too long.
pub fn list(shelf: Map<Text, Logbook>, recent: [Choice]) -> List<Choice> {
  var searched = Set<Choice>()
  for title, _ in shelf {
    choice = choice_in(title) else continue
    if has_entry(shelf, choice) { searched.add(choice) }
  }

  in_order(searched, recent)
}

fn has_entry(shelf: Map<Text, Logbook>, choice: Choice) -> Bool {
  is_redrawn = shelf.has(title_of(choice, true))
  logbook = shelf.get(title_of(choice, is_redrawn)) else return false
  not logbook.entries.is_empty()
}

// A river's outline may show that its notebook is blank after all, as when all her marks are from
// before it was redrawn.
pub fn without_blanks(
  listed: [Choice],
  shelf: Map<Text, Logbook>,
  outlines: Map<Choice, Outline>,
) -> List<Choice> {
  listed.filter(choice => {
    outline = outlines.get(choice) else return true
    standing_on(shelf, choice, outline) is not none
  })
}

pub fn standing_on(shelf: Map<Text, Logbook>, choice: Choice, outline: Outline) -> Standing? {
  outline.standing(try shelf.get(title_of(choice, outline.is_redrawn)))
}

// Rivers that she hasn't added to since there was a list have no turn, and come last.
fn in_order(choices: Set<Choice>, recent: [Choice]) -> List<Choice> {
  var turns = Map<Choice, Int>()
  for i, choice in recent { turns[choice] = i + 1 }
  var sorted = List<Choice>()
  for choice in choices { sorted.push(choice) }
  sorted.sort_by(it => (-(turns.get(it) else 0), it.number, Int(it.length)))
  sorted
}
