// Which rivers she has searched, and in what order they're listed.
import ../river/river { Choice }
import ./logbook { Logbook }
import ./shelf as shelves { choice_in, title_of }
import ./standing { RiverSummary, Standing }

// `recent` has the rivers that she has added a mark or a cast to, with the latest at its end.
pub fn note_addition(edit recent: List<Choice>, choice: Choice) {
  claim recent == (old recent).filter(other => other != choice) + [choice]

  recent.retain(other => other != choice)
  recent.push(choice)
}

// This goes by what's saved alone, since making every river would take too long.
pub fn list(shelf: Map<Text, Logbook>, recent: [Choice]) -> List<Choice> {
  claim has_no_repeat(result) and is_in_order(result, recent)
  claim every choice: Choice { result.has(choice) == seems_to_have_entry(shelf, choice) }

  var searched = Set<Choice>()
  for title, _ in shelf {
    invariant every it: Choice {
      if searched.has(it) { seems_to_have_entry(shelf, it) }
    }

    invariant every seen, _ in shelf {
      if not _rest.has(seen) and choice_in(seen) is some(it) and seems_to_have_entry(shelf, it) {
        searched.has(it)
      }
    }

    choice = choice_in(title) else continue
    if seems_to_have_entry(shelf, choice) { searched.add(choice) }
  }

  prove every it: Choice {
    if seems_to_have_entry(shelf, it) { searched.has(it) }
  } by {
    shelves.title_names_its_river(it, shelf.has(title_of(it, true)))
  }

  in_order(searched, recent)
}

spec fn has_no_repeat(choices: [Choice]) -> Bool {
  every later in 0..choices.size {
    every earlier in 0..later { choices[earlier] != choices[later] }
  }
}

spec fn is_in_order(choices: [Choice], recent: [Choice]) -> Bool {
  every i in 1..choices.size { may_come_before(choices[i - 1], choices[i], recent) }
}

spec fn may_come_before(a: Choice, b: Choice, recent: [Choice]) -> Bool {
  if recent.has(b) {
    every j in 0..recent.size {
      if recent[j] == b { recent[j..].has(a) }
    }
  } else {
    recent.has(a)
      or a.number < b.number
      or (a.number == b.number and Int(a.length) <= Int(b.length))
  }
}

// This is a guess, since only making a river shows whether it was redrawn, and which points it has.
// It's taken to be redrawn if she has a logbook with that title. `without_blanks` mends the guess.
fn seems_to_have_entry(shelf: Map<Text, Logbook>, choice: Choice) -> Bool {
  seems_redrawn = shelf.has(title_of(choice, true))
  logbook = shelf.get(title_of(choice, seems_redrawn)) else return false
  not logbook.entries.is_empty()
}

// A river's summary may show that its notebook is blank after all, as when all her marks are from
// before it was redrawn.
pub fn without_blanks(
  listed: [Choice],
  shelf: Map<Text, Logbook>,
  summaries: Map<Choice, RiverSummary>,
) -> List<Choice> {
  claim if has_no_repeat(listed) { has_no_repeat(result) }

  listed.filter(choice => {
    summary = summaries.get(choice) else return true
    standing_on(shelf, choice, summary) is not none
  })
}

pub fn standing_on(shelf: Map<Text, Logbook>, choice: Choice, summary: RiverSummary) -> Standing? {
  summary.standing(try shelf.get(title_of(choice, summary.is_redrawn)))
}

// Rivers that she hasn't added to since there was a list have no turn, and come last.
fn in_order(choices: Set<Choice>, recent: [Choice]) -> List<Choice> {
  claim has_no_repeat(result) and is_in_order(result, recent)
  claim every choice: Choice { result.has(choice) == choices.has(choice) }

  var turns = Map<Choice, Int>()
  for i, choice in recent {
    invariant every j in 0..i { (turns.get(recent[j]) else 0) > j }
    invariant every it, turn in turns { 1 <= turn <= i and recent[turn - 1] == it }

    turns[choice] = i + 1
  }

  var sorted = List<Choice>()
  for choice in choices { sorted.push(choice) }
  sorted.sort_by(it => (-(turns.get(it) else 0), it.number, Int(it.length)))
  sorted
}
