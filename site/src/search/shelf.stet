// Every river's logbook, as they're saved together.
import json
import ../river/river { Choice, Length, RiverNumber }
import ./logbook { Logbook }

// Marks that were saved before a river was redrawn would name the wrong points, so it then has
// another title.
pub fn title_of(choice: Choice, is_redrawn: Bool) -> Text {
  edition = if is_redrawn { "-redrawn" } else { "" }
  "{choice.number}-{choice.length.name}{edition}"
}

// The river that a title names, whether or not it's been redrawn.
pub fn choice_in(title: Str) -> Choice? {
  (number, rest) = title.cut('-')
  (length, _) = (try rest).cut('-')
  Choice { number: try RiverNumber.of(try number.to_int()), length: try Length.from_name(length) }
}

pub proof fn title_names_its_river(choice: Choice, is_redrawn: Bool) {
  claim choice_in(title_of(choice, is_redrawn)) == choice
}

// The keys are the rivers' titles, such as "1-short". A logbook that can't be read is left out.
pub fn read_shelf(text: Str) -> Map<Text, Logbook>? {
  json.try_decode<Map<Text, Logbook>>(text) else try salvage(text)
}

fn salvage(text: Str) -> Map<Text, Logbook>? {
  var shelf = Map<Text, Logbook>()
  for title, written in try json.try_decode<Map<Text, json.RawJson>>(text) {
    shelf[title] = written.decode<Logbook>() catch _ { continue }
  }

  shelf
}
