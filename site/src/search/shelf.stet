// Every river's logbook, as they're saved together.
import json
import ./logbook { Logbook }

// The keys are the rivers' titles, such as "1-short". A logbook that can't be read is left out.
pub fn read_shelf(text: Str) -> Map<Text, Logbook>? {
  json.try_decode<Map<Text, Logbook>>(text) else try salvage(text)
}

fn salvage(text: Str) -> Map<Text, Logbook>? {
  var shelf = Map<Text, Logbook>()
  for title, written in try json.try_decode<Map<Text, json.RawJson>>(text) {
    shelf[title] = written.decode<Logbook>() catch _ { continue }
  }

  shelf
}
