// Every river's logbook, as they're saved together.
import json
import ./logbook { Logbook }

// The keys are the rivers' titles, such as "1-short".
pub fn read_shelf(text: Str) -> Map<Text, Logbook>? { json.try_decode<Map<Text, Logbook>>(text) }
