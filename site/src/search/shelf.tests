expect read_shelf("") is none and read_shelf("[]") is none and read_shelf(`{"1-short":`) is none

const damaged_logbooks: List<Text> = [
  `{"entries":[5,5]}`,
  `{"entries":[1.5]}`,
  `{"entries":"all"}`,
  `{"misses":-1}`,
  "[]",
  "null",
  "7",
]

// Each river has its marks, or else none where its logbook is damaged.
test "every sound logbook is read back, whatever lies beside it" (rivers: List<List<u8>?>) {
  var saved = List<Text>(), sound = Map<Text, Logbook>()
  for i, marks in rivers {
    title = "{i + 1}-short"
    if marks is some(ids) {
      var logbook = Logbook()
      for id in ids { logbook.record(:found(id)) }
      sound[title] = logbook
      saved.push("\"{title}\":{json.encode(logbook)}")
    } else {
      saved.push("\"{title}\":{damaged_logbooks[i % damaged_logbooks.size]}")
    }
  }

  expect read_shelf("\{" + saved.join(",") + "}") == sound
}

test "a title names its river" (choice: Choice, is_redrawn: Bool) {
  expect choice_in(title_of(choice, is_redrawn)) == choice
}

expect choice_in(each("", "1", "1-", "0-short", "100000-long", "boot-short", "1-wide")) is none
