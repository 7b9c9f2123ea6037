import ../river/river { Choice, generate }

// What the status line says of the last of these marks.
fn news_after(choice: Choice, ids: [Int]) -> Text {
  made = generate(choice)
  var logbook = Logbook(), news = ""
  for id in ids {
    place = made.points[id].at
    outcome = logbook.mark(made, place)
    news = about_mark(made, Mystery(made), logbook, outcome, place)
  }

  news
}

// Points 14 and 18 are on the rims of both Otter's Ladle and The Cauldron, whose whirls are 16
// and 17.
const twins = Choice { number: 152, length: :medium }

test "a mark that charts two eddies tells of both, and one that charts one of them doesn't" {
  duck = "Otter’s Ladle is charted, and up bobs a rubber duck. “The boot’s whirl isn’t on the north side.”"
  bottle = "The Cauldron is charted, and up bobs a corked bottle. “The boot doesn’t circle counterclockwise.”"
  expect news_after(twins, [16, 17, 14, 18]) == "{duck} {bottle}"
  expect news_after(twins, [17, 14, 18]) == bottle
  expect news_after(twins, [17, 14, 18, 16]) == duck
}

test "a dividing point names its reach, and each eddy on whose rim it is once that whirl is marked" {
  made = generate(twins)
  var logbook = Logbook()
  for (id, expected) in [
    (14, "middle reach"),
    (13, "middle reach"),
    (17, "middle reach, on the rim of The Cauldron"),
    (16, "middle reach, on the rims of Otter’s Ladle and The Cauldron"),
  ] {
    logbook.record(:found(id))
    expect bearings(made, Mystery(made), logbook, 14) == expected
  }

  // The reach is the point's own, though both whirls are in the middle one.
  expect bearings(made, Mystery(made), logbook, 18)
    == "lower reach, on the rims of Otter’s Ladle and The Cauldron"
}

test "the last of a rock's points, and no other, says that its hook is free" {
  expect news_after(Choice {}, [12])
    == "A dividing point, where the stream leaves a boulder. Nothing afloat can cross a border."
  expect news_after(Choice {}, [12, 11])
    .ends_with("That frees the hook that was snagged on the boulder.")
  expect news_after(Choice {}, [12, 11, 11]) == "That one is already in your notebook."
}
