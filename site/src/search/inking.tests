import ../river/river { Choice, generate }

test "the boot's ink waits for the last mark, whichever that is, and goes when the marks do" {
  made = generate(Choice {})
  last = each(0..15)
  var logbook = Logbook(), inking = Inking()
  for id in 0..15 {
    if id != last { logbook.record(:found(id)) }
  }

  expect inking.advance(logbook, 10.0) and not inking.advance(logbook, 10.0)
  expect inking.of_river(made) == 0.0 and inking.of_point(last) == 0.0
  for eddy in made.eddies {
    expect inking.of_eddy(eddy) == if logbook.has_charted(eddy) { 1.0 } else { 0.0 }
  }

  logbook.record(:found(last))
  expect inking.advance(logbook, 1.0) and inking.of_river(made) == 0.25
  expect inking.advance(Logbook(), 1.0) and inking.of_river(made) == 0.0
}

test "a hooked boot rises without the streams, stays up as the map is finished, and then can sink" {
  made = generate(Choice {})
  mystery = Mystery(made)
  var logbook = Logbook(), inking = Inking()
  for id in [0, 1, 2, 3, 6, 7, 13, 14] { logbook.record(:found(id)) }
  for (eddy, risen) in [(1, 0.0), (3, 1.0)] {
    _ = fishing.cast(edit logbook, made, mystery, made.eddies[eddy].center)
    _ = inking.advance(logbook, 0.25)
    expect inking.of_boot(made, mystery) == risen and inking.of_river(made) == 0.0
  }

  for id in 0..15 { logbook.record(:found(id)) }
  _ = inking.advance(logbook, 0.25)
  expect inking.of_boot(made, mystery) == 1.0 and inking.of_river(made) > 0.0
  _ = inking.advance(Logbook(), 0.25)
  expect inking.of_boot(made, mystery) == 0.0
}
