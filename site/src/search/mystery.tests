import ../river/river { Choice, generate }

test "the first river's eddies have the traits that its map shows" {
  expect Mystery(generate(Choice {})).haunts.map(haunt => haunt.traits) == [
    [:counterclockwise, :upper, :north, :offshore],
    [:counterclockwise, :middle, :south, :offshore],
    [:counterclockwise, :middle, :north, :backwater],
    [:counterclockwise, :lower, :south, :offshore],
  ]
}

test "a blank map rules out no eddy, and a finished one rules out all but the boot's" {
  made = generate(Choice { number: each(1..=20), length: each(:short, :medium, :long) })
  mystery = Mystery(made)
  var finished = Logbook()
  for id in 0..made.points.size { finished.record(:found(id)) }
  for index, haunt in mystery.haunts {
    expect not mystery.is_ruled_out(index, made, Logbook())
    expect mystery.is_ruled_out(index, made, finished) == (index != mystery.hiding_place)
    expect mystery.haunts.count(it => it.name == haunt.name or it.thing == haunt.thing) == 1
  }
}
