import ../river/point { Point }
import ../river/river { Choice, generate }
import ./flotsam { Flotsam }

test "the first river's eddies have the traits that its map shows" {
  expect Mystery(generate(Choice {})).haunts.map(haunt => haunt.traits) == [
    [:counterclockwise, :upper, :north, :offshore],
    [:counterclockwise, :middle, :south, :offshore],
    [:counterclockwise, :middle, :north, :backwater],
    [:counterclockwise, :lower, :south, :offshore],
  ]
}

test "a blank map rules out no eddy, and a finished one rules out all but the boot's" {
  expect_one_answer(generate(Choice { number: each(1..=20), length: each(:short, :medium, :long) }))
}

test "any river's clues leave one eddy" (choice: Choice) { expect_one_answer(generate(choice)) }

fn expect_one_answer(made: River) {
  mystery = Mystery(made)
  var finished = Logbook()
  for id in 0..made.points.size { finished.record(:found(id)) }
  for index, haunt in mystery.haunts {
    expect not mystery.is_ruled_out(index, made, Logbook())
    expect mystery.is_ruled_out(index, made, finished) == (index != mystery.hiding_place)
    expect mystery.haunts.count(it => it.name == haunt.name or it.thing == haunt.thing) == 1
  }
}

// Watches a boot go round the eddy, and says what's seen, without traits.stet.
fn observed_traits(made: River, index: Int) -> List<Trait> {
  (current, eddy) = (made.current, made.eddies[index])
  var flotsam = Flotsam(made, index)
  var swept = 0.0
  for _ in 0..100 {
    before = flotsam.boot.at - eddy.center
    flotsam.boot.step(current)
    after = flotsam.boot.at - eddy.center
    swept += before.x * after.y - before.y * after.x
  }

  Point { x, y } = eddy.center
  touches_bank = eddy.rim.points.any(
    at => min(at.y - current.north.y(at.x), current.south.y(at.x) - at.y) < 10.0
  )
  [
    // On the screen, y grows downward.
    if swept > 0.0 { :clockwise } else { :counterclockwise },
    if x < current.length / 3.0 {
      :upper
    } else if x < current.length / 1.5 {
      :middle
    } else {
      :lower
    },
    if y - current.north.y(x) < current.south.y(x) - y { :north } else { :south },
    if touches_bank { :backwater } else { :offshore },
  ]
}

test "on any river, each eddy's traits are what a watcher would see" (choice: Choice) {
  made = generate(choice)
  for index, haunt in Mystery(made).haunts { expect haunt.traits == observed_traits(made, index) }
}
