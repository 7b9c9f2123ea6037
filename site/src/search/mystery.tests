import ../river/current { Current }
import ../river/point { Point }
import ../river/river { Choice, generate }
import ./flotsam { Flotsam }

test "the first river's eddies have the traits that its map shows" {
  expect Mystery(generate(Choice {})).haunts.map(haunt => haunt.traits) == [
    [:counterclockwise, :upper, :north, :offshore],
    [:counterclockwise, :middle, :south, :offshore],
    [:counterclockwise, :middle, :north, :backwater],
    [:counterclockwise, :lower, :south, :offshore],
  ]
}

test "a blank map rules out no eddy, and a finished one rules out all but the boot's" {
  expect_one_answer(generate(Choice { number: each(1..=20), length: each(:short, :medium, :long) }))
}

test "any river's clues leave one eddy" (choice: Choice) { expect_one_answer(generate(choice)) }

fn expect_one_answer(made: River) {
  mystery = Mystery(made)
  var finished = Logbook()
  for id in 0..made.points.size { finished.record(:found(id)) }
  for index, haunt in mystery.haunts {
    expect not mystery.is_ruled_out(index, made, Logbook())
    expect mystery.is_ruled_out(index, made, finished) == (index != mystery.hiding_place)
    expect mystery.haunts.count(it => it.name == haunt.name or it.thing == haunt.thing) == 1
  }
}

fn observed_reach(current: Current, at: Point) -> Trait {
  if at.x < current.length / 3.0 { return :upper }
  if at.x < current.length / 1.5 { :middle } else { :lower }
}

fn observed_side(current: Current, at: Point) -> Trait {
  if at.y - current.north.y(at.x) < current.south.y(at.x) - at.y { :north } else { :south }
}

// Watches a boot go round the eddy, and says what's seen, without traits.stet.
fn observed_traits(made: River, index: Int) -> List<Trait> {
  (current, eddy) = (made.current, made.eddies[index])
  var flotsam = Flotsam(made, index)
  var swept = 0.0
  for _ in 0..100 {
    before = flotsam.boot.at - eddy.center
    flotsam.boot.step(current)
    after = flotsam.boot.at - eddy.center
    swept += before.x * after.y - before.y * after.x
  }

  touches_bank = eddy.rim.points.any(
    at => min(at.y - current.north.y(at.x), current.south.y(at.x) - at.y) < 10.0
  )
  [
    // On the screen, y grows downward.
    if swept > 0.0 { :clockwise } else { :counterclockwise },
    observed_reach(current, eddy.center),
    observed_side(current, eddy.center),
    if touches_bank { :backwater } else { :offshore },
  ]
}

test "on any river, each eddy's traits are what a watcher would see" (choice: Choice) {
  made = generate(choice)
  for index, haunt in Mystery(made).haunts { expect haunt.traits == observed_traits(made, index) }
}

// What a clue's words deny. This reads the sentence as she would, and not the trait behind it.
table denied_by(words: Str) -> Trait? {
  "doesn’t circle clockwise."        => :clockwise
  "doesn’t circle counterclockwise." => :counterclockwise
  "isn’t in the upper reach."        => :upper
  "isn’t in the middle reach."       => :middle
  "isn’t in the lower reach."        => :lower
  "isn’t on the north side."         => :north
  "isn’t on the south side."         => :south
  "isn’t in a backwater."            => :backwater
  "isn’t offshore."                  => :offshore
  else                               => none
}

// What's said of the boot has to be true wherever it floats, and not just of the whirl it circles.
fn expect_true_clues(made: River) {
  mystery = Mystery(made)
  of_whirl = observed_traits(made, mystery.hiding_place)
  var of_boot = Set.of(of_whirl)
  var boot = Flotsam(made, mystery.hiding_place).boot
  for _ in 0..600 {
    boot.step(made.current)
    of_boot.add(observed_reach(made.current, boot.at))
    of_boot.add(observed_side(made.current, boot.at))
  }

  for clue in mystery.haunts.filter_map(haunt => haunt.clue) {
    if clue.denial.strip_prefix("The boot’s whirl ") is some(words) {
      expect denied_by(words) == clue and not of_whirl.has(clue)
    } else {
      words = clue.denial.strip_prefix("The boot ") else panic("a clue about something else")
      expect denied_by(words) == clue and not of_boot.has(clue)
    }
  }
}

test "a clue is true of a boot that circles across the line between two reaches" {
  expect_true_clues(generate(Choice { number: 3, length: :long }))
}

test "on any river, every clue is true as it's worded" (choice: Choice) {
  expect_true_clues(generate(choice))
}
