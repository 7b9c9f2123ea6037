import json
import ../river/river { Choice, generate }
import ../testing/fixtures { Saved, SavedCast, first_points }

// On the first river, the boot is in eddy 3.
fn standing_after(entries: [Int], casts: [Int] = []) -> Standing? {
  made = generate(Choice {})
  saved = Saved { entries, misses: 2, casts: casts.map(eddy => SavedCast { eddy, marked: 4 }) }
  logbook = json.decode<Logbook>(json.encode(saved))
  RiverSummary(made, Mystery(made)).standing(logbook)
}

test "the boot's eddy isn't named until it's hooked, or the last point is marked" {
  expect standing_after([]) is none
  expect standing_after([7]) == :searching(1, 15)
  expect standing_after(first_points(14), casts: [1]) == :searching(14, 15)
  expect standing_after(first_points(14), casts: [1, 3]) == :hooked("The Slow Waltz", 14, 15)
  expect standing_after(first_points(15), casts: [1]) == :finished("The Slow Waltz", false)
  expect standing_after(first_points(15), casts: [3]) == :finished("The Slow Waltz", true)
}

test "a saved point that the river doesn't have isn't counted" {
  expect standing_after([-1, 15]) is none
  expect standing_after(first_points(14) + [15]) == :searching(14, 15)
}
