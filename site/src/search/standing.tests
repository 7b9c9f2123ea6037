import json
import ../river/river { Choice, generate }

// On the first river, the boot is in eddy 3.
fn standing_after(entries: [Int], casts: [Int] = []) -> Standing? {
  made = generate(Choice {})
  written = casts.map(eddy => json.fill(`{"eddy":?,"marked":4,"misses":0,"hints":0}`, eddy))
  logbook = json.decode<Logbook>(
    "\{\"entries\":{json.encode(entries)},\"misses\":2,\"casts\":[{written.join(",")}]}"
  )
  Outline(made, Mystery(made)).standing(logbook)
}

fn first_points(count: Int) -> List<Int> { List.filled_by(count, id => id) }

test "the boot's eddy isn't named until it's hooked, or the last point is marked" {
  expect standing_after([]) is none
  expect standing_after([7]) == :searching(1, 15)
  expect standing_after(first_points(14), casts: [1]) == :searching(14, 15)
  expect standing_after(first_points(14), casts: [1, 3]) == :hooked("The Slow Waltz", 14, 15)
  expect standing_after(first_points(15), casts: [1]) == :finished("The Slow Waltz", false)
  expect standing_after(first_points(15), casts: [3]) == :finished("The Slow Waltz", true)
}

test "a saved point that the river doesn't have isn't counted" {
  expect standing_after([-1, 15]) is none
  expect standing_after(first_points(14) + [15]) == :searching(14, 15)
}
