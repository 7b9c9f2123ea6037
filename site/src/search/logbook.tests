import extra/gestures { Motion }
import ../river/river { Choice }
import ../testing/places { opening_place }
import ./camera { Camera }
import ./hint { Hint }

fn marked_at(river: River, places: [Point]) -> Logbook {
  var logbook = Logbook()
  for place in places { _ = logbook.mark(river, place) }
  logbook
}

test "marks on every side of a point make one entry" {
  expect_one_entry_each(river.generate(Choice {}))
}

test "they do so on any river" (choice: Choice) { expect_one_entry_each(river.generate(choice)) }

fn expect_one_entry_each(made: River) {
  for id, point in made.points {
    ring = List.filled_by(12, i => point.at + Point.toward(F64(i)) * 25.9)
    expect marked_at(made, ring) == Logbook { entries: [id] }
  }
}

test "any river is finished by taking hints, and by no mark before the last" (choice: Choice) {
  made = river.generate(choice)
  var logbook = Logbook(), camera = Camera { center: opening_place }
  for _ in made.points {
    expect not logbook.has_finished(made)
    wide = hint.nearest_to(camera.center, made, logbook) else panic("no hint")
    place = Hint { ..wide, is_tight: true }.center(made)
    expect wide.center(made).distance_to(place) < wide.radius()

    // She drags the point under the cross, where it mustn't be behind the bridge.
    camera.follow(
      Motion { x: 0.0, y: 0.0, dx: camera.center.x - place.x, dy: camera.center.y - place.y },
      made.current.length,
    )
    expect camera.center.distance_to(place) < 1e-6 and not (300.0 < place.x < 380.0)
    for _ in 0..2 { _ = logbook.mark(made, camera.center) }
  }

  expect logbook.has_finished(made) and logbook.misses == 0
  expect made.eddies.all(eddy => logbook.has_charted(eddy))
  expect logbook.entries_of(made, :whirl).sorted() == made.eddies.map(eddy => eddy.whirl)
}

test "a mark just out of reach is a miss, and one on land costs nothing" {
  first = river.generate(Choice {})
  expect marked_at(first, [first.eddies[0].center + Point(26.1, 0.0)]) == Logbook { misses: 1 }
  expect marked_at(first, [Point(500.0, 900.0), first.current.rocks[0].shape.center]) == Logbook()
}

// This goes by plain numbers, so it also checks that the deck reaches from bank to bank.
test "on any river, no mark under the bridge is a miss, and one beside it is" (choice: Choice) {
  made = river.generate(choice)
  for y in -780..=780 by 3 {
    for x in [313.9, 314.0, 340.0, 366.0, 366.1] {
      place = Point(x, F64(y))
      is_in_reach = made.points.any(point => point.at.distance_to(place) <= 26.0)
      is_in_the_open = not (314.0 <= x <= 366.0) and made.current.is_water(place)
      logbook = marked_at(made, [place])
      expect logbook.entries.size == if is_in_reach { 1 } else { 0 }
      expect logbook.misses == if is_in_the_open and not is_in_reach { 1 } else { 0 }
    }
  }
}

test "a point that's recorded twice has one entry" {
  var logbook = Logbook()
  logbook.record(:found(3))
  logbook.record(:found(3))
  expect logbook.entries == [3]
}

test "an eddy needs its whirl and all of its corners" {
  eddy = Eddy { ..river.generate(Choice {}).eddies[0], whirl: 1, corners: [0, 2] }
  expect Logbook { entries: [2, 1, 0] }.has_charted(eddy)
  expect not Logbook { entries: [0, 2] }.has_charted(eddy)
  expect not Logbook { entries: [0, 1] }.has_charted(eddy)
}

expect json.try_decode<Logbook>(`{"entries":[4,2]}`) == Logbook { entries: [4, 2] }
expect json.try_decode<Logbook>(`{"entries":[4,4]}`) is none

test "on any river, each rock gives one hook, at the last of its own points" (choice: Choice) {
  made = river.generate(choice)
  var logbook = Logbook()
  for index, rock in made.current.rocks {
    // This finds the rock's points by where they are, and not by what they say of their shore.
    for point in made.points.filter(it => rock.shape.spread(it.at).value < 1.01) {
      expect logbook.hooks_freed(made) == index
      _ = logbook.mark(made, point.at)
    }

    expect logbook.hooks_freed(made) == index + 1
  }

  for point in made.points { _ = logbook.mark(made, point.at) }
  expect logbook.hooks_freed(made) == made.current.rocks.size
}
