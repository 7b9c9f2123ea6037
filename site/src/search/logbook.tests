import ../river/river { Choice }

fn marked_at(river: River, places: [Point]) -> Logbook {
  var logbook = Logbook()
  for place in places { logbook.record(logbook.judge(river, place)) }
  logbook
}

test "marks on every side of a point make one entry" {
  first = river.generate(Choice {})
  for id, point in first.points {
    ring = List.filled_by(12, i => point.at + Point.toward(F64(i)) * 25.9)
    expect marked_at(first, ring) == Logbook { entries: [id] }
  }
}

test "a mark just out of reach is a miss, and one on land costs nothing" {
  first = river.generate(Choice {})
  expect marked_at(first, [first.eddies[0].center + Point(26.1, 0.0)]) == Logbook { misses: 1 }
  expect marked_at(first, [Point(500.0, 900.0), first.current.rocks[0].shape.center]) == Logbook()
}

test "two tabs that find the same point make one entry" {
  var logbook = Logbook()
  logbook.record(:found(3))
  logbook.record(:found(3))
  expect logbook.entries == [3]
}

test "an eddy needs its whirl and all of its corners" {
  eddy = Eddy { ..river.generate(Choice {}).eddies[0], whirl: 1, corners: [0, 2] }
  expect Logbook { entries: [2, 1, 0] }.has_charted(eddy)
  expect not Logbook { entries: [0, 2] }.has_charted(eddy)
  expect not Logbook { entries: [0, 1] }.has_charted(eddy)
}

expect json.try_decode<Logbook>(`{"entries":[4,2]}`) == Logbook { entries: [4, 2] }
expect json.try_decode<Logbook>(`{"entries":[4,4]}`) is none
