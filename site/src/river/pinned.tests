// A logbook saves each mark as a position in its river's list of points. So if a test here fails,
// people's saved marks would move. Undo the change, or else give the logbooks a new storage key.
import crc
import ./river { Choice, Length, generate }

fn listing(choice: Choice) -> Text {
  made = generate(choice)
  expect not made.is_redrawn
  made.points.map(it => "{it.kind.name} {it.at.x.round()} {it.at.y.round()}").join(", ")
}

test "the first river has the points that it had when people saved their marks" {
  expect listing(Choice {}).split_text(", ").list() == [
    "divide 257 -96", "divide 259 184", "divide 403 -58", "divide 420 215", "divide 574 -157",
    "whirl 582 -62", "whirl 886 152", "divide 923 41", "divide 1037 -440", "whirl 1210 -501",
    "divide 1397 -499", "divide 1417 113", "divide 1516 156", "divide 1617 38", "whirl 1651 135",
  ]
}

// It takes many rivers to notice a change in which layouts are thrown away.
fn checksum(length: Length) -> u32 {
  var sum: u32 = 0
  for number in 1..=40 { sum = crc.crc32(sum, listing(Choice { number, length })) }
  crc.crc32(sum, listing(Choice { number: 99_999, length }))
}

test "so have the first forty rivers of each length, and the last" {
  set_time_limit(120s)
  (length, saved) = each((Length.short, 944289327), (:medium, 2176340775), (:long, 3052421579))
  expect checksum(length) == saved
}
