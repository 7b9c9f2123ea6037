// The saves that a page test begins with. They don't use the page's own types, so they go on
// spelling what's in people's browsers whatever becomes of those.
import json { Json }

pub data SavedCast { eddy: Int, marked: Int, misses: Int = 0, hints: Int = 0 }
pub SavedCast is Json

// One river's logbook. What's none is left out of the save, as the casts were before fishing.
pub data Saved {
  title: Text = "1-short",
  entries: List<Int>? = none,
  misses: Int? = none,
  hints: Int? = none,
  casts: List<SavedCast>? = none,
}

pub Saved is Json { skip title }

pub fn text_of(logbooks: [Saved]) -> Text { json.encode(Map.of(logbooks, it => (it.title, it))) }

expect text_of([Saved { entries: [5, 5], hints: 1 }, Saved { title: "2-long" }])
  == `{"1-short":{"entries":[5,5],"hints":1},"2-long":{}}`

pub fn first_points(count: Int) -> List<Int> { List.filled_by(count, id => id) }

pub fn one_mark_on_each(count: Int) -> List<Saved> {
  List.filled_by(count, i => Saved { title: "{i + 1}-short", entries: [0] })
}

// The rest are for the first river.
pub const every_point = first_points(15)

// The north pier's hook is free, and Otter's Ladle is charted.
pub const ready_to_cast = Saved { entries: [0, 2, 6, 7] }

// She has cast that hook into Otter's Ladle.
pub const empty_cast = SavedCast { eddy: 1, marked: 4 }
pub const after_empty_cast = Saved { ..ready_to_cast, casts: [empty_cast] }

// She has gone on to chart The Slow Waltz, and to hook the boot there with the south pier's hook.
pub const after_catch = Saved {
  entries: [0, 2, 6, 7, 14, 13, 1, 3],
  casts: [empty_cast, SavedCast { eddy: 3, marked: 8 }],
}

// What the notebook then says.
pub const catch_figures =
  "Hooked in The Slow Waltz with 8 of 15 points marked, after 1 empty cast, 0 misses and 0 hints"

pub fn Saved.and_marks(self, ids: [Int]) -> Saved {
  Saved { ..self, entries: (@entries else []) + ids }
}
