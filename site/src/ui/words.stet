// What the page says about the things that are found.
import ../river/river { River }
import ../search/logbook { Outcome }

pub const welcome = "Drag the map under the glass. Mark where the foam stands still: the eye of a whirl, or where a stream divides."

pub fn about_mark(river: River, outcome: Outcome) -> Text {
  match outcome {
    :found(id) if river.points[id].kind == :whirl =>
      "A whirl! The water circles it and never leaves."
    :found(id) => "A dividing point, {whereabouts(river, id)}. Nothing afloat can cross a border."
    :found_before(_) => "That one is already in your notebook."
    :running_water => "The water runs on there."
    :dry_land => "That’s dry land. Still points lie in the water, or right at its edge."
  }
}

// Where a dividing point is.
pub fn whereabouts(river: River, id: Int) -> Text {
  borders = river.borders[id]

  // Where a border leaves a shore, the water does too.
  verb = if borders.all(border => border.is_outgoing) { "leaves" } else { "strikes" }
  shore = river.points[id].shore else return "in open water"
  name = match shore {
    :rock(index) => if river.current.rocks[index].is_pier { "a pier" } else { "a boulder" }
    :north_bank => "the north bank"
    :south_bank => "the south bank"
  }

  "where the stream {verb} {name}"
}
