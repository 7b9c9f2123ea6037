// What the page says about the things that are found.
import ../river/current { Rock }
import ../river/point { Point }
import ../river/river { Choice, River, mark_reach }
import ../search/fishing { Catch, Haul, Refusal }
import ../search/hint
import ../search/logbook { Logbook, Outcome }
import ../search/mystery { Haunt, Mystery }
import ../search/standing { Standing }
import ../search/things { excuse }
import ../search/traits { reach_of }

pub const welcome = "Drag the map under the glass. Click where the foam stands still: the eye of a whirl, or where a stream divides. Free a rock’s hook, and you can fish for the boot."

pub const too_soon = "Your notebook was still opening, so that didn’t count. Try it again."

pub fn name_of(choice: Choice) -> Text { "River {choice.number} · {choice.length.label}" }

// The logbook already has the mark.
pub fn about_mark(
  river: River,
  mystery: Mystery,
  logbook: Logbook,
  outcome: Outcome,
  place: Point,
) -> Text {
  match outcome {
    :found(_) if logbook.has_finished(river) => ending(mystery)
    :found(id) => about_find(river, mystery, logbook, id)
    :found_before(_) => "That one is already in your notebook."
    :running_water if is_near_miss(river, logbook, place) =>
      "Close, but the water still moves there. Watch the leaf."
    :running_water => "The water runs on there. Watch where it takes the leaf."
    :dry_land => "That’s dry land. Still points lie in the water, or right at its edge."
    :bridge => "That’s the bridge. No still point lies under it."
  }
}

fn is_near_miss(river: River, logbook: Logbook, place: Point) -> Bool {
  nearest = hint.nearest_to(place, river, logbook) else return false
  river.points[nearest.id].at.distance_to(place) < 2.0 * mark_reach
}

fn about_find(river: River, mystery: Mystery, logbook: Logbook, id: Int) -> Text {
  // A dividing point may be on two rims, and chart both eddies.
  var news = List<Text>()
  for i, eddy in river.eddies {
    haunt = mystery.haunts[i]
    if logbook.has_charted(eddy) and (eddy.whirl == id or eddy.corners.has(id)) {
      news.push("{haunt.name} is charted, and up bobs {haunt.thing.label}. {testimony(haunt)}")
    } else if eddy.whirl == id {
      corners = if eddy.corners.size == 1 { "point" } else { "points" }
      news.push("A whirl: {haunt.name}. Now find the dividing {corners} on its rim.")
    }
  }

  if news.is_empty() {
    news.push("A dividing point, {whereabouts(river, id)}. Nothing afloat can cross a border.")
  }

  if river.points[id].shore is some(:rock(rock)) and logbook.has_freed(river, rock) {
    news.push("That frees the hook that was snagged on the {noun_for(river.current.rocks[rock])}.")
  }

  news.join(" ")
}

pub fn about_cast(mystery: Mystery, haul: Haul) -> Text {
  match haul {
    :refused(reason) => about_refusal(reason)
    :empty(eddy) => "The hook comes up empty. The boot isn’t in {mystery.haunts[eddy].name}."
    :boot => hooked(mystery)
  }
}

table about_refusal(reason: Refusal) -> Str {
  :boot_is_up  => "The boot is already up, so there’s nothing left to fish for."
  :not_charted => "The cross isn’t in a charted eddy. Mark a whirl and its dividing points, then cast inside its rim."
  :crossed_off => "That eddy is crossed off, so there’s no use casting there."
  :no_hook     => "You hold no hook. Each pier and boulder gives one, once all its dividing points are marked."
}

pub fn hooked(mystery: Mystery) -> Text {
  "You’ve hooked the boot, in {mystery.boots_haunt().name}! The rest of the map is still there to chart."
}

pub fn figures_at_catch(river: River, caught: Catch) -> Text {
  marked = points_marked(caught.marked, river.points.size)
  "with {marked}, after {empty_casts(caught.empty_casts)}, {setbacks(caught.misses, caught.hints)}"
}

// For a map that was finished without hooking the boot, so that every cast was empty.
pub fn figures_at_finish(logbook: Logbook) -> Text {
  casts = if logbook.casts.is_empty() { "" } else { "{empty_casts(logbook.casts.size)}, " }
  "after {casts}{setbacks(logbook.misses, logbook.hints)}"
}

pub fn about_standing(standing: Standing) -> Text {
  match standing {
    :searching(marked, total) => points_marked(marked, total)
    :hooked(eddy, marked, total) => "Hooked in {eddy}, {points_marked(marked, total)}"
    :finished(eddy, true) => "Finished: hooked in {eddy}"
    :finished(eddy, false) => "Finished: found in {eddy}"
  }
}

fn points_marked(marked: Int, total: Int) -> Text { "{marked} of {total} points marked" }

fn empty_casts(count: Int) -> Text { count.with_noun("empty cast", "empty casts") }

fn setbacks(misses: Int, hints: Int) -> Text {
  "{misses.with_noun("miss", "misses")} and {hints.with_noun("hint", "hints")}"
}

pub fn about_hint(river: River, id: Int) -> Text {
  match river.points[id].kind {
    :whirl => "There’s a whirl inside the ring."
    :divide => "There’s a dividing point inside the ring, {whereabouts(river, id)}."
  }
}

pub fn ending(mystery: Mystery) -> Text {
  haunt = mystery.boots_haunt()
  "The map is finished. The boot is in {haunt.name}, chasing {haunt.thing.label} round and round."
}

pub fn testimony(haunt: Haunt) -> Text {
  clue = haunt.clue else return excuse(haunt.thing)
  "“{clue.denial}”"
}

// Where a dividing point is.
pub fn whereabouts(river: River, id: Int) -> Text {
  borders = river.borders[id]

  // Where a border leaves a shore, the water does too.
  verb = if borders.all(border => border.is_outgoing) { "leaves" } else { "strikes" }
  shore = river.points[id].shore else return "in open water"
  name = match shore {
    :rock(index) => "a {noun_for(river.current.rocks[index])}"
    :north_bank => "the north bank"
    :south_bank => "the south bank"
  }

  "where the stream {verb} {name}"
}

fn noun_for(rock: Rock) -> Str {
  if rock.is_pier { "pier" } else { "boulder" }
}

// A dividing point's reach, and the eddies whose rims it's on. An eddy has no name until its whirl
// is marked.
pub fn bearings(river: River, mystery: Mystery, logbook: Logbook, id: Int) -> Text {
  var names = List<Text>()
  for i, eddy in river.eddies {
    if eddy.corners.has(id) and logbook.has(eddy.whirl) { names.push(mystery.haunts[i].name) }
  }

  reach = reach_of(river.current, river.points[id].at).label
  if names.is_empty() { return reach }
  rims = if names.size == 1 { "rim" } else { "rims" }
  "{reach}, on the {rims} of {names.join(" and ")}"
}
