// Which eddy holds the boot, and what the other lost things know about it.
//
// All of this is settled when the river is made, and doesn't depend on how it's searched.
import random { Rng }
import ../river/river { River }
import ./logbook { Logbook }
import ./things { Thing }
import ./traits { Trait, traits_of }

const names: List<Text> = [
  "The Cauldron", "Otter’s Ladle", "Miller’s Thumb", "The Slow Waltz", "Widow’s Wheel",
  "The Dawdle", "Eel Parlor", "Second Thoughts", "The Churn", "Parson’s Kettle",
  "The Long Way Round", "Pike’s Pantry", "The Spindle", "Nevermind Pool", "Ferryman’s Folly",
  "The Waiting Room",
]

// One eddy's name and its lost thing. That thing's clue is a trait that the boot's eddy lacks.
pub data Haunt { name: Text, traits: List<Trait>, thing: Thing, clue: Trait? }

// The haunts are in the same order as the river's eddies, and `hiding_place` is the boot's.
pub type Mystery { pub readonly haunts: List<Haunt>, pub readonly hiding_place: Int }
  claim 0 <= @hiding_place < @haunts.size
  // Every clue is true.
  claim every haunt in @haunts {
    if haunt.clue is some(clue) { not @haunts[@hiding_place].traits.has(clue) }
  }

pub fn Mystery.new(river: River) -> Mystery {
  // Each eddy has one haunt, which has that eddy's own traits.
  claim result.haunts.size == river.eddies.size
  claim every i, eddy in river.eddies { result.haunts[i].traits == traits_of(river, eddy) }

  // The river's layout has used the first few streams of this seed.
  var rng = random.stream(river.choice.number, 5 + Int(river.choice.length))
  profiles = river.eddies.map(eddy => traits_of(river, eddy))
  count = profiles.size
  order = rng.sample(List.filled_by(count, i => i), count)

  // If it can, the boot hides in an eddy that's like no other, so that the clues single it out.
  hiding_place = order.min_by(i => profiles.count(it => it == profiles[i])) else panic("no eddies")
  truth = profiles[hiding_place]
  labels = rng.sample(names, count)
  losses = rng.sample(Thing.all.filter(thing => thing != :boot), count)

  // Each thing is dealt one eddy to rule out, unless that's the boot's.
  suspects = rng.sample(profiles, count)
  var haunts = List<Haunt>()
  for i in 0..count {
    invariant haunts.size == i and every j in 0..i { haunts[j].traits == profiles[j] }
    invariant every haunt in haunts {
      if haunt.clue is some(told) { not truth.has(told) }
    }

    untold = suspects[i].filter(it => not haunts.any(haunt => haunt.clue == it))
    clue = weakest_clue(untold, truth, profiles)
    haunts.push(Haunt { name: labels[i], traits: profiles[i], thing: losses[i], clue })
  }

  Mystery { haunts, hiding_place }
}

// The true clue that rules out the fewest eddies, which keeps the searcher guessing for longest.
fn weakest_clue(candidates: [Trait], truth: [Trait], profiles: [List<Trait>]) -> Trait? {
  claim if result is some(clue) { not truth.has(clue) }

  candidates.filter(it => not truth.has(it)).min_by(it => profiles.count(other => other.has(it)))
}

pub fn Mystery.boots_haunt(self) -> read Haunt { @haunts[@hiding_place] }

pub fn Mystery.came_up_empty(self, index: Int, logbook: Logbook) -> Bool {
  index != @hiding_place and logbook.has_cast_into(index)
}

// An eddy is crossed off by an empty cast, or by a clue. A lost thing gives its clue once its own
// eddy is charted.
pub spec fn Mystery.crosses_off(self, index: Int, river: River, logbook: Logbook) -> Bool {
  (index != @hiding_place and logbook.has_cast_into(index)) or any i, eddy in river.eddies {
    logbook.has_charted(eddy)
      and @haunts.get(i)?.clue is some(clue)
      and @haunts.get(index) is some(suspect)
      and suspect.traits.has(clue)
  }
}

pub fn Mystery.is_ruled_out(self, index: Int, river: River, logbook: Logbook) -> Bool {
  claim result == @crosses_off(index, river, logbook)

  // The notebook never crosses off the eddy that has the boot.
  claim if index == @hiding_place { not result }

  if @came_up_empty(index, logbook) { return true }
  for i, witness in @haunts {
    clue = witness.clue else continue
    if logbook.has_charted(river.eddies[i]) and @haunts[index].traits.has(clue) { return true }
  }

  false
}
