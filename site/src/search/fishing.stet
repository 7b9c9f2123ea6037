// Casting for the boot.
import ../river/point { Point }
import ../river/river { River }
import ./logbook { Logbook }
import ./mystery { Mystery }

pub type Refusal = boot_is_up | not_charted | crossed_off | no_hook

// `eddy` is a position in `river.eddies`.
pub type Haul = refused(Refusal) | empty(eddy: Int) | boot

// How the search stood when the boot was hooked.
pub data Catch { marked: Int, empty_casts: Int, misses: u32, hints: u32 }

// Where her latest cast landed, and how many seconds ago. It shows for `splash_lifetime`.
pub data Splash { at: Point, age: F64 = 0.0 }
pub const splash_lifetime = 2.5

pub fn catch_in(mystery: Mystery, logbook: Logbook) -> Catch? {
  claim (result is not none) == logbook.has_cast_into(mystery.hiding_place)

  position = try logbook.casts.find_where(it => it.eddy == mystery.hiding_place)
  lucky = logbook.casts[position]
  Catch { marked: lucky.marked, empty_casts: position, misses: lucky.misses, hints: lucky.hints }
}

// A mark or a hint leaves the casts as they were, so it can't change the figures.
pub proof fn figures_go_by_casts_alone(mystery: Mystery, before: Logbook, after: Logbook) {
  require before.casts == after.casts
  claim catch_in(mystery, before) == catch_in(mystery, after)
}

pub fn is_boot_up(river: River, mystery: Mystery, logbook: Logbook) -> Bool {
  claim result == (catch_in(mystery, logbook) is not none or logbook.has_finished(river))

  logbook.has_cast_into(mystery.hiding_place) or logbook.has_finished(river)
}

// Says why she can't cast into this eddy, if she can't. Open water is none.
pub fn refusal(river: River, mystery: Mystery, logbook: Logbook, eddy: Int?) -> Refusal? {
  if is_boot_up(river, mystery, logbook) { return :boot_is_up }
  index = eddy else return :not_charted
  if not logbook.has_charted(river.eddies[index]) { return :not_charted }
  if mystery.is_ruled_out(index, river, logbook) { return :crossed_off }
  if logbook.hooks_held(river) == 0 { return :no_hook }
  none
}

pub fn cast(edit logbook: Logbook, river: River, mystery: Mystery, place: Point) -> Haul {
  // It's refused for the first reason that applies, and otherwise finds the boot if that's there.
  spec was = old logbook
  claim result
    == if is_boot_up(river, mystery, was) {
      Haul.refused(:boot_is_up)
    } else if river.eddy_at(place) is some(eddy) and was.has_charted(river.eddies[eddy]) {
      if mystery.is_ruled_out(eddy, river, was) {
        Haul.refused(:crossed_off)
      } else if was.hooks_held(river) == 0 {
        Haul.refused(:no_hook)
      } else if eddy == mystery.hiding_place {
        Haul.boot
      } else {
        Haul.empty(eddy)
      }
    } else {
      Haul.refused(:not_charted)
    }

  // A refusal costs nothing, and a cast costs one hook. Neither is a mark, a miss or a hint.
  claim if result is :refused(_) {
    identical(logbook, was)
  } else {
    logbook.hooks_held(river) == was.hooks_held(river) - 1 and logbook.is_honest(river)
  }

  claim logbook.entries == was.entries
    and logbook.misses == was.misses
    and logbook.hints == was.hints

  // An empty cast crosses off its own eddy, and nothing else crosses one off or restores one.
  claim every index: Int {
    mystery.crosses_off(index, river, logbook)
      == (result == :empty(index) or mystery.crosses_off(index, river, was))
  }

  // Only a cast into its eddy raises the boot, and the figures are those of that moment.
  claim catch_in(mystery, logbook)
    == if result == :boot {
      some(Catch {
        marked: was.entries.count(id => 0 <= id < river.points.size),
        empty_casts: was.casts.size,
        misses: was.misses,
        hints: was.hints,
      })
    } else {
      catch_in(mystery, was)
    }

  target = river.eddy_at(place)
  if refusal(river, mystery, logbook, target) is some(reason) { return :refused(reason) }
  eddy = target else panic("a cast into open water wasn't refused")
  logbook.record_cast(river, eddy)
  prove every other: Int {
    logbook.has_cast_into(other) == (other == eddy or was.has_cast_into(other))
  }

  if eddy == mystery.hiding_place { :boot } else { :empty(eddy) }
}
