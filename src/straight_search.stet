// Searches for the straight tube whose batch strands the least at worst, by trying every length.
import parallel
import ./bottle { Bottle }
import ./fitting { ample_length, reach }
import ./tube { Tenths, Tube }
import ./worst { worst }

// The best straight tube, and the length of the longest whose batch fits.
pub data Straight { best: Tube, longest: Tenths }

// It's none if no straight tube's batch fits.
pub fn search_straight(bottle: Bottle) -> Straight? {
  claim if result is some(found) {
    found.best.bend is none and fits_straight(bottle, found.best.length)
  }

  claim if result is none { not fits_straight(bottle, bottle.mount.tubing.cut + 1) }
  claim every length: Tenths {
    if slides_in(bottle, length) {
      result is some(found) and not strands_less(bottle, length, found.best)
    }
  }

  longest = longest_straight(bottle)
  if longest <= bottle.mount.tubing.cut { return none }

  best = best_straight(bottle, longest)
  if not fits_straight(bottle, best.length) { panic("the best straight tube doesn't fit") }

  Straight { best, longest }
}

pub fn fits_straight(bottle: Bottle, length: Tenths) -> Bool {
  claim result
    == (length > bottle.mount.tubing.cut
      and bottle.mount.one_tube_is_clear(
        bottle.mount.longest(Tube { length }),
        bottle.glass.cavity,
      ))

  bottle.mount.passes_check(Tube { length }, bottle.glass.cavity)
}

// A straight tube's batch fits at every length on the way to this one.
pub spec fn slides_in(bottle: Bottle, length: Tenths) -> Bool {
  cut = bottle.mount.tubing.cut
  length > cut and every part in cut + 1..=length { fits_straight(bottle, part) }
}

// Whether the straight tube of this length does better than another tube.
pub spec fn strands_less(bottle: Bottle, length: Tenths, other: Tube) -> Bool {
  worst(bottle, Tube { length }) < worst(bottle, other)
}

// `reach` leaves a little to spare, so the check itself may let a tube go further. If no
// batch fits, this is the length of the cut.
fn longest_straight(bottle: Bottle) -> Tenths {
  claim result >= bottle.mount.tubing.cut and not fits_straight(bottle, result + 1)

  (cut, ample) = (bottle.mount.tubing.cut, ample_length(bottle.glass, bottle.mount))
  var length = max(reach(bottle.glass, bottle.mount, Tube { length: ample }) - cut, cut)
  while fits_straight(bottle, length + 1) { length += 1 }
  length
}

// Lower is better: the least worst wins, and of tubes that tie, the one that's nearest to a pool.
fn score(bottle: Bottle, tube: Tube) -> (F64, F64) {
  claim identical(result.0, worst(bottle, tube))

  (worst(bottle, tube), bottle.remoteness(tube))
}

fn best_straight(bottle: Bottle, longest: Int) -> Tube {
  require longest > bottle.mount.tubing.cut

  claim result.bend is none
  claim every length in bottle.mount.tubing.cut + 1..=longest {
    not strands_less(bottle, length, result)
  }

  first = bottle.mount.tubing.cut + 1
  scores = parallel.filled_by(longest - first + 1, at => score(bottle, Tube { length: first + at }))
  prove every length in first..=longest {
    identical(scores[length - first].0, worst(bottle, Tube { length }))
  }

  var best = 0
  for at, next in scores {
    invariant every earlier in 0..at { not scores[earlier].0 < scores[best].0 }

    if next < scores[best] { best = at }
  }

  Tube { length: first + best }
}
