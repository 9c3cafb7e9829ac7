// Picks the length to order from a supplier who only cuts tubes in steps.
import ./bottle { Bottle }
import ./design { LengthStep }
import ./tube { Tube }

spec fn is_offered(length: Int, step: LengthStep) -> Bool { length > 0 and length % step == 0 }

// The batch has no tube under 0.1 mm. If it's longer than the reported one, the check passes it at
// each of the supplier's lengths on the way.
spec fn can_order(bottle: Bottle, reported: Tube, step: LengthStep, length: Int) -> Bool {
  is_offered(length, step)
    and length > bottle.mount.tubing.cut
    and every part in reported.length + 1..=length {
      if is_offered(part, step) {
        bottle.mount.passes_check(Tube { ..reported, length: part }, bottle.glass.cavity)
      }
    }
}

spec fn is_preferred(length: Int, other: Int, wanted: Int) -> Bool {
  (length - wanted).abs() < (other - wanted).abs()
    or ((length - wanted).abs() == (other - wanted).abs() and length <= other)
}

// The reported tube, cut to the nearest of the supplier's lengths whose batch fits. Of two that are
// as near, it's the shorter. Only the lengths on either side count: past one that doesn't fit, a
// batch is only shorter still, or runs into the same glass.
pub fn tube_to_order(bottle: Bottle, reported: Tube, step: LengthStep) -> Tube? {
  // The length is one of the supplier's, and nothing else changes.
  claim if result is some(ordered) {
    is_offered(ordered.length, step) and ordered.bend == reported.bend
  }

  // No tube of its batch is under 0.1 mm, or goes where the check hasn't been.
  claim if result is some(ordered) {
    ordered.length > bottle.mount.tubing.cut
      and (ordered.length <= reported.length
        or bottle.mount.batch_fits(ordered, bottle.glass.cavity))
  }

  // If any length can be ordered then one is, and no other is nearer, or as near and shorter.
  claim every length: Int {
    if can_order(bottle, reported, step, length) {
      result is some(ordered) and is_preferred(ordered.length, length, reported.length)
    }
  }

  excess = reported.length % step
  shorter = Tube { ..reported, length: reported.length - excess }
  longer = Tube { ..reported, length: shorter.length + step }

  // The shorter batch is a part of the reported one's longest tube, so it clears the glass. It may
  // end within its bend, which the check would turn down.
  shorter_fits = shorter.length > bottle.mount.tubing.cut
  if shorter_fits and excess <= step - excess { return shorter }
  if bottle.mount.passes_check(longer, bottle.glass.cavity) { return longer }

  if shorter_fits { shorter } else { none }
}
