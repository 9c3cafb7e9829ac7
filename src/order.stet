// Picks the length to order from a supplier who only cuts tubes in steps.
import ./bottle { Bottle }
import ./design { LengthStep }
import ./tube { Tube }

// The reported tube, cut to the nearest of the supplier's lengths whose batch fits. Of two that are
// as near, it's the shorter. Only the lengths on either side count: past one that doesn't fit, a
// batch is only shorter still, or runs into the same glass.
pub fn tube_to_order(bottle: Bottle, reported: Tube, step: LengthStep) -> Tube? {
  excess = reported.length % step
  shorter = Tube { ..reported, length: reported.length - excess }
  longer = Tube { ..reported, length: shorter.length + step }

  // The shorter batch is a part of the reported one's longest tube, so it clears the glass. It may
  // end within its bend, which `accepts` would turn down.
  shorter_fits = shorter.length > bottle.mount.tubing.cut
  if shorter_fits and excess <= step - excess { return shorter }
  if bottle.mount.accepts(longer, bottle.glass.cavity) { return longer }

  if shorter_fits { shorter } else { none }
}
