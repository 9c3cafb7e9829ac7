// Tests whether a folded wall passes through itself. It's all in whole numbers, so it's exact.
import ./outline { find_crossing }
import ./plane { Point }
import ./ring { Ends, Rung, middle_slice }

// Whether every level slice of a folded wall is a polygon that doesn't cross itself. It's enough
// that the middle slice doesn't, and that no rung runs into a triangle on the way up or down from
// there.
pub fn is_sound(lower: [Point], upper: [Point], rungs: [Rung]) -> Bool {
  if find_crossing(middle_slice(lower, upper, rungs)) is not none { return false }

  ends = rungs.map(rung => rung.ends(lower, upper))
  for at, left in ends {
    right = ends[(at + 1) % ends.size]
    if ends.any(rung => runs_into(rung, left, right)) { return false }
  }

  true
}

// Whether a rung runs into the triangle between two others, somewhere short of its ends. The
// triangle's slices are all parallel, so each measure here changes linearly from bottom to top.
fn runs_into(rung: Ends, left: Ends, right: Ends) -> Bool {
  dx = right.low.x - left.low.x + right.high.x - left.high.x
  dy = right.low.y - left.low.y + right.high.y - left.high.y
  aside = measure(left, rung, -dy, dx)
  past_left = measure(left, rung, dx, dy)
  before_right = measure(rung, right, dx, dy)

  if aside.changes_sign() {
    return past_left.sign_at_zero_of(aside) >= 0 and before_right.sign_at_zero_of(aside) >= 0
  }

  aside.low == 0 and aside.high == 0 and (past_left.changes_sign() or before_right.changes_sign())
}

// Something that changes linearly from the bottom of the wall to its top.
data Linear { low: Int, high: Int }

// How far one rung is beyond another, in a direction.
fn measure(from: Ends, to: Ends, dx: Int, dy: Int) -> Linear {
  Linear {
    low: (to.low.x - from.low.x) * dx + (to.low.y - from.low.y) * dy,
    high: (to.high.x - from.high.x) * dx + (to.high.y - from.high.y) * dy,
  }
}

fn Linear.changes_sign(self) -> Bool { @low.sign() * @high.sign() < 0 }

fn Linear.sign_at_zero_of(self, other: Linear) -> i128 {
  (i128(@low) * other.high.abs() + i128(@high) * other.low.abs()).sign()
}
