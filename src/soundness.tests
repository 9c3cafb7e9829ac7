import random
import ./shapes { points, star }

// Slices the wall at a hundred heights. The slices are scaled up, so that nothing is rounded.
pub fn slices_are_simple(lower: [Point], upper: [Point], rungs: [Rung]) -> Bool {
  for up in 1..100 {
    slice = rungs.map(rung => Point {
      x: lower[rung.lower].x * (100 - up) + upper[rung.upper].x * up,
      y: lower[rung.lower].y * (100 - up) + upper[rung.upper].y * up,
    })

    if find_crossing(slice) is not none { return false }
  }

  true
}

test "a wall that's called sound has no slice that crosses itself, however it's strung" (
  seed: u32,
) {
  var rng = random.new(seed)
  lower = star(List.filled_by(6, _ => rng.between(2, 30)))
  upper = star(List.filled_by(6, _ => rng.between(2, 30)), rng.between(-90, 90))
  var moves_lower = List.filled(6, true) + List.filled(6, false)
  rng.shuffle(edit moves_lower)
  rungs = List.filled_by(12, at => Rung {
    lower: moves_lower[..at].count(it => it) % 6,
    upper: moves_lower[..at].count(it => not it) % 6,
  })

  if is_sound(lower, upper, rungs) { expect slices_are_simple(lower, upper, rungs) }
}

test "a wall that only crosses itself away from its middle isn't sound" {
  lower = points([(0, 4), (7, 0), (7, 2), (1, 5)])
  upper = points([(3, 2), (4, 8), (3, 8)])
  pairs = [(0, 0), (0, 1), (1, 1), (2, 1), (2, 2), (3, 2), (0, 2)]
  rungs = pairs.map(((i, j)) => Rung { lower: i, upper: j })
  expect not slices_are_simple(lower, upper, rungs) and not is_sound(lower, upper, rungs)
}
