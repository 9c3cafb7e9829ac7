import random
import ./outline { Outline }
import ./shapes { star }

// The least that it costs to finish a walk, by trying every way.
fn least_cost(view: View, from: Rung, lows_left: Int, highs_left: Int) -> F64 {
  if lows_left < 0 or highs_left < 0 { return F64.infinity() }
  if lows_left + highs_left == 0 { return 0.0 }

  var least = F64.infinity()
  for (i, j) in [(1, 0), (0, 1), (1, 1)] {
    to = Rung {
      lower: (from.lower + i) % view.below.size,
      upper: (from.upper + j) % view.above.size,
    }

    least = min(least, view.cost([from, to]) + least_cost(view, to, lows_left - i, highs_left - j))
  }

  least
}

test "no ring costs less than the tightest" (seed: u32) {
  var rng = random.new(seed), least = F64.infinity()
  lower = Outline(star(List.filled_by(rng.between(3, 5), _ => rng.between(2, 30))))
  upper = Outline(star(List.filled_by(rng.between(3, 6), _ => rng.between(2, 30)), rng.below(360)))
  tracing = Tracing(lower, upper)
  view = View(
    tracing,
    tracing.lower.places.map(it => it / 1e4),
    tracing.upper.places.map(it => it / 1e4),
  )
  for at in 0..upper.corners.size {
    least =
      min(least, least_cost(view, Rung { lower: 1, upper: at }, view.below.size, view.above.size))
  }

  ring = view.tightest_ring()
  expect (view.cost(ring + ring[..1]) - least).abs() < 1e-9
}
