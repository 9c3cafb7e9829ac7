import random
import ./outline { Outline }
import ./plane { Point }
import ./shapes { lumpy_stack, points, rectangle }
import ./space { Segment, Triangle, segment_to_triangle, vector }

fn makes_step(low: [Point], high: [Point], micrometers: Int) -> Bool {
  is_flat_step(
    Section { height: -50, outline: Outline(low) },
    Section { height: micrometers - 50, outline: Outline(high) },
  )
}

test "unlike outlines make a step up to 0.1 mm apart, and like ones only at 0.001 mm" {
  (body, neck) = (rectangle(40, 40), rectangle(8, 8))
  expect makes_step(body, neck, each(1, 2, 100)) and not makes_step(body, neck, 101)
  expect makes_step(body, body, 1) and not makes_step(body, body, 2)
}

// The spike's tip is 1 mm from the middle of a slanting side, or from the corner at (40, 0).
test "a corner of either outline has to be more than 1 mm from the other's edges" {
  plain = points([(0, 0), (40, 0), (0, 30)])
  tip = each(Point { x: 20_600, y: 15_800 }, Point { x: 40_960, y: 280 })
  further = each(0, 1)
  spiked = plain[..2] + [Point { ..tip, x: tip.x + further }] + plain[2..]
  expect makes_step(plain, spiked, 50) == (further == 1)
  expect makes_step(spiked, plain, 50) == (further == 1)
}

// The farthest that a corner of one is from the other's edges, each of which is the foot of a
// fence.
fn farthest(one: [Point], other: [Point]) -> F64 {
  gaps = one.filter_map(
    corner => List
      .filled_by(other.size, at => {
        (from, to) = (other[at], other[(at + 1) % other.size])
        fence = Triangle { a: vector(from, 0), b: vector(to, 0), c: vector(to, 1000) }
        segment_to_triangle(Segment { from: vector(corner, 0), to: vector(corner, 0) }, fence)
      })
      .min()
  )

  gaps.max() else panic("no corners")
}

test "outlines make a step just when measuring them in space says so" (seed: u32) {
  var rng = random.stream(seed, 1)
  low = lumpy_stack(seed)[0].outline.corners
  high = low.map(it => Point { x: it.x + rng.between(-999, 999), y: it.y + rng.between(-999, 999) })
  _ = Outline(high) catch _ { return }
  gap = max(farthest(low, high), farthest(high, low))
  if (gap - 1.0).abs() > 1e-9 {
    expect makes_step(low, high, rng.between(2, 100)) == (gap > 1.0)
  }
}
