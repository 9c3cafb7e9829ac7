import random
import ./shapes { horseshoe, lumpy_stack, points, rectangle, star }

fn wall(lower: Outline, upper: Outline) -> List<Rung> {
  loft(lower, upper, pairing => {
    if is_sound(lower.corners, upper.corners, pairing.folded) { some(pairing.folded) } else { none }
  }) else panic("no wall")
}

// Slices the wall at a hundred heights. The slices are scaled up, so that nothing is rounded.
fn slices_are_simple(lower: [Point], upper: [Point], rungs: [Rung]) -> Bool {
  for up in 1..100 {
    slice = rungs.map(rung => Point {
      x: lower[rung.lower].x * (100 - up) + upper[rung.upper].x * up,
      y: lower[rung.lower].y * (100 - up) + upper[rung.upper].y * up,
    })

    if find_crossing(slice) is not none { return false }
  }

  true
}

test "outlines of the same shape are joined corner to corner" {
  moved = horseshoe().map(corner => Point { x: corner.x * 2 + 50_000, y: corner.y / 2 })
  rungs = wall(Outline(horseshoe()), Outline(moved))
  expect rungs.size == 16 and rungs.has(Rung { lower: 0, upper: 0 })
  expect rungs.count(rung => rung.lower == rung.upper) == 8
}

test "folding a wall only adds a rung across each panel" (seed: u32) {
  sections = lumpy_stack(seed)
  found = loft(sections[0].outline, sections[1].outline, it => some(it)) else panic("no wall")
  var panels = 0
  for at, rung in found.paired {
    next = found.paired[(at + 1) % found.paired.size]
    if next.lower != rung.lower and next.upper != rung.upper { panels += 1 }
  }

  expect found.folded.filter(rung => found.paired.has(rung)) == found.paired
  expect found.folded.size == found.paired.size + panels
}

test "a round neck can stand on a square or a horseshoe" {
  body = Outline(each(rectangle(40, 20), horseshoe()))
  neck = Outline(star(List.filled(24, 5)))
  expect slices_are_simple(body.corners, neck.corners, wall(body, neck))
}

test "a wall uses every edge once, and never passes through itself" (seed: u32) {
  var rng = random.new(seed)
  lower = Outline(star(List.filled_by(rng.between(3, 12), _ => rng.between(5, 30))))
  upper = Outline(star(List.filled_by(rng.between(3, 12), _ => rng.between(5, 30)), rng.below(360)))
  rungs = wall(lower, upper)

  expect rungs.size == lower.corners.size + upper.corners.size
  for at, rung in rungs {
    next = rungs[(at + 1) % rungs.size]
    expect next == Rung { ..rung, lower: (rung.lower + 1) % lower.corners.size }
      or next == Rung { ..rung, upper: (rung.upper + 1) % upper.corners.size }
  }

  expect slices_are_simple(lower.corners, upper.corners, rungs)
}

test "a wall that's called sound has no slice that crosses itself, however it's strung" (
  seed: u32,
) {
  var rng = random.new(seed)
  lower = star(List.filled_by(6, _ => rng.between(2, 30)))
  upper = star(List.filled_by(6, _ => rng.between(2, 30)), rng.between(-90, 90))
  var moves_lower = List.filled(6, true) + List.filled(6, false)
  rng.shuffle(edit moves_lower)
  rungs = List.filled_by(12, at => Rung {
    lower: moves_lower[..at].count(it => it) % 6,
    upper: moves_lower[..at].count(it => not it) % 6,
  })

  if is_sound(lower, upper, rungs) { expect slices_are_simple(lower, upper, rungs) }
}

test "a wall that only crosses itself away from its middle isn't sound" {
  lower = points([(0, 4), (7, 0), (7, 2), (1, 5)])
  upper = points([(3, 2), (4, 8), (3, 8)])
  pairs = [(0, 0), (0, 1), (1, 1), (2, 1), (2, 2), (3, 2), (0, 2)]
  rungs = pairs.map(((i, j)) => Rung { lower: i, upper: j })
  expect not slices_are_simple(lower, upper, rungs) and not is_sound(lower, upper, rungs)
}

test "any two triangles can be joined" (seed: u32) {
  var rng = random.new(seed)
  corners = points(List.filled_by(6, _ => (rng.below(9), rng.below(9))))
  lower = Outline(corners[..3]) catch :too_few_corners | :no_area { return }
  upper = Outline(corners[3..]) catch :too_few_corners | :no_area { return }
  expect slices_are_simple(lower.corners, upper.corners, wall(lower, upper))
}

test "two slivers that lie askew can be joined" {
  lower = Outline(points([(0, 1), (7, 5), (5, 4)]))
  upper = Outline(points([(1, 1), (2, 2), (3, 7)]))
  expect slices_are_simple(lower.corners, upper.corners, wall(lower, upper))
}
