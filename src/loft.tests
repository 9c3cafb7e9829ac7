import random
import ./shapes { horseshoe, lumpy_stack, points, rectangle, star }
import ./soundness { is_sound, slices_are_simple }

fn wall(lower: Outline, upper: Outline) -> List<Rung> {
  sound =
    Loft.free(lower, upper).first_where(it => is_sound(lower.corners, upper.corners, it.folded))
  sound?.folded else panic("no wall")
}

test "outlines of the same shape are joined corner to corner" {
  moved = horseshoe().map(corner => Point { x: corner.x * 2 + 50_000, y: corner.y / 2 })
  rungs = wall(Outline(horseshoe()), Outline(moved))
  expect rungs.size == 16 and rungs.has(Rung { lower: 0, upper: 0 })
  expect rungs.count(rung => rung.lower == rung.upper) == 8
}

test "folding a wall only adds a rung across each panel" (seed: u32) {
  sections = lumpy_stack(seed)
  found = Loft.free(sections[0].outline, sections[1].outline).first() else panic("no wall")
  var panels = 0
  for at, rung in found.paired {
    next = found.paired[(at + 1) % found.paired.size]
    if next.lower != rung.lower and next.upper != rung.upper { panels += 1 }
  }

  expect found.folded.filter(rung => found.paired.has(rung)) == found.paired
  expect found.folded.size == found.paired.size + panels
}

test "a round neck can stand on a square or a horseshoe" {
  body = Outline(each(rectangle(40, 20), horseshoe()))
  neck = Outline(star(List.filled(24, 5)))
  expect slices_are_simple(body.corners, neck.corners, wall(body, neck))
}

test "a wall uses every edge once, and never passes through itself" (seed: u32) {
  var rng = random.new(seed)
  lower = Outline(star(List.filled_by(rng.between(3, 12), _ => rng.between(5, 30))))
  upper = Outline(star(List.filled_by(rng.between(3, 12), _ => rng.between(5, 30)), rng.below(360)))
  rungs = wall(lower, upper)

  expect rungs.size == lower.corners.size + upper.corners.size
  for at, rung in rungs {
    next = rungs[(at + 1) % rungs.size]
    expect next == Rung { ..rung, lower: (rung.lower + 1) % lower.corners.size }
      or next == Rung { ..rung, upper: (rung.upper + 1) % upper.corners.size }
  }

  expect slices_are_simple(lower.corners, upper.corners, rungs)
}

test "any two triangles can be joined" (seed: u32) {
  var rng = random.new(seed)
  corners = points(List.filled_by(6, _ => (rng.below(9), rng.below(9))))
  lower = Outline(corners[..3]) catch :too_few_corners | :no_area { return }
  upper = Outline(corners[3..]) catch :too_few_corners | :no_area { return }
  expect slices_are_simple(lower.corners, upper.corners, wall(lower, upper))
}

test "two slivers that lie askew can be joined" {
  lower = Outline(points([(0, 1), (7, 5), (5, 4)]))
  upper = Outline(points([(1, 1), (2, 2), (3, 7)]))
  expect slices_are_simple(lower.corners, upper.corners, wall(lower, upper))
}
