// A design gets the same figures when it's shifted, turned or mirrored along with its holds.
import random
import ./cavity { Cavity }
import ./design { Refusal, Section }
import ./outline { Outline }
import ./plane { Point }
import ./shapes { lumpy_stack, points, stack, twisted_stack }

// A turn, by five times its cosine and sine. Points on a grid of 5 micrometers turn by these with
// no rounding, so a moved design is exactly the same shape.
const turns: List<(Int, Int)> = [
  (5, 0),
  (0, 5),
  (-5, 0),
  (0, -5),
  (4, 3),
  (3, 4),
  (-3, 4),
  (-4, -3),
]

data Move { is_mirrored: Bool, turn: (Int, Int), shift: Point }

fn Move.drawn(edit rng: random.Rng) -> Move {
  shift = Point { x: rng.between(-900_000, 900_000), y: rng.between(-900_000, 900_000) }
  Move { is_mirrored: rng.chance(0.5), turn: turns[rng.below(turns.size)], shift }
}

const stay = Move { is_mirrored: false, turn: (5, 0), shift: Point { x: 0, y: 0 } }

// Puts the point on the grid first.
fn Move.point(self, point: Point) -> Point {
  (x, y) = (point.x / 5, if @is_mirrored { -point.y / 5 } else { point.y / 5 })
  (cos, sin) = @turn
  Point { x: x * cos - y * sin + @shift.x, y: x * sin + y * cos + @shift.y }
}

fn Move.stack(self, sections: [Section]) -> List<Section> {
  sections.map(it => Section {
    ..it,
    outline: Outline(it.outline.corners.map(corner => @point(corner))),
  })
}

// Two unrelated outlines on a coarse grid, where ties and walls that cross are common.
fn blocky_stack(seed: u32) -> List<Section> {
  var rng = random.new(seed), levels = List<(Int, List<Point>)>()
  while levels.size < 2 {
    corners = points(
      List.filled_by(rng.between(3 + levels.size, 8), _ => (10 * rng.below(5), 10 * rng.below(5)))
    )
    _ = Outline(corners) catch _ { continue }
    levels.push((20 * levels.size, corners))
  }

  stack(levels)
}

test "a moved stack has the same capacity, or the same refusal" (seed: u32) {
  var rng = random.new(seed)
  sections = each(lumpy_stack(seed), twisted_stack(seed), blocky_stack(seed))
  (here, there) = (stay.stack(sections), Move.drawn(edit rng).stack(sections))
  cavity = Cavity(here) catch refusal {
    expect Cavity(there) fails Refusal { problems: refusal.problems }
    return
  }

  expect Cavity(there).capacity_nanoliters == cavity.capacity_nanoliters
}

// One of the two has to be folded, so they hold different volumes.
test "two pairings that tie exactly are told apart the same way after any move" {
  sections = stack([
    (0, points([(10, 30), (40, 20), (40, 40), (30, 30)])),
    (20, points([(10, 10), (20, 20), (40, 20), (20, 40)])),
  ])
  move = Move { ..stay, is_mirrored: each(false, true), turn: turns[each(0..8)] }
  expect Cavity(move.stack(sections)).capacity_nanoliters == Cavity(sections).capacity_nanoliters
}
