import ./cavity { Cavity }
import ./joining { free_wall, pinned_wall, wall_between }
import ./shapes { blocky_stack, points, reworked_stack, stack }

// A box of 40 by 20, with these corners along its side at +y.
fn box_with(corners: [(Int, Int)]) -> List<Point> {
  points([(-20, -10), (20, -10), (20, 10)]) + points(corners) + points([(-20, 10)])
}

fn groove(x: Int, depth: Int = 15) -> List<(Int, Int)> {
  [(x + 1, 10), (x + 1, 10 - depth), (x - 1, 10 - depth), (x - 1, 10)]
}

// In microliters, with the outlines 50 apart.
fn capacity(outlines: [List<Point>]) -> F64 {
  F64(
    Cavity(
      stack(List.filled_by(outlines.size, at => (50 * at, copy outlines[at])))
    ).capacity_nanoliters
  ) / 1000.0
}

test "a groove of any shape fades as it does when its mouth is drawn on the other outline" {
  inner: List<(Int, Int)> =
    each([(0, -5)], [(3, -5), (-3, -5)], [(1, 0), (8, 0), (8, -2), (-1, -2)])
  grooved = box_with([(1, 10)] + inner + [(-1, 10)])
  expect capacity([grooved, box_with([])]) == capacity([grooved, box_with([(1, 10), (-1, 10)])])
}

test "the walls under and over an outline may each add corners to it" {
  other = box_with(groove(each(-10, 9, 10)))
  expect capacity([box_with(groove(10)), box_with([]), other]) == 78_500.0
}

test "a groove in one side leaves the chamfers flat" {
  grooved = points([(-20, -20), (20, -20), (20, 20), (1, 20), (1, 5), (-1, 5), (-1, 20), (-20, 20)])
  chamfered =
    points([(-11, -20), (11, -20), (20, -11), (20, 11), (11, 20), (-11, 20), (-20, 11), (-20, -11)])
  expect capacity(each([grooved, chamfered], [chamfered, grooved])) == 77_300.0 - 750.0
}

test "a groove in one side leaves a notch in a corner as it was" {
  notched = points([(-20, -5), (-15, -5), (-15, -10)]) + box_with([])[1..]
  expect (
    capacity([notched, box_with([])])
      - capacity([notched[..5] + points(groove(0, 4)) + notched[5..], box_with([])])
      - 200.0
  ).abs() < 1e-6
}

test "a copy that slides along a side is still joined corner to corner" {
  slid = box_with(groove(0)).map(corner => Point { ..corner, x: corner.x + 10_000 })
  expect capacity([box_with(groove(0)), slid]) == 38_500.0
}

test "a wall that's vertical already is kept, and none is lost" (seed: u32) {
  sections = each(reworked_stack(seed), blocky_stack(seed))
  (lower, upper) = (sections[0], sections[1])
  free = free_wall(lower, upper) else return
  wall = wall_between(lower, upper) else panic("it's newly refused")
  if is_vertical(lower.outline, upper.outline, free.pairing.paired) { expect wall == free.wall }
}

// A groove turns into a rib of the same width.
test "where no vertical wall is found, the one that leans stays" {
  sections = reworked_stack(3821)
  (lower, upper) = (sections[0], sections[1])
  expect pinned_wall(lower, upper, none) is none
  expect wall_between(lower, upper) is some(wall) and wall == free_wall(lower, upper)?.wall
}
