import random
import ./outline { twice_area }
import ./shapes { blocky_stack, horseshoe, lumpy_stack, points, rectangle }

fn laid_over(one: Outline, other: Outline) -> (Region, Region) {
  (Region(cut_edges(one, other)), Region(cut_edges(other, one)))
}

// In square millimeters.
fn overlap_of(one: [Point], other: [Point]) -> i128 {
  (lower, upper) = laid_over(Outline(one), Outline(other))
  lower.overlap(upper).twice_area() / 2_000_000
}

test "outlines overlap when they're alike, nested or crossed, but not when they only touch" {
  expect overlap_of(horseshoe(), horseshoe()) == 700
  expect overlap_of(rectangle(40, 20), rectangle(8, 8)) == 64
  expect overlap_of(rectangle(60, 20), rectangle(20, 60)) == 400
  expect overlap_of(horseshoe(), points([(0, 20), (30, 20), (30, 30), (0, 30)])) == 200
  expect overlap_of(horseshoe(), points([(10, 10), (20, 10), (20, 30), (10, 30)])) == 0
}

fn covers(triangle: [Spot; 3], spot: Spot) -> Bool {
  every k in 0..3 { cross(triangle[k], triangle[(k + 1) % 3], spot) > 0 }
}

test "a point is in one triangle of each region that it's in, and in no other" (seed: u32) {
  sections = each(blocky_stack(seed), lumpy_stack(seed))
  (one, other) = (sections[0].outline, sections[1].outline)
  (lower, upper) = laid_over(one, other)
  both = lower.overlap(upper)
  (shared, rest) = (both.triangles(), lower.without(both).triangles())
  expect lower.twice_area() == twice_area(one.corners)

  var rng = random.new(seed)
  for _ in 0..200 {
    point = Point { x: rng.between(-30_000, 40_000), y: rng.between(-30_000, 40_000) }

    // A point on a triangle's side is in neither of its neighbors.
    spot = Spot(point)
    if (shared + rest).any(it => any k in 0..3 { cross(it[k], it[(k + 1) % 3], spot) == 0 }) {
      continue
    }

    (is_in_one, is_in_other) = (one.surrounds(point), other.surrounds(point))
    expect shared.count(it => covers(it, spot)) == Int(is_in_one and is_in_other)
    expect rest.count(it => covers(it, spot)) == Int(is_in_one and not is_in_other)
  }
}
