import ./shapes { horseshoe, points, rectangle }

test "a bow tie crosses itself" {
  expect Outline(points([(0, 0), (2, 2), (2, 0), (0, 2)])) fails :crossing(_, _)
}

test "touching counts as crossing" {
  corner_on_edge = points([(0, 0), (4, 0), (4, 4), (2, 0), (0, 4)])
  corner_used_twice = points([(0, 0), (4, 0), (2, 2), (4, 4), (0, 4), (2, 2)])
  doubling_back = points([(0, 0), (6, 0), (4, 0), (4, 4)])
  expect Outline(each(corner_on_edge, corner_used_twice, doubling_back)) fails :crossing(_, _)
}

test "missing by a micrometer isn't crossing" {
  var notched = points([(0, 0), (4, 0), (4, 4), (2, 0), (0, 4)])
  notched[3].y = 1
  expect Outline(notched).corners == notched
}

test "an outline has to enclose something" {
  expect Outline([]) fails :too_few_corners
  expect Outline(points([(0, 0), (1, 1), (1, 1), (0, 0)])) fails :too_few_corners
  expect Outline(points([(0, 0), (1, 1), (3, 3)])) fails :no_area
}

test "the starting corner, the direction and repeated points make no difference" {
  corners = rectangle(4, 2)
  start = each(0..4)
  var listed = corners[start..] + corners[..start] + [corners[start], corners[start]]
  if each(false, true) { listed.reverse() }
  expect Outline(listed).corners == corners
}

test "a horseshoe surrounds its arms, but not its gap, its edge or its own center" {
  shoe = Outline(horseshoe())
  expect points([(5, 10), (25, 29), (15, 5)]).all(point => shoe.surrounds(point))
  expect not points([(15, 20), (15, 10), (0, 0), (-1, 10), (15, 30)])
    .any(point => shoe.surrounds(point))
  expect shoe.center() == Point { x: 15_000, y: 13_571 } and not shoe.surrounds(shoe.center())
}
