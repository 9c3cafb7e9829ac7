import ./shapes {
  banded_stack, horseshoe, lumpy_stack, points, prism, rectangle, seamed_stack, stack,
  stepped_stack,
}

test "a prism holds its area times its height" {
  expect prism(rectangle(40, 20), 50).capacity_nanoliters == 40_000_000
  expect prism(horseshoe(), 10).capacity_nanoliters == 7_000_000
}

test "a frustum holds what the textbook says" {
  cavity = Cavity(stack([(-10, rectangle(40, 40)), (20, rectangle(10, 10))]))
  expect cavity.capacity_nanoliters == 30 * (1600 + 400 + 100) / 3 * 1000
  expect cavity.floor_height() == -10.0 and cavity.lid_height() == 20.0
}

test "the largest cavity doesn't overflow" {
  square = rectangle(20_000, 20_000)
  cavity = Cavity(stack([(-10_000, square), (10_000, square)]))
  expect cavity.capacity_nanoliters == 8_000_000_000_000_000
}

test "corners in the middle of straight sides are kept" {
  corners = points([(0, 0), (1, 0), (2, 0), (3, 0), (2, 1), (1, 2), (0, 3), (0, 2), (0, 1)])
  faces = triangulate(corners)
  expect faces.size == 7
  expect faces.all(face => turn(corners[face[0]], corners[face[1]], corners[face[2]]) > 0)
}

test "the skin is closed: each edge is used once in each direction" (seed: u32) {
  cavity =
    Cavity(each(lumpy_stack(seed), banded_stack(seed), stepped_stack(seed), seamed_stack(seed)))
  var edges = Set<(Size, Size)>()
  for face in cavity.faces {
    for k in 0..3 { edges.add((face[k], face[(k + 1) % 3])) }
  }

  expect edges.size == 3 * cavity.faces.size
  expect edges.all(((from, to)) => edges.has((to, from)))
}

test "outlines that can't be joined are refused by their numbers" {
  hook = points([
    (0, 0),
    (9, 0),
    (9, 9),
    (2, 9),
    (2, 4),
    (5, 4),
    (5, 5),
    (3, 5),
    (3, 8),
    (8, 8),
    (8, 1),
    (0, 1),
  ])
  mirrored = hook.map(corner => Point { x: -corner.x, y: corner.y })
  expect Cavity(stack([(0, hook), (5, hook), (9, mirrored)])) fails Refusal {
    problems: [
      "outlines 2 and 3 are too unlike to join without the wall crossing itself: add one between them",
    ],
  }
}

test "a flat step between outlines that only touch is refused by their numbers" {
  square = rectangle(10, 10)
  beside = square.map(corner => Point { ..corner, x: corner.x + 10_000 })
  sections = stack([(0, square), (5, square), (5, beside), (9, beside)], flat_steps: [1])
  expect Cavity(sections) fails Refusal {
    problems: ["outlines 2 and 3 make a flat step, but don't overlap"],
  }
}
