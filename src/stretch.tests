import ./shapes { points, rectangle, turned }

fn shared(lower: [Point], upper: [Point]) -> List<(Point, Point)> {
  shared_stretches(Outline(lower), Outline(upper)).map(it => (it.from.low, it.to.low))
}

fn pairs(ends: [(Int, Int)]) -> List<(Point, Point)> {
  points(ends).chunks(2).map(it => (it[0], it[1]))
}

fn grooved() -> List<Point> {
  points([(-20, -10), (20, -10), (20, 10), (1, 10), (1, -5), (-1, -5), (-1, 10), (-20, 10)])
}

test "a stretch may be a whole edge or part of one, of either outline" {
  (lower, upper) = each((grooved(), rectangle(40, 20)), (rectangle(40, 20), grooved()))
  expect shared(lower, upper) == pairs([
    (-20, -10),
    (20, -10),
    (20, -10),
    (20, 10),
    (20, 10),
    (1, 10),
    (-1, 10),
    (-20, 10),
    (-20, 10),
    (-20, -10),
  ])
}

test "rounding a turned design loses no stretch" {
  degrees = each(0..90)
  expect shared(turned(grooved(), degrees), turned(rectangle(40, 20), degrees)).size == 5
}

// A triangle whose base runs from `from` to `to`, and whose other sides are shared with nothing.
fn triangle(from: Int, to: Int, y: Int = 0, tip: Int = 7000) -> List<Point> {
  [Point { x: from, y }, Point { x: to, y }, Point { x: 0, y: tip }]
}

test "edges share nothing if the cavity is on opposite sides of them" {
  expect shared(triangle(0, 9000), triangle(1000, 8000, tip: -5000)).is_empty()
}

test "a stretch is exact to 0.003 mm, and longer than 0.01 mm" {
  (y, length) = (each(-4, -3, 0, 3, 4), each(-5, 0, 9, 11, 5000))
  found = shared(triangle(-9000, 9000), triangle(9000 - length, 20_000, y, tip: 30_000))
  expect found.size == if y.abs() <= 3 and length > 10 { 1 } else { 0 }
}

test "outlines of exactly the same shape share even their shortest edges" {
  upper = rectangle(40, 20)[..1] + [Point { x: -19_999, y: -10_000 }] + rectangle(40, 20)[1..]
  expect shared(rectangle(40, 20), upper).size == 5
}

fn ring(pairs: [(Size, Size)]) -> List<Rung> {
  pairs.map(((lower, upper)) => Rung { lower, upper })
}

test "a side is vertical however it's cut into triangles, but not if one of them turns a corner" {
  lower = Outline(rectangle(40, 20))
  upper = Outline(points([(-20, -10), (0, -10), (20, -10), (20, 10), (-20, 10)]))
  rest = ring([(2, 3), (3, 4)])
  flat = each(ring([(0, 0), (0, 1), (1, 2)]), ring([(0, 0), (1, 0), (1, 1), (1, 2)]))
  expect is_vertical(lower, upper, flat + rest)
  expect not is_vertical(lower, upper, ring([(0, 0), (1, 1), (2, 2)]) + rest)
}
