// One polygon of the stack.
import ./plane { Edge, Micrometers, Point, share_a_point, turn }

// The corners run counterclockwise from the leftmost one, however the designer listed them. One
// that's been split keeps its first corner.
pub type Outline { pub readonly corners: List<Point> }
  claim @corners.size >= 3
  claim not crosses_itself(@corners)

// One outline of the stack, at its height.
pub data Section { height: Micrometers, outline: Outline }

pub type Flaw = too_few_corners | no_area | crossing(Edge, Edge)

pub fn Flaw.message(self) -> Text {
  claim result.starts_with("crosses itself") == (self is :crossing(_, _))

  match self {
    :too_few_corners => "has fewer than three corners"
    :no_area => "encloses no area"
    :crossing(one, other) => "crosses itself: the edge from {one.from.label()} to {one.to.label()} meets the edge from {other.from.label()} to {other.to.label()}"
  }
}

// The edge that leaves corner `at`.
pub fn edge(corners: [Point], at: Size) -> Edge {
  require at < corners.size
  claim result.from == corners[at] and result.to == corners[(at + 1) % corners.size]

  Edge { from: corners[at], to: corners[if at + 1 == corners.size { 0 } else { at + 1 }] }
}

// Neighboring edges always share a corner. If one doubles back along the other, then either a third
// edge touches them or there's no area.
pub spec fn crosses_itself(corners: [Point]) -> Bool {
  any j in 0..corners.size, i in 0..j {
    j != i + 1 and (j + 1) % corners.size != i and share_a_point(edge(corners, i), edge(corners, j))
  }
}

pub fn find_crossing(corners: [Point]) -> (Edge, Edge)? {
  claim (result is not none) == crosses_itself(corners)
  claim if result is some((one, other)) { share_a_point(one, other) }

  for j in 2..corners.size {
    first = if j == corners.size - 1 { 1 } else { 0 }
    for i in first..j - 1 {
      if edge(corners, i).meets(edge(corners, j)) { return (edge(corners, i), edge(corners, j)) }
    }
  }

  none
}

// It's negative if the corners run clockwise.
pub fn twice_area(corners: [Point]) -> i128 {
  var total: i128 = 0
  for at in 2..corners.size { total += turn(corners[0], corners[at - 1], corners[at]) }
  total
}

// Drops points that repeat the one before, such as a last one that closes the loop, and puts the
// rest in an Outline's order.
pub fn tidy(points: [Point]) -> List<Point> {
  var corners = copy points
  corners.dedup()
  if corners.size > 1 and corners.first() == corners.last() { _ = corners.pop() }
  if twice_area(corners) < 0 { corners.reverse() }

  start = corners.find_min_by(corner => (corner.x, corner.y)) else return corners
  corners[start..] + corners[..start]
}

pub fn Outline.new(points: [Point]) -> Outline {
  claim (fails Flaw.crossing(_, _)) == crosses_itself(tidy(points))
  claim if succeeds { result.corners == tidy(points) }

  corners = tidy(points)
  if corners.size < 3 { fail Flaw.too_few_corners }
  if find_crossing(corners) is some((one, other)) { fail Flaw.crossing(one, other) }
  if twice_area(corners) == 0 { fail Flaw.no_area }

  Outline { corners }
}

// Whether the point is inside the outline, and not on it.
pub fn Outline.surrounds(self, point: Point) -> Bool {
  var is_inside = false
  for at in 0..@corners.size {
    side = edge(@corners, at)
    if side.has(point) { return false }

    // Count the edges that a ray toward +x goes through.
    rises = side.to.y > point.y
    if (side.from.y > point.y) != rises and (turn(side.from, side.to, point) > 0) == rises {
      is_inside = not is_inside
    }
  }

  is_inside
}

// Whether each corner of either outline is no more than `distance` from the other's edges.
pub fn Outline.is_within(self, distance: Micrometers, other: Outline) -> Bool {
  @corners.all(it => other.passes(distance, it)) and other.corners.all(it => @passes(distance, it))
}

fn Outline.passes(self, distance: Micrometers, point: Point) -> Bool {
  any at in 0..@corners.size { edge(@corners, at).is_within(distance, point) }
}

// A point on the edge that leaves a corner, or within a few micrometers of it.
pub data Split { edge: Size, point: Point }

// Those on a wall's two outlines.
pub data Splits { lower: List<Split> = [], upper: List<Split> = [] }

// The corners and these points, in order from the same first corner, and with no repeats.
pub fn Outline.with_splits(self, splits: [Split]) -> List<Split> {
  claim result.size >= @corners.size

  var inner = List.filled(@corners.size, List<Point>())
  for split in splits { inner[split.edge].push_unique(split.point) }

  var all = List<Split>()
  for at, corner in @corners {
    side = edge(@corners, at)
    all.push(Split { edge: at, point: corner })
    for point in inner[at].sorted_by(it => (side.along(it), turn(side.from, side.to, it))) {
      if point != side.from and point != side.to { all.push(Split { edge: at, point }) }
    }
  }

  all
}

pub fn Outline.corners_with(self, splits: [Split]) -> List<Point> {
  claim result.size >= @corners.size

  @with_splits(splits).map(it => it.point)
}

// Makes corners of these points. It's none if that would make it cross itself.
pub fn Outline.split(self, splits: [Split]) -> Outline? {
  corners = @corners_with(splits)
  if find_crossing(corners) is none { Outline { corners } } else { none }
}

// The center of the enclosed area, to within a micrometer.
pub fn Outline.center(self) -> Point {
  var x: i128 = 0, y: i128 = 0
  for at in 2..@corners.size {
    (a, b, c) = (@corners[0], @corners[at - 1], @corners[at])
    x += i128(turn(a, b, c)) * (a.x + b.x + c.x)
    y += i128(turn(a, b, c)) * (a.y + b.y + c.y)
  }

  whole = 3 * twice_area(@corners)
  Point { x: Int(x / whole), y: Int(y / whole) }
}
