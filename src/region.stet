// Lays one outline over another, and cuts the regions that they make into triangles.
import ./outline { Outline, edge }
import ./plane { Edge, Point, turn }

// Edges cross between whole micrometers, so a Spot is in parts of one. They're so small that
// rounding a crossing can't carry an edge past a corner.
pub const parts_per_micrometer = 1 << 36

pub data Spot { x: Int, y: Int }

pub fn Spot.new(point: Point) -> Spot {
  Spot { x: point.x * parts_per_micrometer, y: point.y * parts_per_micrometer }
}

// Twice the area of the triangle abc. It's positive if the path through them turns left.
fn cross(a: Spot, b: Spot, c: Spot) -> i128 {
  i128(b.x - a.x) * (c.y - a.y) - i128(b.y - a.y) * (c.x - a.x)
}

// The dot product of the ways from a to b, and from a to c.
fn dot(a: Spot, b: Spot, c: Spot) -> i128 {
  i128(b.x - a.x) * (c.x - a.x) + i128(b.y - a.y) * (c.y - a.y)
}

pub data Side { from: Spot, to: Spot }

fn Side.reversed(self) -> Side { Side { from: @to, to: @from } }

fn Side.straddles(self, other: Side) -> Bool {
  cross(other.from, other.to, @from).sign() * cross(other.from, other.to, @to).sign() < 0
}

// Each of an outline's edges, in pieces that end wherever another outline meets it.
pub fn cut_edges(outline: Outline, other: Outline) -> List<List<Side>> {
  List.filled_by(outline.corners.size, at => {
    whole = edge(outline.corners, at)
    (from, to) = (Spot(whole.from), Spot(whole.to))
    var spots: List<Spot> = [from, to]
    for k, corner in other.corners {
      if whole.has(corner) { spots.push(Spot(corner)) }
      if crossing(whole, edge(other.corners, k)) is some(spot) { spots.push(spot) }
    }

    spots.sort_by(spot => dot(from, to, spot))
    spots.dedup()
    List.filled_by(spots.size - 1, k => Side { from: spots[k], to: spots[k + 1] })
  })
}

// Where two edges that aren't parallel meet. It's the same Spot whichever comes first.
fn crossing(one: Edge, other: Edge) -> Spot? {
  (start, end) = (turn(other.from, other.to, one.from), turn(other.from, other.to, one.to))
  if start == end or not one.meets(other) { return none }

  (from, to) = (Spot(one.from), Spot(one.to))
  Spot {
    x: Int((i128(to.x) * start - i128(from.x) * end).floor_div(start - end)),
    y: Int((i128(to.y) * start - i128(from.y) * end).floor_div(start - end)),
  }
}

// It lies to the left of each of its sides, and may have holes or several parts. Regions that are
// used together have to come from edges that were cut by each other.
pub type Region { pub readonly sides: Set<Side> }

pub fn Region.new(edges: [List<Side>]) -> Region {
  Region { sides: Set.of(edges.flat_map(pieces => copy pieces)) }
}

pub fn Region.overlap(self, other: Region) -> Region {
  var sides = @sides.intersection(other.sides)
  sides.add_all(@sides.filter(side => other.surrounds(side)))
  sides.add_all(other.sides.filter(side => @surrounds(side)))
  Region { sides }
}

// Whether this region lies to both left and right of another's side.
fn Region.surrounds(self, side: Side) -> Bool {
  if @sides.has(side) or @sides.has(side.reversed()) { return false }

  // Count the sides that a ray from its middle toward +x goes through.
  doubled_y = side.from.y + side.to.y
  passed = @sides.count(own => {
    rises = 2 * own.to.y > doubled_y
    is_left = cross(own.from, own.to, side.from) + cross(own.from, own.to, side.to) > 0
    (2 * own.from.y > doubled_y) != rises and is_left == rises
  })

  passed % 2 == 1
}

// What's left when a part of this region is taken away.
pub fn Region.without(self, part: Region) -> Region {
  var left = copy self
  for side in part.sides { left.cut_along(side) }
  left
}

// Takes away what's to the left of one side of a part.
fn Region.cut_along(edit self, side: Side) {
  if not @sides.swap_remove(side) { @sides.add(side.reversed()) }
}

// To the nearest square micrometer.
pub fn Region.twice_area(self) -> i128 {
  var total: i128 = parts_per_micrometer / 2
  for side in @sides {
    total += cross(Spot { x: 0, y: 0 }, side.from, side.to) / parts_per_micrometer
  }

  total / parts_per_micrometer
}

// They run counterclockwise, and meet each other and the region's sides edge to edge.
pub fn Region.triangles(self) -> List<[Spot; 3]> {
  var left = copy self, triangles = List<[Spot; 3]>()
  while left.sides.keys().last() is some(base) {
    tip = left.tip_over(base)
    triangles.push([base.from, base.to, tip])
    for side in sides_of(base, tip) { left.cut_along(side) }
  }

  triangles
}

fn sides_of(base: Side, tip: Spot) -> [Side; 3] {
  [base, Side { from: base.to, to: tip }, Side { from: tip, to: base.from }]
}

// Of the corners that make a triangle within the region, the one that sees a side at the widest
// angle. That avoids slivers wherever it can.
fn Region.tip_over(self, base: Side) -> Spot {
  @sides
      .map(side => side.from)
      .filter(tip => cross(base.from, base.to, tip) > 0)
      .sorted_by(tip => F64(dot(tip, base.from, base.to)) / F64(cross(base.from, base.to, tip)))
      .first_where(tip => not @sides.any(side => side.intrudes(sides_of(base, tip))))
    else panic("every side of a region has a triangle")
}

// Whether this side crosses a triangle's, or starts on the triangle and not at a corner.
fn Side.intrudes(self, triangle: [Side; 3]) -> Bool {
  triangle.any(side => side.straddles(self) and @straddles(side))
    or triangle.all(side => side.from != @from and cross(side.from, side.to, @from) >= 0)
}
