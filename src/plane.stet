// Exact geometry in the plane of an outline. Coordinates are whole micrometers, so whether two
// edges touch never depends on rounding.
part plane_lemmas

// Ten meters. This keeps areas inside an Int, and volumes inside an i128.
pub const max_micrometers = 10_000_000

pub type Micrometers = Int where -max_micrometers <= it <= max_micrometers

// There's room for the sum of two points, which stands for the point halfway between them.
pub type Coordinate = Int where -2 * max_micrometers <= it <= 2 * max_micrometers

pub data Point { x: Coordinate, y: Coordinate }
pub data Edge { from: Point, to: Point }

// In millimeters.
pub fn from_micrometers(length: Int) -> F64 { F64(length) / 1000.0 }

// Shows a point as a design gives it, in millimeters.
pub fn Point.label(self) -> Text { "({from_micrometers(@x)}, {from_micrometers(@y)})" }

// Twice the area of the triangle abc. It's positive if the path through them turns left.
pub fn turn(a: Point, b: Point, c: Point) -> Int {
  (b.x - a.x) * (c.y - a.y) - (b.y - a.y) * (c.x - a.x)
}

// Whether the place s/whole of the way along one edge is the place t/whole of the way along the
// other.
spec fn meet_at(one: Edge, other: Edge, s: Int, t: Int, whole: Int) -> Bool {
  whole > 0
    and 0 <= s <= whole
    and 0 <= t <= whole
    and one.from.x * whole + (one.to.x - one.from.x) * s
      == other.from.x * whole + (other.to.x - other.from.x) * t
    and one.from.y * whole + (one.to.y - one.from.y) * s
      == other.from.y * whole + (other.to.y - other.from.y) * t
}

pub spec fn share_a_point(one: Edge, other: Edge) -> Bool {
  any s: Int, t: Int, whole: Int { meet_at(one, other, s, t, whole) }
}

// Whether the point is on this edge, counting its ends.
pub fn Edge.has(self, point: Point) -> Bool {
  turn(@from, @to, point) == 0
    and min(@from.x, @to.x) <= point.x <= max(@from.x, @to.x)
    and min(@from.y, @to.y) <= point.y <= max(@from.y, @to.y)
}

// The dot product of the ways from a to b, and from a to c.
fn dot(a: Point, b: Point, c: Point) -> Int {
  (b.x - a.x) * (c.x - a.x) + (b.y - a.y) * (c.y - a.y)
}

// How far along this edge a point is, times the edge's length.
pub fn Edge.along(self, point: Point) -> Int { dot(@from, @to, point) }

// Whether the nearest point of this edge is no more than `distance` away.
pub fn Edge.is_within(self, distance: Micrometers, point: Point) -> Bool {
  if dot(@from, @to, point) <= 0 { return dot(@from, point, point) <= distance * distance }
  if dot(@to, @from, point) <= 0 { return dot(@to, point, point) <= distance * distance }

  @line_is_within(distance, point)
}

// The same for the whole line that this edge lies on.
pub fn Edge.line_is_within(self, distance: Micrometers, point: Point) -> Bool {
  aside = i128(turn(@from, @to, point))
  aside * aside <= i128(distance * distance) * dot(@from, @to, @to)
}

// Whether two edges cross, touch or overlap.
pub fn Edge.meets(self, other: Edge) -> Bool {
  claim result == share_a_point(self, other)

  prove every i: Int, j: Int, n: Int {
    if meet_at(self, other, i, j, n) { seem_to_meet(self, other) }
  } by {
    meeting_is_seen(self, other, i, j, n)
  }

  // The two lines cross s/whole of the way along this edge, and t/whole along the other.
  s = turn(other.from, other.to, @from)
  t = turn(@from, other.from, @to)
  whole = s - turn(other.from, other.to, @to)
  if whole != 0 {
    sign = whole.sign()
    is_on_both = 0 <= s * sign <= whole * sign and 0 <= t * sign <= whole * sign
    prove if is_on_both { meet_at(self, other, s * sign, t * sign, whole * sign) }
    return is_on_both
  }

  // The edges are parallel, so if they meet, an end of one is on the other.
  proof end_on_edge(self, other)
  proof end_on_edge(other, self)
  @has(other.from) or @has(other.to) or other.has(@from) or other.has(@to)
}
