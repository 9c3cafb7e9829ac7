// Segments and triangles in space, in millimeters. The check on a proposed tube rests on these
// distances, so they're kept plain.
import vectors { Vec3, vec3 }
import ./plane { Point, from_micrometers }

pub type Vector = Vec3<F64>

pub fn vector(point: Point, height: Int) -> Vector {
  vec3(from_micrometers(point.x), from_micrometers(point.y), from_micrometers(height))
}

pub data Segment { from: Vector, to: Vector }
pub data Triangle { a: Vector, b: Vector, c: Vector }

// A box whose sides run along the axes.
pub data Bounds { low: Vector, high: Vector }

pub fn Bounds.join(self, other: Bounds) -> Bounds {
  Bounds { low: @low.min(other.low), high: @high.max(other.high) }
}

pub fn Bounds.center(self) -> Vector { (@low + @high) / 2.0 }

pub fn Segment.bounds(self) -> Bounds { Bounds { low: @from.min(@to), high: @from.max(@to) } }

pub fn Triangle.bounds(self) -> Bounds {
  Bounds { low: @a.min(@b).min(@c), high: @a.max(@b).max(@c) }
}

// Points to the side from which the corners run counterclockwise. Its length is twice the area.
pub fn Triangle.normal(self) -> Vector { (@b - @a).cross(@c - @a) }

pub fn Triangle.sides(self) -> [Segment; 3] {
  [Segment { from: @a, to: @b }, Segment { from: @b, to: @c }, Segment { from: @c, to: @a }]
}

// Whether the point is straight in front of the triangle, or straight behind it.
pub fn Triangle.is_facing(self, point: Vector) -> Bool {
  normal = @normal()
  @sides().all(side => (side.to - side.from).cross(point - side.from).dot(normal) >= 0.0)
}

// How much each corner's weight changes as a point moves by `step`, as seen from in front.
pub fn Triangle.weight_rates(self, step: Vector) -> [F64; 3] {
  across = step.cross(@normal()) / @normal().length_squared()
  [(@c - @b).dot(across), (@a - @c).dot(across), (@b - @a).dot(across)]
}

// The weights of the corners whose mean is this point, as seen from in front.
pub fn Triangle.weights(self, point: Vector) -> [F64; 3] {
  rates = @weight_rates(point - @a)
  [1.0 + rates[0], rates[1], rates[2]]
}

pub fn Segment.at(self, fraction: F64) -> Vector { @from + (@to - @from) * fraction }

pub fn point_to_segment(point: Vector, segment: Segment) -> F64 {
  span = segment.to - segment.from
  ahead = (point - segment.from).dot(span)
  if ahead <= 0.0 { return (point - segment.from).length() }

  (point - segment.at(min(ahead / span.length_squared(), 1.0))).length()
}

fn segment_to_segment(one: Segment, other: Segment) -> F64 {
  var least = min(
    min(point_to_segment(one.from, other), point_to_segment(one.to, other)),
    min(point_to_segment(other.from, one), point_to_segment(other.to, one)),
  )

  // Unless they're parallel, they may come closest away from their ends.
  span = other.to - other.from
  across = (one.to - one.from).cross(span)
  if across.length_squared() > 0.0 {
    fraction = (other.from - one.from).cross(span).dot(across) / across.length_squared()
    if 0.0 < fraction < 1.0 {
      least = min(least, point_to_segment(one.at(fraction), other))
    }
  }

  least
}

pub fn segment_to_triangle(segment: Segment, triangle: Triangle) -> F64 {
  normal = triangle.normal() / triangle.normal().length()
  start = (segment.from - triangle.a).dot(normal)
  end = (segment.to - triangle.a).dot(normal)
  if start * end < 0.0 and triangle.is_facing(segment.at(start / (start - end))) { return 0.0 }

  var least = F64.infinity()
  if triangle.is_facing(segment.from) { least = start.abs() }
  if triangle.is_facing(segment.to) { least = min(least, end.abs()) }
  for side in triangle.sides() { least = min(least, segment_to_segment(segment, side)) }
  least
}
