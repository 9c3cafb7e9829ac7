// Triangles that share their vertices.
import ./space { Segment, Triangle, Vector, segment_to_triangle }

// Three vertices, which run counterclockwise when they're seen from inside the cavity.
pub type Face = [Size; 3]

pub data Mesh { vertices: List<Vector> = [], faces: List<Face> = [] }

fn Mesh.triangle(self, face: Face) -> Triangle {
  Triangle { a: @vertices[face[0]], b: @vertices[face[1]], c: @vertices[face[2]] }
}

// Whether two faces meet anywhere but at the vertices and sides that they share.
pub fn Mesh.touches_itself(self) -> Bool {
  var boxed = @faces.map(face => (face, @triangle(face).bounds()))
  boxed.sort_by(((_, bounds)) => bounds.low.x)
  for at, (face, bounds) in boxed {
    for (other, others) in boxed[at + 1..] {
      if others.low.x > bounds.high.x { break }
      if others.low.y > bounds.high.y or others.high.y < bounds.low.y { continue }
      if @side_touches(face, other) or @side_touches(other, face) { return true }
    }
  }

  false
}

// A gap of fewer millimeters than this may be only rounding.
const rounding_error = 1e-9

// Leaves out the sides of `face` that end at a vertex of `other`.
fn Mesh.side_touches(self, face: Face, other: Face) -> Bool {
  for k in 0..3 {
    (from, to) = (face[k], face[(k + 1) % 3])
    if other.has(from) or other.has(to) { continue }
    side = Segment { from: @vertices[from], to: @vertices[to] }
    if segment_to_triangle(side, @triangle(other)) < rounding_error { return true }
  }

  false
}
