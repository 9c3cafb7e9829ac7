// The cavity as a closed skin of triangles: a flat floor, a wall between each two outlines, and a
// flat lid. From here on, lengths are millimeters in floats.
import parallel
import ./design { Refusal, Section }
import ./mesh { Face }
import ./plane { Point, turn }
import ./space { Triangle, Vector, vector }
import ./wall { Wall, wall_between }

pub type Cavity {
  pub readonly vertices: List<Vector>,
  pub readonly faces: List<Face>,
  pub readonly first_lid_face: Size,
  // For each vertex, the faces around it, turned so that they begin with it.
  pub readonly fans: List<List<Face>>,
  pub readonly capacity_nanoliters: Int,
}

pub fn Cavity.new(stack: [Section]) -> Cavity {
  require stack.size >= 2

  var vertices = stack[0].outline.corners.map(corner => vector(corner, stack[0].height))
  var faces = triangulate(stack[0].outline.corners)
  var twelve_volumes: i128 = 0, top: Size = 0
  for at, wall in join_all(stack) {
    // A wall begins with the corners of the top outline so far.
    for face in wall.mesh.faces { faces.push([top + face[0], top + face[1], top + face[2]]) }
    vertices.truncate(top)
    vertices.extend(wall.mesh.vertices)
    top = vertices.size - stack[at + 1].outline.corners.size
    twelve_volumes += wall.twelve_volumes
  }

  first_lid_face = faces.size
  for face in triangulate(stack[stack.size - 1].outline.corners) {
    faces.push([top + face[0], top + face[2], top + face[1]])
  }

  var fans = List.filled(vertices.size, List<Face>())
  for face in faces {
    for k in 0..3 {
      fans[face[k]].push([face[k], face[(k + 1) % 3], face[(k + 2) % 3]])
    }
  }

  // It's rounded down to a nanoliter, which is a million cubic micrometers.
  capacity_nanoliters = Int(twelve_volumes / 12_000_000)
  Cavity { vertices, faces, first_lid_face, fans, capacity_nanoliters }
}

pub fn Cavity.floor_height(self) -> F64 { @vertices[0].z }
pub fn Cavity.lid_height(self) -> F64 { @vertices[@vertices.size - 1].z }

pub fn Cavity.triangle(self, face: Face) -> Triangle {
  Triangle { a: @vertices[face[0]], b: @vertices[face[1]], c: @vertices[face[2]] }
}

fn join_all(stack: [Section]) -> List<Wall> {
  attempts = parallel.filled_by(stack.size - 1, at => wall_between(stack[at], stack[at + 1]))
  var walls = List<Wall>(), problems = List<Text>()
  for at, attempt in take attempts {
    if attempt is some(wall) {
      walls.push(wall)
    } else {
      pair = "outlines {at + 1} and {at + 2}"
      problems.push(
        "{pair} are too unlike to join without the wall crossing itself: add one between them"
      )
    }
  }

  if not problems.is_empty() { fail Refusal { problems } }

  walls
}

// Cuts an outline into triangles by clipping off one ear at a time. Every corner is used, even one
// in the middle of a straight side, so that the triangles meet the wall's edge to edge.
fn triangulate(corners: [Point]) -> List<Face> {
  var left: List<Size> = List.filled_by(corners.size, at => at)
  var faces = List<Face>(), at = 0, misses = 0
  while left.size >= 3 {
    at %= left.size
    face: Face = [left[(at + left.size - 1) % left.size], left[at], left[(at + 1) % left.size]]
    if is_ear(corners, left, face) {
      faces.push(face)
      _ = left.remove(at)
      misses = 0
    } else {
      misses += 1
      if misses > left.size { panic("a polygon that doesn't cross itself has an ear") }
    }

    at += 1
  }

  faces
}

fn is_ear(corners: [Point], left: [Size], face: Face) -> Bool {
  (a, b, c) = (corners[face[0]], corners[face[1]], corners[face[2]])
  turn(a, b, c) > 0 and left.all(other => {
    point = corners[other]
    turn(c, a, point) < 0 or turn(a, b, point) < 0 or turn(b, c, point) < 0 or face.has(other)
  })
}
