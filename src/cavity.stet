// The cavity as a closed skin of triangles: a flat floor, a wall between each two outlines, and a
// flat lid. From here on, lengths are millimeters in floats.
import parallel
import ./flat_step { is_flat_step }
import ./joining { wall_between }
import ./mesh { Face }
import ./outline { Section }
import ./patch { Patch }
import ./plane { Point, turn }
import ./refusal { Refusal }
import ./seam { sew, splits_of }
import ./space { Triangle, Vector, vector }
import ./tracing { Base, as_drawn }
import ./wall { Wall }

pub type Cavity {
  pub readonly vertices: List<Vector>,
  pub readonly faces: List<Face>,
  pub readonly first_lid_face: Size,
  // For each vertex, the faces around it, turned so that they begin with it.
  pub readonly fans: List<List<Face>>,
  pub readonly capacity_nanoliters: Int,
  // The twisted panels, as they're made in glass. A tube has to clear these as well as the faces.
  pub readonly panels: List<Patch>,
  // From the bottom up, the position in the stack of the outline under each folded wall.
  pub readonly folded_walls: List<Size>,
}
  claim @vertices.size > 0 and @first_lid_face <= @faces.size
  // Only the lid comes after `first_lid_face`, so the floor and all the walls come before it.
  claim every at in @first_lid_face..@faces.size, corner in @faces[at] {
    corner < @vertices.size and @vertices[corner].z == @vertices[@vertices.size - 1].z
  }

pub fn Cavity.new(stack: [Section], bearing: Base = as_drawn) -> Cavity {
  require stack.size >= 2

  claim if succeeds {
    result.lid_height() == F64(stack[stack.size - 1].height) / 1000.0
  }

  var walls = join_all(stack, bearing)
  splits = splits_of(walls)
  for at, edit wall in walls { sew(edit wall, stack, splits, at) }

  var vertices = List<Vector>(), faces = triangulate(stack[0].outline.corners_with(splits[0]))
  var twelve_volumes: i128 = 0, panels = List<Patch>(), folded_walls = List<Size>()
  for at, wall in walls {
    base = vertices.size
    for face in wall.mesh.faces { faces.push([base + face[0], base + face[1], base + face[2]]) }

    // A wall's upper corners come next, as the start of the wall above it or of the lid.
    vertices.extend(wall.mesh.vertices[..wall.first_upper])
    twelve_volumes += wall.twelve_volumes
    panels.extend(wall.panels)
    if wall.is_folded { folded_walls.push(at) }
  }

  lid = stack[stack.size - 1]
  rim = lid.outline.corners_with(splits[stack.size - 1])
  (top, first_lid_face) = (vertices.size, faces.size)
  vertices.append(rim.map(corner => vector(corner, lid.height)))
  for face in triangulate(rim) { faces.push([top + face[0], top + face[2], top + face[1]]) }

  var fans = List.filled(vertices.size, List<Face>())
  for face in faces {
    for k in 0..3 {
      fans[face[k]].push([face[k], face[(k + 1) % 3], face[(k + 2) % 3]])
    }
  }

  // It's rounded down to a nanoliter, which is a million cubic micrometers.
  capacity_nanoliters = Int(twelve_volumes / 12_000_000)
  Cavity { vertices, faces, first_lid_face, fans, capacity_nanoliters, panels, folded_walls }
}

pub fn Cavity.floor_height(self) -> F64 { @vertices[0].z }
pub fn Cavity.lid_height(self) -> F64 { @vertices[@vertices.size - 1].z }

pub spec fn Cavity.is_in_lid(self, face: Face) -> Bool {
  every corner in face {
    corner < @vertices.size and @vertices[corner].z == @lid_height()
  }
}

pub fn Cavity.triangle(self, face: Face) -> Triangle {
  Triangle { a: @vertices[face[0]], b: @vertices[face[1]], c: @vertices[face[2]] }
}

fn join_all(stack: [Section], bearing: Base) -> List<Wall> {
  attempts =
    parallel.filled_by(stack.size - 1, at => wall_between(stack[at], stack[at + 1], bearing))
  var walls = List<Wall>(), problems = List<Text>()
  for at, attempt in take attempts {
    if attempt is some(wall) {
      walls.push(wall)
    } else {
      reason = if is_flat_step(stack[at], stack[at + 1]) {
        "make a flat step, but don't overlap"
      } else {
        "are too unlike to join without the wall crossing itself: add one between them"
      }

      problems.push("outlines {at + 1} and {at + 2} {reason}")
    }
  }

  if not problems.is_empty() { fail Refusal { problems } }

  walls
}

// Cuts an outline into triangles by clipping off one ear at a time. Every corner is used, even one
// in the middle of a straight side, so that the triangles meet the wall's edge to edge.
fn triangulate(corners: [Point]) -> List<Face> {
  claim every face in result, corner in face { corner < corners.size }

  var left: List<Size> = List.filled_by(corners.size, at => at)
  var faces = List<Face>(), at = 0, misses = 0
  while left.size >= 3 {
    at %= left.size
    face: Face = [left[(at + left.size - 1) % left.size], left[at], left[(at + 1) % left.size]]
    if is_ear(corners, left, face) {
      faces.push(face)
      _ = left.remove(at)
      misses = 0
    } else {
      misses += 1
      if misses > left.size { panic("a polygon that doesn't cross itself has an ear") }
    }

    at += 1
  }

  faces
}

fn is_ear(corners: [Point], left: [Size], face: Face) -> Bool {
  (a, b, c) = (corners[face[0]], corners[face[1]], corners[face[2]])
  turn(a, b, c) > 0 and left.all(other => {
    point = corners[other]
    turn(c, a, point) < 0 or turn(a, b, point) < 0 or turn(b, c, point) < 0 or face.has(other)
  })
}
