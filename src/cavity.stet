// The cavity as a closed skin of triangles: a flat floor, a wall between each two outlines, and a
// flat lid. From here on, lengths are millimeters in floats.
import parallel
import vectors { vec3 }
import ./design { Refusal, Section }
import ./loft { Rung, loft }
import ./mesh { Face }
import ./plane { Edge, Point, millimeters, turn }
import ./space { Triangle, Vector }

pub type Cavity {
  pub readonly vertices: List<Vector>,
  pub readonly faces: List<Face>,
  pub readonly first_lid_face: Size,
  // For each vertex, the faces around it, turned so that they begin with it.
  pub readonly fans: List<List<Face>>,
  pub readonly capacity_nanoliters: Int,
}

pub fn Cavity.new(stack: [Section]) -> Cavity {
  require stack.size >= 2

  var places = List<Place>(), starts = List<Size>()
  for section in stack {
    starts.push(places.size)
    for point in section.outline.corners { places.push(Place { point, height: section.height }) }
  }

  var faces = triangulate(stack[0].outline.corners)
  for at, rungs in loft_all(stack) { faces.append(wall_faces(rungs, starts[at], starts[at + 1])) }

  first_lid_face = faces.size
  top = starts[stack.size - 1]
  for face in triangulate(stack[stack.size - 1].outline.corners) {
    faces.push([top + face[0], top + face[2], top + face[1]])
  }

  var fans = List.filled(places.size, List<Face>())
  for face in faces {
    for k in 0..3 {
      fans[face[k]].push([face[k], face[(k + 1) % 3], face[(k + 2) % 3]])
    }
  }

  vertices = places.map(place => vector(place.point, place.height))
  Cavity { vertices, faces, first_lid_face, fans, capacity_nanoliters: enclosed(places, faces) }
}

pub fn vector(point: Point, height: Int) -> Vector {
  vec3(millimeters(point.x), millimeters(point.y), millimeters(height))
}

pub fn Cavity.floor_height(self) -> F64 { @vertices[0].z }
pub fn Cavity.lid_height(self) -> F64 { @vertices[@vertices.size - 1].z }

pub fn Cavity.triangle(self, face: Face) -> Triangle {
  Triangle { a: @vertices[face[0]], b: @vertices[face[1]], c: @vertices[face[2]] }
}

data Place { point: Point, height: Int }

fn loft_all(stack: [Section]) -> List<List<Rung>> {
  attempts =
    parallel.filled_by(stack.size - 1, at => loft(stack[at].outline, stack[at + 1].outline))
  var walls = List<List<Rung>>(), problems = List<Text>()
  for at, attempt in attempts {
    if attempt is some(found) {
      walls.push(found.folded)
    } else {
      pair = "outlines {at + 1} and {at + 2}"
      problems.push(
        "{pair} are too unlike to join without the wall crossing itself: add one between them"
      )
    }
  }

  if not problems.is_empty() { fail Refusal { problems } }

  walls
}

fn wall_faces(rungs: [Rung], lower_start: Size, upper_start: Size) -> List<Face> {
  List.filled_by(rungs.size, at => {
    rung = rungs[at]
    next = rungs[(at + 1) % rungs.size]
    third = if next.lower != rung.lower {
      lower_start + next.lower
    } else {
      upper_start + next.upper
    }

    [lower_start + rung.lower, upper_start + rung.upper, third]
  })
}

// Cuts an outline into triangles by clipping off one ear at a time. Every corner is used, even one
// in the middle of a straight side, so that the triangles meet the wall's edge to edge.
fn triangulate(corners: [Point]) -> List<Face> {
  var left: List<Size> = List.filled_by(corners.size, at => at)
  var faces = List<Face>(), at = 0, misses = 0
  while left.size >= 3 {
    at %= left.size
    face: Face = [left[(at + left.size - 1) % left.size], left[at], left[(at + 1) % left.size]]
    if is_ear(corners, left, face) {
      faces.push(face)
      _ = left.remove(at)
      misses = 0
    } else {
      misses += 1
      if misses > left.size { panic("a polygon that doesn't cross itself has an ear") }
    }

    at += 1
  }

  faces
}

fn is_ear(corners: [Point], left: [Size], face: Face) -> Bool {
  (a, b, c) = (corners[face[0]], corners[face[1]], corners[face[2]])
  turn(a, b, c) > 0 and left.all(other => {
    point = corners[other]
    turn(c, a, point) < 0 or turn(a, b, point) < 0 or turn(b, c, point) < 0 or face.has(other)
  })
}

// The volume is exact until it's rounded down to a nanoliter, which is a million cubic micrometers.
fn enclosed(places: [Place], faces: [Face]) -> Int {
  var six_volumes: i128 = 0
  for face in faces {
    (a, b, c) = (places[face[0]], places[face[1]], places[face[2]])
    six_volumes -= i128(turn(a.point, b.point, c.point)) * (a.height + b.height + c.height)
  }

  Int(six_volumes / 6_000_000)
}
