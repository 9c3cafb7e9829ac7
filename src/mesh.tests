import vectors { vec3 }

// Whether a face touches the triangle 0, 1, 2, which lies on the ground.
fn touches_ground(face: Face) -> Bool {
  vertices: List<Vector> = [
    vec3(0.0, 0.0, 0.0),
    vec3(9.0, 0.0, 0.0),
    vec3(0.0, 9.0, 0.0),
    vec3(2.0, 2.0, 1.0),  // 3 and 4 are over it.
    vec3(3.0, 2.0, 1.0),
    vec3(2.0, 3.0, -1.0),  // 5 is under it.
    vec3(2.0, 3.0, 0.0),   // 6 is on it.
    vec3(2.0, 3.0, 1e-6),  // 7 is a hair over it.
  ]
  Mesh { vertices, faces: [[0, 1, 2], face] }.touches_itself()
}

test "faces may come close, or share a vertex or a side" {
  expect not touches_ground(each([3, 4, 7], [0, 3, 4], [0, 1, 7]))
}

test "a face may not pierce another or rest on it, even if they share a vertex" {
  expect touches_ground(each([3, 4, 5], [3, 4, 6], [0, 3, 5], [1, 3, 6]))
}
