import random
import vectors { vec3 }
import ./shapes { somewhere }

const flat = Triangle { a: vec3(0.0, 0.0, 0.0), b: vec3(10.0, 0.0, 0.0), c: vec3(0.0, 10.0, 0.0) }

fn gap(from: Vector, to: Vector) -> F64 { segment_to_triangle(Segment { from, to }, flat) }

test "through the face, over it, past a side, along a side and off a corner" {
  expect gap(vec3(2.0, 2.0, 5.0), vec3(2.0, 2.0, -5.0)) == 0.0
  expect gap(vec3(2.0, 2.0, 5.0), vec3(3.0, 2.0, 1.5)) == 1.5
  expect gap(vec3(5.0, -2.0, 5.0), vec3(5.0, -2.0, -5.0)) == 2.0
  expect gap(vec3(-5.0, -3.0, 4.0), vec3(15.0, -3.0, 4.0)) == 5.0
  expect gap(vec3(-3.0, -4.0, 0.0), vec3(-3.0, -4.0, 0.0)) == 5.0
}

test "agrees with trying points all over the segment and the triangle" (seed: u32) {
  var rng = random.new(seed), least = F64.infinity()
  segment = Segment { from: somewhere(edit rng, 5.0), to: somewhere(edit rng, 5.0) }
  (a, b, c) = (somewhere(edit rng, 5.0), somewhere(edit rng, 5.0), somewhere(edit rng, 5.0))
  for i in 0..=40 {
    for j in 0..=40 - i {
      on_triangle = a + (b - a) * (F64(i) / 40.0) + (c - a) * (F64(j) / 40.0)
      for k in 0..=40 {
        least = min(least, (segment.at(F64(k) / 40.0) - on_triangle).length())
      }
    }
  }

  // Neighboring points are at most 0.44 apart.
  expect least - 0.5 <= segment_to_triangle(segment, Triangle { a, b, c }) <= least + 1e-9
}

test "a point's weights give the point back" {
  face = Triangle { a: vec3(1.0, 1.0, 0.0), b: vec3(5.0, 1.0, 0.0), c: vec3(1.0, 3.0, 0.0) }
  expect face.weights(vec3(2.0, 2.0, 7.0)) == [0.25, 0.25, 0.5]
}
