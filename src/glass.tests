import random
import vectors { vec3 }
import ./shapes { box, lumpy_stack, somewhere }
import ./space { segment_to_triangle }

test "a ball stops its radius short of the floor, and not before its range is used up" {
  glass = Glass(Cavity(box()))
  ball = Ball { from: vec3(0.0, 0.0, 30.0), direction: vec3(0.0, 0.0, -1.0), radius: 2.0 }
  expect glass.first_contact(ball, 100.0, _ => true)?.distance == 28.0
  expect glass.first_contact(ball, 27.0, _ => true) is none
  expect glass.first_contact(ball, 100.0, _ => false) is none
}

test "agrees with measuring the distance to every face" (seed: u32) {
  var rng = random.new(seed)
  cavity = Cavity(lumpy_stack(seed))
  direction = somewhere(edit rng, 1.0).normalize_or_zero()
  from = vec3(0.0, 0.0, 10.0) + somewhere(edit rng, 3.0)
  ball = Ball { from, direction, radius: each(1e-6, 0.8) }
  contact = Glass(cavity).first_contact(ball, 1000.0, _ => true)
  path = Segment { from, to: from + direction * (contact?.distance else 1000.0) }
  gaps = cavity.faces.map(face => segment_to_triangle(path, cavity.triangle(face)))

  if contact is some(touch) { expect gaps[touch.at] <= ball.radius + 1e-9 }
  if path.to != from { expect gaps.all(gap => gap >= ball.radius - 1e-9) }
}
