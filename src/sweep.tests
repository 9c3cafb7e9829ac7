import ./space { Triangle }

const whole = 1800 * ticks_per_tenth

// The chord's lower end goes around at `out` from the pump, starting toward +x.
fn sweep_of(out: F64, gap: F64) -> Sweep {
  pump = vec3(3.0, -4.0, 50.0)
  Sweep { pump, chord: Segment { from: pump, to: pump + vec3(out, 0.0, -40.0) }, gap }
}

// A needle of glass, which points in from this direction and ends 1 short of the chord's end.
fn needle(out: F64, direction: F64) -> Obstacle {
  way = vec3(direction.to_radians().cos(), direction.to_radians().sin(), 0.0)
  tip = vec3(3.0, -4.0, 10.0) + way * (out + 1.0)
  :face(Triangle { a: tip, b: tip + way, c: tip + way - vec3(0.0, 0.0, 1.0) })
}

test "a needle is found at any turn, to within 0.01 mm, however far out it is" {
  (out, direction) = (each(0.5, 20.0, 28_000.0), each(-179.97, -33.333, 0.0, 0.04, 90.05, 180.0))
  obstacle = needle(out, direction)
  expect sweep_of(out, 0.9899).crowded_turn(obstacle, -whole, whole) is none
  expect sweep_of(out, 1.0001).crowded_turn(obstacle, -whole, whole) is not none
}

test "only the turns in the range count, and a positive one is counterclockwise" {
  (sweep, obstacle) = (sweep_of(20.0, 1.0001), needle(20.0, 30.0))
  expect sweep.crowded_turn(obstacle, -whole, 290 * ticks_per_tenth) is none
  expect sweep.crowded_turn(obstacle, 310 * ticks_per_tenth, whole) is none
  expect sweep.crowded_turn(obstacle, 0, whole) is some(turn) and 29.0 < degrees(turn) < 31.0
}
