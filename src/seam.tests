import ./joining { wall_between }
import ./plane { Point }
import ./shapes { rectangle, stack }

// The base is 40 long, so each micrometer that its middle moves out adds a pyramid of 200
// nanoliters.
test "a wall takes its neighbor's corner, and holds more if that's outside the edge" {
  sections = stack([(0, rectangle(40, 20)), (30, rectangle(40, 20))])
  plain = wall_between(sections[0], sections[1]) else panic("no wall")
  (out, level) = (each(-3, 0, 3), each(0, 1))
  var wall = copy plain, splits = List.filled(2, List<Split>())
  splits[level].push(Split { edge: 0, point: Point { x: 0, y: -10_000 - out } })
  sew(edit wall, sections, splits, 0)

  expect wall.mesh.vertices.size == 9 and wall.mesh.faces.size == 9
  expect wall.first_upper == 5 - level
  expect wall.mesh.vertices[4 * level + 1] == vector(splits[level][0].point, 30_000 * level)
  expect (wall.twelve_volumes - plain.twelve_volumes) / 12_000_000 == 200 * out
}
