import ./joining { wall_between }
import ./loft { Loft }
import ./shapes {
  banded_stack, blocky_stack, lumpy_stack, points, rectangle, seamed_stack, stack, twisted_stack,
}

fn wall_of(sections: [Section]) -> Wall {
  wall_between(sections[0], sections[1]) else panic("no wall")
}

fn best_pairing(sections: [Section]) -> Pairing {
  Loft.free(sections[0].outline, sections[1].outline).first() else panic("no pairing")
}

// The pieces of a level slice of the facets.
fn slice(mesh: Mesh, height: F64) -> List<List<Vector>> {
  pieces = mesh.faces.map(face => [(0, 1), (1, 2), (2, 0)].filter_map(((i, j)) => {
    (from, to) = (mesh.vertices[face[i]], mesh.vertices[face[j]])
    if (from.z < height) == (to.z < height) { return none }
    some(from.mix(to, (height - from.z) / (to.z - from.z)))
  }))

  pieces.filter(ends => not ends.is_empty())
}

fn straddles(one: [Vector], other: [Vector]) -> Bool {
  sides = one.map(end => (other[1] - other[0]).cross(end - other[0]).z)
  min(sides[0], sides[1]) < -1e-9 and max(sides[0], sides[1]) > 1e-9
}

fn has_simple_slices(mesh: Mesh) -> Bool {
  for at in 0..50 {
    pieces = slice(mesh, 0.4 * F64(at) + 0.17)
    if pieces.any(one => pieces.any(other => straddles(one, other) and straddles(other, one))) {
      return false
    }
  }

  true
}

test "a flat panel has two facets, and a twisted one has four" {
  square = points([(0, 0), (40, 0), (40, 40), (0, 40)])
  dented = points([(0, 0), (40, 0), (30, 30), (0, 40)])
  expect wall_of(stack([(0, square), (20, rectangle(9, 30))])).mesh.faces.size == 8
  expect wall_of(stack([(0, square), (20, dented)])).mesh.faces.size == 12
}

test "where only the facets would cross, they're made finer and the panels are kept" {
  sections = banded_stack(u32(each(0..12)))
  rungs = best_pairing(sections).paired
  coarse = Frame { lower: sections[0], upper: sections[1], rungs }.wall([1.0])
  wall = wall_of(sections)
  expect not has_simple_slices(coarse.mesh)
  expect has_simple_slices(wall.mesh) and wall.twelve_volumes == coarse.twelve_volumes
}

test "where the panels themselves would cross, the wall is folded" {
  sections = stack([
    (0, points([(0, 5), (30, 5), (20, 35), (10, 10)])),
    (20, points([(10, 5), (25, 10), (25, 0), (35, 30)])),
  ])
  pairing = best_pairing(sections)
  panels = Frame { lower: sections[0], upper: sections[1], rungs: pairing.paired }
  expect not has_simple_slices(panels.wall(List.filled_by(64, at => F64(at + 1) / 64.0)).mesh)

  wall = wall_of(sections)
  expect wall == Wall { ..Frame { ..panels, rungs: pairing.folded }.wall([1.0]), is_folded: true }
  expect wall.mesh.faces.size == 8 and has_simple_slices(wall.mesh)
  expect wall.panels.is_empty()
  expect wall.twelve_volumes / 12_000_000 == 5_083_333
}

test "a wall's facets never cross each other" (seed: u32) {
  sections = each(lumpy_stack(seed), twisted_stack(seed), seamed_stack(seed))
  expect has_simple_slices(wall_of(sections).mesh)
}

test "nearly all unrelated outlines can be joined, and their facets don't cross" {
  walls = List
    .filled_by(1000, seed => blocky_stack(u32(seed)))
    .filter_map(it => wall_between(it[0], it[1]))
  expect walls.size >= 990
  expect walls.all(wall => has_simple_slices(wall.mesh) and wall.twelve_volumes > 0)
}
