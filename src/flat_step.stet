// A flat step, which joins two outlines that are at almost the same height. A wall of rungs would
// reach over the gaps beside them, as a slit that perfume could drain through.
//
// A step has three upright layers of equal height: the lower outline, the throat where the two
// overlap, and the upper outline. What the throat doesn't cover is a flat ceiling under it, and a
// flat floor over it.
import vectors { vec3 }
import ./mesh { Mesh }
import ./outline { Section, twice_area }
import ./region { Region, Side, Spot, cut_edges, parts_per_micrometer }
import ./wall { Wall }

// In micrometers. Outlines that stay within `widest_slope` of each other are slices of one curve,
// so they keep their sloping wall.
const highest_step = 100
const widest_slope = 1000

pub fn is_flat_step(lower: Section, upper: Section) -> Bool {
  height = upper.height - lower.height
  height == 1
    or (height <= highest_step and not lower.outline.is_within(widest_slope, upper.outline))
}

// A vertex, whose level is in thirds of the step's height.
type Node = (Spot, Int)

// It's none if the outlines don't overlap.
pub fn flat_step(lower: Section, upper: Section) -> Wall? {
  require is_flat_step(lower, upper)

  low_edges = cut_edges(lower.outline, upper.outline)
  high_edges = cut_edges(upper.outline, lower.outline)
  (below, above) = (Region(low_edges), Region(high_edges))
  throat = below.overlap(above)
  if throat.sides.is_empty() { return none }

  var faces = List<[Node; 3]>()
  for pieces in low_edges { faces.append(upright(pieces, whole_at: 0, cut_at: 1)) }
  for it in below.without(throat).triangles() { faces.push([(it[0], 1), (it[2], 1), (it[1], 1)]) }
  for side in throat.sides { faces.append(upright([side], whole_at: 1, cut_at: 2)) }
  for it in above.without(throat).triangles() { faces.push([(it[0], 2), (it[1], 2), (it[2], 2)]) }
  for pieces in high_edges { faces.append(upright(pieces, whole_at: 3, cut_at: 2)) }

  areas =
    twice_area(lower.outline.corners) + throat.twice_area() + twice_area(upper.outline.corners)
  twelve_volumes = 2 * areas * (upper.height - lower.height)
  Wall(mesh_of(faces, lower, upper), upper.outline, twelve_volumes)
}

// An upright strip along an edge, which is whole at one level and in pieces at the other.
fn upright(pieces: [Side], whole_at: Int, cut_at: Int) -> List<[Node; 3]> {
  (start, end) = (pieces[0].from, pieces[pieces.size - 1].to)
  var faces: List<[Node; 3]> = [[(start, whole_at), (end, cut_at), (end, whole_at)]]
  for piece in pieces {
    faces.push([(start, whole_at), (piece.from, cut_at), (piece.to, cut_at)])
  }

  if whole_at < cut_at { faces } else { faces.map(it => [it[0], it[2], it[1]]) }
}

// Numbers the vertices as a Wall has to.
fn mesh_of(faces: [[Node; 3]], lower: Section, upper: Section) -> Mesh {
  var nodes = Set.of(lower.outline.corners.map(corner => (Spot(corner), 0)))
  for face in faces { nodes.extend(face.filter(((_, level)) => 0 < level < 3)) }
  nodes.extend(upper.outline.corners.map(corner => (Spot(corner), 3)))

  var mesh = Mesh {}, numbers = Map<Node, Size>()
  for (spot, level) in nodes {
    numbers[(spot, level)] = mesh.vertices.size
    (x, y) = (F64(spot.x) / F64(parts_per_micrometer), F64(spot.y) / F64(parts_per_micrometer))
    z = F64(lower.height) + F64(level * (upper.height - lower.height)) / 3.0
    mesh.vertices.push(vec3(x, y, z) / 1000.0)
  }

  mesh.faces = faces.map(it => [numbers[it[0]], numbers[it[1]], numbers[it[2]]])
  mesh
}
