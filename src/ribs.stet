// Finds where a swinging tube first touches the glass, without trying each turn.
//
// A point's shadow is its distance from the upright line through the pump, and its height. A tube
// has the same shadow at every turn, and passes a point that it swings toward as closely as their
// shadows do. The shadow of the glass within a swing is bounded by those of the swing's two ends,
// and of some ribs: the faces' sides, and the lines along which the glass looks straight at the
// axis.
import vectors { vec3 }
import ./box_tree { Ball, BoxTree }
import ./cavity { Cavity }
import ./glass { distance_to_segment }
import ./mount { Mount }
import ./patch { Patch, fine_stray }
import ./space { Segment, Triangle, Vector, point_to_segment }
import ./tube { Direction, from_tenths }

// The ribs are in pieces whose shadows are about straight. Their x and y are measured from the
// pump.
pub type Ribs { axis: Vector, pieces: List<Segment>, tree: BoxTree }

fn shadow(point: Vector) -> Vector { vec3(point.xy().length(), 0.0, point.z) }

fn straight_shadow(rib: Segment) -> Segment {
  Segment { from: shadow(rib.from), to: shadow(rib.to) }
}

// A tube that doesn't swing needs none.
pub fn Ribs.new(cavity: Cavity, mount: Mount) -> Ribs {
  var ribs = Ribs { axis: Vector { ..mount.pump, z: 0.0 }, pieces: [], tree: BoxTree([]) }
  if mount.tubing.swing == 0 { return ribs }

  var sides = Set<(Size, Size)>()
  for face in cavity.faces[..cavity.first_lid_face] {
    ribs.add_across(cavity.triangle(face))
    for k in 0..3 {
      sides.add((min(face[k], face[(k + 1) % 3]), max(face[k], face[(k + 1) % 3])))
    }
  }

  for (from, to) in sides { ribs.add(cavity.vertices[from], cavity.vertices[to]) }
  for panel in cavity.panels { ribs.add_patch(panel) }
  ribs.tree = BoxTree(ribs.pieces.map(piece => straight_shadow(piece).bounds()))
  ribs
}

// Only the parts of a twisted panel that may look straight at the axis are followed closely.
fn Ribs.add_patch(edit self, patch: Patch) {
  var least = F64.infinity(), most = -F64.infinity()
  for edge in [patch.low, patch.high] {
    for corner in [patch.low.from, patch.low.to, patch.high.from, patch.high.to] {
      outward = (corner - @axis).dot(edge.to - edge.from)
      (least, most) = (min(least, outward), max(most, outward))
    }
  }

  if least > 0.0 or most < 0.0 { return }
  if patch.stray() > fine_stray {
    for half in patch.halves() { @add_patch(half) }
    return
  }

  for triangle in patch.triangles() {
    @add_across(triangle)
    for side in triangle.sides() { @add(side.from, side.to) }
  }
}

// Adds the line along which a triangle is nearest the axis at each height, if it crosses it.
fn Ribs.add_across(edit self, triangle: Triangle) {
  level = triangle.normal().cross(vec3(0.0, 0.0, 1.0))
  ends = triangle.sides().filter_map(side => {
    (from, to) = ((side.from - @axis).dot(level), (side.to - @axis).dot(level))
    if (from < 0.0) == (to < 0.0) { none } else { side.at(from / (from - to)) }
  })

  if ends is [from, to] { @add(from, to) }
}

// A shadow doubles back where its rib is nearest the axis, so the rib is cut there.
fn Ribs.add(edit self, from: Vector, to: Vector) {
  rib = Segment { from: from - @axis, to: to - @axis }
  span = (to - from).xy()
  nearest = -rib.from.xy().dot(span) / span.length_squared()
  if 0.0 < nearest < 1.0 {
    @add_pieces(Segment { ..rib, to: rib.at(nearest) })
    @add_pieces(Segment { ..rib, from: rib.at(nearest) })
  } else {
    @add_pieces(rib)
  }
}

// A shadow only curves one way, so it strays by at most twice as many millimeters as its middle
// does.
const middle_stray = 0.001

fn Ribs.add_pieces(edit self, rib: Segment) {
  middle = rib.at(0.5)
  if point_to_segment(shadow(middle), straight_shadow(rib)) > middle_stray {
    @add_pieces(Segment { ..rib, to: middle })
    @add_pieces(Segment { ..rib, from: middle })
  } else {
    @pieces.push(rib)
  }
}

// The directions between two upright planes through the axis, by their inward normals.
pub data Wedge { normals: [Vector; 2] }

// The directions that a tube swings through, in two halves so that neither is over 180°.
pub fn wedges(toward: Direction, swing: Int) -> [Wedge; 2] {
  (first, middle, last) = (left_of(toward - swing), left_of(toward), left_of(toward + swing))
  [Wedge { normals: [first, -middle] }, Wedge { normals: [middle, -last] }]
}

// A quarter turn on from a direction, which is in tenths of a degree.
fn left_of(direction: Int) -> Vector {
  angle = from_tenths(direction).to_radians()
  vec3(-angle.sin(), angle.cos(), 0.0)
}

// The part of a rib that's within the wedge.
fn Wedge.clip(self, rib: Segment) -> Segment? {
  var part = rib
  for normal in @normals {
    // Rounding mustn't let a rib that lies in one of the planes slip between two wedges.
    (from, to) = (part.from.dot(normal) + 1e-9, part.to.dot(normal) + 1e-9)
    if from < 0.0 and to < 0.0 { return none }
    if from < 0.0 { part.from = part.at(from / (from - to)) }
    if to < 0.0 { part.to = part.at(from / (from - to)) }
  }

  part
}

// How far along one of a tube's chords a ball goes, before it touches a rib at some turn within the
// wedges. It's none if it gets to the end.
pub fn Ribs.headway(self, chord: Segment, radius: F64, within: [Wedge]) -> F64? {
  (from, to) = (shadow(chord.from - @axis), shadow(chord.to - @axis))
  ball = Ball { from, direction: try (to - from).normalize(), radius }
  @tree.first_contact(ball, (to - from).length(), (at, _) => {
    var least = F64.infinity()
    for wedge in within {
      part = wedge.clip(@pieces[at]) else continue
      least = min(least, distance_to_segment(ball, straight_shadow(part)))
    }

    least
  })?.distance
}
