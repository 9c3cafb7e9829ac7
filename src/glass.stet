// Finds where a moving ball first touches the glass. The faces are kept in a tree of boxes, since
// the search asks this many thousands of times.
import ./box_tree { Ball, BoxTree, Contact }
import ./cavity { Cavity }
import ./space { Segment, Triangle, Vector }

// Its normal has length 1.
data Pane { triangle: Triangle, normal: Vector }

fn Pane.new(triangle: Triangle) -> Pane {
  Pane { triangle, normal: triangle.normal() / triangle.normal().length() }
}

// There's a pane for each of the cavity's faces.
pub type Glass { pub readonly cavity: Cavity, panes: List<Pane>, pane_tree: BoxTree }

pub fn Glass.new(take cavity: Cavity) -> Glass {
  claim identical(result.cavity, old cavity)

  panes = cavity.faces.map(face => Pane(cavity.triangle(face)))
  pane_tree = BoxTree(panes.map(pane => pane.triangle.bounds()))
  Glass { cavity, panes, pane_tree }
}

// The first of the faces that `counts` which the ball touches, before it has moved `range`.
pub fn Glass.first_contact(self, ball: Ball, range: F64, counts: fn(Size) -> Bool) -> Contact? {
  @pane_tree.first_contact(ball, range, (face, limit) => {
    if counts(face) { @panes[face].distance_to_touch(ball, limit) } else { out_of_reach }
  })
}

const out_of_reach = F64.infinity()

// How far the ball moves before it touches this pane. Past `limit`, the answer needn't be exact.
fn Pane.distance_to_touch(self, ball: Ball, limit: F64) -> F64 {
  // It has to reach the pane's plane first.
  gap = (ball.from - @triangle.a).dot(@normal)
  var to_plane = 0.0
  if gap.abs() > ball.radius {
    closing = -gap.sign() * ball.direction.dot(@normal)
    if closing <= 0.0 { return out_of_reach }
    to_plane = (gap.abs() - ball.radius) / closing
  }

  if to_plane >= limit { return out_of_reach }
  if @triangle.is_facing(ball.from + ball.direction * to_plane) { return to_plane }

  var least = out_of_reach
  for side in @triangle.sides() {
    least = min(least, time_to_close(ball.from - side.from, ball.direction, ball.radius))
    least = min(least, distance_to_side(ball, side))
  }

  least
}

// Leaves out the side's two ends.
fn distance_to_side(ball: Ball, side: Segment) -> F64 {
  length = (side.to - side.from).length()
  axis = (side.to - side.from) / length
  offset = ball.from - side.from
  distance = time_to_close(offset.cross(axis), ball.direction.cross(axis), ball.radius)
  if distance == out_of_reach { return out_of_reach }

  along = (offset + ball.direction * distance).dot(axis)
  if 0.0 <= along <= length { distance } else { out_of_reach }
}

// When a point that starts at `offset` first comes within `radius` of the origin.
fn time_to_close(offset: Vector, velocity: Vector, radius: F64) -> F64 {
  if offset.length_squared() <= radius * radius { return 0.0 }
  if offset.dot(velocity) >= 0.0 { return out_of_reach }

  nearest = -offset.dot(velocity) / velocity.length_squared()
  spare = radius * radius - (offset + velocity * nearest).length_squared()
  if spare >= 0.0 { nearest - (spare / velocity.length_squared()).sqrt() } else { out_of_reach }
}
