// Finds where a moving ball first touches the glass. The faces are kept in a tree of boxes, since
// the search asks this many thousands of times.
import ./box_tree { Ball, BoxTree, Contact }
import ./cavity { Cavity }
import ./patch { Patch, fine_stray }
import ./space { Segment, Triangle, Vector }

// Its normal has length 1.
data Pane { triangle: Triangle, normal: Vector }

fn Pane.new(triangle: Triangle) -> Pane {
  Pane { triangle, normal: triangle.normal() / triangle.normal().length() }
}

// There's a pane for each of the cavity's faces.
pub type Glass {
  pub readonly cavity: Cavity,
  panes: List<Pane>,
  pane_tree: BoxTree,
  panel_tree: BoxTree,
}

pub fn Glass.new(take cavity: Cavity) -> Glass {
  claim identical(result.cavity, old cavity)

  panes = cavity.faces.map(face => Pane(cavity.triangle(face)))
  pane_tree = BoxTree(panes.map(pane => pane.triangle.bounds()))
  panel_tree = BoxTree(cavity.panels.map(panel => panel.bounds()))
  Glass { cavity, panes, pane_tree, panel_tree }
}

// The first of the faces that `counts` which the ball touches, before it has moved `range`.
pub fn Glass.first_contact(self, ball: Ball, range: F64, counts: fn(Size) -> Bool) -> Contact? {
  @pane_tree.first_contact(ball, range, (face, limit) => {
    if counts(face) { @panes[face].distance_to_touch(ball, limit) } else { out_of_reach }
  })
}

// How far the tip of a tube can move before it touches the floor, a wall's facet or a true twisted
// panel. It's none if that's `range` or more.
pub fn Glass.headway(self, ball: Ball, range: F64) -> F64? {
  to_face = @first_contact(ball, range, face => face < @cavity.first_lid_face)?.distance

  // A panel can stop the ball from this much further away.
  padded = Ball { ..ball, radius: ball.radius + fine_stray }
  to_panel = @panel_tree.first_contact(padded, to_face else range, (panel, limit) => {
    distance_to_patch(ball, @cavity.panels[panel], limit)
  })

  to_panel?.distance else to_face
}

const out_of_reach = F64.infinity()

// How far the ball moves before `Patch.is_clear_of` would turn down its path, so the two have to
// halve a patch alike. Past `limit`, the answer needn't be exact.
fn distance_to_patch(ball: Ball, patch: Patch, limit: F64) -> F64 {
  stray = patch.stray()
  padded = Ball { ..ball, radius: ball.radius + stray }
  var to_whole = out_of_reach
  for triangle in patch.triangles() {
    to_whole = min(to_whole, Pane(triangle).distance_to_touch(padded, min(to_whole, limit)))
  }

  if to_whole >= limit or stray <= fine_stray { return to_whole }

  var to_half = out_of_reach
  for half in patch.halves() {
    to_half = min(to_half, distance_to_patch(ball, half, min(to_half, limit)))
  }

  max(to_whole, to_half)
}

// How far the ball moves before it touches this pane. Past `limit`, the answer needn't be exact.
fn Pane.distance_to_touch(self, ball: Ball, limit: F64) -> F64 {
  // It has to reach the pane's plane first.
  gap = (ball.from - @triangle.a).dot(@normal)
  var to_plane = 0.0
  if gap.abs() > ball.radius {
    closing = -gap.sign() * ball.direction.dot(@normal)
    if closing <= 0.0 { return out_of_reach }
    to_plane = (gap.abs() - ball.radius) / closing
  }

  if to_plane >= limit { return out_of_reach }
  if @triangle.is_facing(ball.from + ball.direction * to_plane) { return to_plane }

  var least = out_of_reach
  for side in @triangle.sides() {
    least = min(least, time_to_close(ball.from - side.from, ball.direction, ball.radius))
    least = min(least, distance_to_side(ball, side))
  }

  least
}

// How far the ball moves before it touches a segment. It's infinite if it never does.
pub fn distance_to_segment(ball: Ball, segment: Segment) -> F64 {
  to_ends = min(
    time_to_close(ball.from - segment.from, ball.direction, ball.radius),
    time_to_close(ball.from - segment.to, ball.direction, ball.radius),
  )

  min(to_ends, distance_to_side(ball, segment))
}

// Leaves out the side's two ends.
fn distance_to_side(ball: Ball, side: Segment) -> F64 {
  length = (side.to - side.from).length()
  axis = (side.to - side.from) / length
  offset = ball.from - side.from
  distance = time_to_close(offset.cross(axis), ball.direction.cross(axis), ball.radius)
  if distance == out_of_reach { return out_of_reach }

  along = (offset + ball.direction * distance).dot(axis)
  if 0.0 <= along <= length { distance } else { out_of_reach }
}

// When a point that starts at `offset` first comes within `radius` of the origin.
fn time_to_close(offset: Vector, velocity: Vector, radius: F64) -> F64 {
  if offset.length_squared() <= radius * radius { return 0.0 }
  if offset.dot(velocity) >= 0.0 { return out_of_reach }

  nearest = -offset.dot(velocity) / velocity.length_squared()
  spare = radius * radius - (offset + velocity * nearest).length_squared()
  if spare >= 0.0 { nearest - (spare / velocity.length_squared()).sqrt() } else { out_of_reach }
}
