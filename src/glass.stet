// Finds where a moving ball first touches the glass. The faces are kept in a tree of boxes, since
// the search asks this many thousands of times.
import vectors { vec3 }
import ./cavity { Cavity }
import ./space { Bounds, Segment, Triangle, Vector }

// A ball that sets out from `from`. Its direction has length 1.
pub data Ball { from: Vector, direction: Vector, radius: F64 }

// `face` is a position in the cavity's faces, and `distance` is how far the ball has moved.
pub data Contact { face: Size, distance: F64 }

data Pane { face: Size, triangle: Triangle, normal: Vector, bounds: Bounds }

// The nodes are listed depth first, so a miss jumps to `after`. A leaf has one pane.
data Node { bounds: Bounds, after: Size, pane: Size? }

pub type Glass { pub readonly cavity: Cavity, panes: List<Pane>, nodes: List<Node> }

pub fn Glass.new(take cavity: Cavity) -> Glass {
  claim identical(result.cavity, old cavity)

  panes = List.filled_by(cavity.faces.size, face => {
    triangle = cavity.triangle(cavity.faces[face])
    normal = triangle.normal() / triangle.normal().length()
    Pane { face, triangle, normal, bounds: triangle.bounds() }
  })

  var glass = Glass { cavity, panes, nodes: [] }
  glass.add_nodes(0, glass.panes.size)
  glass
}

// Halves the panes from `start` to `end` across the axis that they're most spread along.
fn Glass.add_nodes(edit self, start: Size, end: Size) {
  claim identical(@cavity, old @cavity)

  var bounds = @panes[start].bounds
  var centers = Bounds { low: bounds.center(), high: bounds.center() }
  for pane in @panes[start..end] {
    bounds = bounds.join(pane.bounds)
    centers = centers.join(Bounds { low: pane.bounds.center(), high: pane.bounds.center() })
  }

  at = @nodes.size
  @nodes.push(Node { bounds, after: at + 1, pane: if end - start == 1 { start } else { none } })
  if end - start == 1 { return }

  axis = (centers.high - centers.low).dominant_axis()
  @panes[start..end].sort_by(pane => pane.bounds.center().component(axis))
  @add_nodes(start, (start + end) / 2)
  @add_nodes((start + end) / 2, end)
  @nodes[at].after = @nodes.size
}

// The first of the faces that `counts` which the ball touches, before it has moved `range`.
pub fn Glass.first_contact(self, ball: Ball, range: F64, counts: fn(Size) -> Bool) -> Contact? {
  // A huge number stands for 1/0, since infinity times zero isn't a number.
  slowness = ball.direction.map(speed => if speed.abs() < 1e-30 { 1e30 } else { 1.0 / speed })
  var first: Contact? = none, limit = range, at = 0
  while at < @nodes.size {
    node = @nodes[at]
    if not node.is_in_way(ball, slowness, limit) {
      at = node.after
      continue
    }

    at += 1
    pane = @panes[node.pane else continue]
    if not counts(pane.face) { continue }
    distance = pane.distance_to_touch(ball, limit)
    if distance < limit {
      first = Contact { face: pane.face, distance }
      limit = distance
    }
  }

  first
}

fn Node.is_in_way(self, ball: Ball, slowness: Vector, limit: F64) -> Bool {
  margin = vec3(ball.radius, ball.radius, ball.radius)
  to_low = (@bounds.low - margin - ball.from).times(slowness)
  to_high = (@bounds.high + margin - ball.from).times(slowness)
  (enter, leave) = (to_low.min(to_high), to_low.max(to_high))
  max(max(enter.x, enter.y), max(enter.z, 0.0)) <= min(min(leave.x, leave.y), min(leave.z, limit))
}

const out_of_reach = F64.infinity()

// How far the ball moves before it touches this pane. Past `limit`, the answer needn't be exact.
fn Pane.distance_to_touch(self, ball: Ball, limit: F64) -> F64 {
  // It has to reach the pane's plane first.
  gap = (ball.from - @triangle.a).dot(@normal)
  var to_plane = 0.0
  if gap.abs() > ball.radius {
    closing = -gap.sign() * ball.direction.dot(@normal)
    if closing <= 0.0 { return out_of_reach }
    to_plane = (gap.abs() - ball.radius) / closing
  }

  if to_plane >= limit { return out_of_reach }
  if @triangle.is_facing(ball.from + ball.direction * to_plane) { return to_plane }

  var least = out_of_reach
  for side in @triangle.sides() {
    least = min(least, time_to_close(ball.from - side.from, ball.direction, ball.radius))
    least = min(least, distance_to_side(ball, side))
  }

  least
}

// Leaves out the side's two ends.
fn distance_to_side(ball: Ball, side: Segment) -> F64 {
  length = (side.to - side.from).length()
  axis = (side.to - side.from) / length
  offset = ball.from - side.from
  distance = time_to_close(offset.cross(axis), ball.direction.cross(axis), ball.radius)
  if distance == out_of_reach { return out_of_reach }

  along = (offset + ball.direction * distance).dot(axis)
  if 0.0 <= along <= length { distance } else { out_of_reach }
}

// When a point that starts at `offset` first comes within `radius` of the origin.
fn time_to_close(offset: Vector, velocity: Vector, radius: F64) -> F64 {
  if offset.length_squared() <= radius * radius { return 0.0 }
  if offset.dot(velocity) >= 0.0 { return out_of_reach }

  nearest = -offset.dot(velocity) / velocity.length_squared()
  spare = radius * radius - (offset + velocity * nearest).length_squared()
  if spare >= 0.0 { nearest - (spare / velocity.length_squared()).sqrt() } else { out_of_reach }
}
