// Keeps things in a tree of boxes, so that a moving ball is only tried against those in its way.
import vectors { vec3 }
import ./space { Bounds, Vector }

// A ball that sets out from `from`. Its direction has length 1.
pub data Ball { from: Vector, direction: Vector, radius: F64 }

// `at` is the thing's position in its list, and `distance` is how far the ball has moved.
pub data Contact { at: Size, distance: F64 }

// The nodes are listed depth first, so a miss jumps to `after`. A leaf has one thing's position.
data Node { bounds: Bounds, after: Size, thing: Size? }

pub type BoxTree { nodes: List<Node> }

pub fn BoxTree.new(boxes: [Bounds]) -> BoxTree {
  var tree = BoxTree { nodes: [] }, things: List<Size> = List.filled_by(boxes.size, at => at)
  if not things.is_empty() { tree.add_nodes(boxes, edit things) }
  tree
}

// Halves the things across the axis that they're most spread along.
fn BoxTree.add_nodes(edit self, boxes: [Bounds], edit things: [Size]) {
  var bounds = boxes[things[0]]
  var centers = Bounds { low: bounds.center(), high: bounds.center() }
  for thing in things {
    bounds = bounds.join(boxes[thing])
    centers = centers.join(Bounds { low: boxes[thing].center(), high: boxes[thing].center() })
  }

  at = @nodes.size
  @nodes.push(Node {
    bounds,
    after: at + 1,
    thing: if things.size == 1 { things[0] } else { none },
  })

  if things.size == 1 { return }

  axis = (centers.high - centers.low).dominant_axis()
  things.sort_by(thing => boxes[thing].center().component(axis))
  half = things.size / 2
  @add_nodes(boxes, edit things[..half])
  @add_nodes(boxes, edit things[half..])
  @nodes[at].after = @nodes.size
}

// The first thing that the ball touches before it has moved `range`. `distance_to_touch` is given a
// thing's position, and a limit past which its answer needn't be exact.
pub fn BoxTree.first_contact(
  self,
  ball: Ball,
  range: F64,
  distance_to_touch: fn(Size, F64) -> F64,
) -> Contact? {
  // A huge number stands for 1/0, since infinity times zero isn't a number.
  slowness = ball.direction.map(speed => if speed.abs() < 1e-30 { 1e30 } else { 1.0 / speed })
  var first: Contact? = none, limit = range, at = 0
  while at < @nodes.size {
    node = @nodes[at]
    if not node.is_in_way(ball, slowness, limit) {
      at = node.after
      continue
    }

    at += 1
    thing = node.thing else continue
    distance = distance_to_touch(thing, limit)
    if distance < limit {
      first = Contact { at: thing, distance }
      limit = distance
    }
  }

  first
}

fn Node.is_in_way(self, ball: Ball, slowness: Vector, limit: F64) -> Bool {
  margin = vec3(ball.radius, ball.radius, ball.radius)
  to_low = (@bounds.low - margin - ball.from).times(slowness)
  to_high = (@bounds.high + margin - ball.from).times(slowness)
  (enter, leave) = (to_low.min(to_high), to_low.max(to_high))
  max(max(enter.x, enter.y), max(enter.z, 0.0)) <= min(min(leave.x, leave.y), min(leave.z, limit))
}
