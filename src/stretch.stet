// Finds where two outlines run along the same line, seen from above, and whether a wall is vertical
// there. It's all in whole numbers, so it makes no difference how a design is moved.
import ./outline { Outline, edge }
import ./plane { Edge, Micrometers, Point }
import ./ring { Ends, Rung }

// A corner may be `offset` from a line and still be on it. A stretch is longer than `length`, and
// corners that are no further apart than that are over each other.
pub data Slack { offset: Micrometers, length: Micrometers }

// This allows for rounding the corners of a design that's been turned.
pub const rounded = Slack { offset: 3, length: 10 }

// Outlines of exactly the same shape get none, so that they hold exactly what a prism does.
fn Slack.new(lower: Outline, upper: Outline) -> Slack {
  if lower.is_within(0, upper) { Slack { offset: 0, length: 0 } } else { rounded }
}

// What one lower edge and one upper edge share. A rung would stand upright at each end. Its ends
// are both corners if there's one over the other, and otherwise one is partway along its edge.
pub data Stretch { lower: Size, upper: Size, from: Ends, to: Ends }

// They're in order around the lower outline.
pub fn shared_stretches(lower: Outline, upper: Outline) -> List<Stretch> {
  var stretches = List<Stretch>()
  slack = Slack(lower, upper)
  highs = List.filled_by(upper.corners.size, at => edge(upper.corners, at))
  for i in 0..lower.corners.size {
    (low, first) = (edge(lower.corners, i), stretches.size)
    for j, high in highs {
      (from, to) = slack.overlap(low, high) else continue
      stretches.push(Stretch { lower: i, upper: j, from, to })
    }

    stretches[first..].sort_by(it => low.along(it.from.low))
  }

  stretches
}

// It's none for edges that run opposite ways, which have the cavity on opposite sides.
fn Slack.overlap(self, low: Edge, high: Edge) -> (Ends, Ends)? {
  from = if low.along(high.from) > 0 { high.from } else { low.from }
  to = if low.along(high.to) < low.along(low.to) { high.to } else { low.to }
  if low.along(to) <= low.along(from) or @is_near(from, to) { return none }

  // A short edge that's rounded may point well off the line, so either edge may be the guide.
  if not @is_on(low, high.from, high.to) and not @is_on(high, low.from, low.to) { return none }

  (@upright(low.from, high.from, from), @upright(low.to, high.to, to))
}

fn Slack.is_on(self, line: Edge, one: Point, other: Point) -> Bool {
  line.line_is_within(@offset, one) and line.line_is_within(@offset, other)
}

fn Slack.is_near(self, one: Point, other: Point) -> Bool {
  Edge { from: one, to: other }.along(other) <= @length * @length
}

fn Slack.upright(self, low: Point, high: Point, end: Point) -> Ends {
  if @is_near(low, high) { Ends { low, high } } else { Ends { low: end, high: end } }
}

// Whether a ring's wall is vertical over every shared stretch. It is if the rungs from the one edge
// to the other all stand in the stretch's plane.
pub fn is_vertical(lower: Outline, upper: Outline, ring: [Rung]) -> Bool {
  // The position of the last rung from each corner, after which its edge comes.
  var lows = List.filled(lower.corners.size, 0), highs = List.filled(upper.corners.size, 0)
  for at, rung in ring {
    next = ring[(at + 1) % ring.size]
    if next.lower != rung.lower { lows[rung.lower] = at }
    if next.upper != rung.upper { highs[rung.upper] = at }
  }

  twice_around = (ring + ring + ring[..1]).map(rung => rung.ends(lower.corners, upper.corners))
  slack = Slack(lower, upper)
  shared_stretches(lower, upper).all(stretch => {
    (low, high) = (lows[stretch.lower], highs[stretch.upper])
    (first, last) = (min(low, high), max(low, high))
    heading = edge(lower.corners, stretch.lower)
    first == last
      or slack.is_flat(twice_around[first..=last + 1], heading)
      or slack.is_flat(twice_around[last..=first + ring.size + 1], heading)
  })
}

// Whether some rungs are all on one line, seen from above, and go the way of `heading`.
fn Slack.is_flat(self, rungs: [Ends], heading: Edge) -> Bool {
  (first, last) = (rungs[0], rungs[rungs.size - 1])
  line = Edge {
    from: if heading.along(first.low) < heading.along(first.high) { first.low } else { first.high },
    to: if heading.along(last.low) > heading.along(last.high) { last.low } else { last.high },
  }

  heading.along(line.from) < heading.along(line.to)
    and rungs.all(rung => @is_on(line, rung.low, rung.high))
}
