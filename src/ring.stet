// Finds the tightest ring of rungs around two outlines.
import vectors { vec2 }
import ./plane { Point }
import ./tracing { Flat, Trace, Tracing }

// From one rung to the next, one end moves on to its outline's next corner, which makes a triangle,
// or both do, which makes a panel.
pub data Rung { lower: Size, upper: Size }

// A rung, by its two ends.
pub data Ends { low: Point, high: Point }

pub fn Rung.ends(self, lower: [Point], upper: [Point]) -> Ends {
  Ends { low: lower[@lower], high: upper[@upper] }
}

// The slice halfway up, at twice its size.
pub fn middle_slice(lower: [Point], upper: [Point], rungs: [Rung]) -> List<Point> {
  rungs.map(rung => {
    (low, high) = (lower[rung.lower], upper[rung.upper])
    Point { x: low.x + high.x, y: low.y + high.y }
  })
}

// A corner where it's `seen` for matching, and where it really is, at a small scale.
data Corner { seen: Flat, real: Flat }

// Two outlines, laid over each other to be matched.
pub type View { below: List<Corner>, above: List<Corner> }

pub fn View.new(tracing: Tracing, below: [Flat], above: [Flat]) -> View {
  View { below: corners(tracing.lower, below), above: corners(tracing.upper, above) }
}

// Rings are often equally tight but for rounding. So the volume that one holds is added to its
// cost, with both outlines scaled to this radius. That outweighs rounding, and little else.
const real_radius = 0.02

fn corners(outline: Trace, seen: [Flat]) -> List<Corner> {
  (real, scale) = (outline.centered(), real_radius / outline.radius())
  List.filled_by(seen.size, at => Corner { seen: seen[at], real: real[at] * scale })
}

// The squared length of the rung that a hop ends on, and the hop's share of the volume.
fn hop_cost(low: Corner, next_low: Corner, high: Corner, next_high: Corner) -> F64 {
  (next_low.seen - next_high.seen).length_squared()
    + (low.real + next_low.real).cross(next_high.real - high.real)
}

// What it costs to walk from the first of these rungs to the last.
pub fn View.cost(self, walk: [Rung]) -> F64 {
  var total = 0.0
  for at, to in walk[1..] {
    from = walk[at]
    total += hop_cost(@below[from.lower], @below[to.lower], @above[from.upper], @above[to.upper])
  }

  total
}

// Once around, with the first rung again at the end. Its positions count on past an outline's size.
data Walk { rungs: List<Rung>, cost: F64 }

// The ring that costs least. It has a rung from the first lower corner, so each of those is tried.
pub fn View.tightest_ring(self) -> List<Rung> {
  (low_count, high_count) = (@below.size, @above.size)
  unrolled = View { below: @below + @below[..1], above: @above + @above + @above[..1] }
  first = unrolled.cheapest_walk(List.filled(low_count + 1, Span { from: 0, to: high_count }))
  again = first.rungs.map(rung => Rung { ..rung, upper: rung.upper + high_count })
  best = unrolled.cheapest_between(first, again)
  best.rungs[1..].map(rung => Rung {
    lower: rung.lower % low_count,
    upper: rung.upper % high_count,
  })
}

// The tightest ring that has these rungs, which go once around and may repeat. If `is_centered`,
// the lower and upper corners between each two are first moved so that their means coincide.
pub fn View.ring_through(self, pins: [Rung], is_centered: Bool) -> List<Rung> {
  var ring = List<Rung>()
  for at, from in pins {
    to = pins[(at + 1) % pins.size]
    part = View {
      below: between(@below, from.lower, to.lower, is_centered),
      above: between(@above, from.upper, to.upper, is_centered),
    }

    if part.below.size <= 2 and part.above.size <= 2 {
      if from != to { ring.push(to) }
      continue
    }

    walk =
      part.cheapest_walk(List.filled(part.below.size, Span { from: 0, to: part.above.size - 1 }))
    ring.extend(walk.rungs[1..].map(rung => Rung {
      lower: (from.lower + rung.lower) % @below.size,
      upper: (from.upper + rung.upper) % @above.size,
    }))
  }

  ring
}

// The items of a ring from one position on to another, counting both.
pub fn around<T: Plain>(ring: [T], from: Size, to: Size) -> List<T> {
  List.filled_by((to - from).floor_mod(ring.size) + 1, at => ring[(from + at) % ring.size])
}

fn between(all: [Corner], from: Size, to: Size, is_centered: Bool) -> List<Corner> {
  part = around(all, from, to)
  if not is_centered { return part }

  mean = vec2(part.sum(it => it.seen.x), part.sum(it => it.seen.y)) / F64(part.size)
  part.map(corner => Corner { ..corner, seen: corner.seen - mean })
}

// The cheapest of `left` and the walks that start between it and `right`. Two cheapest walks never
// need to cross, so the one halfway leaves each half only its own side to search.
fn View.cheapest_between(self, left: Walk, right: [Rung]) -> Walk {
  ahead = (right[0].upper - left.rungs[0].upper) / 2
  if ahead == 0 { return copy left }

  (start, end) = (left.rungs[0].upper + ahead, left.rungs[left.rungs.size - 1].upper + ahead)
  var spans = List.filled(@below.size, Span { from: start, to: end })
  for rung in reverse left.rungs { spans[rung.lower].from = max(rung.upper, start) }
  for rung in right { spans[rung.lower].to = min(rung.upper, end) }

  middle = @cheapest_walk(spans)
  (one, other) = (@cheapest_between(left, middle.rungs), @cheapest_between(middle, right))
  if other.cost < one.cost { other } else { one }
}

// The upper corners that a lower one may be paired with, counting both ends.
data Span { from: Size, to: Size }

// A hop goes from one rung to the next. This says which ends moved on.
type Hop = both | lower | upper

// Goes from the start of the first span to the end of the last.
fn View.cheapest_walk(self, spans: [Span]) -> Walk {
  (start, end) = (spans[0].from, spans[spans.size - 1].to)
  var hops = List<Hop>(), costs = List.filled(@above.size, F64.infinity())
  for i, span in spans {
    (last_low, low) = (@below[max(i - 1, 0)], @below[i])
    var left = F64.infinity()
    var diagonal = if i > 0 and span.from > spans[i - 1].from { costs[span.from - 1] } else { left }
    for j in span.from..=span.to {
      (last_high, high) = (@above[max(j - 1, 0)], @above[j])
      by_both = diagonal + hop_cost(last_low, low, last_high, high)
      by_lower = costs[j] + hop_cost(last_low, low, high, high)
      by_upper = left + hop_cost(low, low, last_high, high)
      (hop, cost) = if by_lower < by_both { (Hop.lower, by_lower) } else { (Hop.both, by_both) }
      hops.push(if by_upper < cost { :upper } else { hop })
      diagonal = costs[j]
      left = if i == 0 and j == start { 0.0 } else if by_upper < cost { by_upper } else { cost }
      costs[j] = left
    }
  }

  Walk { rungs: retrace(spans, hops), cost: costs[end] }
}

// `hops` has the last hop to each pair of corners, span after span.
fn retrace(spans: [Span], hops: [Hop]) -> List<Rung> {
  var i = spans.size - 1, j = spans[i].to, row_end = hops.size - 1
  var rungs: List<Rung> = [Rung { lower: i, upper: j }]
  while i > 0 or j > spans[0].from {
    hop = hops[row_end - (spans[i].to - j)]
    if hop is not :lower { j -= 1 }
    if hop is not :upper {
      row_end -= spans[i].to - spans[i].from + 1
      i -= 1
    }

    rungs.push(Rung { lower: i, upper: j })
  }

  rungs.reversed()
}
