// Stretches a wall between two outlines. The wall is a ring of straight rungs, each from a lower
// corner to an upper one, with a triangle or a panel between each rung and the next.
import vectors { vec2 }
import ./likeness { find_copy }
import ./outline { Flat, Outline, edge, find_crossing }
import ./plane { Point }

// From one rung to the next, one end moves on to its outline's next corner, which makes a triangle,
// or both do, which makes a panel.
pub data Rung { lower: Size, upper: Size }

// `paired` has a rung for each two corners that belong together. `folded` also has one across each
// panel, which leaves only triangles.
pub data Loft { paired: List<Rung>, folded: List<Rung> }

data Candidate { loft: Loft, stretch: F64 }

// Offers pairings to `build`, from the best down, and returns the first wall that it makes of one.
pub fn loft<T: Owned>(lower: Outline, upper: Outline, build: fn(Loft) -> T?) -> T? {
  if find_copy(lower, upper) is some(shift) {
    count = lower.corners.size
    rungs = List.filled_by(count, at => Rung { lower: at, upper: (at + shift) % count })
    if build(fold(rungs, by_shape(lower), by_shape(upper))) is some(wall) { return wall }
  }

  // Matching by shape suits outlines that grow or shift. Matching by place suits one that gains a
  // lobe.
  first_built(match_corners(by_shape(lower), by_shape(upper)), build)
    else first_built(match_corners(by_place(lower), by_place(upper)), build)
    else build(wrap(lower.corners, upper.corners))
}

fn first_built<T: Owned>(pairings: [Loft], build: fn(Loft) -> T?) -> T? {
  for pairing in pairings {
    if build(pairing) is some(wall) { return wall }
  }

  none
}

// Takes the edges in the order of their headings, as paper wrapped around both outlines would. This
// always works for convex outlines, however askew they are.
fn wrap(lower: [Point], upper: [Point]) -> Loft {
  var rungs = List<Rung>(), i = 0, j = 0
  while i < lower.size or j < upper.size {
    rungs.push(Rung { lower: i % lower.size, upper: j % upper.size })
    if heading(lower, i) <= heading(upper, j) { i += 1 } else { j += 1 }
  }

  Loft { paired: rungs, folded: rungs }
}

// An edge's angle from +y, from -180° to 180°. Around a convex Outline, it only grows.
fn heading(corners: [Point], at: Size) -> F64 {
  if at == corners.size { return F64.infinity() }
  side = edge(corners, at)
  F64(side.from.x - side.to.x).atan2(F64(side.to.y - side.from.y))
}

fn by_place(outline: Outline) -> List<Flat> {
  outline.corners.map(corner => vec2(F64(corner.x), F64(corner.y)))
}

// Fits the corners to the unit square.
fn by_shape(outline: Outline) -> List<Flat> {
  places = by_place(outline)
  var low = places[0], high = places[0]
  for place in places {
    low = low.min(place)
    high = high.max(place)
  }

  places.map(place => (place - low).over(high - low))
}

// The corners that reach farthest in some direction are likely to belong together, so a ring starts
// from each such pair. The directions are askew, since straight sides would tie.
const anchors: List<Flat> = [vec2(3.0, 1.0), vec2(-1.0, 3.0), vec2(-3.0, -1.0), vec2(1.0, -3.0)]

fn match_corners(below: [Flat], above: [Flat]) -> List<Loft> {
  var walls = anchors.map(direction => {
    start = Rung { lower: farthest(below, direction), upper: farthest(above, direction) }
    tightest_wall(below, above, start)
  })

  walls.sort_by(wall => wall.stretch)
  walls.map(wall => wall.loft)
}

fn farthest(places: [Flat], direction: Flat) -> Size {
  places.find_max_by(place => place.dot(direction)) else panic("an outline has corners")
}

// Which ends moved on to reach a pair of corners.
type Step = both | lower | upper

// Walks once around both outlines, so that the squared distances between paired corners add up to
// the least.
fn tightest_wall(below: [Flat], above: [Flat], start: Rung) -> Candidate {
  lows = below[start.lower..] + below[..=start.lower]
  highs = above[start.upper..] + above[..=start.upper]
  (steps, stretch) = cheapest_steps(lows, highs)

  var paired = List<Rung>(), i = below.size, j = above.size
  while i > 0 or j > 0 {
    step = steps[i][j]
    if step is not :upper { i -= 1 }
    if step is not :lower { j -= 1 }
    paired.push(Rung { lower: i, upper: j })
  }

  // The walk had to use its first rung, even if that's only the diagonal of a panel.
  (last, second) = (paired[0], paired[paired.size - 2])
  if second.lower + below.size == last.lower + 1 and second.upper + above.size == last.upper + 1 {
    _ = paired.pop()
  }

  ring = paired.reversed().map(rung => Rung {
    lower: (rung.lower + start.lower) % below.size,
    upper: (rung.upper + start.upper) % above.size,
  })

  Candidate { loft: fold(ring, below, above), stretch }
}

// Folds each panel along its shorter diagonal.
fn fold(paired: [Rung], below: [Flat], above: [Flat]) -> Loft {
  var folded = List<Rung>()
  for at, rung in paired {
    folded.push(rung)
    next = paired[(at + 1) % paired.size]
    if next.lower == rung.lower or next.upper == rung.upper { continue }
    is_lower_first = (below[next.lower] - above[rung.upper]).length_squared()
      <= (below[rung.lower] - above[next.upper]).length_squared()
    folded.push(
      if is_lower_first {
        Rung { ..rung, lower: next.lower }
      } else {
        Rung { ..rung, upper: next.upper }
      }
    )
  }

  Loft { paired, folded }
}

// Returns the last step of the cheapest walk to each pair of corners, and the whole walk's cost.
fn cheapest_steps(lows: [Flat], highs: [Flat]) -> (List<List<Step>>, F64) {
  var steps = List<List<Step>>(), costs = List.filled(highs.size, F64.infinity())
  for i, low in lows {
    var row = List.filled(highs.size, Step.both)
    var diagonal = if i == 0 { 0.0 } else { F64.infinity() }, left = F64.infinity()
    for j, high in highs {
      var best = diagonal
      if costs[j] < best {
        best = costs[j]
        row[j] = :lower
      }

      if left < best {
        best = left
        row[j] = :upper
      }

      diagonal = costs[j]
      left = best + (low - high).length_squared()
      costs[j] = left
    }

    steps.push(row)
  }

  (steps, costs[highs.size - 1])
}

// The slice halfway up, at twice its size.
pub fn middle_slice(lower: [Point], upper: [Point], rungs: [Rung]) -> List<Point> {
  rungs.map(rung => {
    (low, high) = (lower[rung.lower], upper[rung.upper])
    Point { x: low.x + high.x, y: low.y + high.y }
  })
}

// A rung, by its two ends.
data Ends { low: Point, high: Point }

// Whether every level slice of a folded wall is a polygon that doesn't cross itself. It's enough
// that the middle slice doesn't, and that no rung runs into a triangle on the way up or down from
// there.
pub fn is_sound(lower: [Point], upper: [Point], rungs: [Rung]) -> Bool {
  if find_crossing(middle_slice(lower, upper, rungs)) is not none { return false }

  ends = rungs.map(rung => Ends { low: lower[rung.lower], high: upper[rung.upper] })
  for at, left in ends {
    right = ends[(at + 1) % ends.size]
    if ends.any(rung => runs_into(rung, left, right)) { return false }
  }

  true
}

// Whether a rung runs into the triangle between two others, somewhere short of its ends. The
// triangle's slices are all parallel, so each measure here changes linearly from bottom to top.
fn runs_into(rung: Ends, left: Ends, right: Ends) -> Bool {
  dx = right.low.x - left.low.x + right.high.x - left.high.x
  dy = right.low.y - left.low.y + right.high.y - left.high.y
  aside = measure(left, rung, -dy, dx)
  past_left = measure(left, rung, dx, dy)
  before_right = measure(rung, right, dx, dy)

  if aside.changes_sign() {
    return past_left.sign_at_zero_of(aside) >= 0 and before_right.sign_at_zero_of(aside) >= 0
  }

  aside.low == 0 and aside.high == 0 and (past_left.changes_sign() or before_right.changes_sign())
}

// Something that changes linearly from the bottom of the wall to its top.
data Linear { low: Int, high: Int }

// How far one rung is beyond another, in a direction.
fn measure(from: Ends, to: Ends, dx: Int, dy: Int) -> Linear {
  Linear {
    low: (to.low.x - from.low.x) * dx + (to.low.y - from.low.y) * dy,
    high: (to.high.x - from.high.x) * dx + (to.high.y - from.high.y) * dy,
  }
}

fn Linear.changes_sign(self) -> Bool { @low.sign() * @high.sign() < 0 }

fn Linear.sign_at_zero_of(self, other: Linear) -> i128 {
  (i128(@low) * other.high.abs() + i128(@high) * other.low.abs()).sign()
}
