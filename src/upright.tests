// Where neighboring outlines run along the same line, the glass between them is vertical. These
// tests find the shared stretches by themselves, and look only at the finished cavity.
import random
import ./cavity { Cavity }
import ./joining { pinned_wall }
import ./likeness { find_copy }
import ./outline { Section, edge, twice_area }
import ./plane { Edge, Point }
import ./shapes {
  beside, horseshoe, plain_outline, reworked_stack, stack, star, subdivided, turned, turned_stack,
}
import ./space { Segment, segment_to_triangle, vector }
import ./tracing { Tracing }

// The parts of edges that the two have exactly in common, running the same way.
fn in_common(lower: [Point], upper: [Point]) -> List<Edge> {
  var parts = List<Edge>()
  for i in 0..lower.size {
    for j in 0..upper.size {
      (low, high) = (edge(lower, i), edge(upper, j))
      from = if high.has(low.from) { low.from } else { high.from }
      to = if high.has(low.to) { low.to } else { high.to }
      is_on_both = [from, to].all(end => low.has(end) and high.has(end))
      if is_on_both and heading(Edge { from, to }) == heading(low) == heading(high) {
        parts.push(Edge { from, to })
      }
    }
  }

  parts
}

fn heading(side: Edge) -> Int {
  (side.to.x - side.from.x).sign() * 3 + (side.to.y - side.from.y).sign()
}

// Whether there's glass within `gap` millimeters of every point that's tried over a stretch.
fn is_glazed(cavity: Cavity, stretch: Edge, bottom: Int, top: Int, gap: F64) -> Bool {
  every along in [0.02, 0.5, 0.98], up in [0.1, 0.5, 0.9] {
    foot = vector(stretch.from, bottom).mix(vector(stretch.to, bottom), along)
    head = vector(stretch.from, top).mix(vector(stretch.to, top), along)
    point = Segment { from: foot.mix(head, up), to: foot.mix(head, up) }
    cavity.faces.any(face => segment_to_triangle(point, cavity.triangle(face)) <= gap)
  }
}

fn is_copy(lower: Section, upper: Section) -> Bool {
  tracing = Tracing(lower.outline, upper.outline)
  find_copy(tracing.lower, tracing.upper) is not none
}

// The walls that lean over a shared stretch once the stack is turned, by their lower outlines. A
// turn rounds every corner, so that the stretches are no longer exact.
fn leaning_walls(sections: [Section], degrees: Int) -> List<Int> {
  cavity = Cavity(turned_stack(sections, degrees))
  gap = if degrees == 0 { 1e-6 } else { 0.004 }
  List.filled_by(sections.size - 1, at => at).filter(at => {
    (lower, upper) = (sections[at], sections[at + 1])
    not is_copy(lower, upper)
      and in_common(lower.outline.corners, upper.outline.corners).any(part => {
        ends = turned([part.from, part.to], degrees)
        not is_glazed(cavity, Edge { from: ends[0], to: ends[1] }, lower.height, upper.height, gap)
      })
  })
}

test "the glass is vertical over every shared stretch, unless no such wall is found" (seed: u32) {
  (sections, degrees) = (reworked_stack(seed), each(0, 1 + Int(seed % 89)))
  moved = turned_stack(sections, degrees)
  expect leaning_walls(sections, degrees)
    .all(at => pinned_wall(moved[at], moved[at + 1], none) is none)
}

// These stacks have about 1,000 walls.
test "such a wall is nearly always found, however the design is turned" {
  set_time_limit(120s)
  is_turned = each(false, true)
  leaning = List.filled_by(
    500,
    seed => leaning_walls(
      reworked_stack(u32(seed)),
      if is_turned { 1 + seed % 89 } else { 0 },
    ).size,
  )
  expect leaning.sum() <= 1
}

// In nanoliters.
fn prism_volume(corners: [Point], millimeters: Int) -> Int {
  Int(twice_area(corners) * millimeters / 2000)
}

test "outlines of the same shape hold their area times their height, however they're divided" (
  seed: u32,
) {
  var rng = random.new(seed)
  plain = each(plain_outline(edit rng), horseshoe())
  sections = stack([0, 20, 50].map(height => (height, subdivided(plain, edit rng))))
  expect Cavity(sections).capacity_nanoliters == prism_volume(plain, 50)
}

// Each is a copy of the other, turned by 30°.
test "a corner that moves on to the next side of a regular outline doesn't twist it" {
  plain = star(List.filled(12, 20))
  levels = [0, 1].map(at => {
    (from, to) = (plain[at], plain[at + 1])
    middle = Point { x: (from.x + to.x) / 2, y: (from.y + to.y) / 2 }
    (50 * at, plain[..=at] + [middle] + plain[at + 1..])
  })

  sections = stack(levels)
  expect is_copy(sections[0], sections[1])
  expect (Cavity(sections).capacity_nanoliters - prism_volume(plain, 50)).abs() < 500
}

// All of these gain or lose their area evenly on the way up.
test "square grooves and ribs that fade, and a corner that's pulled out, count for half" (
  seed: u32,
) {
  var rng = random.new(seed), corners = List<Point>()
  plain = plain_outline(edit rng)
  pulled = rng.below(2 * plain.size)
  for at, corner in plain {
    corners.push(if at == pulled { Point { x: 2 * corner.x, y: 2 * corner.y } } else { corner })
    if at == pulled or (at + 1) % plain.size == pulled or rng.chance(0.5) { continue }
    (start, depth) = (rng.between(7, 11), [-9, -3, 1, 2][rng.below(4)])
    shape = [(start, 0), (start, depth), (start + 2, depth), (start + 2, 0)]
    corners.extend(shape.map(((along, inward)) => beside(edge(plain, at), along, inward)))
  }

  sections = stack(each([(0, corners), (50, plain)], [(0, plain), (50, corners)]))
  expect Cavity(sections).capacity_nanoliters == prism_volume(plain, 25) + prism_volume(corners, 25)
}
