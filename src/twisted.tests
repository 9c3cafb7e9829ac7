// Compares bottles with a model of their twisted panels, which has no facets. It pairs the corners
// of like outlines by itself, and takes the program's pairing only for unrelated ones.
import random
import vectors { vec2, vec3 }
import ./bent_search { Effort }
import ./bottle { Bottle }
import ./cavity { Cavity }
import ./choice { propose }
import ./design { Design }
import ./joining { wall_between }
import ./loft { Loft, Pairing }
import ./outline { Section, find_crossing }
import ./plane { Point }
import ./plumb { is_plumb, ways_to_pin }
import ./refusal { Refusal }
import ./ring { Rung }
import ./setups { design_of, drawn_hold, small_fill_in }
import ./shapes { lumpy_stack, notched_block, reworked_stack, stack, star, turned, twisted_stack }
import ./space { Segment, Vector, segment_to_triangle }
import ./tracing { Flat }
import ./tube { Tube }
import ./wall { build }

// For each two outlines, the lines that join their corners. `folded` has positions in `walls`.
data Model { walls: List<List<Segment>>, folded: List<Size> = [] }

fn place(point: Point, height: Int) -> Vector {
  vec3(F64(point.x), F64(point.y), F64(height)) / 1000.0
}

fn corner(section: Section, at: Size) -> Vector {
  place(section.outline.corners[at], section.height)
}

// Joins each corner of a turned copy to the corner that it came from. The stacks are turned around
// the axis, so those are the lines that all turn and grow alike. A regular outline takes the least
// turn.
fn copy_lines(lower: Section, upper: Section) -> List<Segment> {
  count = lower.outline.corners.size
  ways = List.filled_by(count, shift => List.filled_by(count, at => Segment {
    from: corner(lower, at),
    to: corner(upper, (at + shift) % count),
  }))

  alike =
    ways.filter(lines => lines.all(line => (motion(line) - motion(lines[0])).length() < 0.001))
  turns = alike.map(lines => motion(lines[0]).y.atan2(motion(lines[0]).x).abs())
  best = turns.find_min_by(it => it) else panic("it isn't a copy")
  if turns.count(it => it < turns[best] + 0.001) == 1 { return alike[best] }

  // A hexagon that's turned 30° left is also turned 30° right, so the program may take either.
  rung = (Loft.free(lower.outline, upper.outline).first() else panic("no pairing")).paired[0]
  first = Segment { from: corner(lower, rung.lower), to: corner(upper, rung.upper) }
  taken = alike.find_where(lines => lines.has(first)) else panic("it isn't joined corner to corner")
  expect turns[taken] < turns[best] + 0.001
  alike[taken]
}

// Where a turn and a scaling that take a line's foot to its head would take (1, 0).
fn motion(line: Segment) -> Flat {
  (from, to) = (line.from.xy(), line.to.xy())
  vec2(from.dot(to), from.cross(to)) / from.length_squared()
}

fn Model.of_copies(sections: [Section]) -> Model {
  Model {
    walls: List.filled_by(sections.size - 1, at => copy_lines(sections[at], sections[at + 1])),
  }
}

// Takes the first pairing on offer that makes a wall. If that leans over a shared stretch, it takes
// the first that doesn't.
fn Model.of_unrelated(sections: [Section]) -> Model {
  var walls = List<List<Segment>>(), folded = List<Size>()
  for below, upper in sections[1..] {
    lower = sections[below]
    var found = first_joined(lower, upper, Loft.free(lower.outline, upper.outline))
    if not (found is some(free)
        and is_plumb(lower.outline, upper.outline, free.pairing, free.is_folded)) {
      if first_upright(lower, upper, found?.pairing) is some(upright) { found = upright }
    }

    taken = found else panic("no wall")
    if taken.is_folded { folded.push(below) }
    walls.push(taken.lines)
  }

  Model { walls, folded }
}

data Joined { pairing: Pairing, lines: List<Segment>, is_folded: Bool = false }

fn first_upright(lower: Section, upper: Section, leaning: Pairing?) -> Joined? {
  for pins in ways_to_pin(lower.outline, upper.outline, leaning) {
    pinned = pins.fit_to(lower, upper) else continue
    pairings = Loft.through(pinned.lower.outline, pinned.upper.outline, pinned.rungs)
    if first_joined(pinned.lower, pinned.upper, pairings) is some(joined) { return joined }
  }

  none
}

fn first_joined(lower: Section, upper: Section, take pairings: Loft) -> Joined? {
  for pairing in take pairings {
    if join(lower, upper, pairing) is some(joined) { return joined }
  }

  none
}

fn join(lower: Section, upper: Section, pairing: Pairing) -> Joined? {
  (panels, folds) = (lines_of(lower, upper, pairing.paired), lines_of(lower, upper, pairing.folded))
  if not cross(panels) or is_built(lower, upper, pairing) {
    return Joined { pairing, lines: panels }
  }

  if cross(folds) { none } else { Joined { pairing, lines: folds, is_folded: true } }
}

fn lines_of(lower: Section, upper: Section, rungs: [Rung]) -> List<Segment> {
  rungs.map(rung => Segment { from: corner(lower, rung.lower), to: corner(upper, rung.upper) })
}

fn cross(lines: [Segment]) -> Bool {
  any at, left in lines {
    lines.any(line => pierces(line, left, lines[(at + 1) % lines.size]) or meets(line, left))
  }
}

// Whether two lines meet short of their ends, as they would where a groove turns into a rib.
fn meets(one: Segment, other: Segment) -> Bool {
  (low, high) = (one.from - other.from, one.to - other.to)
  low.dot(high) < 0.0 and low.cross(high).length() < 1e-9
}

// Panels that cross may be folded, but needn't be if their facets miss each other.
fn is_built(lower: Section, upper: Section, pairing: Pairing) -> Bool {
  build(lower, upper, pairing) is some(wall) and not wall.is_folded
}

// A regular outline, and above it the same with each corner pushed its own way by up to 3 mm.
fn dented(seed: u32) -> (List<Section>, Model) {
  var rng = random.new(seed)
  lower = star(List.filled(rng.between(3, 8), 20), rng.below(360))
  upper = lower.map(it => Point {
    x: it.x + rng.between(-2000, 2000),
    y: it.y + rng.between(-2000, 2000),
  })

  lines = List.filled_by(lower.size, at => Segment {
    from: place(lower[at], 0),
    to: place(upper[at], 20_000),
  })

  (stack([(0, lower), (20, upper)]), Model { walls: [lines] })
}

type Kind = copies | dented | unrelated | reworked

fn drawn(kind: Kind, seed: u32) -> (List<Section>, Model) {
  match kind {
    :copies => (twisted_stack(seed), Model.of_copies(twisted_stack(seed)))
    :dented => dented(seed)
    :unrelated => (lumpy_stack(seed), Model.of_unrelated(lumpy_stack(seed)))
    :reworked => (reworked_stack(seed), Model.of_unrelated(reworked_stack(seed)))
  }
}

// Whether a line passes through the panel between two others. The three are in a row at the heights
// where a quadratic is zero.
fn pierces(line: Segment, left: Segment, right: Segment) -> Bool {
  (p, q) = (left.from - line.from, right.from - line.from)
  (dp, dq) = (left.to - line.to - p, right.to - line.to - q)
  (a, b, c) = (dp.cross(dq).z, p.cross(dq).z + dp.cross(q).z, p.cross(q).z)
  root = (b * b - 4.0 * a * c).sqrt()
  half = if b < 0.0 { (root - b) / 2.0 } else { (-root - b) / 2.0 }
  [half / a, c / half].any(up => 1e-6 < up < 1.0 - 1e-6 and (p + dp * up).dot(q + dq * up) < 0.0)
}

fn Model.height(self) -> F64 { @walls[@walls.size - 1][0].to.z }

fn Model.lines_at(self, height: F64) -> List<Segment> {
  @walls.last_where(lines => lines[0].from.z <= height) else panic("under the floor")
}

// At each height, a panel runs straight between two lines.
fn Model.slice(self, height: F64) -> List<Vector> {
  @lines_at(height)
    .map(line => line.from.mix(line.to, (height - line.from.z) / (line.to.z - line.from.z)))
}

fn Model.area(self, height: F64) -> F64 {
  slice = @slice(height)
  List.filled_by(slice.size, at => slice[at].cross(slice[(at + 1) % slice.size]).z).sum() / 2.0
}

// In nanoliters. Between two outlines the area is a quadratic, so Gauss's two-point rule is exact.
fn Model.volume_under(self, height: F64) -> F64 {
  var total = 0.0
  for lines in @walls {
    (low, high) = (lines[0].from.z, min(lines[0].to.z, height))
    if high <= low { break }
    (middle, offset) = ((low + high) / 2.0, (high - low) / (12.0).sqrt())
    total += (high - low) * (@area(middle - offset) + @area(middle + offset)) / 2.0
  }

  total * 1000.0
}

fn gap_to_side(point: Vector, from: Vector, to: Vector) -> F64 {
  along = ((point - from).dot(to - from) / (to - from).length_squared()).clamp(0.0, 1.0)
  (from.mix(to, along) - point).length()
}

// Whether a point is closer than this to the wall, going by many level slices of it.
fn Model.is_within(self, gap: F64, point: Vector) -> Bool {
  heights = List.filled_by(41, at => point.z + gap * F64(at - 20) / 20.0)
    + @walls.map(lines => lines[0].to.z)
  heights.filter(height => 0.0 <= height <= @height()).any(height => {
    slice = @slice(height)
    any at, from in slice { gap_to_side(point, from, slice[(at + 1) % slice.size]) < gap }
  })
}

// Whether a point is as close to some panel as README.md says that its facets are.
fn Model.is_near(self, point: Vector) -> Bool {
  (lines, slice) = (@lines_at(point.z), @slice(point.z))
  for at, from in slice {
    next = (at + 1) % slice.size
    twist = (lines[next].to - lines[at].to - lines[next].from + lines[at].from).length()
    if gap_to_side(point, from, slice[next]) <= twist / 16.0 + 1e-9 { return true }
  }

  false
}

fn Model.surrounds(self, point: Vector) -> Bool {
  rays = @slice(point.z).map(it => it - point)
  var angle = 0.0
  for at, ray in rays {
    next = rays[(at + 1) % rays.size]
    angle += ray.cross(next).z.atan2(ray.dot(next))
  }

  angle > 1.0
}

fn filled(sections: [Section], nanoliters: F64) -> Design {
  Design { ..design_of(sections), fill_nanoliters: nanoliters.round().to_int_clamped() }
}

// This doesn't use the model, which would miss a panel that the pairing calls two triangles.
test "a twisted regular prism holds what the formula says, whichever way it faces" {
  polygon = star(List.filled(each(3..=8), 20), each(0..120))
  twist = each(-15, -4, 4, 15)
  cavity = Cavity(stack([(0, polygon), (30, turned(polygon, twist))]))
  sides = F64(polygon.size)
  area = sides * 200.0 * (360.0 / sides).to_radians().sin()
  volume = 30.0 * area * (2.0 + F64(twist).to_radians().cos()) / 3.0

  // Rounding the corners to micrometers is worth up to 3 cubic millimeters.
  expect (F64(cavity.capacity_nanoliters) / 1000.0 - volume).abs() < 3.0
}

// Its area is 1,980 square millimeters. Folded, its wall would cross itself in the notch.
test "a twisted block with a narrow notch holds what its panels do, whichever way it faces" {
  (facing, twist) = (each(0, 90, 180, 270), each(-7, 7))
  upper = turned(notched_block(), facing + twist)
  cavity = Cavity(stack([(0, turned(notched_block(), facing)), (20, upper)]))
  volume = 20.0 * 1980.0 * (2.0 + F64(twist).to_radians().cos()) / 3.0
  expect (F64(cavity.capacity_nanoliters) / 1000.0 - volume).abs() < 1.0
}

test "a hexagon that's turned by half a side is twisted one way or the other" {
  hexagon = star(List.filled(6, 20), each(0..60))
  sections = stack([(0, hexagon), (20, turned(hexagon, 30, 1.07))])
  expected = Model.of_copies(sections).volume_under(20.0)
  expect (F64(Cavity(sections).capacity_nanoliters) - expected).abs() < 1.0
}

test "panels that cross are kept if their facets don't" {
  sections = lumpy_stack(1_239_868_092)
  model = Model.of_unrelated(sections[..2])
  expect any tenths in 1..200 {
    find_crossing(model.slice(F64(tenths) / 10.0)
        .map(it => Point { x: (it.x * 1e5).to_int_clamped(), y: (it.y * 1e5).to_int_clamped() }))
      is not none
  }

  expect wall_between(sections[0], sections[1]) is some(wall) and not wall.mesh.touches_itself()
}

test "a bottle takes every fill that its panels hold, and no more" (seed: u32) {
  (sections, model) = drawn(each(Kind.all), seed)
  capacity = model.volume_under(model.height())
  bottle = Bottle(filled(sections, capacity - 1.0))
  expect (F64(bottle.glass.cavity.capacity_nanoliters) - capacity).abs() < 1.0
  expect Bottle(filled(sections, capacity + 1.0)) fails Refusal { .. }
}

test "a bottle holds what its panels do under every height" (seed: u32) {
  var rng = random.new(seed)
  (sections, model) = drawn(each(Kind.all), seed)
  height = model.height() * (F64(each(0..4)) + rng.float()) / 4.0
  expect (Bottle(filled(sections, model.volume_under(height))).fill_line() - height).abs() < 1e-4
}

test "the glass that the pools and the tube meet stays close to the panels" (seed: u32) {
  var rng = random.new(seed)
  (sections, model) = drawn(each(Kind.all), seed)
  cavity = Cavity(sections)
  for face in cavity.faces {
    triangle = cavity.triangle(face)
    if triangle.a.z == triangle.b.z and triangle.b.z == triangle.c.z { continue }
    expect model.is_near(triangle.a.mix(triangle.b, rng.float()).mix(triangle.c, rng.float()))
  }
}

// The pump is anywhere in the lid that a tube can hang from, so that straight tubes meet walls too.
fn tubed(sections: [Section], model: Model, edit rng: random.Rng) -> Design {
  var design = small_fill_in(sections)
  design.tubing.diameter = rng.between(200, 3000)
  design.holds = [drawn_hold(edit rng, most_tilt: 99)]
  for _ in 0..100 {
    pump = Point { x: rng.between(-30_000, 30_000), y: rng.between(-30_000, 30_000) }
    top = place(pump, sections[sections.size - 1].height)
    if model.surrounds(top) and not model.is_within(2.0, top) { design.pump = pump }
  }

  design
}

test "both tubes stay inside the true panels, and their radius from them" (seed: u32) {
  var rng = random.stream(seed, 1)
  (sections, model) = drawn(each(Kind.all), seed)
  design = tubed(sections, model, edit rng)
  bottle = Bottle(design)
  proposal = propose(bottle, Effort { sectors: 2, samples: 20, generations: 2 })
  for tube in [proposal.tube, proposal.straight else panic("no straight tube")] {
    for tenths in 1..=tube.length {
      point = bottle.mount.point(tube, F64(tenths) / 10.0)
      expect model.surrounds(point)
      expect not model.is_within(F64(design.tubing.diameter) / 2000.0, point)
    }
  }
}

test "a tube is only stopped by a facet, or within 0.03 mm of touching a true panel" (seed: u32) {
  var rng = random.stream(seed, 1)
  (sections, model) = drawn(each(Kind.all), seed)
  bottle = Bottle(tubed(sections, model, edit rng))
  (mount, cavity) = (bottle.mount, bottle.glass.cavity)
  var length = 1
  while mount.passes_check(Tube { length }, cavity) { length += 1 }

  radius = F64(mount.tubing.diameter) / 2000.0
  tip = Segment { from: mount.mouth(Tube { length: length - 1 }), to: mount.mouth(Tube { length }) }
  expect model.is_within(radius + 0.03, tip.to)
    or cavity.faces[..cavity.first_lid_face].any(
      face => segment_to_triangle(tip, cavity.triangle(face)) < radius + 0.005
    )
}

// Three outlines whose corners lie anywhere, so that panels often cross, but seldom only touch.
fn tangled_stack(seed: u32) -> List<Section> {
  var rng = random.new(seed), levels = List<(Int, List<Point>)>()
  while levels.size < 3 {
    corners =
      List.filled_by(rng.between(4, 7), _ => Point { x: rng.below(40_000), y: rng.below(40_000) })
    if find_crossing(corners) is none { levels.push((20 * levels.size, corners)) }
  }

  stack(levels)
}

test "a wall is said to be folded just when the model has to fold it" {
  var folds = 0
  for seed in 0..500 {
    sections = tangled_stack(u32(seed))
    cavity = Cavity(sections) catch _ { continue }
    expect cavity.folded_walls == Model.of_unrelated(sections).folded
    folds += cavity.folded_walls.size
  }

  expect folds >= 100
}
