// Compares bottles with a model of their twisted panels. The model has no facets, and takes only
// the pairing of corners from the program.
import random
import vectors { vec2, vec3 }
import ./bottle { Bottle }
import ./cavity { Cavity }
import ./design { Design, Hold, Refusal, Section }
import ./loft { loft }
import ./search { Effort, propose }
import ./shapes { design_of, lumpy_stack, notched_block, stack, star, turned, twisted_stack }
import ./space { Segment, Vector }
import ./tracing { Flat }

// For each two outlines, the lines that join their corners.
data Model { walls: List<List<Segment>> }

fn corner(section: Section, at: Size) -> Vector {
  point = section.outline.corners[at]
  vec3(F64(point.x), F64(point.y), F64(section.height)) / 1000.0
}

// Joins each corner of a turned copy to the corner that it came from. The stacks are turned around
// the axis, so those are the lines that all turn and grow alike. A regular outline takes the least
// turn.
fn copy_lines(lower: Section, upper: Section) -> List<Segment> {
  count = lower.outline.corners.size
  ways = List.filled_by(count, shift => List.filled_by(count, at => Segment {
    from: corner(lower, at),
    to: corner(upper, (at + shift) % count),
  }))

  ways
      .filter(lines => lines.all(line => (motion(line) - motion(lines[0])).length() < 0.001))
      .min_by(lines => lines.sum(line => motion(line).y.atan2(motion(line).x).abs()))
    else panic("it isn't a copy")
}

// Where a turn and a scaling that take a line's foot to its head would take (1, 0).
fn motion(line: Segment) -> Flat {
  (from, to) = (line.from.xy(), line.to.xy())
  vec2(from.dot(to), from.cross(to)) / from.length_squared()
}

fn Model.of_copies(sections: [Section]) -> Model {
  Model {
    walls: List.filled_by(sections.size - 1, at => copy_lines(sections[at], sections[at + 1])),
  }
}

// It's none if two outlines can't be paired, or if the panels would cross each other.
fn Model.of(sections: [Section]) -> Model? {
  var walls = List<List<Segment>>()
  for below, upper in sections[1..] {
    lower = sections[below]
    rungs = try loft(lower.outline, upper.outline, it => some(it))
    lines = rungs.paired.map(rung => Segment {
      from: corner(lower, rung.lower),
      to: corner(upper, rung.upper),
    })

    for at, left in lines {
      if lines.any(line => pierces(line, left, lines[(at + 1) % lines.size])) { return none }
    }

    walls.push(lines)
  }

  Model { walls }
}

// Whether a line passes through the panel between two others. The three are in a row at the heights
// where a quadratic is zero.
fn pierces(line: Segment, left: Segment, right: Segment) -> Bool {
  (p, q) = (left.from - line.from, right.from - line.from)
  (dp, dq) = (left.to - line.to - p, right.to - line.to - q)
  (a, b, c) = (dp.cross(dq).z, p.cross(dq).z + dp.cross(q).z, p.cross(q).z)
  root = (b * b - 4.0 * a * c).sqrt()
  half = if b < 0.0 { (root - b) / 2.0 } else { (-root - b) / 2.0 }
  [half / a, c / half].any(up => 1e-6 < up < 1.0 - 1e-6 and (p + dp * up).dot(q + dq * up) < 0.0)
}

fn Model.height(self) -> F64 { @walls[@walls.size - 1][0].to.z }

fn Model.lines_at(self, height: F64) -> List<Segment> {
  @walls.last_where(lines => lines[0].from.z <= height) else panic("under the floor")
}

// At each height, a panel runs straight between two lines.
fn Model.slice(self, height: F64) -> List<Vector> {
  @lines_at(height)
    .map(line => line.from.mix(line.to, (height - line.from.z) / (line.to.z - line.from.z)))
}

fn Model.area(self, height: F64) -> F64 {
  slice = @slice(height)
  List.filled_by(slice.size, at => slice[at].cross(slice[(at + 1) % slice.size]).z).sum() / 2.0
}

// In nanoliters. Between two outlines the area is a quadratic, so Gauss's two-point rule is exact.
fn Model.volume_under(self, height: F64) -> F64 {
  var total = 0.0
  for lines in @walls {
    (low, high) = (lines[0].from.z, min(lines[0].to.z, height))
    if high <= low { break }
    (middle, offset) = ((low + high) / 2.0, (high - low) / (12.0).sqrt())
    total += (high - low) * (@area(middle - offset) + @area(middle + offset)) / 2.0
  }

  total * 1000.0
}

// Whether a point is as close to some panel as README.md says that its facets are.
fn Model.is_near(self, point: Vector) -> Bool {
  (lines, slice) = (@lines_at(point.z), @slice(point.z))
  for at, from in slice {
    next = (at + 1) % slice.size
    side = slice[next] - from
    along = ((point - from).dot(side) / side.length_squared()).clamp(0.0, 1.0)
    twist = (lines[next].to - lines[at].to - lines[next].from + lines[at].from).length()
    if (from + side * along - point).length() <= twist / 16.0 + 1e-9 { return true }
  }

  false
}

fn Model.surrounds(self, point: Vector) -> Bool {
  rays = @slice(point.z).map(it => it - point)
  var angle = 0.0
  for at, ray in rays {
    next = rays[(at + 1) % rays.size]
    angle += ray.cross(next).z.atan2(ray.dot(next))
  }

  angle > 1.0
}

fn filled(sections: [Section], nanoliters: F64) -> Design {
  Design { ..design_of(sections), fill_nanoliters: nanoliters.round().to_int_clamped() }
}

// This doesn't use the model, which would miss a panel that the pairing calls two triangles.
test "a twisted regular prism holds what the formula says, whichever way it faces" {
  polygon = star(List.filled(each(3..=8), 20), each(0..120))
  twist = each(-15, -4, 4, 15)
  cavity = Cavity(stack([(0, polygon), (30, turned(polygon, twist))]))
  sides = F64(polygon.size)
  area = sides * 200.0 * (360.0 / sides).to_radians().sin()
  volume = 30.0 * area * (2.0 + F64(twist).to_radians().cos()) / 3.0

  // Rounding the corners to micrometers is worth up to 3 cubic millimeters.
  expect (F64(cavity.capacity_nanoliters) / 1000.0 - volume).abs() < 3.0
}

// Its area is 1,980 square millimeters. Folded, its wall would cross itself in the notch.
test "a twisted block with a narrow notch holds what its panels do, whichever way it faces" {
  (facing, twist) = (each(0, 90, 180, 270), each(-7, 7))
  upper = turned(notched_block(), facing + twist)
  cavity = Cavity(stack([(0, turned(notched_block(), facing)), (20, upper)]))
  volume = 20.0 * 1980.0 * (2.0 + F64(twist).to_radians().cos()) / 3.0
  expect (F64(cavity.capacity_nanoliters) / 1000.0 - volume).abs() < 1.0
}

test "turned copies hold what they do joined corner to corner" (seed: u32) {
  sections = twisted_stack(seed)
  model = Model.of_copies(sections)
  expect (F64(Cavity(sections).capacity_nanoliters) - model.volume_under(model.height())).abs()
    < 1.0
}

test "a bottle takes every fill that its panels hold, and no more" (seed: u32) {
  sections = each(twisted_stack(seed), lumpy_stack(seed))
  model = Model.of(sections) else return
  capacity = model.volume_under(model.height())
  bottle = Bottle(filled(sections, capacity - 1.0))
  expect (F64(bottle.glass.cavity.capacity_nanoliters) - capacity).abs() < 1.0
  expect Bottle(filled(sections, capacity + 1.0)) fails Refusal { .. }
}

test "a bottle holds what its panels do under every height" (seed: u32) {
  var rng = random.new(seed)
  sections = each(twisted_stack(seed), lumpy_stack(seed))
  model = Model.of(sections) else return
  height = model.height() * (F64(each(0..4)) + rng.float()) / 4.0
  expect (Bottle(filled(sections, model.volume_under(height))).fill_line() - height).abs() < 1e-4
}

test "the glass that the pools and the tube meet stays close to the panels" (seed: u32) {
  var rng = random.new(seed)
  sections = each(twisted_stack(seed), lumpy_stack(seed))
  model = Model.of(sections) else return
  cavity = Cavity(sections)
  for face in cavity.faces {
    triangle = cavity.triangle(face)
    if triangle.a.z == triangle.b.z and triangle.b.z == triangle.c.z { continue }
    expect model.is_near(triangle.a.mix(triangle.b, rng.float()).mix(triangle.c, rng.float()))
  }
}

test "the proposed tube leaves the panels by no more than facets may" (seed: u32) {
  var rng = random.new(seed)
  sections = twisted_stack(seed)
  model = Model.of(sections) else return
  hold = Hold { tilt: F64(rng.between(30, 100)), toward: F64(rng.below(360)) }
  bottle = Bottle(Design { ..filled(sections, 500_000.0), holds: [hold] })
  tube = propose(bottle, Effort { sectors: 2, samples: 20, generations: 2 }).tube
  for tenths in 1..=tube.length {
    point = bottle.mount.point(tube, F64(tenths) / 10.0)
    expect model.surrounds(point) or model.is_near(point)
  }
}
