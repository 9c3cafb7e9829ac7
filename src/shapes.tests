// Shapes that several tests use. Sizes are in millimeters.
import random
import vectors { vec3 }
import ./cavity { Cavity }
import ./outline { Outline, Section, edge }
import ./plane { Edge, Point }
import ./space { Vector }

pub fn points(pairs: [(Int, Int)]) -> List<Point> {
  pairs.map(((x, y)) => Point { x: x * 1000, y: y * 1000 })
}

// A rectangle around the axis.
pub fn rectangle(width: Int, depth: Int) -> List<Point> {
  [(-1, -1), (1, -1), (1, 1), (-1, 1)].map(((x, y)) => Point {
    x: x * width * 500,
    y: y * depth * 500,
  })
}

// A corner at each of these distances from the axis, evenly spaced around it.
pub fn star(radii: [Int], turned_degrees: Int = 0) -> List<Point> {
  List.filled_by(radii.size, at => {
    angle = (F64(turned_degrees) + 360.0 * F64(at) / F64(radii.size)).to_radians()
    radius = F64(radii[at] * 1000)
    Point {
      x: (radius * angle.cos()).round().to_int_clamped(),
      y: (radius * angle.sin()).round().to_int_clamped(),
    }
  })
}

// A U that opens toward +y. It's 30 square, and its arms and its base are 10 thick.
pub fn horseshoe() -> List<Point> {
  points([(0, 0), (30, 0), (30, 30), (20, 30), (20, 10), (10, 10), (10, 30), (0, 30)])
}

// Turns corners around the axis, and scales them.
pub fn turned(corners: [Point], degrees: Int, scale: F64 = 1.0) -> List<Point> {
  angle = F64(degrees).to_radians()
  (cos, sin) = (scale * angle.cos(), scale * angle.sin())
  corners.map(corner => Point {
    x: (F64(corner.x) * cos - F64(corner.y) * sin).round().to_int_clamped(),
    y: (F64(corner.x) * sin + F64(corner.y) * cos).round().to_int_clamped(),
  })
}

// A height that's given twice makes a flat step. `flat_steps` says how many micrometers high each
// of those is, from the bottom up.
pub fn stack(levels: [(Int, List<Point>)], flat_steps: [Int] = []) -> List<Section> {
  var sections = List<Section>(), used = 0
  for at, (height, corners) in levels {
    is_step = at > 0 and height == levels[at - 1].0
    rise = if is_step { flat_steps[used] } else { 0 }
    sections.push(Section { height: height * 1000 + rise, outline: Outline(corners) })
    used += Int(is_step)
  }

  sections
}

pub fn turned_stack(sections: [Section], degrees: Int) -> List<Section> {
  sections.map(it => Section { ..it, outline: Outline(turned(it.outline.corners, degrees)) })
}

pub fn prism(corners: [Point], height: Int) -> Cavity {
  Cavity(stack([(0, corners), (height, corners)]))
}

// A lumpy stack 20 to 60 high, with lobes, waists and twists. Its axis stays inside it.
pub fn lumpy_stack(seed: u32) -> List<Section> {
  var rng = random.new(seed)
  stack(List.filled_by(rng.between(2, 4), at => {
    widest = rng.between(8, 30)
    (at * 20, star(List.filled_by(rng.between(5, 10), _ => rng.between(5, widest)), rng.below(360)))
  }))
}

// Two unrelated outlines on a coarse grid, where ties and walls that cross are common.
pub fn blocky_stack(seed: u32) -> List<Section> {
  var rng = random.new(seed), levels = List<(Int, List<Point>)>()
  while levels.size < 2 {
    corners = points(
      List.filled_by(rng.between(3 + levels.size, 8), _ => (10 * rng.below(5), 10 * rng.below(5)))
    )
    _ = Outline(corners) catch _ { continue }
    levels.push((20 * levels.size, corners))
  }

  stack(levels)
}

// Two unrelated tiers, 20 high, with a flat step between them.
pub fn stepped_stack(seed: u32) -> List<Section> {
  tiers = lumpy_stack(seed).map(section => copy section.outline.corners)
  rise = [1, 10, 100][seed % 3]
  stack([(0, tiers[0]), (20, tiers[0]), (20, tiers[1]), (40, tiers[1])], flat_steps: [rise])
}

// A block with a narrow notch, one of whose sides is twice as long as the other.
pub fn notched_block() -> List<Point> {
  points([(-20, -10), (20, -10), (20, 50), (1, 50), (0, 10), (0, 30), (-20, 30)])
}

// A notched block that's twisted enough for its wall to be cut into bands.
pub fn banded_stack(seed: u32) -> List<Section> {
  stack([(0, turned(notched_block(), 20)), (20, turned(notched_block(), 27 + Int(seed % 12)))])
}

// A stack 20 to 60 high, in which each outline is the one below, turned either way and scaled.
pub fn twisted_stack(seed: u32) -> List<Section> {
  var rng = random.new(seed)
  var corners = match rng.below(6) {
    0 => rectangle(rng.between(10, 60), rng.between(10, 60))
    1 => star(List.filled(rng.between(3, 8), 20))
    2 => star([30, 12, 30, 12, 30, 12, 30, 12])
    3 => horseshoe().map(corner => Point { x: corner.x - 15_000, y: corner.y - 5000 })
    4 => points([(-20, -20), (0, -20), (20, -20), (20, 0), (20, 20), (0, 20), (-20, 20), (-20, 0)])
    else => notched_block()
  }

  var levels = List<(Int, List<Point>)>()
  for at in 0..rng.between(2, 4) {
    levels.push((at * 20, corners))
    corners = turned(corners, rng.between(-30, 30), 0.8 + 0.4 * rng.float())
  }

  stack(levels)
}

// A round or boxy outline whose corners are on whole millimeters.
pub fn plain_outline(edit rng: random.Rng) -> List<Point> {
  if rng.chance(0.3) {
    return rectangle(2 * rng.between(10, 30), 2 * rng.between(10, 30))
  }

  star(List.filled(rng.between(5, 12), rng.between(20, 30)), rng.below(360))
    .map(it => Point { x: it.x / 1000 * 1000, y: it.y / 1000 * 1000 })
}

// A point that's some twentieths of the way along a side, and some twentieths of its length inward.
pub fn beside(side: Edge, along: Int, inward: Int = 0) -> Point {
  (x, y) = ((side.to.x - side.from.x) / 20, (side.to.y - side.from.y) / 20)
  Point { x: side.from.x + x * along - y * inward, y: side.from.y + y * along + x * inward }
}

// The same shape, with up to 19 more corners on some of its sides.
pub fn subdivided(corners: [Point], edit rng: random.Rng) -> List<Point> {
  var more = List<Point>()
  for at, corner in corners {
    more.push(corner)
    share = if rng.chance(0.5) { 0.0 } else { rng.float() }
    for along in 1..20 {
      if rng.chance(share) { more.push(beside(edge(corners, at), along)) }
    }
  }

  more
}

// Pulls some corners out, and gives some sides a groove, a rib or an extra corner.
fn reworked(plain: [Point], edit rng: random.Rng) -> List<Point> {
  corners = plain.map(it => if rng.chance(0.1) { Point { x: 2 * it.x, y: 2 * it.y } } else { it })
  var more = List<Point>()
  for at, corner in corners {
    (side, start, end) = (edge(corners, at), rng.between(5, 9), rng.between(11, 15))
    depth = [-6, -2, 1, 3][rng.below(4)]
    shape: List<(Int, Int)> = match rng.below(8) {
      0 => [(start, 0), (start, depth), (end, depth), (end, 0)]
      1 => [(start, 0), (10, depth), (end, 0)]
      2 => [(start, 0)]
      else => []
    }

    more.push(corner)
    more.extend(shape.map(((along, inward)) => beside(side, along, inward)))
  }

  more
}

// A stack 20 to 60 high, whose outlines are each the same one reworked, so that they share sides.
pub fn reworked_stack(seed: u32) -> List<Section> {
  var rng = random.new(seed), levels = List<(Int, List<Point>)>()
  (plain, count) = (plain_outline(edit rng), rng.between(2, 4))
  while levels.size < count {
    corners = reworked(plain, edit rng)
    outline = Outline(corners) catch _ { continue }
    if outline.surrounds(Point { x: 0, y: 0 }) { levels.push((20 * levels.size, corners)) }
  }

  stack(levels)
}

// A reworked stack that's turned, so that the corners which its walls add are a little off their
// edges. Over it is a flat step or a twisted wall, which has to meet those.
pub fn seamed_stack(seed: u32) -> List<Section> {
  var sections = turned_stack(reworked_stack(seed), Int(seed % 90))
  top = copy sections[sections.size - 1]
  rise = [1, 100, 20_000][seed % 3]
  sections.push(Section {
    height: top.height + rise,
    outline: Outline(turned(top.outline.corners, 5)),
  })

  sections
}

// A point whose coordinates are all within `range` of zero.
pub fn somewhere(edit rng: random.Rng, range: F64) -> Vector {
  (vec3(rng.float(), rng.float(), rng.float()) - 0.5) * (2.0 * range)
}

// A box that's 40 by 20, and 50 high.
pub fn box() -> List<Section> { stack([(0, rectangle(40, 20)), (50, rectangle(40, 20))]) }

// A box that's 80 square and 50 high. A thin fin reaches in from the wall at +x, as far as (24, 2).
pub fn finned_box() -> List<Section> {
  corners = points([(-40, -40), (40, -40), (40, 3), (24, 2), (40, 4), (40, 40), (-40, 40)])
  stack([(0, corners), (50, corners)])
}

// A horseshoe that's 10 high. Tipped 90° toward +y, its arms point down, and each holds 2 ml.
pub fn two_wells() -> List<Section> { stack([(0, horseshoe()), (10, horseshoe())]) }
