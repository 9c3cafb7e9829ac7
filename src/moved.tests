// A design gets the same figures when it's shifted, turned or mirrored along with its holds.
import random
import ./bottle { Bottle }
import ./cavity { Cavity }
import ./design { Design, Hold }
import ./glass { Glass }
import ./outline { Outline, Section }
import ./plane { Point }
import ./refusal { Refusal }
import ./setups { design_of }
import ./shapes {
  blocky_stack, lumpy_stack, points, rectangle, reworked_stack, seamed_stack, stack, star,
  stepped_stack, twisted_stack, two_wells,
}
import ./terrain { Terrain, up_at }
import ./tube { Tube }

// A turn, by five times its cosine and sine. Points on a grid of 5 micrometers turn by these with
// no rounding, so a moved design is exactly the same shape.
const turns: List<(Int, Int)> = [
  (5, 0),
  (0, 5),
  (-5, 0),
  (0, -5),
  (4, 3),
  (3, 4),
  (-3, 4),
  (-4, -3),
]

data Move { is_mirrored: Bool, turn: (Int, Int), shift: Point }

fn Move.drawn(edit rng: random.Rng) -> Move {
  shift = Point { x: rng.between(-900_000, 900_000), y: rng.between(-900_000, 900_000) }
  Move { is_mirrored: rng.chance(0.5), turn: turns[rng.below(turns.size)], shift }
}

const stay = Move { is_mirrored: false, turn: (5, 0), shift: Point { x: 0, y: 0 } }

// Puts the point on the grid first.
fn Move.point(self, point: Point) -> Point {
  (x, y) = (point.x / 5, if @is_mirrored { -point.y / 5 } else { point.y / 5 })
  (cos, sin) = @turn
  Point { x: x * cos - y * sin + @shift.x, y: x * sin + y * cos + @shift.y }
}

fn Move.stack(self, sections: [Section]) -> List<Section> {
  sections.map(it => Section {
    ..it,
    outline: Outline(it.outline.corners.map(corner => @point(corner))),
  })
}

fn Move.hold(self, hold: Hold) -> Hold {
  degrees = F64(@turn.1).atan2(F64(@turn.0)).to_degrees()
  Hold { ..hold, toward: degrees + if @is_mirrored { -hold.toward } else { hold.toward } }
}

fn Move.design(self, design: Design) -> Design {
  Design {
    ..design,
    pump: design.pump.map(it => @point(it)),
    holds: design.holds.map(it => @hold(it)),
    stack: @stack(design.stack),
  }
}

test "a moved stack has the same capacity, or the same refusal" (seed: u32) {
  var rng = random.new(seed)
  sections = each(lumpy_stack(seed), twisted_stack(seed), blocky_stack(seed))
  (here, there) = (stay.stack(sections), Move.drawn(edit rng).stack(sections))
  cavity = Cavity(here) catch refusal {
    expect Cavity(there) fails Refusal { problems: refusal.problems }
    return
  }

  expect Cavity(there).capacity_nanoliters == cavity.capacity_nanoliters
}

test "a moved stack whose outlines share stretches has the same capacity" (seed: u32) {
  var rng = random.new(seed)
  sections = each(reworked_stack(seed), seamed_stack(seed))
  (here, there) = (stay.stack(sections), Move.drawn(edit rng).stack(sections))
  expect Cavity(there).capacity_nanoliters == Cavity(here).capacity_nanoliters
}

// One of the two has to be folded, so they hold different volumes.
test "two pairings that tie exactly are told apart the same way after any move" {
  sections = stack([
    (0, points([(10, 30), (40, 20), (40, 40), (30, 30)])),
    (20, points([(10, 10), (20, 20), (40, 20), (20, 40)])),
  ])
  move = Move { ..stay, is_mirrored: each(false, true), turn: turns[each(0..8)] }
  expect Cavity(move.stack(sections)).capacity_nanoliters == Cavity(sections).capacity_nanoliters
}

// A prism with a winding outline, whose floor has many hollows when it's tipped.
fn winding_stack(seed: u32) -> List<Section> {
  var rng = random.new(seed), corners = points([(-30, -30), (30, -30), (30, 30), (-30, 30)])
  while corners.size < 12 {
    var more = copy corners
    more.insert(rng.below(more.size), Point {
      x: 50 * rng.between(-700, 700),
      y: 50 * rng.between(-700, 700),
    })

    checked = Outline(more) catch _ { continue }
    if checked.surrounds(Point { x: 0, y: 0 }) { corners = more }
  }

  stack([(0, corners), (30, corners)])
}

data Figures { volume: Int = 0, stranded: Int = 0, level: F64 = 0.0 }

// The pools in the first hold, from the largest down, with what a 5 mm tube strands of each.
fn pools(bottle: Bottle) -> List<Figures> {
  (terrain, liquid) = (bottle.poses[0].settled.terrain, bottle.poses[0].settled.liquid)
  intake = terrain.intake(bottle.glass, bottle.mount.mouth(Tube { length: 50 }))
  liquid.account(intake).sorted_by(pool => -pool.volume).map(pool => Figures {
    volume: pool.volume,
    stranded: pool.stranded,
    level: terrain.level(pool.surface, liquid.held[pool.surface]),
  })
}

// Pools have to agree to the report's last digit, and to a thousandth of a fill that's small. They
// aren't exact, since what lies over a lip at the last short step before it emerges may go either
// way.
fn expect_same_figures(design: Design, move: Move) {
  (here, there) = (Bottle(stay.design(design)), Bottle(move.design(design)))
  expect (here.fill_line() - there.fill_line()).abs() < 1e-6

  (before, after) = (pools(here), pools(there))
  tolerance = min(design.fill_nanoliters / 1000 + 2, 1000)
  for at in 0..max(before.size, after.size) {
    (one, other) = (before.get(at) else Figures {}, after.get(at) else Figures {})
    expect (one.volume - other.volume).abs() <= tolerance
    expect (one.stranded - other.stranded).abs() <= tolerance
    if one.volume > 100 * tolerance { expect (one.level - other.level).abs() < 0.01 }
  }
}

// Unlike a hold in whole degrees, it hardly ever meets a ridge head on.
fn fractional_hold(edit rng: random.Rng) -> Hold {
  Hold { tilt: 180.0 * rng.float(), toward: 360.0 * rng.float() }
}

test "a moved design has the same fill line and pools, and strands the same" (seed: u32) {
  var rng = random.stream(seed, 1)
  sections = each(
    lumpy_stack(seed),
    twisted_stack(seed),
    winding_stack(seed),
    stepped_stack(seed),
    reworked_stack(seed),
  )
  hold = fractional_hold(edit rng)

  // From a film on the floor to nearly full.
  fill = 0.99 * F64(Cavity(sections).capacity_nanoliters) * (1e-4).pow(rng.float())
  design = Design { ..design_of(sections, holds: [hold]), fill_nanoliters: fill.to_int_clamped() }
  expect_same_figures(design, Move.drawn(edit rng))
}

test "a few drops divide between two wells in the same way after any move" {
  design = Design {
    ..design_of(two_wells(), holds: [Hold { tilt: 60.0, toward: 80.0 }]),
    fill_nanoliters: 10_000,
    pump: Point { x: 5000, y: 5000 },
  }

  expect_same_figures(design, Move {
    ..stay,
    is_mirrored: each(false, true),
    turn: turns[each(0..8)],
  })
}

// A corner of the neck is over the middle of each side, and could be joined to either end of it.
test "a symmetric flask whose wall has to be lopsided gets the same pools after any move" {
  (body, neck) =
    each((rectangle(40, 24), star(List.filled(8, 5))), (rectangle(40, 40), star([20, 20, 20, 20])))
  holds = [Hold { tilt: 100.0, toward: each(0.0, 30.0) }, Hold { tilt: 20.0, toward: 200.0 }]
  design = design_of(stack([(0, body), (20, body), (27, neck), (37, neck)]), 1, holds)
  expect_same_figures(design, Move {
    ..stay,
    is_mirrored: each(false, true),
    turn: turns[each(0..8)],
  })
}

// A comb that tapers. What spills from one tooth runs across the flat wall of the next.
test "overflow that crosses a flat wall lands in the same hollow after any move" {
  teeth = [(9, 8), (7, 8), (7, 3), (5, 3), (5, 6), (3, 6), (3, 1), (1, 1), (1, 4), (-1, 4)]
  rest = [(-1, 2), (-3, 2), (-3, 6), (-5, 6), (-5, 2), (-7, 2), (-7, 6), (-9, 6), (-9, -2), (9, -2)]
  sections = stack(
    [(0, 13), (30, 8), (60, 4)].map(
      ((height, scale)) => (
        height,
        (teeth[..] + rest).map(((x, y)) => Point { x: 750 * scale * x, y: 500 * scale * y }),
      )
    )
  )

  design = design_of(sections, 75, [Hold { tilt: 100.0, toward: 35.0 }])
  expect_same_figures(design, Move { ..stay, is_mirrored: true, turn: turns[each(0..8)] })
}

// All of these walls are flat, so an outline halfway up only adds triangles.
test "each lip spills into the same hollow, however the glass is cut into triangles" (seed: u32) {
  var rng = random.stream(seed, 1)
  corners = winding_stack(seed)[0].outline.corners
  (low, high) = (2 * rng.between(1, 5), 2 * rng.between(1, 5))
  levels = [(0, low), (20, (low + high) / 2), (40, high)].map(
    ((height, scale)) => (
      height,
      corners.map(corner => Point { x: corner.x / 10 * scale, y: corner.y / 10 * scale }),
    )
  )

  move = Move.drawn(edit rng)
  plain = Glass(Cavity(stack([levels[0], levels[2]])))
  recut = Glass(Cavity(move.stack(stack(levels))))
  for _ in 0..20 {
    hold = fractional_hold(edit rng)
    expect landings(recut, move.hold(hold)) == landings(plain, hold)
  }
}

// Hollows are numbered from the lowest up.
fn landings(glass: Glass, hold: Hold) -> List<Size> {
  Terrain(glass, up_at(hold.tilt, hold.toward)).spills.filter_map(spill => spill?.landing)
}
