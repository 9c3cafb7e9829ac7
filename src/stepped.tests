// Bottles of upright tiers with flat steps between them, against a model that's made of boxes.
import random
import ./bottle { Bottle }
import ./design { Design, Hold, Refusal }
import ./plane { Point }
import ./shapes { design_of, points, stack }
import ./tube { Tube }

// A box that's 10 mm each way, by its place on a grid.
type Cell = (Int, Int, Int)

data Tier { cells: List<Cell>, corners: List<Point> }

// A row of columns, each of which overlaps the one before.
fn Tier.drawn(edit rng: random.Rng, z: Int) -> Tier {
  var squares = List<(Int, Int)>(), near = List<(Int, Int)>(), far = List<(Int, Int)>()
  var low = 0, high = 5
  for x in rng.below(2)..rng.between(3, 5) {
    shared = rng.between(low, high - 1)
    low = rng.between(0, shared)
    high = rng.between(shared + 1, 5)
    for y in low..high { squares.push((x, y)) }
    near.extend([(x, low), (x + 1, low)])
    far.extend([(x, high), (x + 1, high)])
  }

  is_across = rng.chance(0.5)
  Tier {
    cells: squares.map(((x, y)) => if is_across { (y, x, z) } else { (x, y, z) }),
    corners: points((near + far.reversed()).map(((x, y)) => if is_across {
      (10 * y, 10 * x)
    } else {
      (10 * x, 10 * y)
    })),
  }
}

fn Tier.stands_on(self, below: Tier) -> Bool {
  @cells.any(((x, y, z)) => below.cells.has((x, y, z - 1)))
}

// How much height is gained by 1 mm along each axis.
data Slope { x: F64, y: F64, z: F64 }

fn Slope.new(hold: Hold) -> Slope {
  (tilt, toward) = (hold.tilt.to_radians(), hold.toward.to_radians())
  Slope { x: -tilt.sin() * toward.cos(), y: -tilt.sin() * toward.sin(), z: tilt.cos() }
}

fn Slope.center(self, cell: Cell) -> F64 {
  @x * F64(10 * cell.0 + 5) + @y * F64(10 * cell.1 + 5) + @z * F64(10 * cell.2 + 5)
}

fn Slope.bottom(self, cell: Cell) -> F64 { @center(cell) - 5.0 * (@x.abs() + @y.abs() + @z.abs()) }

// The cubic millimeters of a cell that are under a level, as a sum of pyramids from its corners.
fn Slope.volume(self, cell: Cell, level: F64) -> F64 {
  var total = 0.0
  for corner in 0..8 {
    (i, j, k) = (F64(corner % 2), F64(corner / 2 % 2), F64(corner / 4))
    depth = level - @bottom(cell) - 10.0 * (i * @x.abs() + j * @y.abs() + k * @z.abs())
    total += (1.0 - 2.0 * i) * (1.0 - 2.0 * j) * (1.0 - 2.0 * k) * max(depth, 0.0).powi(3)
  }

  total / (6.0 * (@x * @y * @z).abs())
}

// In nanoliters, for a full bottle whose mouth is at the center of a cell. A cell drains through a
// side that it shares, down to that side's lowest corner or to its neighbor's level.
fn model_stranded(cells: [Cell], mouth: Cell, slope: Slope) -> F64 {
  var levels = cells.map(cell => if cell == mouth { slope.center(cell) } else { F64.infinity() })
  for _ in cells {
    for i, one in cells {
      for j, other in cells {
        if (one.0 - other.0).abs() + (one.1 - other.1).abs() + (one.2 - other.2).abs() != 1 {
          continue
        }

        lip = max(slope.bottom(one), slope.bottom(other))
        levels[i] = min(levels[i], max(lip, levels[j]))
      }
    }
  }

  1000.0 * List.filled_by(cells.size, at => slope.volume(cells[at], levels[at])).sum()
}

test "a bottle with flat steps holds and strands what a model of its boxes does" (seed: u32) {
  var rng = random.new(seed)
  tiers = [Tier.drawn(edit rng, 0), Tier.drawn(edit rng, 1), Tier.drawn(edit rng, 2)]
  var sections = stack(List.filled_by(6, at => (10 * ((at + 1) / 2), tiers[at / 2].corners)))
  for at in [2, 4] { sections[at].height += 1 }

  // The model's formula needs every axis to slope.
  hold = Hold {
    tilt: F64(90 * rng.below(2) + rng.between(1, 89)),
    toward: F64(90 * rng.below(4) + rng.between(1, 89)),
  }

  mouth = tiers[2].cells[rng.below(tiers[2].cells.size)]
  design = Design {
    ..design_of(sections, holds: [hold]),
    pump: points([(10 * mouth.0 + 5, 10 * mouth.1 + 5)])[0],
  }

  if not (tiers[1].stands_on(tiers[0]) and tiers[2].stands_on(tiers[1])) {
    expect Bottle(design) fails Refusal { .. }
    return
  }

  // Two steps of 0.001 mm, each at most 50 mm square, are worth 5,000 nanoliters.
  cells = tiers.flat_map(tier => copy tier.cells)
  part_full = Bottle(design)
  capacity = part_full.glass.cavity.capacity_nanoliters
  expect (capacity - 1_000_000 * cells.size).abs() <= 5000
  expect part_full.fill_line().is_near(10.0 / F64(tiers[0].cells.size), 1e-6)

  stranded =
    Bottle(Design { ..design, fill_nanoliters: capacity }).mean_stranded(Tube { length: 50 })
  expect (stranded - model_stranded(cells, mouth, Slope(hold))).abs() <= 5000.0
}
