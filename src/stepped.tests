// Bottles of upright tiers with flat steps between them, against a model that's made of boxes.
import random
import ./bottle { Bottle }
import ./design { Design, Hold }
import ./plane { Point }
import ./refusal { Refusal }
import ./setups { design_of }
import ./shapes { points, stack }
import ./tube { Tube }

// A box that's 10 mm square, by its place on a grid and its layer. The tiers are layers 0, 2 and 4,
// and between them are the steps' throats.
type Cell = (Int, Int, Int)

data Tier { cells: List<Cell>, corners: List<Point> }

// A row of columns, each of which overlaps the one before.
fn Tier.drawn(edit rng: random.Rng, z: Int) -> Tier {
  var squares = List<(Int, Int)>(), near = List<(Int, Int)>(), far = List<(Int, Int)>()
  var low = 0, high = 5
  for x in rng.below(2)..rng.between(3, 5) {
    shared = rng.between(low, high - 1)
    low = rng.between(0, shared)
    high = rng.between(shared + 1, 5)
    for y in low..high { squares.push((x, y)) }
    near.extend([(x, low), (x + 1, low)])
    far.extend([(x, high), (x + 1, high)])
  }

  is_across = rng.chance(0.5)
  Tier {
    cells: squares.map(((x, y)) => if is_across { (y, x, z) } else { (x, y, z) }),
    corners: points((near + far.reversed()).map(((x, y)) => if is_across {
      (10 * y, 10 * x)
    } else {
      (10 * x, 10 * y)
    })),
  }
}

fn Tier.throat_over(self, below: Tier) -> List<Cell> {
  @cells.filter(((x, y, z)) => below.cells.has((x, y, z - 2))).map(((x, y, z)) => (x, y, z - 1))
}

// How much height is gained by 1 mm along each axis. A layer runs from its floor to the next one.
data Slope { x: F64, y: F64, z: F64, floors: [F64; 6] }

fn Slope.new(hold: Hold, floors: [F64; 6]) -> Slope {
  (tilt, toward) = (hold.tilt.to_radians(), hold.toward.to_radians())
  Slope { x: -tilt.sin() * toward.cos(), y: -tilt.sin() * toward.sin(), z: tilt.cos(), floors }
}

// The height of the point that's at `z` on a cell's axis.
fn Slope.on_axis(self, cell: Cell, z: F64) -> F64 {
  @x * F64(10 * cell.0 + 5) + @y * F64(10 * cell.1 + 5) + @z * z
}

fn Slope.thickness(self, cell: Cell) -> F64 { @floors[cell.2 + 1] - @floors[cell.2] }

fn Slope.bottom(self, cell: Cell) -> F64 {
  min(@on_axis(cell, @floors[cell.2]), @on_axis(cell, @floors[cell.2 + 1]))
    - 5.0 * (@x.abs() + @y.abs())
}

// The cubic millimeters of a cell that are under a level, as a sum of pyramids from its corners.
fn Slope.volume(self, cell: Cell, level: F64) -> F64 {
  var total = 0.0
  for corner in 0..8 {
    (i, j, k) = (F64(corner % 2), F64(corner / 2 % 2), F64(corner / 4))
    rise = 10.0 * (i * @x.abs() + j * @y.abs()) + @thickness(cell) * k * @z.abs()
    depth = level - @bottom(cell) - rise
    total += (1.0 - 2.0 * i) * (1.0 - 2.0 * j) * (1.0 - 2.0 * k) * max(depth, 0.0).powi(3)
  }

  total / (6.0 * (@x * @y * @z).abs())
}

// In nanoliters, for a full bottle whose mouth is on a cell's axis, 25 mm up. A cell drains through
// a side that it shares, down to that side's lowest corner or to its neighbor's level.
fn model_stranded(cells: [Cell], mouth: Cell, slope: Slope) -> F64 {
  var levels =
    cells.map(cell => if cell == mouth { slope.on_axis(cell, 25.0) } else { F64.infinity() })
  for _ in cells {
    for i, one in cells {
      for j, other in cells {
        if (one.0 - other.0).abs() + (one.1 - other.1).abs() + (one.2 - other.2).abs() != 1 {
          continue
        }

        lip = max(slope.bottom(one), slope.bottom(other))
        levels[i] = min(levels[i], max(lip, levels[j]))
      }
    }
  }

  1000.0 * List.filled_by(cells.size, at => slope.volume(cells[at], levels[at])).sum()
}

test "a bottle with flat steps holds and strands what a model of its boxes does" (seed: u32) {
  var rng = random.new(seed)
  tiers = [Tier.drawn(edit rng, 0), Tier.drawn(edit rng, 2), Tier.drawn(edit rng, 4)]
  levels = List.filled_by(6, at => (10 * ((at + 1) / 2), tiers[at / 2].corners))
  flat_steps = List.filled_by(2, _ => [1, 100, rng.between(2, 99)][rng.below(3)])
  sections = stack(levels, flat_steps)

  // The model's formula needs every axis to slope.
  hold = Hold {
    tilt: F64(90 * rng.below(2) + rng.between(1, 89)),
    toward: F64(90 * rng.below(4) + rng.between(1, 89)),
  }

  mouth = tiers[2].cells[rng.below(tiers[2].cells.size)]
  design = Design {
    ..design_of(sections, holds: [hold]),
    pump: points([(10 * mouth.0 + 5, 10 * mouth.1 + 5)])[0],
  }

  throats = [tiers[1].throat_over(tiers[0]), tiers[2].throat_over(tiers[1])]
  if throats.any(throat => throat.is_empty()) {
    expect Bottle(design) fails Refusal { .. }
    return
  }

  // A throat is the middle third of its step.
  (low, high) = (F64(flat_steps[0]) / 3e3, F64(flat_steps[1]) / 3e3)
  slope = Slope(hold, [0.0, 10.0 + low, 10.0 + 2.0 * low, 20.0 + high, 20.0 + 2.0 * high, 30.0])
  cells = tiers.flat_map(tier => copy tier.cells) + throats[0] + throats[1]
  part_full = Bottle(design)
  capacity = part_full.glass.cavity.capacity_nanoliters
  expect part_full.fill_line().is_near(10.0 / F64(tiers[0].cells.size), 1e-6)

  stranded =
    Bottle(Design { ..design, fill_nanoliters: capacity }).mean_stranded(Tube { length: 50 })
  expect (stranded - model_stranded(cells, mouth, slope)).abs() <= 20.0
  expect (F64(capacity) - 1e5 * cells.sum(cell => slope.thickness(cell))).abs() <= 1.001
}
