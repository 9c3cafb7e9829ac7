// Follows the perfume as a bottle is filled upright and slowly tipped. Which hollows it ends up in
// depends on the way there, so it's carried from each small step to the next.
import ./cavity { Cavity }
import ./design { Hold }
import ./glass { Glass }
import ./liquid { Liquid, Nanoliters }
import ./space { Vector }
import ./terrain { Terrain, up_at }

// The perfume at rest at one tilt.
pub type Settled { pub readonly terrain: Terrain, pub readonly liquid: Liquid }

// Upright, every slice of the cavity is one polygon, so there's one pool wherever it's poured in.
pub fn fill(glass: Glass, amount: Nanoliters) -> Settled {
  claim result.liquid.total() == amount

  terrain = Terrain(glass, up_at(0.0, 0.0))
  var liquid = Liquid.empty(terrain.spills)
  liquid.pour(0, amount)
  Settled { terrain, liquid }
}

// Lets go of each hollow's perfume where it lay, and lets it settle at a nearby tilt.
fn Settled.shifted(self, glass: Glass, tilt: F64, toward: F64) -> Settled {
  claim result.liquid.total() == @liquid.total()

  terrain = Terrain(glass, up_at(tilt, toward))
  var liquid = Liquid.empty(terrain.spills)
  for hollow, amount in @liquid.held {
    if amount > 0 {
      liquid.pour(terrain.pit_for(glass, @terrain, hollow), amount)
    }
  }

  Settled { terrain, liquid }
}

// Whether a pool has come apart on the way to the next tilt, or has slid off its deepest point. A
// step that does either may have passed the moment that decides how it divides. Pools that hold
// less than `least` don't count.
fn Settled.is_upset_by(self, next: Settled, least: Nanoliters) -> Bool {
  (before, after) = (@liquid.pools(), next.liquid.pools())
  var volumes = Map<Size, Int>()
  for hollow, pool in before {
    volumes.get_or_insert(pool else continue, 0) += @liquid.held[hollow]
  }

  for pool, volume in volumes {
    if volume < least { continue }
    bottom = @terrain.deepest(pool)
    home = after[next.terrain.pit_under(bottom)] else return true
    if next.terrain.height(bottom) >= next.level(home) { return true }

    level = @level(pool)
    for vertex in 0..@terrain.vertex_count() {
      is_wet = before[@terrain.pit_under(vertex)] == pool and @terrain.height(vertex) < level
      if is_wet and after[next.terrain.pit_under(vertex)] != home { return true }
    }
  }

  false
}

fn Settled.level(self, pool: Size) -> F64 { @terrain.level(pool, @liquid.held[pool]) }

// Steps are measured in degrees.
const long_step = 1.0

// The height of the surface over the cavity's lowest point, which has to be wet.
pub fn Settled.depth(self) -> F64 {
  @level(@liquid.pools()[0] else panic("upright, the perfume covers the floor"))
}

// A step that leaves the whole floor wet. A longer one would pass the moment when a thin layer
// divides, and send it all toward whichever corner happens to be listed first.
fn first_step(cavity: Cavity, upright: Settled) -> F64 {
  floor = cavity.vertices.filter(vertex => vertex.z == cavity.floor_height())
  var perimeter = 0.0, step = long_step
  for at, corner in floor {
    perimeter += (floor[(at + 1) % floor.size] - corner).length()
  }

  depth = upright.depth()
  while step.to_radians() * perimeter / 2.0 > depth { step /= 2.0 }
  step
}

pub fn tip(glass: Glass, upright: Settled, hold: Hold) -> Settled {
  claim result.liquid.total() == upright.liquid.total()

  first = first_step(glass.cavity, upright)
  short_step = max(first / 64.0, 1e-9)  // Much less would be lost in rounding the tilt.
  least = min(upright.liquid.held.sum() / 1000, 5000)  // Droplets aren't worth short steps.
  var settled = copy upright, tilt = 0.0, step = first
  while tilt < hold.tilt {
    next_tilt = min(tilt + step, hold.tilt)
    next = settled.shifted(glass, next_tilt, hold.toward)

    // How a pool divides is decided at the moment that a ridge breaks its surface, so close in on
    // that.
    if step > short_step and settled.is_upset_by(next, least) {
      step /= 2.0
      continue
    }

    settled = next
    tilt = next_tilt
    step = min(step * 2.0, long_step)
  }

  settled
}

// What's left when the tube, with its mouth here, draws air.
pub fn Settled.after_spraying(self, glass: Glass, mouth: Vector) -> Liquid {
  claim result.held.size == @liquid.held.size and result.total() <= @liquid.total()

  // A pool that the mouth isn't in is left whole.
  claim every hollow, had in @liquid.held {
    if @liquid.pool_over(hollow) != @liquid.pool_over(@terrain.intake(glass, mouth).hollow) {
      result.held[hollow] == had
    }
  }

  var left = copy @liquid
  _ = left.spray(@terrain.intake(glass, mouth))
  left
}
