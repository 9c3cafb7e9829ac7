// A design made solid: its glass, its pump, and its perfume at rest in each way that it's held.
import parallel
import ./cavity { Cavity }
import ./design { Design, Hold }
import ./figures { milliliters }
import ./glass { Glass }
import ./mount { Mount }
import ./refusal { refusal }
import ./tipping { Settled, fill, tip }
import ./tracing { bearing_of }
import ./tube { Tube }

pub data Pose { hold: Hold, settled: Settled }

pub data Bottle { glass: Glass, mount: Mount, upright: Settled, poses: List<Pose> }

pub fn cavity_of(design: Design) -> Cavity { Cavity(design.stack, bearing_of(design)) }

pub fn Bottle.new(design: Design) -> Bottle {
  claim if succeeds {
    result.mount.tubing == design.tubing and result.poses.size == design.holds.size
  }

  claim if succeeds {
    every pose in result.poses { pose.settled.liquid.total() == design.fill_nanoliters }
  }

  // The upright bottle holds the whole fill, and has room for it.
  claim if succeeds {
    result.upright.liquid.total() == design.fill_nanoliters
      and result.upright.liquid.total() <= result.glass.cavity.capacity_nanoliters
  }

  // With a sound stack and pump, a design is refused exactly when its fill is too much.
  claim if cavity_of(design) returns cavity and Mount(design) succeeds {
    fails == (design.fill_nanoliters > cavity.capacity_nanoliters)
  }

  // The capacity, the pools and the tube share one cavity, and the pump is level with its lid.
  claim if succeeds { identical(result.glass.cavity, cavity_of(design)) }
  claim if succeeds { result.mount.pump.z == result.glass.cavity.lid_height() }
  claim if succeeds {
    identical(result.upright, fill(result.glass, design.fill_nanoliters))
  }

  claim if succeeds {
    every at, pose in result.poses {
      identical(pose.settled, tip(result.glass, result.upright, design.holds[at]))
    }
  }

  glass = Glass(cavity_of(design))
  mount = Mount(design)

  if design.fill_nanoliters > glass.cavity.capacity_nanoliters {
    // It's rounded down, so that the amount named does fit.
    capacity = milliliters(F64(glass.cavity.capacity_nanoliters / 1000 * 1000))
    fail refusal("the fill doesn't fit: the cavity holds {capacity}")
  }

  upright = fill(glass, design.fill_nanoliters)
  poses = parallel.map(design.holds, hold => Pose { hold, settled: tip(glass, upright, hold) })
  Bottle { glass, mount, upright, poses }
}

// The height of the surface when the bottle is upright, on the same scale as the outlines' heights.
pub fn Bottle.fill_line(self) -> F64 { @glass.cavity.floor_height() + @upright.depth() }

// The nanoliters that a tube strands, averaged over the holds by their weights.
pub fn Bottle.mean_stranded(self, tube: Tube) -> F64 {
  mouth = @mount.mouth(tube)
  var total = 0.0, weight = 0.0
  for pose in @poses {
    total += pose.hold.weight * F64(pose.settled.after_spraying(@glass, mouth).held.sum())
    weight += pose.hold.weight
  }

  total / weight
}

// The square of the distance from the mouth to the nearest pool. Where the mouth is dry, all tubes
// strand the same, so this leads a search toward the perfume.
pub fn Bottle.remoteness(self, tube: Tube) -> F64 {
  mouth = @mount.mouth(tube)
  var nearest = F64.infinity()
  for pose in @poses {
    for hollow, held in pose.settled.liquid.held {
      if held == 0 { continue }
      bottom = @glass.cavity.vertices[pose.settled.terrain.deepest(hollow)]
      nearest = min(nearest, (bottom - mouth).length_squared())
    }
  }

  nearest
}
