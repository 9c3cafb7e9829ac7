// The volume under a level surface, for the part of the skin that a pool wets. Each face adds the
// column of liquid that stands on it, and a face that looks down takes its column away again.

// A face at one tilt: its corners' heights in order, and the area of its shadow on the ground,
// which is negative if it looks down.
pub data Facet { low: F64, middle: F64, high: F64, area: F64 }

fn Facet.mean_height(self) -> F64 { (@low + @middle + @high) / 3.0 }

// The depth averaged over the whole facet, wet or dry.
fn Facet.mean_depth(self, level: F64) -> F64 {
  require level > @low

  if level >= @high { return level - @mean_height() }
  if level <= @middle {
    return (level - @low).powi(3) / (3.0 * (@middle - @low) * (@high - @low))
  }

  level - @mean_height() + (@high - level).powi(3) / (3.0 * (@high - @middle) * (@high - @low))
}

// Facets that are known to be under water are summed into `area` and `moment`. Of the others, any
// that's dry at some level has only dry ones after it.
pub type Bed { area: F64, moment: F64, facets: List<Facet> }

pub fn Bed.new() -> Bed { Bed { area: 0.0, moment: 0.0, facets: [] } }

// Facets have to be added from the lowest up.
pub fn Bed.add(edit self, facet: Facet) { @facets.push(facet) }

// The bed of two pools that meet at `level`. It can only be asked about levels from there up.
pub fn Bed.join(self, other: Bed, level: F64) -> Bed {
  var joined = Bed { area: @area + other.area, moment: @moment + other.moment, facets: [] }
  joined.flood(@facets, level)
  joined.flood(other.facets, level)
  joined
}

fn Bed.flood(edit self, facets: [Facet], level: F64) {
  for facet in facets {
    if facet.high <= level {
      @area += facet.area
      @moment += facet.area * facet.mean_height()
    } else {
      @facets.push(facet)
    }
  }
}

// In cubic millimeters.
pub fn Bed.volume(self, level: F64) -> F64 {
  var total = @area * level - @moment
  for facet in @facets {
    if facet.low > level { break }
    if facet.low < level { total += facet.area * facet.mean_depth(level) }
  }

  total
}

// The level between `low` and `high` that has this volume under it.
pub fn Bed.level(self, volume: F64, low: F64, high: F64) -> F64 {
  var under = low, over = high
  while over - under > 1e-9 {
    middle = (under + over) / 2.0
    if @volume(middle) < volume { under = middle } else { over = middle }
  }

  over
}
