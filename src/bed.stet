// The volume under a level surface, for the part of the skin that a pool wets. Each face adds the
// column of liquid that stands on it, and a face that looks down takes its column away again.

// A face at one tilt: its corners' heights in order, and the area of its shadow on the ground,
// which is negative if it looks down.
pub data Facet { low: F64, middle: F64, high: F64, area: F64 }

fn Facet.mean_height(self) -> F64 { (@low + @middle + @high) / 3.0 }

// The depth averaged over the whole facet, wet or dry.
fn Facet.mean_depth(self, level: F64) -> F64 {
  require level > @low

  if level >= @high { return level - @mean_height() }
  if level <= @middle {
    return (level - @low).powi(3) / (3.0 * (@middle - @low) * (@high - @low))
  }

  level - @mean_height() + (@high - level).powi(3) / (3.0 * (@high - @middle) * (@high - @low))
}

// Facets added up, which is enough to give their volume at any level from `high` up.
data Sum { area: F64 = 0.0, moment: F64 = 0.0, high: F64 = -F64.infinity() }

fn Sum.plus(self, facet: Facet) -> Sum {
  Sum {
    area: @area + facet.area,
    moment: @moment + facet.area * facet.mean_height(),
    high: max(@high, facet.high),
  }
}

// `sums[n]` has the facets that are known to be under water, and the first n of the others. Of
// those others, any that's dry at some level has only dry ones after it.
pub type Bed { facets: List<Facet>, sums: List<Sum> }

pub fn Bed.new() -> Bed { Bed { facets: [], sums: [Sum {}] } }

// Facets have to be added from the lowest up.
pub fn Bed.add(edit self, facet: Facet) {
  @sums.push(@sums[@facets.size].plus(facet))
  @facets.push(facet)
}

// The bed of two pools that meet at `level`. It can only be asked about levels from there up.
pub fn Bed.join(self, other: Bed, level: F64) -> Bed {
  (one, two) = (@sums[0], other.sums[0])
  var flooded = Sum { area: one.area + two.area, moment: one.moment + two.moment }
  var shore = List<Facet>()
  for facets in [@facets[..], other.facets[..]] {
    for facet in facets {
      if facet.high <= level { flooded = flooded.plus(facet) } else { shore.push(facet) }
    }
  }

  var joined = Bed { facets: [], sums: [flooded] }
  for facet in shore { joined.add(facet) }
  joined
}

// In cubic millimeters.
pub fn Bed.volume(self, level: F64) -> F64 {
  covered = @sums[1..].partition_point(sum => sum.high < level)
  var total = @sums[covered].area * level - @sums[covered].moment
  for facet in @facets[covered..] {
    if facet.low > level { break }
    if facet.low < level { total += facet.area * facet.mean_depth(level) }
  }

  total
}

// The level between `low` and `high` that has this volume under it.
pub fn Bed.level(self, volume: F64, low: F64, high: F64) -> F64 {
  var under = low, over = high
  while over - under > 1e-9 {
    middle = (under + over) / 2.0
    if @volume(middle) < volume { under = middle } else { over = middle }
  }

  over
}
