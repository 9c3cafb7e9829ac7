// Keeps account of the perfume in a set of hollows, in whole nanoliters. There's no geometry here.
//
// The hollows form a tree. When two neighbors are both full to the lip between them, what's added
// lies on top of both, and that layer is a hollow of its own: their parent.

pub type Nanoliters = Int where it >= 0

// A full hollow overflows into `neighbor`, where the perfume runs down to the hollow `landing`.
pub data Spill { room: Nanoliters, parent: Size, neighbor: Size, landing: Size }

// There's a Spill for each hollow, apart from the topmost. A parent comes after its children.
pub spec fn is_tree(spills: [Spill?]) -> Bool {
  every at, spill in spills {
    if spill is some(over) { at < over.parent < spills.size }
  }
}

pub type Liquid {
  pub readonly spills: List<Spill?>,
  pub readonly held: List<Nanoliters>,
  has_overflowed: List<Bool>,
}
  claim @held.size == @spills.size and is_tree(@spills)
  // No hollow holds perfume above its lip.
  claim every at, spill in @spills {
    if spill is some(over) { @held[at] <= over.room }
  }

pub fn Liquid.empty(spills: [Spill?]) -> Liquid {
  require every at, spill in spills {
    if spill is some(over) { at < over.parent < spills.size }
  }

  claim result.total() == 0

  Liquid {
    spills,
    held: List.filled(spills.size, 0),
    has_overflowed: List.filled(spills.size, false),
  }
}

pub spec fn Liquid.total(self) -> Int { @held.sum() }

// Pours into a hollow that has no children, and lets the perfume overflow until it comes to rest.
pub fn Liquid.pour(edit self, into: Size, amount: Nanoliters) {
  require into < @spills.size

  claim @total() == old @total() + amount

  // Perfume only leaves a hollow that's full.
  claim every at, had in old @held { @held[at] >= had }
  claim if @held[into] < old @held[into] + amount {
    @spills[into] is some(over) and @held[into] == over.room
  }

  var at = into, left = amount
  while @spills[at] is some(over) and left > over.room - @held[at] {
    invariant (at == into and left == amount and @held[into] == old @held[into])
      or (@spills[into] is some(first) and @held[into] == first.room)

    left -= over.room - @held[at]
    @held[at] = over.room
    @has_overflowed[at] = true
    at = if @has_overflowed[over.neighbor] { over.parent } else { over.landing }
  }

  @held[at] += left
}

// Names the pool that covers a hollow, by the hollow that its surface is in. It's none if it's dry.
pub spec fn Liquid.pool_over(self, hollow: Size) -> Size? {
  require hollow < @spills.size
  decreases @spills.size - hollow

  above = if @spills[hollow] is some(over) { @pool_over(over.parent) } else { none }
  if above is not none { above } else if @held[hollow] > 0 { hollow } else { none }
}

// `pool_over` for each hollow.
pub fn Liquid.pools(self) -> List<Size?> {
  claim result.size == @spills.size
  claim every hollow, pool in result { pool == @pool_over(hollow) }

  var pools = List<Size?>.filled(@spills.size, none)
  for at in reverse 0..@spills.size {
    above = if @spills[at] is some(over) { pools[over.parent] } else { none }
    pools[at] = if above is not none { above } else if @held[at] > 0 { at } else { none }
  }

  pools
}

// The pool that covers a hollow, or else lies under it with no other hollow beside it. A level
// ledge makes hollows that have no room, and those divide nothing.
pub fn Liquid.pool_at_or_under(self, hollow: Size) -> Size? {
  require hollow < @spills.size

  // Each hollow's room with all that's under it, and the children that have any.
  var rooms = List.filled(@spills.size, 0), basins = List.filled(@spills.size, List<Size>())
  for at, spill in @spills {
    over = spill else continue
    rooms[at] += over.room
    rooms[over.parent] += rooms[at]
    if rooms[at] > 0 { basins[over.parent].push(at) }
  }

  pools = @pools()
  var at = hollow
  while pools[at] is none and basins[at] is [only] { at = only }
  pools[at]
}

// The tube's mouth is in this hollow, which has room for `below` under the mouth.
pub data Intake { hollow: Size, below: Nanoliters }

// Sprays until the level falls to the mouth, and returns the amount sprayed. As the level passes
// each lip on the way down, what's on the far side is left behind.
pub fn Liquid.spray(edit self, intake: Intake) -> Nanoliters {
  require intake.hollow < @spills.size
  claim result + @total() == old @total()
  claim @held[intake.hollow] == min(old @held[intake.hollow], intake.below)

  claim @held.size == old @held.size and every hollow, had in old @held { @held[hollow] <= had }

  // A pool that the tube doesn't touch loses nothing.
  claim every hollow, had in old @held {
    if (old self).pool_over(hollow) != (old self).pool_over(intake.hollow) { @held[hollow] == had }
  }

  spec full = self
  spec touched = full.pool_over(intake.hollow)
  var at = intake.hollow, sprayed = max(@held[at] - intake.below, 0)
  @held[at] -= sprayed
  while @spills[at] is some(over) {
    invariant intake.hollow <= at < @spills.size
    invariant full.pool_over(at) is none or full.pool_over(at) == touched

    // Only hollows under the touched pool's surface have been drawn from.
    invariant every hollow, had in full.held {
      @held[hollow] == had or (hollow <= at and full.pool_over(hollow) == touched)
    }

    at = over.parent
    sprayed += @held[at]
    @held[at] = 0
  }

  sprayed
}

// What one pool holds, and how much of that can't be sprayed. `surface` names it, as in
// `pool_over`.
pub data Pool { surface: Size, volume: Nanoliters, stranded: Nanoliters }

// Lists the pools, with what's left of each after spraying.
pub fn Liquid.account(self, intake: Intake) -> List<Pool> {
  require intake.hollow < @spills.size

  claim result.sum(pool => pool.volume) == @total()
  claim every pool in result { pool.stranded <= pool.volume }
  claim every pool in result {
    if @pool_over(intake.hollow) != pool.surface { pool.stranded == pool.volume }
  }

  var left = copy self, pools = List<Pool>()
  _ = left.spray(intake)
  for hollow, cover in @pools() {
    invariant pools.sum(pool => pool.volume) == @held[..hollow].sum()

    surface = cover else continue
    (volume, stranded) = (@held[hollow], left.held[hollow])
    if pools.find_where(pool => pool.surface == surface) is some(at) {
      pools[at].volume += volume
      pools[at].stranded += stranded
    } else {
      pools.push(Pool { surface, volume, stranded })
    }
  }

  pools
}
