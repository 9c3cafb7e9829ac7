// Chooses the wall between two sections. It's the first of these that there is:
// 1. A flat step, if they're at almost the same height.
// 2. The free wall, which is paired with no regard to shared stretches, if it's vertical along
//    them.
// 3. A wall that's pinned upright along them.
// 4. The free wall, though it leans.
import ./flat_step { flat_step, is_flat_step }
import ./loft { Loft, Pairing }
import ./outline { Section }
import ./plumb { is_plumb, ways_to_pin }
import ./tracing { Base, as_drawn }
import ./wall { Wall, build }

// It's none if the outlines can't be joined.
pub fn wall_between(lower: Section, upper: Section, bearing: Base = as_drawn) -> Wall? {
  if is_flat_step(lower, upper) { return flat_step(lower, upper) }

  free = free_wall(lower, upper, bearing) else return pinned_wall(lower, upper, none, bearing)
  if is_plumb(lower.outline, upper.outline, free.pairing, free.wall.is_folded) { return free.wall }

  pinned_wall(lower, upper, free.pairing, bearing) else free.wall
}

// A wall, and the pairing that it was built of.
pub data Built { wall: Wall, pairing: Pairing }

pub fn free_wall(lower: Section, upper: Section, bearing: Base = as_drawn) -> Built? {
  first_built(lower, upper, Loft.free(lower.outline, upper.outline, bearing))
}

// It's none if the outlines share no stretch, or if no sound wall is found that's vertical along
// them all. `leaning` is the free wall's pairing, if there's a free wall.
pub fn pinned_wall(
  lower: Section,
  upper: Section,
  leaning: Pairing?,
  bearing: Base = as_drawn,
) -> Wall? {
  for pins in ways_to_pin(lower.outline, upper.outline, leaning) {
    pinned = pins.fit_to(lower, upper) else continue
    pairings = Loft.through(pinned.lower.outline, pinned.upper.outline, pinned.rungs, bearing)
    built = first_built(pinned.lower, pinned.upper, pairings) else continue
    return Wall { ..built.wall, splits: pinned.splits }
  }

  none
}

fn first_built(lower: Section, upper: Section, take pairings: Loft) -> Built? {
  for pairing in take pairings {
    if build(lower, upper, pairing) is some(wall) { return Built { wall, pairing } }
  }

  none
}
