// Designs, bottles and tubes that several tests use. Their stacks come from shapes.tests.
import random
import ./bottle { Bottle }
import ./design { Cut, Design, Hold, Swing, Tubing }
import ./outline { Section }
import ./plane { Point }
import ./tube { Bend, Direction, Lean, Tenths, Tube }

// A design whose tube is 2 across and hangs on the axis, and may bend to a radius of 10.
pub fn design_of(
  sections: [Section],
  milliliters: Int = 1,
  holds: [Hold] = [Hold { tilt: 0.0 }],
  cut: Cut = 0,
  swing: Swing = 0,
) -> Design {
  Design {
    name: none,
    fill_nanoliters: milliliters * 1_000_000,
    tubing: Tubing { diameter: 2000, min_bend_radius: 10_000, cut, swing },
    pump: Point { x: 0, y: 0 },
    holds,
    stack: sections,
  }
}

// The bottle of such a design.
pub fn batch_in(
  sections: [Section],
  milliliters: Int = 1,
  holds: [Hold] = [Hold { tilt: 0.0 }],
  cut: Cut = 0,
  swing: Swing = 0,
) -> Bottle {
  Bottle(design_of(sections, milliliters, holds, cut, swing))
}

// Half a milliliter, which even the narrowest of the drawn stacks has room for.
pub const small_fill = 500_000

// A design for a drawn stack, whose capacity isn't known beforehand.
pub fn small_fill_in(
  sections: [Section],
  holds: [Hold] = [Hold { tilt: 0.0 }],
  cut: Cut = 0,
  swing: Swing = 0,
) -> Design {
  Design { ..design_of(sections, 1, holds, cut, swing), fill_nanoliters: small_fill }
}

// A hold toward any side, in whole degrees.
pub fn drawn_hold(edit rng: random.Rng, least_tilt: Int = 0, most_tilt: Int = 180) -> Hold {
  Hold { tilt: F64(rng.between(least_tilt, most_tilt)), toward: F64(rng.below(360)) }
}

pub fn bent(
  length: Tenths,
  start: Tenths = 0,
  radius: Tenths,
  lean: Lean,
  toward: Direction = 0,
) -> Tube {
  Tube { length, bend: Bend { start, radius, lean, toward } }
}
