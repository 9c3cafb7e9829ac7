// What a designer gives: the stack of outlines, the fill, the tubing and the ways the bottle is
// held.
import ./outline { Section }
import ./plane { Point, max_micrometers }
import ./tube { Tube }

pub type Thickness = Int where 1 <= it <= max_micrometers

// The bottle's top is tipped `tilt` degrees from upright, in the direction `toward`.
pub data Hold { tilt: F64, toward: F64 = 0.0, weight: F64 = 1.0 }

// In tenths of a millimeter.
pub type Cut = Int where 0 <= it <= 50

// In tenths of a degree.
pub type Swing = Int where 0 <= it <= 1800

// The supplier cuts tubes to multiples of this, in tenths of a millimeter.
pub type LengthStep = Int where 1 <= it <= 100

// A tube's batch is every tube that's up to `cut` shorter or longer, and turned by up to `swing`.
pub data Tubing { diameter: Thickness, min_bend_radius: Thickness, cut: Cut = 0, swing: Swing = 0 }

pub data Design {
  name: Text?,
  fill_nanoliters: Int,
  tubing: Tubing,
  pump: Point?,
  holds: List<Hold>,
  stack: List<Section>,
  own_tube: Tube? = none,
  length_step: LengthStep? = none,
}
