// Hangs a tube from the pump, and says where it and its batch go.
import vectors { vec3 }
import ./cavity { Cavity }
import ./design { Design, Tubing }
import ./obstacle { Obstacle, first_found }
import ./patch { Patch }
import ./plane { from_micrometers }
import ./refusal { refusal }
import ./space { Segment, Triangle, Vector, segment_to_triangle, vector }
import ./sweep { Sweep, Ticks, ticks_per_tenth }
import ./tube { Tenths, Tube, chord_error, from_tenths }

part check

// Where the tube hangs from, and what it's made of. The pump is always within the lid.
pub type Mount { pub readonly pump: Vector, pub readonly tubing: Tubing }

pub fn Mount.new(design: Design) -> Mount {
  require design.stack.size > 0

  claim if succeeds { result.tubing == design.tubing }
  claim if succeeds {
    result.pump.z == F64(design.stack[design.stack.size - 1].height) / 1000.0
  }

  top = design.stack[design.stack.size - 1]
  pump = design.pump else top.outline.center()
  if not top.outline.surrounds(pump) {
    outside = "the pump at {pump.label()} isn't inside outline {design.stack.size}"
    fail refusal("{outside}: place it with a line pump X Y")
  }

  Mount { pump: vector(pump, top.height), tubing: design.tubing }
}

pub fn Mount.point(self, tube: Tube, along: F64) -> Vector { @pump + tube.offset(along) }

pub fn Mount.mouth(self, tube: Tube) -> Vector { @point(tube, from_tenths(tube.length)) }

// How far every chord has to stay from the glass.
pub fn Mount.clearance(self) -> F64 {
  // It's the tube's radius, and the 0.005 mm that a chord may stray.
  claim 0.004999 <= result - F64(@tubing.diameter) / 2000.0 <= 0.005001

  from_micrometers(@tubing.diameter) / 2.0 + chord_error
}

// The ends of the tube's chords, from the pump to the mouth.
pub fn Mount.path(self, tube: Tube) -> List<Vector> {
  claim result.size >= 2 and identical(result[result.size - 1], @mouth(tube))
  claim identical(result[0], @pump + vec3(0.0, 0.0, -0.0))

  tube.stations().map(along => @point(tube, along))
}

// The radius of the tightest bend that's allowed. Whatever the design says, it's more than the
// tube's own radius, or the tube would fold through itself and through the lid.
pub fn Mount.tightest_radius(self) -> Tenths {
  claim result * 100 >= @tubing.min_bend_radius and result * 200 > @tubing.diameter

  max(@tubing.min_bend_radius.ceil_div(100), @tubing.diameter / 200 + 1)
}

// The longest tube of a batch runs straight on. Each of the others is a part of it.
pub fn Mount.longest(self, tube: Tube) -> Tube {
  claim result.length == tube.length + @tubing.cut and result.bend == tube.bend

  Tube { ..tube, length: tube.length + @tubing.cut }
}

// Whether the pump's swing moves this tube.
pub fn Mount.swings(self, tube: Tube) -> Bool { @tubing.swing > 0 and tube.bend is not none }
