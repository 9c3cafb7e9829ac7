// The dip tube's shape, and the rules that a tube has to meet before it's proposed.
import vectors { vec3 }
import ./cavity { Cavity }
import ./design { Design, Tubing, refusal }
import ./plane { millimeters }
import ./space { Segment, Vector, segment_to_triangle, vector }

// Tenths of a millimeter or of a degree. A tube is held in the units that the report prints, so the
// tube that's checked is the tube that's made.
pub type Tenths = Int where it >= 0

pub type Lean = Int where 1 <= it <= 900
pub type Direction = Int where 0 <= it < 3600

// After hanging straight for `start`, the tube follows a circle until it leans by `lean`, and then
// runs straight on. It never leans past the horizontal, so it never climbs.
pub data Bend { start: Tenths, radius: Tenths, lean: Lean, toward: Direction }

pub data Tube { length: Tenths, bend: Bend? = none }

pub fn from_tenths(tenths: Int) -> F64 { F64(tenths) / 10.0 }

fn Bend.angle(self) -> F64 { from_tenths(@lean).to_radians() }

// How far along the tube the bend ends, in millimeters.
pub fn Bend.end(self) -> F64 { from_tenths(@start) + from_tenths(@radius) * @angle() }

// Where the tube's center line is, relative to the pump, this far along it.
fn Tube.offset(self, along: F64) -> Vector {
  bend = @bend else return vec3(0.0, 0.0, -along)
  (start, radius) = (from_tenths(bend.start), from_tenths(bend.radius))
  if along <= start { return vec3(0.0, 0.0, -along) }

  angle = min((along - start) / radius, bend.angle())
  tail = max(along - bend.end(), 0.0)
  out = radius * (1.0 - angle.cos()) + tail * angle.sin()
  down = start + radius * angle.sin() + tail * angle.cos()
  toward = from_tenths(bend.toward).to_radians()
  vec3(out * toward.cos(), out * toward.sin(), -down)
}

// A bend is followed by chords that stray from it by at most this many millimeters.
const chord_error = 0.005

// How far along the tube each chord starts or ends, from 0 to the tube's length.
pub fn Tube.stations(self) -> List<F64> {
  length = from_tenths(@length)
  var stations: List<F64> = [0.0]
  if @bend is some(bend) {
    start = from_tenths(bend.start)
    longest = (8.0 * chord_error * from_tenths(bend.radius)).sqrt()
    count = ((bend.end() - start) / longest).ceil().to_int() else panic("a bend has a radius")
    for at in 0..=count {
      along = start + (bend.end() - start) * F64(at) / F64(count)
      if 0.0 < along < length { stations.push(along) }
    }
  }

  stations.push(length)
  stations
}

// Where the tube hangs from, and what it's made of. The pump is always within the lid.
pub type Mount { pub readonly pump: Vector, pub readonly tubing: Tubing }

pub fn Mount.new(design: Design) -> Mount {
  claim if succeeds { result.tubing == design.tubing }

  top = design.stack[design.stack.size - 1]
  pump = design.pump else top.outline.center()
  if not top.outline.surrounds(pump) {
    outside = "the pump at {pump.label()} isn't inside outline {design.stack.size}"
    fail refusal("{outside}: place it with a line pump X Y")
  }

  Mount { pump: vector(pump, top.height), tubing: design.tubing }
}

pub fn Mount.point(self, tube: Tube, along: F64) -> Vector { @pump + tube.offset(along) }

pub fn Mount.mouth(self, tube: Tube) -> Vector { @point(tube, from_tenths(tube.length)) }

// How far every chord has to stay from the glass.
pub fn Mount.clearance(self) -> F64 { millimeters(@tubing.diameter) / 2.0 + chord_error }

// The radius of the tightest bend that's allowed. Whatever the design says, it's more than the
// tube's own radius, or the tube would fold through itself and through the lid.
pub fn Mount.tightest_radius(self) -> Tenths {
  claim result * 100 >= @tubing.min_bend_radius and result * 200 > @tubing.diameter

  max(@tubing.min_bend_radius.ceil_div(100), @tubing.diameter / 200 + 1)
}

// The tube starts within the lid and never climbs, so it can only leave through the floor or a
// wall. Its end counts as rounded, which keeps the glass from sealing its mouth.
pub fn Mount.stays_inside(self, tube: Tube, cavity: Cavity) -> Bool {
  path = tube.stations().map(along => @point(tube, along))
  for face in cavity.faces[..cavity.first_lid_face] {
    for at in 1..path.size {
      gap = segment_to_triangle(Segment { from: path[at - 1], to: path[at] }, cavity.triangle(face))
      if not gap >= @clearance() { return false }
    }
  }

  true
}

pub fn Mount.accepts(self, tube: Tube, cavity: Cavity) -> Bool {
  claim if result { @stays_inside(tube, cavity) }
  claim if result and tube.bend is some(bend) { bend.radius * 100 >= @tubing.min_bend_radius }

  if tube.bend is some(bend) {
    if bend.radius < @tightest_radius() or bend.end() > from_tenths(tube.length) { return false }
  }

  tube.length > 0 and @stays_inside(tube, cavity)
}
