// The dip tube's shape, whether it's proposed or the designer's own.
import vectors { vec3 }
import ./space { Vector }

// Tenths of a millimeter or of a degree. A tube is held in the units that the report prints, so the
// tube that's checked is the tube that's made.
pub type Tenths = Int where it >= 0

pub type Lean = Int where 1 <= it <= 900
pub type Direction = Int where 0 <= it < 3600

// After hanging straight for `start`, the tube follows a circle until it leans by `lean`, and then
// runs straight on. It never leans past the horizontal, so it never climbs.
pub data Bend { start: Tenths, radius: Tenths, lean: Lean, toward: Direction }

pub data Tube { length: Tenths, bend: Bend? = none }

// The tube in a pump that's turned by so many tenths of a degree.
pub fn Tube.turned(self, turn: Int) -> Tube {
  bend = @bend else return self
  Tube { ..self, bend: Bend { ..bend, toward: (bend.toward + turn).floor_mod(3600) } }
}

pub fn from_tenths(count: Int) -> F64 { F64(count) / 10.0 }

fn Bend.angle(self) -> F64 { from_tenths(@lean).to_radians() }

// How far along the tube the bend ends, in millimeters.
pub fn Bend.end(self) -> F64 { from_tenths(@start) + from_tenths(@radius) * @angle() }

// Where the tube's center line is, relative to the pump, this far along it.
pub fn Tube.offset(self, along: F64) -> Vector {
  bend = @bend else return vec3(0.0, 0.0, -along)
  (start, radius) = (from_tenths(bend.start), from_tenths(bend.radius))
  if along <= start { return vec3(0.0, 0.0, -along) }

  angle = min((along - start) / radius, bend.angle())
  tail = max(along - bend.end(), 0.0)
  out = radius * (1.0 - angle.cos()) + tail * angle.sin()
  down = start + radius * angle.sin() + tail * angle.cos()
  toward = from_tenths(bend.toward).to_radians()
  vec3(out * toward.cos(), out * toward.sin(), -down)
}

// A bend is followed by chords that stray from it by at most this many millimeters.
pub const chord_error = 0.005

// How far along the tube each chord starts or ends, from 0 to the tube's length.
pub fn Tube.stations(self) -> List<F64> {
  claim result.size >= 2 and result[0] == 0.0
  claim identical(result[result.size - 1], F64(@length) / 10.0)

  length = from_tenths(@length)
  var stations: List<F64> = [0.0]
  if @bend is some(bend) {
    start = from_tenths(bend.start)
    longest = (8.0 * chord_error * from_tenths(bend.radius)).sqrt()
    count = ((bend.end() - start) / longest).ceil().to_int() else panic("a bend has a radius")
    for at in 0..=count {
      along = start + (bend.end() - start) * F64(at) / F64(count)
      if 0.0 < along < length { stations.push(along) }
    }
  }

  stations.push(length)
  stations
}
