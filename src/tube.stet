// The dip tube's shape, and the rules that a tube has to meet before it's proposed.
import vectors { vec3 }
import ./cavity { Cavity }
import ./design { Design, Tubing, refusal }
import ./patch { Patch }
import ./plane { millimeters }
import ./space { Segment, Triangle, Vector, segment_to_triangle, vector }
import ./sweep { Obstacle, Steps, Sweep, steps_per_tenth }

// Tenths of a millimeter or of a degree. A tube is held in the units that the report prints, so the
// tube that's checked is the tube that's made.
pub type Tenths = Int where it >= 0

pub type Lean = Int where 1 <= it <= 900
pub type Direction = Int where 0 <= it < 3600

// After hanging straight for `start`, the tube follows a circle until it leans by `lean`, and then
// runs straight on. It never leans past the horizontal, so it never climbs.
pub data Bend { start: Tenths, radius: Tenths, lean: Lean, toward: Direction }

pub data Tube { length: Tenths, bend: Bend? = none }

// The tube in a pump that's turned by so many tenths of a degree.
pub fn Tube.turned(self, turn: Int) -> Tube {
  bend = @bend else return self
  Tube { ..self, bend: Bend { ..bend, toward: (bend.toward + turn).floor_mod(3600) } }
}

pub fn from_tenths(count: Int) -> F64 { F64(count) / 10.0 }

pub fn tenths(count: Int) -> Text {
  "{if count < 0 { "-" } else { "" }}{count.abs() / 10}.{count.abs() % 10}"
}

fn Bend.angle(self) -> F64 { from_tenths(@lean).to_radians() }

// How far along the tube the bend ends, in millimeters.
pub fn Bend.end(self) -> F64 { from_tenths(@start) + from_tenths(@radius) * @angle() }

// Where the tube's center line is, relative to the pump, this far along it.
fn Tube.offset(self, along: F64) -> Vector {
  bend = @bend else return vec3(0.0, 0.0, -along)
  (start, radius) = (from_tenths(bend.start), from_tenths(bend.radius))
  if along <= start { return vec3(0.0, 0.0, -along) }

  angle = min((along - start) / radius, bend.angle())
  tail = max(along - bend.end(), 0.0)
  out = radius * (1.0 - angle.cos()) + tail * angle.sin()
  down = start + radius * angle.sin() + tail * angle.cos()
  toward = from_tenths(bend.toward).to_radians()
  vec3(out * toward.cos(), out * toward.sin(), -down)
}

// A bend is followed by chords that stray from it by at most this many millimeters.
const chord_error = 0.005

// How far along the tube each chord starts or ends, from 0 to the tube's length.
pub fn Tube.stations(self) -> List<F64> {
  claim result.size >= 2 and result[0] == 0.0
  claim identical(result[result.size - 1], F64(@length) / 10.0)

  length = from_tenths(@length)
  var stations: List<F64> = [0.0]
  if @bend is some(bend) {
    start = from_tenths(bend.start)
    longest = (8.0 * chord_error * from_tenths(bend.radius)).sqrt()
    count = ((bend.end() - start) / longest).ceil().to_int() else panic("a bend has a radius")
    for at in 0..=count {
      along = start + (bend.end() - start) * F64(at) / F64(count)
      if 0.0 < along < length { stations.push(along) }
    }
  }

  stations.push(length)
  stations
}

// Where the tube hangs from, and what it's made of. The pump is always within the lid.
pub type Mount { pub readonly pump: Vector, pub readonly tubing: Tubing }

pub fn Mount.new(design: Design) -> Mount {
  require design.stack.size > 0

  claim if succeeds { result.tubing == design.tubing }
  claim if succeeds {
    result.pump.z == F64(design.stack[design.stack.size - 1].height) / 1000.0
  }

  top = design.stack[design.stack.size - 1]
  pump = design.pump else top.outline.center()
  if not top.outline.surrounds(pump) {
    outside = "the pump at {pump.label()} isn't inside outline {design.stack.size}"
    fail refusal("{outside}: place it with a line pump X Y")
  }

  Mount { pump: vector(pump, top.height), tubing: design.tubing }
}

pub fn Mount.point(self, tube: Tube, along: F64) -> Vector { @pump + tube.offset(along) }

pub fn Mount.mouth(self, tube: Tube) -> Vector { @point(tube, from_tenths(tube.length)) }

// How far every chord has to stay from the glass.
pub fn Mount.clearance(self) -> F64 {
  // It's the tube's radius, and the 0.005 mm that a chord may stray.
  claim 0.004999 <= result - F64(@tubing.diameter) / 2000.0 <= 0.005001

  millimeters(@tubing.diameter) / 2.0 + chord_error
}

// The ends of the tube's chords, from the pump to the mouth.
pub fn Mount.path(self, tube: Tube) -> List<Vector> {
  claim result.size >= 2 and identical(result[result.size - 1], @mouth(tube))
  claim identical(result[0], @pump + vec3(0.0, 0.0, -0.0))

  tube.stations().map(along => @point(tube, along))
}

// The radius of the tightest bend that's allowed. Whatever the design says, it's more than the
// tube's own radius, or the tube would fold through itself and through the lid.
pub fn Mount.tightest_radius(self) -> Tenths {
  claim result * 100 >= @tubing.min_bend_radius and result * 200 > @tubing.diameter

  max(@tubing.min_bend_radius.ceil_div(100), @tubing.diameter / 200 + 1)
}

spec fn Mount.clears(self, path: [Vector], triangle: Triangle) -> Bool {
  every at in 1..path.size {
    segment_to_triangle(Segment { from: path[at - 1], to: path[at] }, triangle) >= @clearance()
  }
}

spec fn Mount.clears_panel(self, path: [Vector], panel: Patch) -> Bool {
  every at in 1..path.size {
    panel.is_clear_of(Segment { from: path[at - 1], to: path[at] }, @clearance())
  }
}

// Every chord keeps its clearance from every face that isn't flat in the lid, and from every
// twisted panel.
pub spec fn Mount.is_clear(self, path: [Vector], cavity: Cavity) -> Bool {
  every face in cavity.faces {
    cavity.is_in_lid(face) or @clears(path, cavity.triangle(face))
  } and every panel in cavity.panels { @clears_panel(path, panel) }
}

// The tube starts within the lid and never climbs, so it can only leave through the floor or a
// wall. Its end counts as rounded, which keeps the glass from sealing its mouth.
pub fn Mount.stays_inside(self, tube: Tube, cavity: Cavity) -> Bool {
  claim if result { @is_clear(@path(tube), cavity) }

  // It only turns down a tube that does come too close.
  claim result
    or any face in cavity.faces[..cavity.first_lid_face] {
      not @clears(@path(tube), cavity.triangle(face))
    }
    or any panel in cavity.panels { not @clears_panel(@path(tube), panel) }

  path = @path(tube)
  for face in cavity.faces[..cavity.first_lid_face] {
    for at in 1..path.size {
      gap = segment_to_triangle(Segment { from: path[at - 1], to: path[at] }, cavity.triangle(face))
      if not gap >= @clearance() { return false }
    }
  }

  for panel in cavity.panels {
    for at in 1..path.size {
      chord = Segment { from: path[at - 1], to: path[at] }
      if not panel.is_clear_of(chord, @clearance()) { return false }
    }
  }

  true
}

// The longest tube of a batch runs straight on. Each of the others is a part of it.
pub fn Mount.longest(self, tube: Tube) -> Tube {
  claim result.length == tube.length + @tubing.cut and result.bend == tube.bend

  Tube { ..tube, length: tube.length + @tubing.cut }
}

// Whether the pump's swing moves this tube.
pub fn Mount.swings(self, tube: Tube) -> Bool { @tubing.swing > 0 and tube.bend is not none }

fn Mount.sweep(self, from: Vector, to: Vector) -> Sweep {
  Sweep { pump: @pump, chord: Segment { from, to }, gap: @clearance() }
}

spec fn Mount.swings_past(self, path: [Vector], obstacle: Obstacle) -> Bool {
  every at in 1..path.size {
    @sweep(path[at - 1], path[at])
      .clears(obstacle, -@tubing.swing * steps_per_tenth, @tubing.swing * steps_per_tenth)
  }
}

// As `is_clear`, at every turn of the pump.
pub spec fn Mount.swings_clear(self, path: [Vector], cavity: Cavity) -> Bool {
  every face in cavity.faces {
    cavity.is_in_lid(face) or @swings_past(path, :face(cavity.triangle(face)))
  } and every panel in cavity.panels { @swings_past(path, :panel(panel)) }
}

fn Mount.turn_toward(self, path: [Vector], obstacle: Obstacle) -> Steps? {
  require @tubing.swing > 0

  claim if result is none { @swings_past(path, obstacle) }

  most = @tubing.swing * steps_per_tenth
  for at in 1..path.size {
    if @sweep(path[at - 1], path[at]).crowded_turn(obstacle, -most, most) is some(turn) {
      return turn
    }
  }

  none
}

// A turn of the pump at which the tube is too close to the glass.
pub fn Mount.crowded_turn(self, tube: Tube, cavity: Cavity) -> Steps? {
  claim if result is none { @is_clear(@path(tube), cavity) }
  claim if result is none and @swings(tube) { @swings_clear(@path(tube), cavity) }
  claim if not @swings(tube) { (result is none) == @stays_inside(tube, cavity) }

  if not @stays_inside(tube, cavity) { return 0 }
  if not @swings(tube) { return none }

  path = @path(tube)
  for face in cavity.faces[..cavity.first_lid_face] {
    if @turn_toward(path, :face(cavity.triangle(face))) is some(turn) { return turn }
  }

  for panel in cavity.panels {
    if @turn_toward(path, :panel(panel)) is some(turn) { return turn }
  }

  none
}

// No tube of the batch is under 0.1 mm long, and every chord of the longest is clear at every turn.
pub spec fn Mount.batch_fits(self, tube: Tube, cavity: Cavity) -> Bool {
  tube.length > @tubing.cut
    and @is_clear(@path(@longest(tube)), cavity)
    and if @tubing.swing > 0 and tube.bend is not none {
      @swings_clear(@path(@longest(tube)), cavity)
    }
}

pub type Objection = too_tight | unfinished_bend | too_short | too_close(Steps)

// The first reason why a tube can't be made, or its batch doesn't fit.
pub fn Mount.objection(self, tube: Tube, cavity: Cavity) -> Objection? {
  if tube.bend is some(bend) {
    if bend.radius < @tightest_radius() { return :too_tight }
    if bend.end() > from_tenths(tube.length) { return :unfinished_bend }
  }

  if tube.length <= @tubing.cut { return :too_short }

  :too_close(try @crowded_turn(@longest(tube), cavity))
}

pub fn Mount.accepts(self, tube: Tube, cavity: Cavity) -> Bool {
  claim if result { @batch_fits(tube, cavity) }
  claim if result and tube.bend is some(bend) { bend.radius * 100 >= @tubing.min_bend_radius }

  @objection(tube, cavity) is none
}
