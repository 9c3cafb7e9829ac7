// The check on a tube, which has the last word on any that's reported, whether it's proposed or the
// designer's own. Call `passes_check`, or `reason_to_refuse` to learn why it doesn't. The functions
// after those each judge only a part of a batch, and the spec functions at the end say what's meant
// by fitting.
part of mount

// Whether a tube can be made, and its whole batch fits.
pub fn Mount.passes_check(self, tube: Tube, cavity: Cavity) -> Bool {
  claim if result { @batch_fits(tube, cavity) }
  claim if result and tube.bend is some(bend) { bend.radius * 100 >= @tubing.min_bend_radius }

  @reason_to_refuse(tube, cavity) is none
}

pub type Objection = too_tight | unfinished_bend | too_short | too_close(Ticks)

// The first reason why a tube can't be made, or its batch doesn't fit.
pub fn Mount.reason_to_refuse(self, tube: Tube, cavity: Cavity) -> Objection? {
  if tube.bend is some(bend) {
    if bend.radius < @tightest_radius() { return :too_tight }
    if bend.end() > from_tenths(tube.length) { return :unfinished_bend }
  }

  if tube.length <= @tubing.cut { return :too_short }

  :too_close(try @crowded_turn_at_one_length(@longest(tube), cavity))
}

// A turn within the swing at which a tube of just this length is too close to the glass.
pub fn Mount.crowded_turn_at_one_length(self, tube: Tube, cavity: Cavity) -> Ticks? {
  claim if result is none { @is_clear(@path(tube), cavity) }
  claim if result is none and @swings(tube) { @swings_clear(@path(tube), cavity) }
  claim if not @swings(tube) { (result is none) == @one_tube_is_clear(tube, cavity) }

  if not @one_tube_is_clear(tube, cavity) { return 0 }
  if not @swings(tube) { return none }

  path = @path(tube)
  found = first_found(cavity, obstacle => @turn_toward(path, obstacle))
  prove every face in cavity.faces[..cavity.first_lid_face] {
    if found is none { @swings_past(path, :face(cavity.triangle(face))) }
  }

  prove every panel in cavity.panels {
    if found is none { @swings_past(path, :panel(panel)) }
  }

  found
}

fn Mount.turn_toward(self, path: [Vector], obstacle: Obstacle) -> Ticks? {
  require @tubing.swing > 0

  claim if result is none { @swings_past(path, obstacle) }

  most = @tubing.swing * ticks_per_tenth
  for at in 1..path.size {
    if @sweep(path[at - 1], path[at]).crowded_turn(obstacle, -most, most) is some(turn) {
      return turn
    }
  }

  none
}

fn Mount.sweep(self, from: Vector, to: Vector) -> Sweep {
  Sweep { pump: @pump, chord: Segment { from, to }, gap: @clearance() }
}

// Whether just this tube, neither turned nor cut, keeps its clearance from the glass.
//
// The tube starts within the lid and never climbs, so it can only leave through the floor or a
// wall. Its end counts as rounded, which keeps the glass from sealing its mouth.
pub fn Mount.one_tube_is_clear(self, tube: Tube, cavity: Cavity) -> Bool {
  claim if result { @is_clear(@path(tube), cavity) }

  // It only turns down a tube that does come too close.
  claim result
    or any face in cavity.faces[..cavity.first_lid_face] {
      not @clears(@path(tube), cavity.triangle(face))
    }
    or any panel in cavity.panels { not @clears_panel(@path(tube), panel) }

  path = @path(tube)
  first_found(cavity, obstacle => @crowded_chord(path, obstacle)) is none
}

// The first chord that's too close to an obstacle, by the position of its end in the path.
fn Mount.crowded_chord(self, path: [Vector], obstacle: Obstacle) -> Size? {
  claim (result is none) == match obstacle {
    :face(triangle) => @clears(path, triangle)
    :panel(panel) => @clears_panel(path, panel)
  }

  for at in 1..path.size {
    chord = Segment { from: path[at - 1], to: path[at] }
    if not obstacle.is_clear_of(chord, @clearance()) { return at }
  }

  none
}

// No tube of the batch is under 0.1 mm long, and every chord of the longest is clear at every turn.
pub spec fn Mount.batch_fits(self, tube: Tube, cavity: Cavity) -> Bool {
  tube.length > @tubing.cut
    and @is_clear(@path(@longest(tube)), cavity)
    and if @tubing.swing > 0 and tube.bend is not none {
      @swings_clear(@path(@longest(tube)), cavity)
    }
}

// Every chord keeps its clearance from every face that isn't flat in the lid, and from every
// twisted panel.
pub spec fn Mount.is_clear(self, path: [Vector], cavity: Cavity) -> Bool {
  every face in cavity.faces {
    cavity.is_in_lid(face) or @clears(path, cavity.triangle(face))
  } and every panel in cavity.panels { @clears_panel(path, panel) }
}

spec fn Mount.clears(self, path: [Vector], triangle: Triangle) -> Bool {
  every at in 1..path.size {
    segment_to_triangle(Segment { from: path[at - 1], to: path[at] }, triangle) >= @clearance()
  }
}

spec fn Mount.clears_panel(self, path: [Vector], panel: Patch) -> Bool {
  every at in 1..path.size {
    panel.is_clear_of(Segment { from: path[at - 1], to: path[at] }, @clearance())
  }
}

// As `is_clear`, at every turn of the pump.
pub spec fn Mount.swings_clear(self, path: [Vector], cavity: Cavity) -> Bool {
  every face in cavity.faces {
    cavity.is_in_lid(face) or @swings_past(path, :face(cavity.triangle(face)))
  } and every panel in cavity.panels { @swings_past(path, :panel(panel)) }
}

spec fn Mount.swings_past(self, path: [Vector], obstacle: Obstacle) -> Bool {
  every at in 1..path.size {
    @sweep(path[at - 1], path[at])
      .clears(obstacle, -@tubing.swing * ticks_per_tenth, @tubing.swing * ticks_per_tenth)
  }
}
