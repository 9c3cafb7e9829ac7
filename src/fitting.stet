// Shortens a tube to fit. This is quick, for the search's sake, and the check has the last word.
import ./box_tree { Ball }
import ./glass { Glass }
import ./mount { Mount }
import ./ribs { Ribs, wedges }
import ./space { Segment }
import ./tube { Bend, Tenths, Tube }

pub fn round_down(number: F64) -> Int {
  number.floor().to_int() else panic("a tube's measures are finite")
}

// How much of the tube is clear, by a `headway` that's none for a chord that's all clear.
fn clear_length(mount: Mount, tube: Tube, headway: fn(Segment) -> F64?) -> Tenths {
  stations = tube.stations()
  var from = mount.pump
  for at in 1..stations.size {
    to = mount.point(tube, stations[at])
    if headway(Segment { from, to }) is some(distance) {
      return round_down((stations[at - 1] + distance) * 10.0)
    }

    from = to
  }

  tube.length
}

// How much of the tube is clear of the glass. The spare clearance is there so that rounding can't
// make the final check disagree.
pub fn reach(glass: Glass, mount: Mount, tube: Tube, spare: F64 = 1e-4) -> Tenths {
  clear_length(mount, tube, chord => {
    direction = try (chord.to - chord.from).normalize()
    ball = Ball { from: chord.from, direction, radius: mount.clearance() + spare }
    glass.headway(ball, (chord.to - chord.from).length())
  })
}

// The final check asks a swinging tube for up to 0.01 mm more, and 0.01 more again from a twisted
// panel. The rest is for how far a rib's shadow strays.
const swinging_spare = 0.03

// How much of the tube is clear of the glass at every turn of the pump.
fn reach_at_any_turn(glass: Glass, ribs: Ribs, mount: Mount, tube: Tube) -> Tenths {
  bend = tube.bend else return reach(glass, mount, tube)
  swing = mount.tubing.swing
  if swing == 0 { return reach(glass, mount, tube) }

  within = wedges(bend.toward, swing)
  var length = clear_length(
    mount,
    tube,
    chord => ribs.headway(chord, mount.clearance() + swinging_spare, within),
  )
  for turn in [-swing, swing] {
    length = reach(glass, mount, Tube { length, bend }.turned(turn), swinging_spare)
  }

  length
}

// A tube that then ends within its bend leans less.
fn shortened(tube: Tube, length: Tenths) -> Tube {
  bend = tube.bend else return Tube { length }
  most_lean = round_down((F64(length - bend.start) / F64(bend.radius)).to_degrees() * 10.0 - 1e-6)
  if most_lean < 1 { return Tube { length } }

  Tube { length, bend: Bend { ..bend, lean: min(bend.lean, most_lean) } }
}

// Shortens a tube just before any of its batch would touch the glass. It's none if nothing is left
// of the shortest.
pub fn fit(glass: Glass, ribs: Ribs, mount: Mount, wanted: Tube) -> Tube? {
  var tube = shortened(wanted, wanted.length)
  loop {
    length = reach_at_any_turn(glass, ribs, mount, mount.longest(tube)) - mount.tubing.cut
    if length <= mount.tubing.cut { return none }
    shorter = shortened(tube, length)

    // A bend that has changed has other chords, which have to be traced again.
    if shorter.bend == tube.bend { return shorter }
    tube = shorter
  }
}

// A length that no tube in this cavity reaches. One that turns by at most a right angle is under
// one and a half times as long as the line between its ends.
pub fn ample_length(glass: Glass, mount: Mount) -> Tenths {
  var farthest = 0.0
  for vertex in glass.cavity.vertices { farthest = max(farthest, (vertex - mount.pump).length()) }
  round_down(1.5 * farthest * 10.0) + 1
}
