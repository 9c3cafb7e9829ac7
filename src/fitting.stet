// Cuts a tube to fit. This is quick, for the search's sake, and `Mount.accepts` has the last word.
import ./box_tree { Ball }
import ./glass { Glass }
import ./tube { Bend, Mount, Tenths, Tube }

pub fn round_down(number: F64) -> Int {
  number.floor().to_int() else panic("a tube's measures are finite")
}

// How much of the tube is clear of the glass. The extra clearance is there so that rounding can't
// make the final check disagree.
fn reach(glass: Glass, mount: Mount, tube: Tube) -> Tenths {
  stations = tube.stations()
  var from = mount.pump
  for at in 1..stations.size {
    to = mount.point(tube, stations[at])
    span = (to - from).length()
    direction = (to - from).normalize() else continue
    ball = Ball { from, direction, radius: mount.clearance() + 1e-4 }
    if glass.headway(ball, span) is some(distance) {
      return round_down((stations[at - 1] + distance) * 10.0)
    }

    from = to
  }

  tube.length
}

// A tube that's cut in its bend leans less.
fn cut(tube: Tube, length: Tenths) -> Tube {
  bend = tube.bend else return Tube { length }
  most_lean = round_down((F64(length - bend.start) / F64(bend.radius)).to_degrees() * 10.0 - 1e-6)
  if most_lean < 1 { return Tube { length } }

  Tube { length, bend: Bend { ..bend, lean: min(bend.lean, most_lean) } }
}

// Cuts a tube just before any of its batch would touch the glass. It's none if nothing is left of
// the shortest.
pub fn fit(glass: Glass, mount: Mount, wanted: Tube) -> Tube? {
  var tube = cut(wanted, wanted.length)
  loop {
    length = reach(glass, mount, mount.longest(tube)) - mount.tubing.cut
    if length <= mount.tubing.cut { return none }
    shorter = cut(tube, length)

    // A bend that has changed has other chords, which have to be traced again.
    if shorter.bend == tube.bend { return shorter }
    tube = shorter
  }
}

// A length that no tube in this cavity reaches. One that turns by at most a right angle is under
// one and a half times as long as the line between its ends.
pub fn ample_length(glass: Glass, mount: Mount) -> Tenths {
  var farthest = 0.0
  for vertex in glass.cavity.vertices { farthest = max(farthest, (vertex - mount.pump).length()) }
  round_down(1.5 * farthest * 10.0) + 1
}
