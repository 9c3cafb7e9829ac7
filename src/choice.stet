// Decides which tube is reported: the designer's own if there is one, or else the search's.
import ./bottle { Bottle }
import ./design { Design, refusal }
import ./fitting { reach }
import ./search { best_straight_if_any, propose }
import ./sweep { Steps, degrees }
import ./tube { Objection, Tube, tenths }

// The designer's own tube may fit where no straight one does.
pub data Choice { tube: Tube, straight: Tube? }

pub fn choose(bottle: Bottle, own: Tube?) -> Choice {
  claim if succeeds { bottle.mount.batch_fits(result.tube, bottle.glass.cavity) }
  claim if succeeds and result.tube.bend is some(bend) {
    bend.radius * 100 >= bottle.mount.tubing.min_bend_radius
  }

  claim if succeeds and result.straight is some(straight) {
    straight.bend is none and bottle.mount.batch_fits(straight, bottle.glass.cavity)
  }

  claim if succeeds and own is none {
    result.tube == propose(bottle).tube and result.straight == propose(bottle).straight
  }

  // The designer's tube is reported however poor it is, unless the check turns it down.
  claim if own is some(tube) {
    succeeds == bottle.mount.accepts(tube, bottle.glass.cavity)
      and if succeeds {
        result.tube == tube and result.straight == best_straight_if_any(bottle)
      }
  }

  tube = own else {
    proposal = propose(bottle)
    return Choice { tube: proposal.tube, straight: proposal.straight }
  }

  if bottle.mount.objection(tube, bottle.glass.cavity) is some(objection) {
    fail refusal(explain(bottle, tube, objection))
  }

  Choice { tube, straight: best_straight_if_any(bottle) }
}

// A proposed tube that's given back is accepted, and is compared with the same straight one.
pub proof fn given_back(bottle: Bottle) {
  claim if choose(bottle, none) returns proposed {
    choose(bottle, proposed.tube) returns judged and judged == proposed
  }
}

// A step changes neither the bottle, nor which tubes are reported.
pub proof fn step_is_ignored(design: Design) {
  claim if Bottle(design) returns stepped
      and Bottle(Design { ..design, length_step: none }) returns plain {
    identical(stepped, plain)
  }
}

fn explain(bottle: Bottle, tube: Tube, objection: Objection) -> Text {
  mount = bottle.mount
  match objection {
    :too_tight => "the given tube bends tighter than allowed: its radius has to be at least {tenths(mount.tightest_radius())} mm"
    :unfinished_bend =>
      "the given tube's bend doesn't end within its stated length of {tenths(tube.length)} mm"
    :too_short =>
      "the given tube's shortest is under 0.1 mm, with a cut of {tenths(mount.tubing.cut)} mm"
    :too_close(found) => {
      longest = mount.longest(tube)
      which =
        "{tenths(longest.length)} mm long and turned by {plainest_turn(bottle, longest, found)}°"
      "the given tube is too close to the glass when it's {which}"
    }
  }
}

// The least turn in whole tenths at which a tube is too close, or else the one that the check
// found.
fn plainest_turn(bottle: Bottle, tube: Tube, found: Steps) -> Text {
  if found == 0 { return tenths(0) }
  for size in 1..=bottle.mount.tubing.swing {
    for turn in [size, -size] {
      if reach(bottle.glass, bottle.mount, tube.turned(turn)) < tube.length { return tenths(turn) }
    }
  }

  "{degrees(found)}"
}
