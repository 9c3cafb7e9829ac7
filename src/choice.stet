// Decides which tube is reported: the designer's own if there is one, or else a proposal.
import ./bent_search { Effort, best_bent }
import ./bottle { Bottle }
import ./design { Design }
import ./figures { tenths }
import ./fitting { reach }
import ./mount { Objection }
import ./refusal { refusal }
import ./straight_search { Straight, fits_straight, search_straight, slides_in, strands_less }
import ./sweep { Ticks, degrees }
import ./tube { Tenths, Tube }
import ./worst { worst }

// The tube to report, and the best straight one to compare it with. They may be the same. There's
// always a straight one beside a proposal, but the designer's own tube may fit where none does.
pub data Choice { tube: Tube, straight: Tube? }

pub fn choose(bottle: Bottle, own: Tube?) -> Choice {
  claim if succeeds { bottle.mount.batch_fits(result.tube, bottle.glass.cavity) }
  claim if succeeds and result.tube.bend is some(bend) {
    bend.radius * 100 >= bottle.mount.tubing.min_bend_radius
  }

  claim if succeeds and result.straight is some(straight) {
    straight.bend is none and bottle.mount.batch_fits(straight, bottle.glass.cavity)
  }

  claim if succeeds and own is none {
    result.tube == propose(bottle).tube and result.straight == propose(bottle).straight
  }

  // The designer's tube is reported however poor it is, unless the check turns it down.
  claim if own is some(tube) {
    succeeds == bottle.mount.passes_check(tube, bottle.glass.cavity)
      and if succeeds {
        result.tube == tube and result.straight == search_straight(bottle)?.best
      }
  }

  tube = own else return propose(bottle)
  if bottle.mount.reason_to_refuse(tube, bottle.glass.cavity) is some(objection) {
    fail refusal(explain(bottle, tube, objection))
  }

  Choice { tube, straight: search_straight(bottle)?.best }
}

// The best straight tube, unless a bent one is found that's worth the bending.
pub fn propose(bottle: Bottle, effort: Effort = Effort {}) -> Choice {
  claim if succeeds { bottle.mount.batch_fits(result.tube, bottle.glass.cavity) }
  claim if succeeds and result.tube.bend is some(bend) {
    bend.radius * 100 >= bottle.mount.tubing.min_bend_radius
  }

  claim if succeeds and result.tube != result.straight {
    result.straight is some(straight) and worst(bottle, result.tube) < worst(bottle, straight)
  }

  // That one is straight, and fits. No straight tube that slides in has a lower worst than either.
  claim if succeeds {
    result.straight is some(straight)
      and straight.bend is none
      and fits_straight(bottle, straight.length)
  }

  claim if succeeds {
    every length: Tenths {
      if slides_in(bottle, length) {
        result.straight is some(straight)
          and not strands_less(bottle, length, straight)
          and not strands_less(bottle, length, result.tube)
      }
    }
  }

  // The same check passes it if it's given back, and it's compared with the same straight tube.
  claim if succeeds {
    bottle.mount.passes_check(result.tube, bottle.glass.cavity)
      and result.straight == search_straight(bottle)?.best
  }

  // A design is only refused if even the shortest batch doesn't fit.
  claim if fails { not fits_straight(bottle, bottle.mount.tubing.cut + 1) }

  straight = search_straight(bottle) else {
    measures = if bottle.mount.tubing.cut > 0 { "diameter and cut" } else { "diameter" }
    reason = "the glass is too close to the pump for this {measures}"
    fail refusal("no straight tube fits: {reason}. You can try a bent one with `use`")
  }

  if best_bent(bottle, straight.longest, effort) is some(bent)
      and is_worth_bending(bottle, bent, straight) {
    if not bottle.mount.passes_check(bent, bottle.glass.cavity) {
      panic("the best bent tube doesn't fit")
    }

    return Choice { tube: bent, straight: straight.best }
  }

  Choice { tube: straight.best, straight: straight.best }
}

// A bent tube can often creep closer to the floor just because lengths are rounded. So it has to
// save more than a tenth of a millimeter of the straight one is worth.
fn is_worth_bending(bottle: Bottle, bent: Tube, straight: Straight) -> Bool {
  with_bent = worst(bottle, bent)
  with_straight = worst(bottle, straight.best)
  length = straight.best.length
  is_shortest = length == bottle.mount.tubing.cut + 1
  next_length = if is_shortest { min(length + 1, straight.longest) } else { length - 1 }
  with_next = worst(bottle, Tube { length: next_length })
  with_bent < with_straight and with_straight - with_bent > with_next - with_straight
}

// A proposed tube that's given back is accepted, and is compared with the same straight one.
pub proof fn given_back(bottle: Bottle) {
  claim if choose(bottle, none) returns proposed {
    choose(bottle, proposed.tube) returns judged and judged == proposed
  }
}

// A step changes neither the bottle, nor which tubes are reported.
pub proof fn step_is_ignored(design: Design) {
  claim if Bottle(design) returns stepped
      and Bottle(Design { ..design, length_step: none }) returns plain {
    identical(stepped, plain)
  }
}

fn explain(bottle: Bottle, tube: Tube, objection: Objection) -> Text {
  mount = bottle.mount
  match objection {
    :too_tight => "the given tube bends tighter than allowed: its radius has to be at least {tenths(mount.tightest_radius())} mm"
    :unfinished_bend =>
      "the given tube's bend doesn't end within its stated length of {tenths(tube.length)} mm"
    :too_short =>
      "the given tube's shortest is under 0.1 mm, with a cut of {tenths(mount.tubing.cut)} mm"
    :too_close(found) => {
      longest = mount.longest(tube)
      which =
        "{tenths(longest.length)} mm long and turned by {plainest_turn(bottle, longest, found)}°"
      "the given tube is too close to the glass when it's {which}"
    }
  }
}

// The least turn in whole tenths at which a tube is too close, or else the one that the check
// found.
fn plainest_turn(bottle: Bottle, tube: Tube, found: Ticks) -> Text {
  if found == 0 { return tenths(0) }
  for size in 1..=bottle.mount.tubing.swing {
    for turn in [size, -size] {
      if reach(bottle.glass, bottle.mount, tube.turned(turn)) < tube.length { return tenths(turn) }
    }
  }

  "{degrees(found)}"
}
