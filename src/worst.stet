// The most that a tube's batch strands, as far as a sample of its lengths and turns shows.
import ./bottle { Bottle }
import ./design { Swing, Tubing }
import ./figures { milliliters }
import ./tube { Tenths, Tube }

// The turn is in tenths of a degree.
pub data Sample { length: Tenths, turn: Int }

spec fn is_sampled_turn(swing: Int, turn: Int) -> Bool {
  -swing <= turn <= swing and (turn == -swing or turn == swing or turn % 100 == 0)
}

pub spec fn is_sampled(tubing: Tubing, stated: Tube, length: Int, turn: Int) -> Bool {
  (length == stated.length - tubing.cut
      or length == stated.length
      or length == stated.length + tubing.cut)
    and is_sampled_turn(tubing.swing, turn)
}

// The shortest come first, then the least turned, then the positive turn. A straight tube is the
// same at every turn, so it only gets one.
fn samples(tubing: Tubing, stated: Tube) -> List<Sample> {
  require stated.length > tubing.cut

  claim every sample in result { is_sampled(tubing, stated, sample.length, sample.turn) }
  claim every length: Tenths, turn: Int {
    if is_sampled(tubing, stated, length, turn) and (stated.bend is not none or turn == 0) {
      result.has(Sample { length, turn })
    }
  }

  turns = sampled_turns(if stated.bend is none { 0 } else { tubing.swing })
  var found = turns.map(turn => Sample { length: stated.length - tubing.cut, turn })
  if tubing.cut > 0 {
    found.append(turns.map(turn => Sample { length: stated.length, turn }))
    found.append(turns.map(turn => Sample { length: stated.length + tubing.cut, turn }))
  }

  found
}

fn sampled_turns(swing: Swing) -> List<Int> {
  claim every turn: Int { result.has(turn) == is_sampled_turn(swing, turn) }

  var turns: List<Int> = [0], size = 0
  while size < swing {
    invariant 0 <= size <= swing and (size == swing or size % 100 == 0)

    size = min(size + 100, swing)
    turns.push(size)
    turns.push(-size)
  }

  turns
}

pub fn stranded_by(bottle: Bottle, stated: Tube, sample: Sample) -> F64 {
  claim if stated.bend is none {
    identical(result, bottle.mean_stranded(Tube { length: sample.length }))
  }

  bottle.mean_stranded(Tube { ..stated, length: sample.length }.turned(sample.turn))
}

// In nanoliters, averaged over the holds.
pub fn worst(bottle: Bottle, stated: Tube) -> F64 {
  // No sample strands more, and one strands that much, unless it's nothing.
  claim every length: Tenths, turn: Int {
    if is_sampled(bottle.mount.tubing, stated, length, turn) {
      not stranded_by(bottle, stated, Sample { length, turn }) > result
    }
  }

  claim result == 0.0 or any sample: Sample {
    is_sampled(bottle.mount.tubing, stated, sample.length, sample.turn)
      and stranded_by(bottle, stated, sample) == result
  }

  most = worst_up_to(bottle, stated, F64.infinity()) else panic("no amount is over infinity")
  prove every length: Tenths, turn: Int {
    if is_sampled(bottle.mount.tubing, stated, length, turn) {
      not stranded_by(bottle, stated, Sample { length, turn }) > most
    }
  } by {
    // A straight tube's one turn stands for them all.
    spec listed = Sample { length, turn: if stated.bend is none { 0 } else { turn } }
    prove samples(bottle.mount.tubing, stated).has(listed)
  }

  most
}

// It's none as soon as a sample strands more than `ceiling`, which spares the search most of them.
pub fn worst_up_to(bottle: Bottle, stated: Tube, ceiling: F64) -> F64? {
  claim if result is some(most) {
    every sample in samples(bottle.mount.tubing, stated) {
      not stranded_by(bottle, stated, sample) > most
    }
  }

  claim if result is some(most) {
    most == 0.0 or any sample in samples(bottle.mount.tubing, stated) {
      stranded_by(bottle, stated, sample) == most
    }
  }

  var most = 0.0
  for sample in samples(bottle.mount.tubing, stated) {
    stranded = stranded_by(bottle, stated, sample)
    if stranded > ceiling { return none }
    if stranded > most { most = stranded }
  }

  most
}

// The first sample that would print the same amount as the worst.
pub fn worst_sample(bottle: Bottle, stated: Tube) -> Sample {
  printed = milliliters(worst(bottle, stated))
  samples(bottle.mount.tubing, stated)
      .first_where(sample => milliliters(stranded_by(bottle, stated, sample)) == printed)
    else panic("the worst is some sample's")
}
