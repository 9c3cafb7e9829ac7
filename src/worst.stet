// The most that a tube's batch strands, as far as a sample of its lengths and turns shows.
import ./bottle { Bottle, milliliters }
import ./design { Tubing }
import ./tube { Tenths, Tube }

// The turn is in tenths of a degree.
pub data Sample { length: Tenths, turn: Int }

pub spec fn is_sampled(tubing: Tubing, stated: Tube, length: Int, turn: Int) -> Bool {
  (length == stated.length - tubing.cut
      or length == stated.length
      or length == stated.length + tubing.cut)
    and -tubing.swing <= turn <= tubing.swing
    and (turn == -tubing.swing or turn == tubing.swing or turn % 100 == 0)
}

// The shortest come first, then the least turned, then the positive turn. A straight tube is the
// same at every turn, so it only gets one.
fn samples(tubing: Tubing, stated: Tube) -> List<Sample> {
  require stated.length > tubing.cut

  swing = if stated.bend is none { 0 } else { tubing.swing }
  var found = List<Sample>()
  for length in stated.length - tubing.cut..=stated.length + tubing.cut by max(tubing.cut, 1) {
    found.push(Sample { length, turn: 0 })
    for tens in 1..=swing.ceil_div(100) {
      turn = min(100 * tens, swing)
      found.extend([Sample { length, turn }, Sample { length, turn: -turn }])
    }
  }

  found
}

pub fn stranded_by(bottle: Bottle, stated: Tube, sample: Sample) -> F64 {
  bottle.mean_stranded(Tube { ..stated, length: sample.length }.turned(sample.turn))
}

// In nanoliters, averaged over the holds.
pub fn worst(bottle: Bottle, stated: Tube) -> F64 {
  worst_up_to(bottle, stated, F64.infinity()) else panic("no amount is over infinity")
}

// It's none as soon as a sample strands more than `ceiling`, which spares the search most of them.
pub fn worst_up_to(bottle: Bottle, stated: Tube, ceiling: F64) -> F64? {
  var most = 0.0
  for sample in samples(bottle.mount.tubing, stated) {
    stranded = stranded_by(bottle, stated, sample)
    if stranded > ceiling { return none }
    if stranded > most { most = stranded }
  }

  most
}

// The first sample that would print the same amount as the worst.
pub fn worst_sample(bottle: Bottle, stated: Tube) -> Sample {
  printed = milliliters(worst(bottle, stated))
  samples(bottle.mount.tubing, stated)
      .first_where(sample => milliliters(stranded_by(bottle, stated, sample)) == printed)
    else panic("the worst is some sample's")
}
