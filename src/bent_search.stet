// Searches for the bent tube whose batch strands the least at worst. Tubes are sampled all around
// the pump, and the best in each sector are then improved by differential evolution.
import parallel
import random
import ./bottle { Bottle }
import ./fitting { ample_length, fit, round_down }
import ./ribs { Ribs }
import ./tube { Bend, Tenths, Tube }
import ./worst { worst, worst_up_to }

// Lengths are in tenths of a millimeter.
data Search {
  bottle: read Bottle,
  ribs: read Ribs,
  effort: Effort,
  ample: Int,
  deepest_start: Int,
  // Among tubes that strand no more than this at worst, the one that leans least is best.
  good_enough: F64 = 0.0,
}

// A bent tube as five numbers from 0 to 1. `toward` wraps around. The others are clamped, so that
// many tries land right on a limit, where the best tube often is.
data Genes {
  toward: Gene,
  lean: Gene,
  start: Gene,
  radius: Gene,
  length: Gene,  // how much of the way to the glass it goes
}

// Where many tubes tie, nothing draws a gene back, so it needs a limit to stay in an Int's range.
const max_gene = 1e6

type Gene = F64 where -max_gene <= it <= max_gene

// Three of the ranges reach past a limit, so that some share of the tubes start out right on it.
fn Genes.drawn(edit rng: random.Rng, sector: Size, sectors: Size) -> Genes {
  Genes {
    toward: (F64(sector) + rng.float()) / F64(sectors),
    lean: rng.float(),
    start: 1.1 * rng.float() - 0.1,   // One in eleven bends right at the pump.
    radius: 2.0 * rng.float() - 1.0,  // Half bend as tightly as they may.
    length: 3.0 * rng.float(),        // Two in three go all the way to the glass.
  }
}

// Lower is better, field by field. All tubes that are good enough count as stranding that much, and
// the least `lean` decides among them. Among the others, a tie goes to the least `remoteness`.
data Score { at_worst: F64, lean: Int = 0, remoteness: F64 = 0.0 }

Score is Ordered

data Trial { genes: Genes, tube: Tube, score: Score }

// It's none if no tube fits, or if it scores worse than a rival that it has to match.
fn Search.trial(self, genes: Genes, rival: Trial?) -> Trial? {
  (glass, mount) = (@bottle.glass, @bottle.mount)
  tightest = mount.tightest_radius()
  bend = Bend {
    toward: round_down(genes.toward * 3600.0).floor_mod(3600),
    lean: 1 + round_down(899.0 * unit(genes.lean).powi(2)),
    start: round_down(F64(@deepest_start) * unit(genes.start)),
    radius: tightest + round_down(F64(2 * @ample) * unit(genes.radius).powi(3)),
  }

  var tube = try fit(glass, @ribs, mount, Tube { length: @ample, bend })
  length = round_down(F64(tube.length) * unit(genes.length))
  if length < tube.length { tube = try fit(glass, @ribs, mount, Tube { ..tube, length }) }

  if rival is some(same) and same.tube == tube { return Trial { ..same, genes } }

  // However little it strands, it can't score better than this.
  to_match = rival?.score else Score { at_worst: F64.infinity() }
  if @best_score_of(tube) > to_match { return none }

  found = @score(tube, try worst_up_to(@bottle, tube, to_match.at_worst))
  if found <= to_match { Trial { genes, tube, score: found } } else { none }
}

fn Search.best_score_of(self, tube: Tube) -> Score {
  Score { at_worst: @good_enough, lean: tube.bend?.lean else 0 }
}

fn Search.score(self, tube: Tube, at_worst: F64) -> Score {
  if at_worst <= @good_enough { return @best_score_of(tube) }

  Score { at_worst, remoteness: @bottle.remoteness(tube) }
}

fn unit(gene: F64) -> F64 { gene.clamp(0.0, 1.0) }

// How hard to search. Tests ask for less.
pub data Effort { sectors: Size = 12, samples: Size = 2000, generations: Size = 120 }

const population = 24

// Within 1%, or within two microliters, since rounding a tube's length is worth more than that.
fn nearly_as_little(stranded: F64) -> F64 { stranded + max(0.01 * stranded, 2000.0) }

// Many tubes reach the same spot, and some by an extreme hook. So a second search looks for the
// least lean that strands nearly as little as the best tube of the first.
pub fn best_bent(bottle: Bottle, longest_straight: Tenths, effort: Effort) -> Tube? {
  ribs = Ribs(bottle.glass.cavity, bottle.mount)
  ample = ample_length(bottle.glass, bottle.mount)
  deepest_start = longest_straight + bottle.mount.tubing.cut
  search = Search { bottle, ribs, effort, ample, deepest_start }

  best = try search.run()
  gentler = Search { ..search, good_enough: nearly_as_little(worst(bottle, best)) }
  [best, gentler.run() else best].min_by(tube => gentler.score(tube, worst(bottle, tube)))
}

fn Search.run(self) -> Tube? {
  winners = parallel.filled_by(@effort.sectors, sector => @best_in(sector))
  winners.filter_map(it => it).min_by(trial => trial.score)?.tube
}

// The random numbers are seeded, so a design always gets the same tube.
fn Search.best_in(self, sector: Size) -> Trial? {
  var rng = random.new(u64(sector)), trials = List<Trial>()
  for _ in 0..@effort.samples {
    genes = Genes.drawn(edit rng, sector, @effort.sectors)
    trial = @trial(genes, trials.get(population - 1)) else continue
    trials.insert(trials.partition_point(other => other.score <= trial.score), trial)
    trials.truncate(population)
  }

  for _ in 0..@effort.generations {
    for at in 0..trials.size {
      trials[at] = @trial(offspring(trials, at, edit rng), trials[at]) else continue
    }
  }

  trials.min_by(trial => trial.score)
}

// Moves a trial toward a better one, and on by the difference between two others.
fn offspring(trials: [Trial], at: Size, edit rng: random.Rng) -> Genes {
  var leader = rng.below(trials.size)
  for _ in 0..3 {
    rival = rng.below(trials.size)
    if trials[rival].score < trials[leader].score { leader = rival }
  }

  (one, other) = (rng.below(trials.size), rng.below(trials.size))
  parents = Parents {
    own: trials[at].genes,
    leader: trials[leader].genes,
    one: trials[one].genes,
    other: trials[other].genes,
    stride: 0.4 + 0.6 * rng.float(),
  }

  Genes {
    toward: parents.pass_on(edit rng, it => it.toward),
    lean: parents.pass_on(edit rng, it => it.lean),
    start: parents.pass_on(edit rng, it => it.start),
    radius: parents.pass_on(edit rng, it => it.radius),
    length: parents.pass_on(edit rng, it => it.length),
  }
}

data Parents { own: Genes, leader: Genes, one: Genes, other: Genes, stride: F64 }

// One gene in ten is passed on as it is.
fn Parents.pass_on(self, edit rng: random.Rng, gene: fn(Genes) -> Gene) -> Gene {
  own = gene(@own)
  pull = gene(@leader) - own + gene(@one) - gene(@other)
  if rng.chance(0.9) { (own + @stride * pull).clamp(-max_gene, max_gene) } else { own }
}
