// Searches for the tube whose batch strands the least at worst. Every straight tube is tried. Bent
// ones are sampled all around the pump, and the best in each sector are then improved by
// differential evolution.
import parallel
import random
import ./bottle { Bottle }
import ./design { refusal }
import ./fitting { ample_length, fit, reach, round_down }
import ./ribs { Ribs }
import ./tube { Bend, Tenths, Tube }
import ./worst { worst, worst_up_to }

// The tube to use, and the best straight one to compare it with. They may be the same.
pub data Proposal { tube: Tube, straight: Tube }

pub fn propose(bottle: Bottle, effort: Effort = Effort {}) -> Proposal {
  claim if succeeds { bottle.mount.batch_fits(result.tube, bottle.glass.cavity) }
  claim if succeeds and result.tube.bend is some(bend) {
    bend.radius * 100 >= bottle.mount.tubing.min_bend_radius
  }

  claim if succeeds and result.tube != result.straight {
    worst(bottle, result.tube) < worst(bottle, result.straight)
  }

  // That one is straight, and fits. No straight tube that slides in has a lower worst than either.
  claim if succeeds {
    result.straight.bend is none and fits_straight(bottle, result.straight.length)
  }

  claim if succeeds {
    every length: Tenths {
      if slides_in(bottle, length) {
        not strands_less(bottle, length, result.straight)
          and not strands_less(bottle, length, result.tube)
      }
    }
  }

  // The same check passes it if it's given back, and it's compared with the same straight tube.
  claim if succeeds {
    bottle.mount.accepts(result.tube, bottle.glass.cavity)
      and result.straight == best_straight_if_any(bottle)
  }

  // A design is only refused if even the shortest batch doesn't fit.
  claim if fails { not fits_straight(bottle, bottle.mount.tubing.cut + 1) }

  ample = ample_length(bottle.glass, bottle.mount)
  longest = longest_straight(bottle, ample)
  if longest <= bottle.mount.tubing.cut {
    measures = if bottle.mount.tubing.cut > 0 { "diameter and cut" } else { "diameter" }
    reason = "the glass is too close to the pump for this {measures}"
    fail refusal("no straight tube fits: {reason}. You can try a bent one with `use`")
  }

  straight = best_straight(bottle, longest)
  ribs = Ribs(bottle.glass.cavity, bottle.mount)
  deepest_start = longest + bottle.mount.tubing.cut
  bent = best_bent(Search { bottle, ribs, effort, ample, deepest_start }) else straight

  tube = if is_worth_bending(bottle, bent, straight, longest) { bent } else { straight }
  if not bottle.mount.accepts(tube, bottle.glass.cavity)
      or not fits_straight(bottle, straight.length) {
    panic("the search made a tube that doesn't fit")
  }

  Proposal { tube, straight }
}

// The straight tube that `propose` compares with. It's none if no straight tube's batch fits.
pub fn best_straight_if_any(bottle: Bottle) -> Tube? {
  claim if result is some(straight) {
    straight.bend is none and fits_straight(bottle, straight.length)
  }

  claim if result is none { not fits_straight(bottle, bottle.mount.tubing.cut + 1) }
  claim every length: Tenths {
    if slides_in(bottle, length) {
      result is some(straight) and not strands_less(bottle, length, straight)
    }
  }

  longest = longest_straight(bottle, ample_length(bottle.glass, bottle.mount))
  if longest <= bottle.mount.tubing.cut { return none }

  straight = best_straight(bottle, longest)
  if not fits_straight(bottle, straight.length) { panic("the search made a tube that doesn't fit") }

  straight
}

pub fn fits_straight(bottle: Bottle, length: Tenths) -> Bool {
  claim result
    == (length > bottle.mount.tubing.cut
      and bottle.mount.stays_inside(bottle.mount.longest(Tube { length }), bottle.glass.cavity))

  bottle.mount.accepts(Tube { length }, bottle.glass.cavity)
}

// A straight tube's batch fits at every length on the way to this one.
pub spec fn slides_in(bottle: Bottle, length: Tenths) -> Bool {
  cut = bottle.mount.tubing.cut
  length > cut and every part in cut + 1..=length { fits_straight(bottle, part) }
}

// Whether the straight tube of this length does better than another tube.
pub spec fn strands_less(bottle: Bottle, length: Tenths, other: Tube) -> Bool {
  worst(bottle, Tube { length }) < worst(bottle, other)
}

// Cutting to fit leaves a little to spare, so the check itself may let a tube go further. If no
// batch fits, this is the length of the cut.
fn longest_straight(bottle: Bottle, ample: Tenths) -> Tenths {
  claim result >= bottle.mount.tubing.cut and not fits_straight(bottle, result + 1)

  cut = bottle.mount.tubing.cut
  var length = max(reach(bottle.glass, bottle.mount, Tube { length: ample }) - cut, cut)
  while fits_straight(bottle, length + 1) { length += 1 }
  length
}

// A bent tube can often creep closer to the floor just because lengths are rounded. So it has to
// save more than a tenth of a millimeter of the straight one is worth.
fn is_worth_bending(bottle: Bottle, bent: Tube, straight: Tube, longest: Int) -> Bool {
  with_bent = worst(bottle, bent)
  with_straight = worst(bottle, straight)
  is_shortest = straight.length == bottle.mount.tubing.cut + 1
  next_length = if is_shortest { min(straight.length + 1, longest) } else { straight.length - 1 }
  with_next = worst(bottle, Tube { length: next_length })
  with_bent < with_straight and with_straight - with_bent > with_next - with_straight
}

// Lower is better. Where the mouth is dry, all tubes strand the same, so the distance to the
// nearest pool leads the search toward it.
type Score = (F64, F64)

fn score(bottle: Bottle, tube: Tube) -> Score {
  claim identical(result.0, worst(bottle, tube))

  (worst(bottle, tube), remoteness(bottle, tube))
}

// The square of the distance from the mouth to the nearest pool.
fn remoteness(bottle: Bottle, tube: Tube) -> F64 {
  mouth = bottle.mount.mouth(tube)
  var nearest = F64.infinity()
  for pose in bottle.poses {
    for hollow, held in pose.settled.liquid.held {
      if held == 0 { continue }
      bottom = bottle.glass.cavity.vertices[pose.settled.terrain.deepest(hollow)]
      nearest = min(nearest, (bottom - mouth).length_squared())
    }
  }

  nearest
}

fn best_straight(bottle: Bottle, longest: Int) -> Tube {
  require longest > bottle.mount.tubing.cut

  claim result.bend is none
  claim every length in bottle.mount.tubing.cut + 1..=longest {
    not strands_less(bottle, length, result)
  }

  first = bottle.mount.tubing.cut + 1
  scores = parallel.filled_by(longest - first + 1, at => score(bottle, Tube { length: first + at }))
  prove every length in first..=longest {
    identical(scores[length - first].0, worst(bottle, Tube { length }))
  }

  var best = 0
  for at, next in scores {
    invariant every earlier in 0..at { not scores[earlier].0 < scores[best].0 }

    if next < scores[best] { best = at }
  }

  Tube { length: first + best }
}

// The search for a bent tube. Lengths are in tenths of a millimeter.
data Search {
  bottle: read Bottle,
  ribs: read Ribs,
  effort: Effort,
  ample: Int,
  deepest_start: Int,
  // Among tubes that strand no more than this at worst, the one that leans least is best.
  good_enough: F64 = 0.0,
}

// A bent tube as five numbers from 0 to 1: its direction, its lean, where its bend starts, the
// bend's radius, and how much of the way to the glass it goes. The direction wraps around. The
// others are clamped, so that many tries land right on a limit, where the best tube often is.
type Genes = [Gene; 5]

// Where many tubes tie, nothing draws a gene back, so it needs a limit to stay in an Int's range.
const max_gene = 1e6

type Gene = F64 where -max_gene <= it <= max_gene

data Trial { genes: Genes, tube: Tube, score: Score }

// It's none if no tube fits, or if it scores worse than a rival that it has to match.
fn Search.trial(self, genes: Genes, rival: Trial?) -> Trial? {
  (glass, mount) = (@bottle.glass, @bottle.mount)
  tightest = mount.tightest_radius()
  bend = Bend {
    toward: round_down(genes[0] * 3600.0).floor_mod(3600),
    lean: 1 + round_down(899.0 * unit(genes[1]).powi(2)),
    start: round_down(F64(@deepest_start) * unit(genes[2])),
    radius: tightest + round_down(F64(2 * @ample) * unit(genes[3]).powi(3)),
  }

  var tube = try fit(glass, @ribs, mount, Tube { length: @ample, bend })
  length = round_down(F64(tube.length) * unit(genes[4]))
  if length < tube.length { tube = try fit(glass, @ribs, mount, Tube { ..tube, length }) }

  if rival is some(same) and same.tube == tube { return Trial { ..same, genes } }

  // However little it strands, it can't score better than this.
  to_match = rival?.score else (F64.infinity(), F64.infinity())
  if (@good_enough, lean_of(tube)) > to_match { return none }

  found = @score(tube, try worst_up_to(@bottle, tube, to_match.0))
  if found <= to_match { Trial { genes, tube, score: found } } else { none }
}

fn lean_of(tube: Tube) -> F64 { F64(tube.bend?.lean else 0) }

fn Search.score(self, tube: Tube, at_worst: F64) -> Score {
  if at_worst <= @good_enough {
    (@good_enough, lean_of(tube))
  } else {
    (at_worst, remoteness(@bottle, tube))
  }
}

fn unit(gene: F64) -> F64 { gene.clamp(0.0, 1.0) }

// How hard to search. Tests ask for less.
pub data Effort { sectors: Size = 12, samples: Size = 2000, generations: Size = 120 }

const population = 24

// Within 1%, or within two microliters, since rounding a tube's length is worth more than that.
fn nearly_as_little(stranded: F64) -> F64 { stranded + max(0.01 * stranded, 2000.0) }

// Many tubes reach the same spot, and some by an extreme hook. So a second search looks for the
// least lean that strands nearly as little as the best tube of the first.
fn best_bent(search: Search) -> Tube? {
  best = try search.run()
  gentler = Search { ..search, good_enough: nearly_as_little(worst(search.bottle, best)) }
  [best, gentler.run() else best].min_by(tube => gentler.score(tube, worst(search.bottle, tube)))
}

fn Search.run(self) -> Tube? {
  winners = parallel.filled_by(@effort.sectors, sector => @best_in(sector))
  winners.filter_map(it => it).min_by(trial => trial.score)?.tube
}

// The random numbers are seeded, so a design always gets the same tube.
fn Search.best_in(self, sector: Size) -> Trial? {
  var rng = random.new(u64(sector)), trials = List<Trial>()
  for _ in 0..@effort.samples {
    direction = (F64(sector) + rng.float()) / F64(@effort.sectors)
    genes: Genes = [
      direction,
      rng.float(),
      1.1 * rng.float() - 0.1,
      2.0 * rng.float() - 1.0,
      3.0 * rng.float(),
    ]
    trial = @trial(genes, trials.get(population - 1)) else continue
    trials.insert(trials.partition_point(other => other.score <= trial.score), trial)
    trials.truncate(population)
  }

  for _ in 0..@effort.generations {
    for at in 0..trials.size {
      trials[at] = @trial(offspring(trials, at, edit rng), trials[at]) else continue
    }
  }

  trials.min_by(trial => trial.score)
}

// Moves a trial toward a better one, and on by the difference between two others.
fn offspring(trials: [Trial], at: Size, edit rng: random.Rng) -> Genes {
  var leader = rng.below(trials.size)
  for _ in 0..3 {
    rival = rng.below(trials.size)
    if trials[rival].score < trials[leader].score { leader = rival }
  }

  (one, other) = (rng.below(trials.size), rng.below(trials.size))
  stride = 0.4 + 0.6 * rng.float()
  var genes = trials[at].genes
  for k, edit gene in genes {
    pull = trials[leader].genes[k] - gene + trials[one].genes[k] - trials[other].genes[k]
    if rng.chance(0.9) { gene = (gene + stride * pull).clamp(-max_gene, max_gene) }
  }

  genes
}
