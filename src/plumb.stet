// Keeps a wall vertical along the stretches that its two outlines share. If the pairing that's
// found freely leans there, rungs are pinned upright at the stretches' ends, and only what lies
// between them is paired again.
import ./loft { Pairing }
import ./outline { Outline, Section, Split, Splits }
import ./plane { Point, turn }
import ./ring { Ends, Rung, around }
import ./stretch { Stretch, is_vertical, rounded, shared_stretches }

// Whether the wall that was built of a pairing may stay as it is.
pub fn is_plumb(lower: Outline, upper: Outline, pairing: Pairing, is_folded: Bool) -> Bool {
  (pairing.is_copy and not lower.is_within(rounded.offset, upper))
    or is_vertical(lower, upper, if is_folded { pairing.folded[..] } else { pairing.paired[..] })
}

// The rungs that a ring has to have, in order, and the corners that the outlines need for them.
pub type Pins { ends: List<Ends> = [], splits: Splits = Splits {} }

// The ways to pin a wall upright, from the best down. `leaning` is the free pairing that isn't
// plumb, or none if no free pairing made a wall.
pub fn ways_to_pin(lower: Outline, upper: Outline, leaning: Pairing?) -> List<Pins> {
  stretches = shared_stretches(lower, upper)
  if stretches.is_empty() { return [] }

  var ways: List<Pins> = [Pins.sparing(lower, upper, stretches, leaning), Pins.upright(stretches)]
  ways.dedup()
  ways
}

// Two sections that have been given the corners in `splits`, and the pins as rungs between them.
pub data Pinned { lower: Section, upper: Section, rungs: List<Rung>, splits: Splits }

// It's none if the added corners would make an outline cross itself, or if no ring has all the
// pins.
pub fn Pins.fit_to(self, lower: Section, upper: Section) -> Pinned? {
  low = Section { ..lower, outline: try lower.outline.split(@splits.lower) }
  high = Section { ..upper, outline: try upper.outline.split(@splits.upper) }
  rungs = try @rungs(low.outline, high.outline)
  Pinned { lower: low, upper: high, rungs, splits: @splits }
}

// An upright rung at each end of every stretch.
fn Pins.upright(stretches: [Stretch]) -> Pins {
  var pins = Pins {}
  for at, stretch in stretches {
    pins.stand_between(stretch, stretches[(at + 1) % stretches.size])
  }

  pins
}

// The same, but for where the wall can get from one stretch to the next with no added corner: as
// the `leaning` pairing does, or by a flat chamfer. So a groove in one side doesn't twist the rest.
fn Pins.sparing(lower: Outline, upper: Outline, stretches: [Stretch], leaning: Pairing?) -> Pins {
  var pins = Pins {}
  for at, stretch in stretches {
    next = stretches[(at + 1) % stretches.size]
    from = Rung {
      lower: (stretch.lower + 1) % lower.corners.size,
      upper: (stretch.upper + 1) % upper.corners.size,
    }

    to = Rung { lower: next.lower, upper: next.upper }
    kept: List<Rung> = if stretch.to == next.from {
      []
    } else if leaning?.part_between(from, to) is some(part) {
      part
    } else if (from.lower == to.lower and is_chamfer(upper, from.upper, to.upper))
        or (from.upper == to.upper and is_chamfer(lower, from.lower, to.lower)) {
      [from, to]
    } else {
      []
    }

    if kept.is_empty() { pins.stand_between(stretch, next) }
    pins.ends.extend(kept.map(rung => rung.ends(lower.corners, upper.corners)))
  }

  pins
}

// Whether an outline turns one way at all the corners from one to another, as it does where a
// corner is cut or rounded off.
fn is_chamfer(outline: Outline, first: Size, last: Size) -> Bool {
  count = outline.corners.size
  turns = around(List.filled_by(count, at => at), first, last).map(at => {
    turn(
      outline.corners[(at + count - 1) % count],
      outline.corners[at],
      outline.corners[(at + 1) % count],
    )
  })

  turns.all(it => it >= 0) or turns.all(it => it <= 0)
}

fn Pins.stand_between(edit self, stretch: Stretch, next: Stretch) {
  for (on, end) in [(stretch, stretch.to), (next, next.from)] {
    @ends.push(end)
    @splits.lower.push(Split { edge: on.lower, point: end.low })
    @splits.upper.push(Split { edge: on.upper, point: end.high })
  }
}

// It's none unless they go just once around each outline. The stretches may come in different
// orders on the two, and then no wall has them all.
fn Pins.rungs(self, lower: Outline, upper: Outline) -> List<Rung>? {
  rungs = @ends.map(it => Rung { lower: number(lower, it.low), upper: number(upper, it.high) })
  var lower_laps = 0, upper_laps = 0
  for at, rung in rungs {
    next = rungs[(at + 1) % rungs.size]
    if next.lower < rung.lower { lower_laps += 1 }
    if next.upper < rung.upper { upper_laps += 1 }
  }

  if lower_laps == 1 and upper_laps == 1 { rungs } else { none }
}

fn number(outline: Outline, corner: Point) -> Size {
  outline.corners.find(corner) else panic("a pin's ends were made corners")
}
