import ./design { Design, Hold, Refusal }
import ./shapes { box, design_of, lumpy_stack, rectangle, stack }

const brief = Effort { sectors: 4, samples: 100, generations: 40 }

test "an upright box gets a straight tube down to its floor" {
  expect propose(Bottle(design_of(box(), 30)), brief).tube == Tube { length: 489 }
}

test "upside down, the shortest tube is best" {
  bottle = Bottle(design_of(box(), 30, [Hold { tilt: 180.0 }]))
  expect propose(bottle, brief).tube == Tube { length: 1 }
}

// A mouth that's 1 from the floor and the wall is √2 over their edge. That leaves a wedge whose
// section is 2, and which is 20 long.
test "in a tilted box the tube finds the low edge, even if there are only a few drops" {
  hold = Hold { tilt: 45.0, toward: each(0.0, 180.0) }
  var design = design_of(box(), holds: [hold])
  design.fill_nanoliters = each(30_000_000, 60_000)
  bottle = Bottle(design)
  expect 40_000.0 <= bottle.mean_stranded(propose(bottle, brief).tube) <= 43_000.0
}

// Bending at once and heading straight for the edge takes a lean of 22°.
test "of the tubes that reach the low edge, one that leans little is chosen" {
  set_time_limit(120s)
  bottle = Bottle(design_of(box(), 30, [Hold { tilt: 45.0 }]))
  expect propose(bottle).tube.bend is some(bend) and bend.lean < 225
}

test "the tube goes through a narrow waist before it bends" {
  gourd = stack([
    (0, rectangle(30, 30)),
    (25, rectangle(30, 30)),
    (35, rectangle(4, 4)),
    (60, rectangle(20, 20)),
  ])
  bottle = Bottle(design_of(gourd, 10, [Hold { tilt: 45.0 }]))
  tube = propose(bottle, brief).tube
  expect tube.bend is some(bend) and bend.start > 150
  expect 60_000.0 <= bottle.mean_stranded(tube) <= 66_000.0
}

test "stiff tubing bends as tightly as it may, and no more" {
  var design = design_of(box(), 30, [Hold { tilt: 45.0 }])
  design.tubing.min_bend_radius = 200_001
  expect propose(Bottle(design), brief).tube.bend?.radius == 2001
}

test "no tube is proposed if none fits" {
  bottle = Bottle(design_of(stack([(0, rectangle(20, 20)), (50, rectangle(2, 2))])))
  expect propose(bottle, brief) fails Refusal { .. }
}

test "no straight tube that fits strands less than the one proposed" (seed: u32) {
  var rng = random.new(seed)
  holds = List.filled_by(2, _ => Hold { tilt: F64(rng.below(120)), toward: F64(rng.below(360)) })
  bottle = Bottle(Design { ..design_of(lumpy_stack(seed), holds: holds), fill_nanoliters: 500_000 })
  tube = propose(bottle, Effort { sectors: 2, samples: 10, generations: 1 }).tube
  straight = Tube { length: rng.between(1, 600) }
  if bottle.mount.accepts(straight, bottle.glass.cavity) {
    expect bottle.mean_stranded(tube) <= bottle.mean_stranded(straight)
  }
}
