// The tube that's proposed, by the searches for a straight and a bent one together.
import random
import ./bent_search { Effort }
import ./bottle { Bottle }
import ./choice { propose }
import ./design { Hold, Tubing }
import ./refusal { Refusal }
import ./setups { batch_in, bent, design_of, drawn_hold, small_fill_in }
import ./shapes { box, finned_box, lumpy_stack, rectangle, stack, stepped_stack, twisted_stack }
import ./space { Segment, Triangle, Vector, segment_to_triangle }
import ./tube { Tube }
import ./worst { worst }

const brief = Effort { sectors: 4, samples: 100, generations: 40 }

test "an upright box gets a straight tube down to its floor" {
  expect propose(Bottle(design_of(box(), 30)), brief).tube == Tube { length: 489 }
}

test "upside down, the shortest tube is best" {
  bottle = Bottle(design_of(box(), 30, [Hold { tilt: 180.0 }]))
  expect propose(bottle, brief).tube == Tube { length: 1 }
}

// A mouth that's 1 from the floor and the wall is √2 over their edge. That leaves a wedge whose
// section is 2, and which is 20 long.
test "in a tilted box the tube finds the low edge, even if there are only a few drops" {
  hold = Hold { tilt: 45.0, toward: each(0.0, 180.0) }
  var design = design_of(box(), holds: [hold])
  design.fill_nanoliters = each(30_000_000, 60_000)
  bottle = Bottle(design)
  expect 40_000.0 <= bottle.mean_stranded(propose(bottle, brief).tube) <= 43_000.0
}

// Bending at once and heading straight for the edge takes a lean of 22°.
test "of the tubes that reach the low edge, one that leans little is chosen" {
  set_time_limit(120s)
  bottle = Bottle(design_of(box(), 30, [Hold { tilt: 45.0 }]))
  expect propose(bottle).tube.bend is some(bend) and bend.lean < 225
}

test "the tube goes through a narrow waist before it bends" {
  gourd = stack([
    (0, rectangle(30, 30)),
    (25, rectangle(30, 30)),
    (35, rectangle(4, 4)),
    (60, rectangle(20, 20)),
  ])
  bottle = Bottle(design_of(gourd, 10, [Hold { tilt: 45.0 }]))
  tube = propose(bottle, brief).tube
  expect tube.bend is some(bend) and bend.start > 150
  expect 60_000.0 <= bottle.mean_stranded(tube) <= 66_000.0
}

test "stiff tubing bends as tightly as it may, and no more" {
  var design = design_of(box(), 30, [Hold { tilt: 45.0 }])
  design.tubing.min_bend_radius = 200_001
  expect propose(Bottle(design), brief).tube.bend?.radius == 2001
}

test "no tube is proposed if none fits" {
  bottle = Bottle(design_of(stack([(0, rectangle(20, 20)), (50, rectangle(2, 2))])))
  expect propose(bottle, brief) fails Refusal { .. }
}

test "no straight tube that fits strands less than the one proposed" (seed: u32) {
  var rng = random.new(seed)
  holds = List.filled_by(2, _ => drawn_hold(edit rng, most_tilt: 119))
  bottle = Bottle(small_fill_in(lumpy_stack(seed), holds))
  proposal = propose(bottle, Effort { sectors: 2, samples: 10, generations: 1 })
  fitting = List
    .filled_by(600, at => Tube { length: at + 1 })
    .filter(tube => bottle.mount.passes_check(tube, bottle.glass.cavity))
  straight = proposal.straight else panic("no straight tube")
  expect fitting.has(straight)
  expect fitting.map(tube => bottle.mean_stranded(tube)).min() == bottle.mean_stranded(straight)
  expect bottle.mean_stranded(proposal.tube) <= bottle.mean_stranded(straight)
}

test "a straight tube that fits with nothing to spare isn't missed" {
  var design = design_of(box(), 30)
  design.tubing.diameter = 1190
  bottle = Bottle(design)
  expect bottle.mount.passes_check(Tube { length: 494 }, bottle.glass.cavity)
  expect propose(bottle, brief).straight == Tube { length: 494 }
}

// Seen from inside a closed skin, its faces' solid angles add up to 4π. From outside, they cancel.
fn solid_angle(face: Triangle, eye: Vector) -> F64 {
  rays = [face.a, face.b, face.c].map(it => (it - eye).normalize_or_zero())
  (a, b, c) = (rays[0], rays[1], rays[2])
  -2.0 * a.dot(b.cross(c)).atan2(1.0 + a.dot(b) + b.dot(c) + c.dot(a))
}

// Expects each of these points to be inside the cavity, and the tube's radius from the floor and
// walls.
fn expect_clear_of_glass(bottle: Bottle, diameter: Int, points: [Vector]) {
  faces = bottle.glass.cavity.faces.map(face => bottle.glass.cavity.triangle(face))
  walls = faces.filter(face => face.bounds().low.z < bottle.mount.pump.z)
  for point in points {
    expect faces.sum(face => solid_angle(face, point)) > 12.0
    gaps = walls.map(face => segment_to_triangle(Segment { from: point, to: point }, face))
    expect gaps.all(gap => gap * 2000.0 >= F64(diameter))
  }
}

// This follows the bend itself, and uses neither the chords nor the clearance.
test "every point of the proposed tube is inside, and its radius from the glass" (seed: u32) {
  var rng = random.stream(seed, 1)
  hold = drawn_hold(edit rng, least_tilt: 20, most_tilt: 140)
  sections = each(lumpy_stack(seed), twisted_stack(seed), stepped_stack(seed))
  var design = small_fill_in(sections, [hold])
  design.tubing = Tubing { diameter: rng.between(1, 3000), min_bend_radius: rng.between(1, 20_000) }
  bottle = Bottle(design)
  tube = propose(bottle, Effort { sectors: 2, samples: 20, generations: 2 }).tube
  points = List.filled_by(tube.length, at => bottle.mount.point(tube, F64(at + 1) / 10.0))
  expect_clear_of_glass(bottle, design.tubing.diameter, points)
}

// This turns the bend itself, by any angle, and uses neither the chords nor the clearance.
test "every tube of the proposed batch is inside, and its radius from the glass" (seed: u32) {
  var rng = random.stream(seed, 1)
  hold = drawn_hold(edit rng, least_tilt: 20, most_tilt: 140)
  sections = each(lumpy_stack(seed), twisted_stack(seed), stepped_stack(seed), finned_box())
  var design = small_fill_in(sections, [hold])
  (diameter, cut, swing) = (rng.between(1, 3000), rng.below(20), rng.between(1, 600))
  design.tubing = Tubing { diameter, min_bend_radius: rng.between(1, 20_000), cut, swing }
  bottle = Bottle(design)
  tube = propose(bottle, Effort { sectors: 2, samples: 20, generations: 2 }).tube
  points = List.filled_by(500, _ => {
    // Many are at the longest tube's mouth, or at an end of the swing.
    along = F64(tube.length + cut) / 10.0 * min(0.01 + 2.0 * rng.float(), 1.0)
    turn = (F64(swing) / 10.0 * (2.2 * rng.float() - 1.1).clamp(-1.0, 1.0)).to_radians()
    stated = bottle.mount.point(tube, along)
    Vector {
      x: stated.x * turn.cos() - stated.y * turn.sin(),
      y: stated.x * turn.sin() + stated.y * turn.cos(),
      z: stated.z,
    }
  })

  expect_clear_of_glass(bottle, diameter, points)
}

// Upside down, no bent tube beats the shortest one, so the search wanders among tubes that tie.
test "a long search in which all tubes tie still ends with a tube" {
  var design = design_of(box(), 30, [Hold { tilt: 180.0 }])
  design.tubing.min_bend_radius = 100_000
  effort = Effort { sectors: 1, samples: 50, generations: 600 }
  expect propose(Bottle(design), effort).tube == Tube { length: 1 }
}

test "a tube is proposed short enough for the longest of its batch" {
  expect propose(batch_in(box(), 30, cut: 5), brief).straight == Tube { length: 484 }
}

// Tubes of up to 2.9 mm fit, and the shortest batch runs from 0.1 mm to twice the cut more.
test "no tube is proposed if no straight tube's batch fits" {
  shallow = stack([(0, rectangle(40, 40)), (4, rectangle(40, 40))])
  expect propose(batch_in(shallow, cut: 14), brief).straight == Tube { length: 15 }
  expect propose(batch_in(shallow, cut: 15), brief) fails Refusal {
    problems: [
      "no straight tube fits: the glass is too close to the pump for this diameter and cut. You can try a bent one with `use`",
    ],
  }
}

test "upside down, the best batch is the one whose shortest tube is 0.1 mm long" {
  bottle = batch_in(box(), 30, [Hold { tilt: 180.0 }], cut: 10, swing: each(0, 1800))
  expect propose(bottle, brief).tube == Tube { length: 11 }
}

// At a swing of 10°, a mouth that's 19 from the axis comes 0.29 back from the wall. It's then 1.62
// over the edge, and leaves a wedge whose section is 2.6.
test "a tube is bent for a small swing, and straight if the pump may face any way" {
  holds = [Hold { tilt: 45.0 }]
  bottle = batch_in(box(), 30, holds, swing: 100)
  tube = propose(bottle, Effort { ..brief, generations: 120 }).tube
  expect 52_000.0 <= worst(bottle, tube) <= 58_000.0
  expect propose(batch_in(box(), 30, holds, swing: 1800), brief).tube == Tube { length: 489 }
}

test "no straight tube's batch has a lower worst than the one proposed" (seed: u32) {
  var rng = random.stream(seed, 1)
  holds = List.filled_by(2, _ => drawn_hold(edit rng))
  (cut, swing) = (rng.below(51), rng.below(600))
  bottle = Bottle(small_fill_in(lumpy_stack(seed), holds, cut, swing))
  proposal = propose(bottle, Effort { sectors: 2, samples: 10, generations: 1 })
  amounts = List
    .filled_by(600, at => Tube { length: at + 1 })
    .filter(tube => bottle.mount.one_tube_is_clear(tube, bottle.glass.cavity))
    .map(tube => bottle.mean_stranded(tube))
  worsts = List.filled_by(amounts.size - 2 * cut, at => {
    max(amounts[at], max(amounts[at + cut], amounts[at + 2 * cut]))
  })

  straight = proposal.straight else panic("no straight tube")
  expect worsts.min() == worst(bottle, straight)
  expect worst(bottle, proposal.tube) <= worst(bottle, straight)
}

// The neck only lets a tube bend in its last 5 mm, where a straight one's batch doesn't reach.
test "a bend may start below the end of the longest straight tube that's stated" {
  flat = stack([
    (0, rectangle(60, 20)),
    (4, rectangle(60, 20)),
    (5, rectangle(3, 3)),
    (30, rectangle(3, 3)),
  ])
  var design = design_of(flat, 4, [Hold { tilt: 80.0 }])
  design.tubing = Tubing { diameter: 2000, min_bend_radius: 2000, cut: 50 }
  proposal = propose(Bottle(design), Effort { ..brief, samples: 1000 })
  expect proposal.straight == Tube { length: 239 }
  expect proposal.tube.bend is some(bend) and bend.start > 239 and bend.lean > 800
}
