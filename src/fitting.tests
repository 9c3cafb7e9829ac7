import random
import ./cavity { Cavity }
import ./design { Design }
import ./plane { Point }
import ./setups { bent, design_of }
import ./shapes {
  banded_stack, box, finned_box, lumpy_stack, rectangle, stack, stepped_stack, twisted_stack,
}

fn fitted(design: Design, wanted: Tube) -> Tube? {
  (glass, mount) = (Glass(Cavity(design.stack)), Mount(design))
  fit(glass, Ribs(glass.cavity, mount), mount, wanted)
}

test "a straight tube is cut just short of the floor" {
  expect fitted(design_of(box()), Tube { length: 999 }) == Tube { length: 489 }
}

test "nothing fits a neck that's no wider than the tube" {
  sections = stack([(0, rectangle(20, 20)), (50, rectangle(2, 2))])
  expect fitted(design_of(sections), Tube { length: 999 }) is none
}

test "a tube that's cut to fit passes the check, and a longer one wouldn't" (seed: u32) {
  var rng = random.new(seed)
  sections = each(lumpy_stack(seed), twisted_stack(seed))
  glass = Glass(Cavity(sections))
  design = design_of(sections, cut: each(0, rng.between(1, 50)))
  mount = Mount(design)
  bend = Bend {
    start: rng.below(300),
    radius: rng.between(100, 900),
    lean: rng.between(1, 900),
    toward: rng.below(3600),
  }

  tube = fitted(design, Tube { length: ample_length(glass, mount), bend }) else panic("no tube")
  expect mount.passes_check(tube, glass.cavity)

  // The cut leaves a tenth of a micrometer to spare, so the longer tube is a micrometer thicker
  // too.
  var thicker = copy design
  thicker.tubing.diameter += 1
  longer = Tube { ..tube, length: tube.length + 1 }
  if tube.bend == bend { expect not Mount(thicker).passes_check(longer, glass.cavity) }
}

// The fin's tip is 24.08 from the axis. The bend ends 5.86 out after 15.71, and runs on at 45°.
test "a swinging tube is cut short of a fin that it would pass through" {
  wanted = bent(500, radius: 200, lean: 450)
  expect fitted(design_of(finned_box(), swing: 20), wanted) == wanted
  expect fitted(design_of(finned_box(), swing: each(50, 100, 1800)), wanted)?.length == 400
}

test "a swinging tube that's cut to fit passes the check, with under 0.05 mm to spare" (seed: u32) {
  var rng = random.stream(seed, 1)
  var design =
    design_of(each(lumpy_stack(seed), twisted_stack(seed), stepped_stack(seed), banded_stack(seed)))
  if rng.chance(0.5) {
    design.pump = Point { x: rng.between(-900, 0), y: rng.between(-900, 900) }
  }

  design.tubing.cut = rng.below(10)
  design.tubing.swing = [rng.between(1, 200), rng.between(1, 1800), 1800][rng.below(3)]
  (cavity, mount) = (Cavity(design.stack), Mount(design))
  bend = Bend {
    start: rng.below(150),
    radius: rng.between(100, 400),
    lean: rng.between(1, 900),
    toward: rng.below(3600),
  }

  tube = fitted(design, Tube { length: 2000, bend }) else return
  expect mount.passes_check(tube, cavity)

  design.tubing.diameter += 80
  longer = Tube { ..tube, length: tube.length + 1 }
  if tube.bend == bend { expect not Mount(design).passes_check(longer, cavity) }
}
