import random
import ./cavity { Cavity }
import ./shapes { box, design_of, lumpy_stack, rectangle, stack, twisted_stack }

test "a straight tube is cut just short of the floor" {
  expect fit(Glass(Cavity(box())), Mount(design_of(box())), Tube { length: 999 })
    == Tube { length: 489 }
}

test "nothing fits a neck that's no wider than the tube" {
  sections = stack([(0, rectangle(20, 20)), (50, rectangle(2, 2))])
  expect fit(Glass(Cavity(sections)), Mount(design_of(sections)), Tube { length: 999 }) is none
}

test "a tube that's cut to fit passes the check, and a longer one wouldn't" (seed: u32) {
  var rng = random.new(seed)
  sections = each(lumpy_stack(seed), twisted_stack(seed))
  glass = Glass(Cavity(sections))
  var design = design_of(sections)
  design.tubing.cut = each(0, rng.between(1, 50))
  mount = Mount(design)
  bend = Bend {
    start: rng.below(300),
    radius: rng.between(100, 900),
    lean: rng.between(1, 900),
    toward: rng.below(3600),
  }

  tube = fit(glass, mount, Tube { length: ample_length(glass, mount), bend }) else panic("no tube")
  expect mount.accepts(tube, glass.cavity)

  // The cut leaves a tenth of a micrometer to spare, so the longer tube is a micrometer thicker
  // too.
  var thicker = copy design
  thicker.tubing.diameter += 1
  longer = Tube { ..tube, length: tube.length + 1 }
  if tube.bend == bend { expect not Mount(thicker).accepts(longer, glass.cavity) }
}
