import random
import ./outline { Section }
import ./plane { Point }
import ./setups { bent, design_of }
import ./shapes { box, finned_box, lumpy_stack, rectangle, stack, twisted_stack }

fn fits(sections: [Section], tube: Tube) -> Bool {
  Mount(design_of(sections)).passes_check(tube, Cavity(sections))
}

test "a tube stops short of the floor by its own radius" {
  expect fits(box(), Tube { length: 489 })
  expect not fits(box(), Tube { length: each(0, 490, 500, 900) })
}

test "a leaning tube has to clear the wall" {
  expect fits(box(), bent(400, radius: 100, lean: 300))
  expect not fits(box(), bent(400, radius: 100, lean: 300, toward: 900))
}

test "a tube can't cut through a waist, though both of its ends are inside" {
  hourglass = stack([(0, rectangle(40, 40)), (25, rectangle(6, 6)), (50, rectangle(40, 40))])
  expect not fits(hourglass, bent(470, radius: 100, lean: 150))
  expect fits(hourglass, bent(470, start: 250, radius: 100, lean: 150))
}

test "a bend can't be tighter than allowed, or run past the end of the tube" {
  expect fits(box(), bent(300, radius: 100, lean: 100))
  expect not fits(box(), bent(300, radius: 99, lean: 100))
  expect not fits(box(), bent(300, start: 290, radius: 100, lean: 100))
}

test "a batch fits if its shortest tube is 0.1 mm long, and its longest clears the floor" {
  (mount, cavity) = (Mount(design_of(box(), cut: 5)), Cavity(box()))
  expect mount.passes_check(Tube { length: each(6, 484) }, cavity)
  expect not mount.passes_check(Tube { length: each(0, 5, 485) }, cavity)
}

// The bend ends 10 from the axis and 9 short of the wall's clearance, after 15.708 of tube.
test "a long tube runs straight on, and a short one may end within its bend" {
  (mount, cavity) = (Mount(design_of(box(), cut: 50)), Cavity(box()))
  expect mount.passes_check(bent(each(158, 197), radius: 100, lean: 900), cavity)
  expect not mount.passes_check(bent(each(157, 198), radius: 100, lean: 900), cavity)
}

test "a tube can't swing through a fin, though it's clear on both sides" {
  (tube, cavity) = (bent(500, radius: 200, lean: 450), Cavity(finned_box()))
  expect fits(finned_box(), tube.turned(each(-100, 0, 100)))
  expect Mount(design_of(finned_box(), swing: 20)).passes_check(tube, cavity)
  expect not Mount(design_of(finned_box(), swing: each(30, 100, 1800))).passes_check(tube, cavity)
}

test "a swing asks nothing more of a straight tube" {
  var design = design_of(box())
  design.tubing = Tubing { ..design.tubing, diameter: 1190, swing: 1800 }
  expect Mount(design).passes_check(Tube { length: 494 }, Cavity(box()))
}

// The model tries a single tube at every tenth of a degree.
test "a swing is refused if any turn is, and names a turn that's within 0.02 mm" (seed: u32) {
  var rng = random.stream(seed, 1)
  sections = each(lumpy_stack(seed), twisted_stack(seed))
  var design = design_of(sections)
  design.pump = Point { x: rng.between(-2000, 2000), y: rng.between(-2000, 2000) }
  design.tubing.swing = rng.between(1, 150)
  (mount, cavity, swing) = (Mount(design), Cavity(sections), design.tubing.swing)

  // It's cut to about the length at which it starts to touch.
  var tube = bent(1, rng.below(100), radius: 10, rng.between(200, 900), rng.below(3600))
  while mount.one_tube_is_clear(Tube { ..tube, length: tube.length + 10 }, cavity) {
    tube.length += 10
  }

  if mount.crowded_turn_at_one_length(tube, cavity) is some(turn) {
    // This tube is thicker by that, and by how far it can move as the turn is rounded.
    design.tubing.diameter += 2 * (20 + tube.length.ceil_div(11))
    rounded = (turn + ticks_per_tenth / 2).floor_div(ticks_per_tenth)
    expect rounded.abs() <= swing
      and not Mount(design).one_tube_is_clear(tube.turned(rounded), cavity)
  } else {
    expect every turn in -swing..=swing { mount.one_tube_is_clear(tube.turned(turn), cavity) }
  }
}
