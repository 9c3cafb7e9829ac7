import ./design { Refusal, Section }
import ./shapes { box, design_of, horseshoe, rectangle, stack }

fn fits(sections: [Section], tube: Tube) -> Bool {
  Mount(design_of(sections)).accepts(tube, Cavity(sections))
}

fn bent(length: Tenths, start: Tenths, radius: Tenths, lean: Lean, toward: Direction = 0) -> Tube {
  Tube { length, bend: Bend { start, radius, lean, toward } }
}

test "the mouth is where the drop, the bend and the tail put it" {
  mount = Mount(design_of(box()))
  expect mount.mouth(Tube { length: 300 }) == vec3(0.0, 0.0, 20.0)

  // It drops 5, turns through a quarter circle that's 15.708 long, and runs on for 2.992.
  mouth = mount.mouth(bent(237, start: 50, radius: 100, lean: 900, toward: 900))
  expect (mouth - vec3(0.0, 12.992, 35.0)).length() < 0.001
}

test "a tube stops short of the floor by its own radius" {
  expect fits(box(), Tube { length: 489 })
  expect not fits(box(), Tube { length: each(0, 490, 500, 900) })
}

test "a leaning tube has to clear the wall" {
  expect fits(box(), bent(400, start: 0, radius: 100, lean: 300))
  expect not fits(box(), bent(400, start: 0, radius: 100, lean: 300, toward: 900))
}

test "a tube can't cut through a waist, though both of its ends are inside" {
  hourglass = stack([(0, rectangle(40, 40)), (25, rectangle(6, 6)), (50, rectangle(40, 40))])
  expect not fits(hourglass, bent(470, start: 0, radius: 100, lean: 150))
  expect fits(hourglass, bent(470, start: 250, radius: 100, lean: 150))
}

test "a bend can't be tighter than allowed, or run past the end of the tube" {
  expect fits(box(), bent(300, start: 0, radius: 100, lean: 100))
  expect not fits(box(), bent(300, start: 0, radius: 99, lean: 100))
  expect not fits(box(), bent(300, start: 290, radius: 100, lean: 100))
}

type Radius = Int where 1 <= it <= 20_000

test "the chords stay close to the bend" (radius: Radius, lean: Lean, toward: Direction) {
  tube = bent(40_000, start: 30, radius, lean, toward)
  stations = tube.stations()
  for at in 1..stations.size {
    (from, to) = (stations[at - 1], stations[at])
    middle = (tube.offset(from) + tube.offset(to)) / 2.0
    expect from < to and (middle - tube.offset((from + to) / 2.0)).length() <= chord_error
  }
}

test "the pump is at the center of the top outline, which has to be inside it" {
  expect Mount(Design { ..design_of(box()), pump: none }).pump == vec3(0.0, 0.0, 50.0)

  shoe = design_of(stack([(0, horseshoe()), (9, horseshoe())]))
  expect Mount(Design { ..shoe, pump: none }) fails Refusal {
    problems: ["the pump at (15, 13.571) isn't inside outline 2: place it with a line pump X Y"],
  }
}

fn mount_in_box(cut: Int) -> Mount {
  var design = design_of(box())
  design.tubing.cut = cut
  Mount(design)
}

test "a batch fits if its shortest tube is 0.1 mm long, and its longest clears the floor" {
  (mount, cavity) = (mount_in_box(cut: 5), Cavity(box()))
  expect mount.accepts(Tube { length: each(6, 484) }, cavity)
  expect not mount.accepts(Tube { length: each(0, 5, 485) }, cavity)
}

// The bend ends 10 from the axis and 9 short of the wall's clearance, after 15.708 of tube.
test "a long tube runs straight on, and a short one may end within its bend" {
  (mount, cavity) = (mount_in_box(cut: 50), Cavity(box()))
  expect mount.accepts(bent(each(158, 197), start: 0, radius: 100, lean: 900), cavity)
  expect not mount.accepts(bent(each(157, 198), start: 0, radius: 100, lean: 900), cavity)
}
