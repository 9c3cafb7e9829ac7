import ./refusal { Refusal }
import ./setups { bent, design_of }
import ./shapes { box, horseshoe, stack }

test "the mouth is where the drop, the bend and the tail put it" {
  mount = Mount(design_of(box()))
  expect mount.mouth(Tube { length: 300 }) == vec3(0.0, 0.0, 20.0)

  // It drops 5, turns through a quarter circle that's 15.708 long, and runs on for 2.992.
  mouth = mount.mouth(bent(237, start: 50, radius: 100, lean: 900, toward: 900))
  expect (mouth - vec3(0.0, 12.992, 35.0)).length() < 0.001
}

test "the pump is at the center of the top outline, which has to be inside it" {
  expect Mount(Design { ..design_of(box()), pump: none }).pump == vec3(0.0, 0.0, 50.0)

  shoe = design_of(stack([(0, horseshoe()), (9, horseshoe())]))
  expect Mount(Design { ..shoe, pump: none }) fails Refusal {
    problems: ["the pump at (15, 13.571) isn't inside outline 2: place it with a line pump X Y"],
  }
}
