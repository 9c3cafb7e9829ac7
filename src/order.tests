import random
import ./design { Tubing }
import ./plane { Point }
import ./setups { batch_in, bent, small_fill_in }
import ./shapes { box, finned_box, lumpy_stack, rectangle, stack, twisted_stack }
import ./tube { Bend }

fn straight_order(bottle: Bottle, length: Int, step: LengthStep) -> Int? {
  tube_to_order(bottle, Tube { length }, step)?.length
}

test "the nearest length is ordered, and the shorter of two that are as near" {
  (length, ordered) = each((440, 440), (449, 440), (450, 440), (451, 460), (459, 460))
  expect straight_order(batch_in(box()), length, step: 20) == ordered
}

// The longest tube that clears the floor is 48.9 mm.
test "a nearer length is passed over if its batch would be too close to the glass" {
  expect straight_order(batch_in(box()), 489, step: 10) == 480
  expect straight_order(batch_in(box(), cut: 9), 479, step: 10) == 480
  expect straight_order(batch_in(box(), cut: 10), 479, step: 10) == 470
}

test "a nearer length is passed over if its shortest tube would be under 0.1 mm" {
  expect straight_order(batch_in(box()), 1, step: 100) == 100
  expect straight_order(batch_in(box(), cut: 49), 51, step: 25) == 50
  expect straight_order(batch_in(box(), cut: 50), 51, step: 25) == 75
}

test "there's nothing to order if one length is too short, and the next too long" {
  shallow = stack([(0, rectangle(40, 40)), (10, rectangle(40, 40))])
  expect straight_order(batch_in(shallow), 89, step: 89) == 89
  expect straight_order(batch_in(shallow), 89, step: 90) is none
  expect straight_order(batch_in(shallow, cut: 40), 45, step: 40) is none
}

// The bend runs from 30 to 45.7 mm along the tube, and the wall stops it at 54.7.
test "a shorter tube keeps its bend, though it ends within it" {
  tube = bent(458, start: 300, radius: 100, lean: 900)
  expect tube_to_order(batch_in(box()), tube, 86) == Tube { ..tube, length: 430 }
  expect tube_to_order(batch_in(box()), tube, 80) == Tube { ..tube, length: 480 }
}

// The fin's tip is 24.1 from the axis, at 4.76°. The mouth is 22.3 out at 39 mm, and 23.7 at 41.
test "a longer tube isn't ordered if it would swing through a fin" {
  tube = bent(390, radius: 200, lean: 450)
  expect tube_to_order(batch_in(finned_box()), tube, 82)?.length == 410
  expect tube_to_order(batch_in(finned_box(), swing: 100), tube, 82)?.length == 328
}

// The model checks the whole batch at each of the supplier's lengths, shorter ones included.
test "the length is that of a model which tries all of the supplier's" (seed: u32) {
  var rng = random.stream(seed, 1)
  var design = small_fill_in(each(lumpy_stack(seed), twisted_stack(seed)))
  (cut, step) = (rng.below(2) * rng.below(51), rng.between(10, 100))
  design.pump = Point { x: rng.between(-2000, 2000), y: rng.between(-2000, 2000) }
  design.tubing = Tubing { diameter: 1000, min_bend_radius: 1000, cut, swing: rng.below(2) * 50 }
  bottle = Bottle(design)
  (mount, cavity) = (bottle.mount, bottle.glass.cavity)

  bend = Bend { start: 0, radius: 10, lean: rng.between(1, 900), toward: rng.below(3600) }
  var tube = Tube { length: max(cut + 1, 16), bend: if rng.chance(0.7) { bend } else { none } }
  if not mount.passes_check(tube, cavity) { return }

  // Most tubes end close to the glass, as proposed ones do.
  if rng.chance(0.7) {
    while mount.passes_check(Tube { ..tube, length: tube.length + 20 }, cavity) {
      tube.length += 20
    }
  }

  offered = List.filled_by(tube.length / step + 3, at => Tube { ..tube, length: (at + 1) * step })
  fitting = offered.filter(it => {
    it.length - cut >= 1 and mount.crowded_turn_at_one_length(mount.longest(it), cavity) is none
  })

  expect tube_to_order(bottle, tube, step)
    == fitting.min_by(it => ((it.length - tube.length).abs(), it.length))
}
