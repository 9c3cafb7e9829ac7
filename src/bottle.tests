import random
import ./plane { Point }
import ./refusal { Refusal }
import ./setups { design_of }
import ./shapes { box, points, rectangle, stack, two_wells }

test "a bottle may be filled to the brim, and no further" {
  expect Bottle(design_of(box(), 40, [Hold { tilt: 33.0 }])).poses.size == 1
  expect Bottle(design_of(box(), 41)) fails Refusal {
    problems: ["the fill doesn't fit: the cavity holds 40.000 ml"],
  }
}

test "the fill line of a funnel is where the textbook puts it" {
  // From a side of 10 to a side of 40 is 30 high, and holds 21 ml.
  funnel = stack([(-5, rectangle(10, 10)), (45, rectangle(60, 60))])
  expect Bottle(design_of(funnel, 21)).fill_line().is_near(25.0, 1e-6)
}

test "the mean goes by the holds' weights" {
  // A mouth 5 off the floor leaves 4 ml upright, and 36 ml upside down.
  holds = [Hold { tilt: 0.0, weight: 3.0 }, Hold { tilt: 180.0 }]
  expect Bottle(design_of(box(), 38, holds)).mean_stranded(Tube { length: 450 }) == 12e6
}

test "the well that the tube isn't in stays full" {
  design = design_of(two_wells(), 5, [Hold { tilt: 90.0, toward: 90.0 }])
  bottle = Bottle(Design { ..design, pump: Point { x: 5000, y: 27_000 } })
  expect bottle.mean_stranded(Tube { length: 50 }) == 2_300_000.0
}

// Tipped 90° toward -y, a comb is a row of columns with floors at different heights. Once it has
// been sprayed, a column stays wet up to the mouth, or to the highest floor between it and the
// mouth.
test "a full comb strands what a model of its columns does" (seed: u32) {
  var rng = random.new(seed), corners = points([(80, 30), (0, 30)])
  floors = List.filled_by(8, _ => 4 * rng.below(6))
  for column, floor in floors {
    for x in [column, column + 1] { corners.push(Point { x: x * 10_000, y: floor * 1000 }) }
  }

  mouth_column = rng.below(8)
  mouth_level = rng.between(floors[mouth_column] + 1, 29)
  var expected = 0
  for column, floor in floors {
    between = floors[min(column, mouth_column)..=max(column, mouth_column)]
    expected += (max(mouth_level, between.max() else 0) - floor) * 100_000
  }

  bottle = Bottle(Design {
    ..design_of(stack([(0, corners), (10, corners)]), holds: [Hold { tilt: 90.0, toward: 270.0 }]),
    fill_nanoliters: floors.sum(floor => 30 - floor) * 100_000,
    pump: Point { x: mouth_column * 10_000 + 5000, y: mouth_level * 1000 },
  })

  expect bottle.mean_stranded(Tube { length: 50 }) == F64(expected)
}

test "one nanoliter too much is refused" {
  expect Bottle(Design { ..design_of(box()), fill_nanoliters: 40_000_001 }) fails Refusal { .. }
}

// The slabs cross, so each third of the step has its own area: 800, 200 and 500 square millimeters.
test "a fill that ends within a step has its line in the right third" {
  (along, across) = (rectangle(40, 20), rectangle(10, 50))
  sections = stack([(0, along), (10, along), (10, across), (20, across)], flat_steps: [90])
  (fill_nanoliters, line) = each((8_012_000, 10.015), (8_027_000, 10.045), (8_037_500, 10.075))
  expect Bottle(Design { ..design_of(sections), fill_nanoliters }).fill_line().is_near(line, 1e-6)
}
