import ./outline { Outline }
import ./plane { Point }
import ./shapes { horseshoe, notched_block, star, turned }

// The upper corner that the first lower one is joined to.
fn image_of_first(lower: Outline, corners: [Point]) -> Point? {
  upper = Outline(corners)
  upper.corners[try find_copy(untouched(lower), untouched(upper))]
}

fn untouched(outline: Outline) -> Trace {
  Trace { places: outline.corners.map(it => vec2(F64(it.x), F64(it.y))), sources: [] }
}

fn stretched(corners: [Point]) -> List<Point> {
  corners.map(corner => Point { x: corner.x * 2 + 7000, y: corner.y / 3 })
}

test "a copy is known when it's turned, scaled or stretched" {
  oval = stretched(star(List.filled(60, 20)))
  lower = Outline(each(horseshoe(), notched_block(), oval))
  upper =
    each(turned(lower.corners, each(-44, -7, 0, 30), each(0.1, 3.0)), stretched(lower.corners))
  expect image_of_first(lower, upper) == upper[0]
}

test "an outline that's turned by 45°, or has a corner moved, is another shape" {
  var dented = horseshoe()
  dented[4].x += 20
  expect image_of_first(Outline(horseshoe()), each(dented, turned(horseshoe(), 45))) is none
}

fn round_outline(sides: Size, radius: Int, step: Int) -> List<Point> {
  star(List.filled(sides, radius)).map(corner => Point {
    x: (corner.x + step / 2).floor_div(step) * step,
    y: (corner.y + step / 2).floor_div(step) * step,
  })
}

test "rounding the corners of a round bottle never twists it" {
  (sides, step) = (each(12, 24, 36), each(1, 5, 10, 100))
  lower = Outline(round_outline(sides, 9, step))
  upper = round_outline(sides, each(2..30), step)
  expect image_of_first(lower, upper) is none or image_of_first(lower, upper) == upper[sides / 2]
}
