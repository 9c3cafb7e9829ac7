// Shapes that several tests use. Sizes are in millimeters.
import ./plane { Point }

pub fn points(pairs: [(Int, Int)]) -> List<Point> {
  pairs.map(((x, y)) => Point { x: x * 1000, y: y * 1000 })
}

// A rectangle around the axis.
pub fn rectangle(width: Int, depth: Int) -> List<Point> {
  [(-1, -1), (1, -1), (1, 1), (-1, 1)].map(((x, y)) => Point {
    x: x * width * 500,
    y: y * depth * 500,
  })
}
