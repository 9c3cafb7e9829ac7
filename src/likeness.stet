// Tells whether one outline is a copy of another, which may be moved, turned, scaled or stretched.
import vectors { vec2 }
import ./tracing { Flat, Trace }

// A copy that's turned further is taken for another shape. This is short of 45°, which designers
// use, so that rounding doesn't decide.
const most_degrees = 44.9

// If `upper` is a copy, this is where the image of the first lower corner is among its corners.
pub fn find_copy(lower: Trace, upper: Trace) -> Size? {
  if lower.places.size != upper.places.size { return none }

  (below, above) = (lower.centered(), upper.centered())
  scale = upper.radius() / lower.radius()

  // A turned oval is also a stretched one, but its designer turned it.
  for fit in [Fit.turned, :stretched] {
    guesses = List
      .filled_by(above.size, shift => guess(below, above, shift, fit))
      .filter(it => it.warp.degrees() <= most_degrees)
    if not guesses.any(it => it.misfit <= 1.0) { continue }

    // A regular outline fits in several ways, and rounding mustn't choose among them. The least
    // turn wins, and of two that are as far to the left as to the right, the one that holds less.
    close = guesses.filter(it => it.misfit <= 10.0)
    return close.min_by(it => it.warp.degrees() + 0.1 * it.warp.trace() / scale)?.shift
  }

  none
}

// A linear map, by where it takes a step along each axis.
data Warp { x: Flat, y: Flat }

fn Warp.apply(self, place: Flat) -> Flat { @x * place.x + @y * place.y }

// The volume between an outline and its image grows with this.
fn Warp.trace(self) -> F64 { @x.x + @y.y }

// How far it turns, either way.
fn Warp.degrees(self) -> F64 { (@x.y - @y.x).atan2(@trace()).abs().to_degrees() }

type Fit = turned | stretched

// `misfit` is the farthest that the warp misses a corner, where 1 is what rounding can explain.
data Guess { shift: Size, warp: Warp, misfit: F64 }

fn guess(below: [Flat], above: [Flat], shift: Size, fit: Fit) -> Guess {
  images = above[shift..] + above[..shift]
  warp = match fit {
    :turned => closest_turn(below, images)
    :stretched => closest_stretch(below, images)
  }

  var worst = 0.0
  for at, place in below {
    worst = max(worst, (warp.apply(place) - images[at]).length_squared())
  }

  Guess { shift, warp, misfit: worst.sqrt() / (1.0 + warp.x.length() + warp.y.length()) }
}

// By least squares, among the warps that only turn and scale.
fn closest_turn(places: [Flat], images: [Flat]) -> Warp {
  var x = vec2(0.0, 0.0), weight = 0.0
  for at, place in places {
    x += vec2(place.dot(images[at]), place.cross(images[at]))
    weight += place.length_squared()
  }

  Warp { x: x / weight, y: x.perpendicular() / weight }
}

// By least squares, among all warps.
fn closest_stretch(places: [Flat], images: [Flat]) -> Warp {
  var by_x = vec2(0.0, 0.0), by_y = vec2(0.0, 0.0), xx = 0.0, xy = 0.0, yy = 0.0
  for at, place in places {
    by_x += images[at] * place.x
    by_y += images[at] * place.y
    xx += place.x * place.x
    xy += place.x * place.y
    yy += place.y * place.y
  }

  determinant = xx * yy - xy * xy
  Warp { x: (by_x * yy - by_y * xy) / determinant, y: (by_y * xx - by_x * xy) / determinant }
}
