// Fits two outlines to one size along their own axis, so that they can be matched by shape.
import vectors { vec2 }
import ./tracing { Flat, Trace, Tracing }

// A grain that's shorter than this is too faint to go by. A circle's is zero but for rounding, and
// an oval has about this much if it's 1% longer than it's wide.
const least_grain = 1e-4

// A rectangle's edges are square to each other, which counts as 1. With chamfers at 45° that make
// up a tenth of its perimeter, it's down to this.
const least_squareness = 0.8

// The vector of length 1 at this angle.
pub fn facing(angle: F64) -> Flat { vec2(angle.cos(), angle.sin()) }

// The axis that a designer would draw the two outlines along. It's none if neither has one, as a
// circle doesn't.
pub fn own_axis(tracing: Tracing) -> Flat? {
  both = grain(tracing.lower) + grain(tracing.upper)
  if both.length() < least_grain { none } else { facing(both.y.atan2(both.x) / 4.0) }
}

// Points at four times the angle of an outline's axis, so that axes at right angles agree. If most
// of its edges are square to each other, it goes by those.
fn grain(outline: Trace) -> Flat {
  var total = vec2(0.0, 0.0), perimeter = 0.0
  for at, place in outline.places {
    side = outline.places[(at + 1) % outline.places.size] - place
    total += facing(4.0 * side.y.atan2(side.x)) * side.length()
    perimeter += side.length()
  }

  if total.length() > least_squareness * perimeter { total / perimeter } else { spread(outline) }
}

// The same for the way that its corners are most spread. It's short if they're spread about evenly.
fn spread(outline: Trace) -> Flat {
  var doubled = vec2(0.0, 0.0), weight = 0.0
  for place in outline.centered() {
    doubled += place.rotate(place)
    weight += place.length_squared()
  }

  doubled.rotate(doubled) / (weight * weight)
}

// Fits the corners to a unit square that lies along the axis, or with no axis, to a circle as wide.
pub fn fitted_to(outline: Trace, axis: Flat?) -> List<Flat> {
  centered = outline.centered()
  along = axis else {
    width = 2.0 * outline.radius()
    return centered.map(place => place / width)
  }

  places = centered.map(place => vec2(along.dot(place), along.cross(place)))
  var low = places[0], high = places[0]
  for place in places {
    low = low.min(place)
    high = high.max(place)
  }

  places.map(place => (place - low).over(high - low) - 0.5)
}
