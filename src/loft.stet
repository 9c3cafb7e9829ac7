// Stretches a wall between two outlines. The wall is a ring of straight rungs, each from a lower
// corner to an upper one, with a triangle or a panel between each rung and the next.
import ./axis { by_shape, facing, own_axis }
import ./likeness { find_copy }
import ./outline { Outline }
import ./plane { Point, turn }
import ./ring { Rung, View }
import ./tracing { Base, Flat, Tracing, as_drawn }

// `paired` has a rung for each two corners that belong together. `folded` also has one across each
// panel, which leaves only triangles. `is_copy` says that it joins a copy corner to corner.
pub data Loft { paired: List<Rung>, folded: List<Rung>, is_copy: Bool = false }

// Offers pairings to `build`, from the best down, and returns the first wall that it makes of one.
pub fn loft<T: Owned>(
  lower: Outline,
  upper: Outline,
  build: fn(Loft) -> T?,
  bearing: Base = as_drawn,
) -> T? {
  tracing = Tracing(lower, upper, bearing)
  axis = own_axis(tracing)
  (below, above) = (by_shape(tracing.lower, axis), by_shape(tracing.upper, axis))
  shapes = View(tracing, below, above)
  if find_copy(tracing.lower, tracing.upper) is some(shift) {
    ring = List.filled_by(below.size, at => Rung { lower: at, upper: (at + shift) % above.size })
    if build(Loft { ..Loft(ring, shapes, tracing), is_copy: true }) is some(wall) { return wall }
  }

  // Matching by shape suits outlines that grow or shift. Matching by place suits one that gains a
  // lobe.
  for view in [shapes, by_place(tracing)] {
    if build(Loft(view.tightest_ring(), view, tracing)) is some(wall) { return wall }
  }

  wrapped = Loft(wrap(tracing.lower.places, tracing.upper.places), shapes, tracing)
  if is_convex(lower.corners) and is_convex(upper.corners) { return build(wrapped) }

  askew(tracing, below, above, view => view.tightest_ring(), build) else build(wrapped)
}

// The same for pairings that have all of these rungs, which go once around both outlines.
pub fn loft_through<T: Owned>(
  lower: Outline,
  upper: Outline,
  pins: [Rung],
  build: fn(Loft) -> T?,
  bearing: Base = as_drawn,
) -> T? {
  tracing = Tracing(lower, upper, bearing)
  axis = own_axis(tracing)
  (below, above) = (by_shape(tracing.lower, axis), by_shape(tracing.upper, axis))
  (shapes, places) = (View(tracing, below, above), by_place(tracing))
  fixed = traced(pins, tracing)

  // Matching by shape comes last, since a rib or a far corner shifts all the others.
  for (view, is_centered) in [(places, true), (places, false), (shapes, false)] {
    ring = view.ring_through(fixed, is_centered)
    if build(Loft(ring, view, tracing)) is some(wall) { return wall }
  }

  askew(tracing, below, above, view => view.ring_through(fixed, false), build)
}

// Matches two shapes as if the upper one were turned, further and further either way.
fn askew<T: Owned>(
  tracing: Tracing,
  below: [Flat],
  above: [Flat],
  ring_in: fn(View) -> List<Rung>,
  build: fn(Loft) -> T?,
) -> T? {
  shapes = View(tracing, below, above)
  for degrees in 15..=90 by 15 {
    rings = [degrees, -degrees].map(way => {
      turned = above.map(place => place.rotate(facing(F64(way).to_radians())))
      ring_in(View(tracing, below, turned))
    })

    for ring in rings.sorted_by(it => shapes.cost(it + it[..1])) {
      if build(Loft(ring, shapes, tracing)) is some(wall) { return wall }
    }
  }

  none
}

fn Loft.new(ring: [Rung], view: View, tracing: Tracing) -> Loft {
  Loft { paired: untraced(ring, tracing), folded: untraced(fold(ring, view), tracing) }
}

// Carries a ring from the tracing back to the outlines.
fn untraced(ring: [Rung], tracing: Tracing) -> List<Rung> {
  rungs = ring.map(rung => Rung {
    lower: tracing.lower.sources[rung.lower],
    upper: tracing.upper.sources[rung.upper],
  })

  if tracing.is_mirrored { rungs.reversed() } else { rungs }
}

// Carries rungs the other way.
fn traced(ring: [Rung], tracing: Tracing) -> List<Rung> {
  rungs = ring.map(rung => Rung {
    lower: tracing.lower.sources.find(rung.lower) else panic("every corner is traced"),
    upper: tracing.upper.sources.find(rung.upper) else panic("every corner is traced"),
  })

  if tracing.is_mirrored { rungs.reversed() } else { rungs }
}

fn is_convex(corners: [Point]) -> Bool {
  every at in 0..corners.size {
    turn(corners[at], corners[(at + 1) % corners.size], corners[(at + 2) % corners.size]) >= 0
  }
}

// Takes the edges in the order of their headings, as paper wrapped around both outlines would. This
// always works for convex outlines, however askew they are.
fn wrap(lower: [Flat], upper: [Flat]) -> List<Rung> {
  var rungs = List<Rung>(), i = 0, j = 0
  while i < lower.size or j < upper.size {
    rungs.push(Rung { lower: i % lower.size, upper: j % upper.size })
    if heading(lower, i) <= heading(upper, j) { i += 1 } else { j += 1 }
  }

  rungs
}

// An edge's angle from +y, from -180° to 180°. Around a convex Trace, it only grows.
fn heading(places: [Flat], at: Size) -> F64 {
  if at == places.size { return F64.infinity() }
  (from, to) = (places[at], places[(at + 1) % places.size])
  (from.x - to.x).atan2(to.y - from.y)
}

// The corners where they lie, at about the scale that `by_shape` gives them.
fn by_place(tracing: Tracing) -> View {
  (lower, upper) = (tracing.lower, tracing.upper)
  width = lower.radius() + upper.radius()
  View(tracing, lower.places.map(it => it / width), upper.places.map(it => it / width))
}

// Folds each panel along its shorter diagonal.
fn fold(paired: [Rung], view: View) -> List<Rung> {
  var folded = List<Rung>()
  for at, rung in paired {
    folded.push(rung)
    next = paired[(at + 1) % paired.size]
    if next.lower == rung.lower or next.upper == rung.upper { continue }
    (one, other) = (Rung { ..rung, lower: next.lower }, Rung { ..rung, upper: next.upper })
    folded.push(
      if view.cost([rung, one, next]) <= view.cost([rung, other, next]) { one } else { other }
    )
  }

  folded
}
