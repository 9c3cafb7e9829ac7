// Offers ways to pair the corners of two outlines. A pairing is a ring of straight rungs, each from
// a lower corner to an upper one, with a triangle or a panel between each rung and the next.
import ./axis { facing, fitted_to, own_axis }
import ./likeness { find_copy }
import ./outline { Outline }
import ./plane { Point, turn }
import ./ring { Rung, View, around }
import ./tracing { Base, Flat, Tracing, as_drawn }

// `paired` has a rung for each two corners that belong together. `folded` also has one across each
// panel, which leaves only triangles. `is_copy` says that it joins a copy corner to corner.
pub data Pairing { paired: List<Rung>, folded: List<Rung>, is_copy: Bool = false }

// The paired rungs from one on to another. It's none unless it has them both.
pub fn Pairing.part_between(self, from: Rung, to: Rung) -> List<Rung>? {
  around(@paired, try @paired.find(from), try @paired.find(to))
}

// A way to match two outlines.
type Method =
  | as_copy
  | by_shape           // suits outlines that grow or shift
  | by_place           // suits one that gains a lobe
  | by_centered_place  // the same, once the parts between each two pins are centered on each other
  | askew(Int)         // by shape, as if the upper outline were turned so many degrees either way
  | wrapped

// The pairings of two outlines, from the best down. Each is only worked out when it's asked for,
// since the first one nearly always makes a wall.
pub type Loft {
  tracing: Tracing,
  // The corners, fitted to the outlines' own axis, and the two laid over each other.
  below: List<Flat>,
  above: List<Flat>,
  shapes: View,
  // The rungs that every pairing has to have, on the tracing.
  pins: List<Rung>?,
  untried: Deque<Method>,
  found: Deque<Pairing>,
}

// Pairs the corners with no regard to shared stretches.
pub fn Loft.free(lower: Outline, upper: Outline, bearing: Base = as_drawn) -> Loft {
  var methods: List<Method> = [:as_copy, :by_shape, :by_place]

  // Wrapping always joins convex outlines, so they needn't be tried askew.
  if not (is_convex(lower.corners) and is_convex(upper.corners)) {
    methods.append(ever_more_askew())
  }

  methods.push(:wrapped)
  Loft(Tracing(lower, upper, bearing), none, methods)
}

// Only pairings that have all of these rungs, which go once around both outlines.
pub fn Loft.through(
  lower: Outline,
  upper: Outline,
  pins: [Rung],
  bearing: Base = as_drawn,
) -> Loft {
  // Matching by shape comes late, since a rib or a far corner shifts all the others.
  var methods: List<Method> = [:by_centered_place, :by_place, :by_shape]
  methods.append(ever_more_askew())
  tracing = Tracing(lower, upper, bearing)
  Loft(tracing, traced(pins, tracing), methods)
}

// From 15° to 90°.
fn ever_more_askew() -> List<Method> { List.filled_by(6, at => Method.askew(15 * (at + 1))) }

fn Loft.new(take tracing: Tracing, take pins: List<Rung>?, take methods: List<Method>) -> Loft {
  axis = own_axis(tracing)
  (below, above) = (fitted_to(tracing.lower, axis), fitted_to(tracing.upper, axis))
  shapes = View(tracing, below, above)
  Loft { tracing, below, above, shapes, pins, untried: Deque.of(methods), found: Deque() }
}

pub Loft is Iterator {
  fn next(edit self) -> Pairing? {
    while @found.is_empty() {
      method = try @untried.pop_front()
      @found = Deque.of(@pairings(method))
    }

    @found.pop_front()
  }
}

fn Loft.pairings(self, method: Method) -> List<Pairing> {
  (lower, upper) = (@tracing.lower, @tracing.upper)
  match method {
    :as_copy => {
      shift = find_copy(lower, upper) else return []
      ring =
        List.filled_by(@below.size, at => Rung { lower: at, upper: (at + shift) % @above.size })
      [Pairing { ..@pairing(ring, @shapes), is_copy: true }]
    }
    :by_shape => [@pairing(@tightest_ring(@shapes), @shapes)]
    :by_place | :by_centered_place => {
      places = in_place(@tracing)
      [@pairing(@tightest_ring(places, is_centered: method is :by_centered_place), places)]
    }
    :askew(degrees) => [degrees, -degrees]
      .map(way => @tightest_ring(@turned_shapes(way)))
      .sorted_by(ring => @shapes.cost(ring + ring[..1]))
      .map(ring => @pairing(ring, @shapes))
    :wrapped => [@pairing(wrap(lower.places, upper.places), @shapes)]
  }
}

fn Loft.tightest_ring(self, view: View, is_centered: Bool = false) -> List<Rung> {
  if @pins is some(pins) { view.ring_through(pins, is_centered) } else { view.tightest_ring() }
}

fn Loft.turned_shapes(self, degrees: Int) -> View {
  View(@tracing, @below, @above.map(place => place.rotate(facing(F64(degrees).to_radians()))))
}

// `view` decides which way each panel is folded.
fn Loft.pairing(self, ring: [Rung], view: View) -> Pairing {
  Pairing { paired: untraced(ring, @tracing), folded: untraced(fold(ring, view), @tracing) }
}

// Carries a ring from the tracing back to the outlines.
fn untraced(ring: [Rung], tracing: Tracing) -> List<Rung> {
  rungs = ring.map(rung => Rung {
    lower: tracing.lower.sources[rung.lower],
    upper: tracing.upper.sources[rung.upper],
  })

  if tracing.is_mirrored { rungs.reversed() } else { rungs }
}

// Carries rungs the other way.
fn traced(ring: [Rung], tracing: Tracing) -> List<Rung> {
  rungs = ring.map(rung => Rung {
    lower: tracing.lower.sources.find(rung.lower) else panic("every corner is traced"),
    upper: tracing.upper.sources.find(rung.upper) else panic("every corner is traced"),
  })

  if tracing.is_mirrored { rungs.reversed() } else { rungs }
}

fn is_convex(corners: [Point]) -> Bool {
  every at in 0..corners.size {
    turn(corners[at], corners[(at + 1) % corners.size], corners[(at + 2) % corners.size]) >= 0
  }
}

// Takes the edges in the order of their headings, as paper wrapped around both outlines would. This
// always works for convex outlines, however askew they are.
fn wrap(lower: [Flat], upper: [Flat]) -> List<Rung> {
  var rungs = List<Rung>(), i = 0, j = 0
  while i < lower.size or j < upper.size {
    rungs.push(Rung { lower: i % lower.size, upper: j % upper.size })
    if heading(lower, i) <= heading(upper, j) { i += 1 } else { j += 1 }
  }

  rungs
}

// An edge's angle from +y, from -180° to 180°. Around a convex Trace, it only grows.
fn heading(places: [Flat], at: Size) -> F64 {
  if at == places.size { return F64.infinity() }
  (from, to) = (places[at], places[(at + 1) % places.size])
  (from.x - to.x).atan2(to.y - from.y)
}

// The corners where they lie, at about the scale that `fitted_to` gives them.
fn in_place(tracing: Tracing) -> View {
  (lower, upper) = (tracing.lower, tracing.upper)
  width = lower.radius() + upper.radius()
  View(tracing, lower.places.map(it => it / width), upper.places.map(it => it / width))
}

// Folds each panel along its shorter diagonal.
fn fold(paired: [Rung], view: View) -> List<Rung> {
  var folded = List<Rung>()
  for at, rung in paired {
    folded.push(rung)
    next = paired[(at + 1) % paired.size]
    if next.lower == rung.lower or next.upper == rung.upper { continue }
    (one, other) = (Rung { ..rung, lower: next.lower }, Rung { ..rung, upper: next.upper })
    folded.push(
      if view.cost([rung, one, next]) <= view.cost([rung, other, next]) { one } else { other }
    )
  }

  folded
}
