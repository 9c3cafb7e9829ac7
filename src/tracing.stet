// Two outlines, traced from an edge of their own. However a design is shifted, turned or mirrored,
// it gives the same tracing to the last bit, so even a tie is settled the same way.
import vectors { Vec2, vec2 }
import ./design { Design }
import ./outline { Outline, edge }
import ./plane { Edge, Point, turn }

pub type Flat = Vec2<F64>

// Places are in micrometers, and run counterclockwise from the leftmost. `sources` says which
// corner of the Outline each is.
pub data Trace { places: List<Flat>, sources: List<Size> }

pub data Tracing { lower: Trace, upper: Trace, is_mirrored: Bool }

// Symmetric outlines look the same from several bases, but their wall may be lopsided. `bearing`
// then says which way it faces.
pub fn Tracing.new(lower: Outline, upper: Outline, bearing: Base = as_drawn) -> Tracing {
  bases = narrowed(narrowed(longest_bases(lower), lower), upper)
  base = bases.min_by(it => (bearing.locate(it.side.from), bearing.locate(it.side.to)))
    else panic("one is left")
  Tracing {
    lower: base.trace_of(lower),
    upper: base.trace_of(upper),
    is_mirrored: base.is_mirrored,
  }
}

// A base that moves with the whole design. It goes by the holds only if the bottle is symmetric.
pub fn bearing_of(design: Design) -> Base {
  var bases = longest_bases(design.stack[0].outline)
  for section in design.stack { bases = narrowed(bases, section.outline) }

  tipped = design.holds.filter(hold => hold.tilt > 0.0)
  bases.min_by(base => {
    pump = design.pump.map(it => base.locate(it)) else (0, 0)
    (pump, tipped.map(hold => base.direction(hold.toward)))
  }) else panic("one is left")
}

// The longest edges, from either end.
fn longest_bases(outline: Outline) -> List<Base> {
  sides = List.filled_by(outline.corners.size, at => edge(outline.corners, at))
  longest = sides.map(side => side.along(side.to)).max()
  sides.filter(side => side.along(side.to) == longest).flat_map(side => [
    Base { side, is_mirrored: false },
    Base { side: Edge { from: side.to, to: side.from }, is_mirrored: true },
  ])
}

// Keeps the bases from which an outline's coordinates come first in order.
fn narrowed(bases: [Base], outline: Outline) -> List<Base> {
  first = bases.min_by(base => base.survey(outline)) else panic("there's a base")
  least = first.survey(outline)
  bases.filter(base => base.survey(outline) == least)
}

// Axes, whose x runs along an edge.
pub data Base { side: Edge, is_mirrored: Bool }

pub const as_drawn = Base {
  side: Edge { from: Point { x: 0, y: 0 }, to: Point { x: 1, y: 0 } },
  is_mirrored: false,
}

// A direction on these axes, in thousandths of a degree.
fn Base.direction(self, degrees: F64) -> Int {
  angle =
    degrees - F64(@side.to.y - @side.from.y).atan2(F64(@side.to.x - @side.from.x)).to_degrees()
  thousandths = (angle * 1000.0).round().to_int() else panic("a hold's direction is limited")
  (if @is_mirrored { -thousandths } else { thousandths }).floor_mod(360_000)
}

// A point's exact coordinates, times the base's length.
fn Base.locate(self, point: Point) -> (Int, Int) {
  across = turn(@side.from, @side.to, point)
  (@side.along(point), if @is_mirrored { -across } else { across })
}

// The corners in the order that they're traced.
fn Base.order(self, outline: Outline) -> List<Size> {
  count = outline.corners.size
  first = outline.corners.find_min_by(corner => @locate(corner)) else panic("it has corners")
  List.filled_by(count, at => (first + if @is_mirrored { count - at } else { at }) % count)
}

fn Base.survey(self, outline: Outline) -> List<(Int, Int)> {
  @order(outline).map(at => @locate(outline.corners[at]))
}

fn Base.trace_of(self, outline: Outline) -> Trace {
  length = F64(@side.along(@side.to)).sqrt()
  places = @survey(outline).map(((x, y)) => vec2(F64(x), F64(y)) / length)
  Trace { places, sources: @order(outline) }
}

// The places around their mean.
pub fn Trace.centered(self) -> List<Flat> {
  mean = vec2(@places.sum(place => place.x), @places.sum(place => place.y)) / F64(@places.size)
  @places.map(place => place - mean)
}

// How far the corners reach from their mean.
pub fn Trace.radius(self) -> F64 {
  @centered().map(place => place.length()).max() else panic("an outline has corners")
}
