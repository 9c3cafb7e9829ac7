// Two outlines, traced from an edge of their own. However a design is shifted, turned or mirrored,
// it gives the same tracing to the last bit, so even a tie is settled the same way.
import vectors { Vec2, vec2 }
import ./outline { Outline, edge }
import ./plane { Edge, Point, turn }

pub type Flat = Vec2<F64>

// Places are in micrometers, and run counterclockwise from the leftmost. `sources` says which
// corner of the Outline each is.
pub data Trace { places: List<Flat>, sources: List<Size> }

pub data Tracing { lower: Trace, upper: Trace, is_mirrored: Bool }

// The lower outline's longest edge is the x axis. Its two ends, and those of any other that's as
// long, are told apart by the corners that they see.
pub fn Tracing.new(lower: Outline, upper: Outline) -> Tracing {
  sides = List.filled_by(lower.corners.size, at => edge(lower.corners, at))
  longest = sides.map(side => along(side, side.to)).max()
  bases = sides.filter(side => along(side, side.to) == longest).flat_map(side => [
    Base { side, is_mirrored: false },
    Base { side: Edge { from: side.to, to: side.from }, is_mirrored: true },
  ])

  base = bases.min_by(it => (it.survey(lower), it.survey(upper))) else panic("one edge is longest")
  Tracing {
    lower: base.trace_of(lower),
    upper: base.trace_of(upper),
    is_mirrored: base.is_mirrored,
  }
}

// How far along an edge a point is, times the edge's length.
fn along(side: Edge, point: Point) -> Int {
  (side.to.x - side.from.x) * (point.x - side.from.x)
    + (side.to.y - side.from.y) * (point.y - side.from.y)
}

data Base { side: Edge, is_mirrored: Bool }

// A point's exact coordinates, times the base's length.
fn Base.locate(self, point: Point) -> (Int, Int) {
  across = turn(@side.from, @side.to, point)
  (along(@side, point), if @is_mirrored { -across } else { across })
}

// The corners in the order that they're traced.
fn Base.order(self, outline: Outline) -> List<Size> {
  count = outline.corners.size
  first = outline.corners.find_min_by(corner => @locate(corner)) else panic("it has corners")
  List.filled_by(count, at => (first + if @is_mirrored { count - at } else { at }) % count)
}

fn Base.survey(self, outline: Outline) -> List<(Int, Int)> {
  @order(outline).map(at => @locate(outline.corners[at]))
}

fn Base.trace_of(self, outline: Outline) -> Trace {
  length = F64(along(@side, @side.to)).sqrt()
  places = @survey(outline).map(((x, y)) => vec2(F64(x), F64(y)) / length)
  Trace { places, sources: @order(outline) }
}

// The places around their mean.
pub fn Trace.centered(self) -> List<Flat> {
  mean = vec2(@places.sum(place => place.x), @places.sum(place => place.y)) / F64(@places.size)
  @places.map(place => place - mean)
}

// How far the corners reach from their mean.
pub fn Trace.radius(self) -> F64 {
  @centered().map(place => place.length()).max() else panic("an outline has corners")
}
