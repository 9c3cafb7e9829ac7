// A twisted panel as it's made in glass, or a part of one. Two flat triangles stand for a patch,
// and where they aren't close enough to tell whether a tube clears it, it's halved.
import ./space { Bounds, Segment, Triangle, segment_to_triangle }

// At each height, it runs straight from the line that joins the edges' starts to the one that joins
// their ends.
pub data Patch { low: Segment, high: Segment }

// A patch isn't halved once its triangles are within this many millimeters of it.
pub const fine_stray = 0.005

pub fn Patch.triangles(self) -> [Triangle; 2] {
  [
    Triangle { a: @low.from, b: @high.from, c: @low.to },
    Triangle { a: @low.to, b: @high.from, c: @high.to },
  ]
}

pub fn Patch.bounds(self) -> Bounds { @triangles()[0].bounds().join(@triangles()[1].bounds()) }

// No point of the patch is further than this from its triangles, nor any of theirs from it. A level
// slice of them goes along one edge's heading and then the other's, where the patch's goes
// straight.
pub fn Patch.stray(self) -> F64 {
  (low, high) = (@low.to - @low.from, @high.to - @high.from)
  turn = (high.normalize_or_zero() - low.normalize_or_zero()).length()
  turn * (low.length() * high.length()).sqrt() / 4.0
}

// Cuts across the longer way. Either way, each half is half as twisted.
pub fn Patch.halves(self) -> [Patch; 2] {
  level = Segment { from: @low.from.mix(@high.from, 0.5), to: @low.to.mix(@high.to, 0.5) }
  (foot, head) = (@low.at(0.5), @high.at(0.5))
  if (head - foot).length_squared() > (level.to - level.from).length_squared() {
    return [Patch { ..self, high: level }, Patch { ..self, low: level }]
  }

  [
    Patch { low: Segment { ..@low, to: foot }, high: Segment { ..@high, to: head } },
    Patch { low: Segment { ..@low, from: foot }, high: Segment { ..@high, from: head } },
  ]
}

// Whether a segment is sure to be at least `gap` away. One that's twice `fine_stray` further is.
pub fn Patch.is_clear_of(self, segment: Segment, gap: F64) -> Bool {
  stray = @stray()
  if @triangles().all(triangle => segment_to_triangle(segment, triangle) >= gap + stray) {
    return true
  }

  stray > fine_stray and @halves().all(half => half.is_clear_of(segment, gap))
}
