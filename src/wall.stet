// The wall between two sections, as flat facets.
//
// A panel whose two edges aren't parallel is twisted: at each height it runs straight from one rung
// to the next. Four facets that meet at its center stand for it. A level slice of them zigzags
// across the panel's slice, and gains as much area on one side as it loses on the other, so they
// hold the panel's volume under every height. The same goes for any level band of a panel.
import ./loft { Pairing }
import ./mesh { Mesh }
import ./outline { Outline, Section, Splits, find_crossing, twice_area }
import ./patch { Patch }
import ./plane { Edge, Point, from_micrometers, turn }
import ./ring { Rung, middle_slice }
import ./soundness { is_sound }
import ./space { Segment, Vector, vector }

pub data Wall {
  // Its vertices begin with the lower outline's corners. The upper one's run from `first_upper` on.
  mesh: Mesh,
  first_upper: Size,
  // The volume is exact, in twelfths of a cubic micrometer.
  twelve_volumes: i128,
  // The twisted panels that its facets stand for.
  panels: List<Patch> = [],
  // It had twisted panels, which were each replaced by two triangles.
  is_folded: Bool = false,
  // The corners that it added to the outlines, which the mesh has among theirs.
  splits: Splits = Splits {},
}

// The mesh's vertices have to end with the upper outline's corners.
pub fn Wall.new(take mesh: Mesh, upper: Outline, twelve_volumes: i128) -> Wall {
  first_upper = mesh.vertices.size - upper.corners.size
  Wall { mesh, first_upper, twelve_volumes }
}

// If twisted panels would cross, the wall is folded. Folding doesn't change a panel that's flat.
pub fn build(lower: Section, upper: Section, pairing: Pairing) -> Wall? {
  paired = Frame { lower, upper, rungs: pairing.paired }
  if paired.twisted_wall() is some(wall) { return wall }

  flat = try Frame { lower, upper, rungs: pairing.folded }.folded_wall()
  Wall { ..flat, is_folded: paired.most_twist() is not none }
}

// A ring of rungs in space. Heights on it are fractions, from 0 at the bottom to 1 at the top.
data Frame { lower: read Section, upper: read Section, rungs: [Rung] }

// It's none if no panel is twisted, or if the panels cross.
fn Frame.twisted_wall(self) -> Wall? {
  twist = try @most_twist()
  if find_crossing(@middle()) is not none { return none }

  @wall(try @band_tops(0.0, 1.0, twist))
}

// For rungs that leave only triangles. It's none if those cross.
fn Frame.folded_wall(self) -> Wall? {
  if not is_sound(@lower.outline.corners, @upper.outline.corners, @rungs) { return none }

  @wall([1.0])
}

// The middle slice at twice its size, which has four times its area.
fn Frame.middle(self) -> List<Point> {
  middle_slice(@lower.outline.corners, @upper.outline.corners, @rungs)
}

// What lies between a rung and the next. In a triangle, one edge has no length.
data Panel { low: Edge, high: Edge }

fn Frame.panel(self, at: Size) -> Panel {
  (left, right) = (@rungs[at], @rungs[(at + 1) % @rungs.size])
  (lows, highs) = (@lower.outline.corners[..], @upper.outline.corners[..])
  Panel {
    low: Edge { from: lows[left.lower], to: lows[right.lower] },
    high: Edge { from: highs[left.upper], to: highs[right.upper] },
  }
}

// How far apart the edges would end if they began at the same point, in millimeters. It's none if
// they're parallel. The facets stray from the panel by at most a sixteenth of this.
fn Panel.twist(self) -> F64? {
  if turn(@low.from, @low.to, @high.from) == turn(@low.from, @low.to, @high.to) { return none }

  (vector(@high.to, 0) - vector(@high.from, 0) - vector(@low.to, 0) + vector(@low.from, 0)).length()
}

fn Frame.most_twist(self) -> F64? {
  List.filled_by(@rungs.size, at => @panel(at).twist()).filter_map(it => it).max_by(it => it)
}

// Where the wall comes close to itself, facets can cross though the panels don't. So this halves a
// band until its facets are clear of each other, and returns the heights of the parts' tops. It's
// none if facets that are within a micrometer of the panels still cross.
fn Frame.band_tops(self, bottom: F64, top: F64, twist: F64) -> List<F64>? {
  if not @facets(bottom, [top]).touches_itself() { return [top] }
  if twist < from_micrometers(1) { return none }

  middle = (bottom + top) / 2.0
  below = try @band_tops(bottom, middle, twist / 2.0)
  above = try @band_tops(middle, top, twist / 2.0)
  below + above
}

// A slice's area is a quadratic in its height, so Simpson's rule gives the volume exactly.
fn Frame.wall(self, band_tops: [F64]) -> Wall {
  areas =
    twice_area(@lower.outline.corners) + twice_area(@middle()) + twice_area(@upper.outline.corners)
  twelve_volumes = areas * (Int(@upper.height) - @lower.height)
  Wall {
    ..Wall(@facets(0.0, band_tops), @upper.outline, twelve_volumes),
    panels: List
      .filled_by(@rungs.size, at => @panel(at))
      .filter(panel => panel.twist() is not none)
      .map(panel => Patch { low: placed(panel.low, @lower), high: placed(panel.high, @upper) }),
  }
}

fn placed(edge: Edge, section: Section) -> Segment {
  Segment { from: vector(edge.from, section.height), to: vector(edge.to, section.height) }
}

fn Frame.facets(self, bottom: F64, band_tops: [F64]) -> Mesh {
  var mesh = Mesh {}
  var lows = @add_ring(edit mesh, bottom), height = bottom
  for top in band_tops {
    centers = @add_centers(edit mesh, (height + top) / 2.0)
    highs = @add_ring(edit mesh, top)
    for at, center in centers {
      next = (at + 1) % @rungs.size
      (a, b, c, d) = (lows[at], highs[at], highs[next], lows[next])
      if center is some(m) {
        mesh.faces.extend([[a, b, m], [b, c, m], [c, d, m], [d, a, m]])
      } else {
        if a != d { mesh.faces.push([a, b, d]) }
        if b != c { mesh.faces.push([d, b, c]) }
      }
    }

    lows = highs
    height = top
  }

  mesh
}

// Adds the corners of a level slice, and returns each rung's vertex. At an outline, rungs may share
// one.
fn Frame.add_ring(self, edit mesh: Mesh, height: F64) -> List<Size> {
  start = mesh.vertices.size
  if 0.0 < height < 1.0 {
    for rung in @rungs { mesh.vertices.push(@point(rung, height)) }
    return List.filled_by(@rungs.size, at => start + at)
  }

  section = if height == 0.0 { @lower } else { @upper }
  for corner in section.outline.corners { mesh.vertices.push(vector(corner, section.height)) }
  @rungs.map(rung => start + if height == 0.0 { rung.lower } else { rung.upper })
}

// Adds a vertex halfway across each twisted panel, and returns each panel's.
fn Frame.add_centers(self, edit mesh: Mesh, height: F64) -> List<Size?> {
  var centers = List<Size?>.filled(@rungs.size, none)
  for at, rung in @rungs {
    if @panel(at).twist() is none { continue }
    centers[at] = mesh.vertices.size
    next = @rungs[(at + 1) % @rungs.size]
    mesh.vertices.push((@point(rung, height) + @point(next, height)) / 2.0)
  }

  centers
}

fn Frame.point(self, rung: Rung, height: F64) -> Vector {
  low = vector(@lower.outline.corners[rung.lower], @lower.height)
  high = vector(@upper.outline.corners[rung.upper], @upper.height)
  low + (high - low) * height
}
