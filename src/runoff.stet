// Follows a drop straight down the glass. It crosses faces, and keeps to an edge only where that's
// a valley, so it makes no difference how a flat wall is cut into triangles.
part of terrain

// A place on an edge, `share` of the way from one vertex to the other.
data Place { from: Size, to: Size, share: F64 = 0.0 }

// A place that's within this share of an edge's end is at that vertex.
const hair = 1e-9

// The pit that a drop runs to from a vertex. It sets out by the steepest of the ways that
// `may_take`, each of which is named by a lower vertex that it leads toward.
fn Terrain.run_down(self, glass: Glass, start: Size, may_take: fn(Size) -> Bool) -> Size {
  var vertex = start, way = @steepest_way(glass.cavity, start, may_take)
  loop {
    if way is some(place) {
      vertex = @next_vertex(glass.cavity, place, @ranks[vertex])
    } else if @hollows[@runs_to[vertex]].first == vertex {
      return @runs_to[vertex]
    } else {
      vertex = @drip(glass, vertex)
    }

    way = @steepest_way(glass.cavity, vertex, _ => true)
  }
}

// Where the way down from a vertex reaches the far side of the faces around it.
fn Terrain.steepest_way(self, cavity: Cavity, vertex: Size, may_take: fn(Size) -> Bool) -> Place? {
  var ways = List<Place>()
  for face in cavity.fans[vertex] {
    if @ranks[face[1]] < @ranks[vertex] { ways.push(Place { from: face[1], to: face[1] }) }
    if @cross(cavity, face, [1.0, 0.0, 0.0], @heights[vertex]) is some(place) { ways.push(place) }
  }

  ways.filter(place => may_take(@lower_end(place))).min_by(place => {
    point = cavity.vertices[place.from].mix(cavity.vertices[place.to], place.share)
    (@height_at(place) - @heights[vertex]) / (point - cavity.vertices[vertex]).length()
  })
}

// The first vertex that a drop comes to after it falls from a point of glass that hangs from above.
fn Terrain.drip(self, glass: Glass, vertex: Size) -> Size {
  from = glass.cavity.vertices[vertex]
  landing = @landing_under(glass, from, @ranks[vertex])
  face = glass.cavity.faces[landing.at]
  weights = glass.cavity.triangle(face).weights(from - @up * landing.distance)
  place = @cross(glass.cavity, face, weights, @heights[vertex]) else return @lowest_corner(face)
  @next_vertex(glass.cavity, place, @ranks[vertex])
}

// Crosses face after face, as far as a vertex. That's always ranked under `rank`.
fn Terrain.next_vertex(self, cavity: Cavity, start: Place, rank: Size) -> Size {
  var place = start
  loop {
    if place.share < hair and @ranks[place.from] < rank { return place.from }
    if place.share > 1.0 - hair and @ranks[place.to] < rank { return place.to }

    beyond = cavity.fans[place.to].first_where(face => face[1] == place.from)
      else panic("the skin is closed")
    weights = [place.share, 1.0 - place.share, 0.0]
    place = @cross(cavity, beyond, weights, @height_at(place)) else return @lower_end(place)
  }
}

// Where a drop leaves a face, from the point that has these weights of its corners. It's none
// unless that takes it some way, and under the height `under`.
fn Terrain.cross(self, cavity: Cavity, face: Face, weights: [F64; 3], under: F64) -> Place? {
  rates = cavity.triangle(face).weight_rates(-@up)
  spent = try [0, 1, 2].filter(k => rates[k] < 0.0).min_by(k => weights[k] / -rates[k])
  time = weights[spent] / -rates[spent]
  (from, to) = ((spent + 1) % 3, (spent + 2) % 3)
  share = (weights[to] + rates[to] * time).clamp(0.0, 1.0)
  place = Place { from: face[from], to: face[to], share }
  if time > 0.0 and @height_at(place) < under { place } else { none }
}

// Rounding never puts it under the edge's lower end.
fn Terrain.height_at(self, place: Place) -> F64 {
  (from, to) = (@heights[place.from], @heights[place.to])
  max(from + (to - from) * place.share, min(from, to))
}

fn Terrain.lower_end(self, place: Place) -> Size { @lowest_corner([place.from, place.to]) }

fn Terrain.lowest_corner(self, corners: [Size]) -> Size {
  corners.min_by(corner => @ranks[corner]) else panic("there's a corner")
}
