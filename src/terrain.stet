// Maps the cavity's hollows at one tilt. The vertices are visited from the lowest up, as rising
// water would reach them. One with no lower neighbor starts a hollow, and one that touches two is
// their lip.
part runoff

import graph { UnionFind }
import vectors { vec3 }
import ./bed { Bed, Facet }
import ./box_tree { Ball, Contact }
import ./cavity { Cavity }
import ./glass { Glass }
import ./liquid { Intake, Nanoliters, Spill }
import ./mesh { Face }
import ./space { Vector }

// Which way is up, in the bottle's own axes, when its top is tipped `toward` a direction.
pub fn up_at(tilt: F64, toward: F64) -> Vector {
  (down, around) = (tilt.to_radians(), toward.to_radians())
  vec3(-down.sin() * around.cos(), -down.sin() * around.sin(), down.cos())
}

// A hollow is the layer of space from the height of its `first` vertex to `top`. Its bed takes in
// the hollows under it, which hold `beneath` cubic millimeters, and whose lowest vertex is
// `deepest`.
data Hollow { first: Size, deepest: Size, top: F64, beneath: F64, bed: Bed }

pub type Terrain {
  up: Vector,
  // For each vertex: its height, its place in the order of heights, and a pit that it has a way
  // down to.
  heights: List<F64>,
  ranks: List<Size>,
  runs_to: List<Size>,
  hollows: List<Hollow>,
  pub readonly spills: List<Spill?>,
}

pub fn Terrain.new(glass: Glass, up: Vector) -> Terrain {
  heights = glass.cavity.vertices.map(vertex => vertex.dot(up))
  var order: List<Size> = List.filled_by(heights.size, vertex => vertex)
  order.sort_by(vertex => heights[vertex])
  var ranks = List<Size>.filled(order.size, 0)
  for rank, vertex in order { ranks[vertex] = rank }

  summit = heights[order[order.size - 1]]
  runs_to = List<Size>.filled(order.size, 0)
  var terrain = Terrain { up, heights, ranks, runs_to, hollows: [], spills: [] }
  var flood = Flood { joined: UnionFind(), topmost: [] }
  for vertex in order {
    hollow = terrain.reach(edit flood, glass, vertex)
    terrain.wet_faces(glass.cavity, vertex, hollow)
  }

  terrain.hollows[terrain.hollows.size - 1].top = summit
  terrain
}

// Which hollows have run together so far. `topmost` has the newest hollow of each set, at its root.
data Flood { joined: UnionFind, topmost: List<Size> }

fn Flood.surface(edit self, hollow: Size) -> Size { @topmost[@joined.find(hollow)] }

// Lets the water reach a vertex, and returns the hollow that its surface is then in.
fn Terrain.reach(edit self, edit flood: Flood, glass: Glass, vertex: Size) -> Size {
  ways_down = @ways_down(glass, vertex)
  if ways_down.is_empty() {
    pit = Hollow { first: vertex, deepest: vertex, top: @heights[vertex], beneath: 0.0, bed: Bed() }
    @runs_to[vertex] = @add_hollow(edit flood, pit)
    return @runs_to[vertex]
  }

  near = @runs_to[ways_down[0]]
  @runs_to[vertex] = near
  for way in ways_down[1..] {
    (one, other) = (flood.surface(near), flood.surface(@runs_to[way]))
    if one != other { @join_at_lip(edit flood, glass, vertex, one, other) }
  }

  flood.surface(near)
}

// The lower vertices that a drop at this one can go to, with the steepest first.
fn Terrain.ways_down(self, glass: Glass, vertex: Size) -> List<Size> {
  here = glass.cavity.vertices[vertex]
  var ways = List<Size>()
  for face in glass.cavity.fans[vertex] {
    if @ranks[face[1]] < @ranks[vertex] { ways.push(face[1]) }
  }

  ways.sort_by(
    way => (@heights[way] - @heights[vertex]) / (glass.cavity.vertices[way] - here).length()
  )
  if ways.is_empty() and @is_drip_point(glass.cavity, vertex) {
    ways.push(@vertex_under(glass, here, @ranks[vertex]))
  }

  ways
}

// A vertex with no lower neighbor is either the bottom of a pit, or a point of glass that hangs
// from above. The faces around it wind opposite ways in the two cases, so their solid angle has
// either sign.
fn Terrain.is_drip_point(self, cavity: Cavity, vertex: Size) -> Bool {
  var half_angle = 0.0
  for face in cavity.fans[vertex] {
    a = (cavity.vertices[face[1]] - cavity.vertices[vertex]).normalize_or_zero()
    b = (cavity.vertices[face[2]] - cavity.vertices[vertex]).normalize_or_zero()
    half_angle += @up.dot(a.cross(b)).atan2(1.0 + @up.dot(a) + @up.dot(b) + a.dot(b))
  }

  half_angle < 0.0
}

// Lets a drop fall from a point, and finds the face that it lands on. Only faces with a corner
// ranked under `rank` count. The drop has a radius, so it can't slip between two faces.
fn Terrain.landing_under(self, glass: Glass, point: Vector, rank: Size) -> Contact {
  faces = glass.cavity.faces
  drop = Ball { from: point, direction: -@up, radius: 1e-7 }
  glass.first_contact(
    drop,
    F64.infinity(),
    face => faces[face].any(corner => @ranks[corner] < rank),
  ) else panic("the cavity is closed, so there's glass under every point in it")
}

// The lowest corner of that face.
fn Terrain.vertex_under(self, glass: Glass, point: Vector, rank: Size) -> Size {
  @lowest_corner(glass.cavity.faces[@landing_under(glass, point, rank).at])
}

fn Terrain.add_hollow(edit self, edit flood: Flood, take hollow: Hollow) -> Size {
  flood.topmost.push(@hollows.size)
  @hollows.push(hollow)
  @spills.push(none)
  @hollows.size - 1
}

// Two hollows meet at this vertex, from which a drop can run down into either.
fn Terrain.join_at_lip(
  edit self,
  edit flood: Flood,
  glass: Glass,
  lip: Size,
  one: Size,
  other: Size,
) {
  level = @heights[lip]
  near = @run_down(glass, lip, way => flood.surface(@runs_to[way]) == one)
  far = @run_down(glass, lip, way => flood.surface(@runs_to[way]) == other)
  bed = @hollows[one].bed.join(@hollows[other].bed, level)
  (a, b) = (@hollows[one].deepest, @hollows[other].deepest)
  deepest = if @ranks[a] < @ranks[b] { a } else { b }
  parent = @add_hollow(edit flood, Hollow {
    first: lip,
    deepest,
    top: level,
    beneath: bed.volume(level),
    bed,
  })

  for (child, neighbor, landing) in [(one, other, far), (other, one, near)] {
    @hollows[child].top = level
    @spills[child] = Spill { room: @room_under(child, level), parent, neighbor, landing }
    _ = flood.joined.union(child, parent)
  }

  flood.topmost[flood.joined.find(parent)] = parent
}

// Adds the faces whose lowest corner is this vertex to a hollow's bed.
fn Terrain.wet_faces(edit self, cavity: Cavity, vertex: Size, hollow: Size) {
  for face in cavity.fans[vertex] {
    if @ranks[face[1]] < @ranks[vertex] or @ranks[face[2]] < @ranks[vertex] { continue }
    (b, c) = (@heights[face[1]], @heights[face[2]])
    area = cavity.triangle(face).normal().dot(@up) / 2.0
    @hollows[hollow].bed.add(Facet {
      low: @heights[vertex],
      middle: min(b, c),
      high: max(b, c),
      area,
    })
  }
}

fn Terrain.room_under(self, hollow: Size, level: F64) -> Nanoliters {
  // Rounding can leave a layer that has no depth a hair under zero.
  cubic_millimeters = max(@hollows[hollow].bed.volume(level) - @hollows[hollow].beneath, 0.0)
  (cubic_millimeters * 1000.0).round().to_int() else panic("a cavity's size is limited")
}

// The pit that a hollow's perfume, let go where it lies in `before`, runs down to at this tilt.
pub fn Terrain.pit_for(self, glass: Glass, before: Terrain, hollow: Size) -> Size {
  @run_down(glass, before.hollows[hollow].first, _ => true)
}

// Where a tube's mouth is among the hollows. It has to be inside the cavity.
pub fn Terrain.intake(self, glass: Glass, mouth: Vector) -> Intake {
  level = mouth.dot(@up)
  var hollow = @runs_to[@vertex_under(glass, mouth, @ranks.size)]
  while @spills[hollow] is some(over) and @hollows[hollow].top <= level { hollow = over.parent }
  Intake { hollow, below: @room_under(hollow, level) }
}

// The height of the surface over the cavity's lowest point, when a hollow holds this much.
pub fn Terrain.level(self, hollow: Size, held: Nanoliters) -> F64 {
  layer = @hollows[hollow]
  volume = layer.beneath + F64(held) / 1000.0
  layer.bed.level(volume, @heights[layer.first], layer.top) - @heights[@hollows[0].first]
}

// The lowest vertex under a hollow.
pub fn Terrain.deepest(self, hollow: Size) -> Size { @hollows[hollow].deepest }

pub fn Terrain.vertex_count(self) -> Size { @heights.size }

// A vertex's height over the cavity's lowest point.
pub fn Terrain.height(self, vertex: Size) -> F64 { @heights[vertex] - @heights[@hollows[0].first] }

// A pit that this vertex has a way down to. If the vertex is wet, they're in the same pool.
pub fn Terrain.pit_under(self, vertex: Size) -> Size { @runs_to[vertex] }
