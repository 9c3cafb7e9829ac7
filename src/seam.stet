// A wall may add corners to its outlines. The wall on an outline's other side is given them too, by
// cutting its facets, so that the two meet edge to edge and neither is paired any differently.
import ./mesh { Face }
import ./outline { Section, Split, twice_area }
import ./ring { around }
import ./space { vector }
import ./wall { Wall }

// For each outline of a stack, the corners that the walls under and over it added.
pub fn splits_of(walls: [Wall]) -> List<List<Split>> {
  var splits = List.filled(walls.size + 1, List<Split>())
  for at, wall in walls {
    splits[at].extend(wall.splits.lower)
    splits[at + 1].extend(wall.splits.upper)
  }

  splits
}

// Gives the wall over outline `at` all the corners that `splits_of` found for its two outlines.
pub fn sew(edit wall: Wall, stack: [Section], splits: [List<Split>], at: Size) {
  lows = stack[at].outline.with_splits(wall.splits.lower)
  highs = stack[at + 1].outline.with_splits(wall.splits.upper)
  add_corners(edit wall, wall.first_upper, highs, stack[at + 1], splits[at + 1])
  add_corners(edit wall, 0, lows, stack[at], splits[at])
}

// The mesh has `own` for this section's corners, from its vertex `first` on.
fn add_corners(edit wall: Wall, first: Size, own: [Split], section: Section, splits: [Split]) {
  all = section.outline.with_splits(splits)
  if all.size == own.size { return }

  (before, end) = (copy wall.mesh.vertices, first + own.size)
  wall.mesh.vertices =
    before[..first] + all.map(it => vector(it.point, section.height)) + before[end..]
  numbers: List<Size> = List.filled_by(first, at => at)
    + own.map(corner => first + (all.find(corner) else panic("its own corners are among them")))
    + List.filled_by(before.size - end, at => first + all.size + at)
  wall.first_upper = numbers[wall.first_upper]
  rim: List<Size> = List.filled_by(all.size, at => first + at)

  for face in replace(edit wall.mesh.faces, List<Face>()) {
    // No face of a wall has more than one side on an outline.
    tips = [0, 1, 2].filter(k => not first <= face[k] < end)
    [k] = tips else {
      wall.mesh.faces.push([numbers[face[0]], numbers[face[1]], numbers[face[2]]])
      continue
    }

    (tip, from, to) = (face[k], face[(k + 1) % 3], face[(k + 2) % 3])
    is_forward = (to - from).floor_mod(own.size) == 1
    (start, stop) = if is_forward { (from, to) } else { (to, from) }
    side = around(rim, numbers[start] - first, numbers[stop] - first)
    for at, next in side[1..] {
      (a, b) = if is_forward { (side[at], next) } else { (next, side[at]) }
      wall.mesh.faces.push([a, b, numbers[tip]])
    }

    // An added corner may be a few micrometers off its edge, which adds or takes a thin pyramid.
    base = twice_area(side.map(vertex => all[vertex - first].point))
    rise = (before[tip].z - before[first].z).abs() * 1000.0
    wall.twelve_volumes += (2.0 * F64(base) * rise).round().to_int() else panic("it's thin")
  }
}
