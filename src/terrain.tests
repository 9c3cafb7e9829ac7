import random
import ./shapes {
  banded_stack, box, lumpy_stack, seamed_stack, somewhere, stepped_stack, two_wells,
}
import ./space { Segment, segment_to_triangle }

fn Terrain.rooms(self) -> List<Int> {
  @spills.filter_map(spill => spill?.room).filter(room => room > 0)
}

fn Terrain.capacity(self) -> Int {
  last = @hollows.size - 1
  @rooms().sum() + @room_under(last, @hollows[last].top)
}

test "a box has one hollow, and tipped it fills as a wedge" {
  terrain = Terrain(Glass(Cavity(box())), up_at(45.0, 0.0))
  expect terrain.rooms().is_empty()

  // A wedge that's 10 deep at 45° has a section of 100, and this one is 20 long.
  expect terrain.level(terrain.hollows.size - 1, 2_000_000).is_near(10.0, 1e-6)
}

test "a horseshoe with its arms down has two wells" {
  terrain = Terrain(Glass(Cavity(two_wells())), up_at(90.0, 90.0))
  expect terrain.rooms() == [2_000_000, 2_000_000]
}

test "with its arms up, the glass between them hangs from above and holds nothing" {
  glass = Glass(Cavity(two_wells()))
  terrain = Terrain(glass, up_at(each(80.0, 90.0, 100.0), each(270.0, 265.0)))
  expect terrain.rooms().is_empty() and terrain.capacity() == 7_000_000
}

test "a mouth is in one well, or over both" {
  glass = Glass(Cavity(two_wells()))
  terrain = Terrain(glass, up_at(90.0, 90.0))
  left = terrain.intake(glass, vec3(5.0, 25.0, 5.0))
  right = terrain.intake(glass, vec3(25.0, 15.0, 5.0))
  expect left.hollow != right.hollow and left.below == 500_000 and right.below == 1_500_000
  expect terrain.intake(glass, vec3(5.0, 8.0, 5.0))
    == Intake { hollow: terrain.hollows.size - 1, below: 600_000 }
}

test "at any tilt, the hollows form one tree and add up to the capacity" (seed: u32) {
  var rng = random.new(seed)
  glass = Glass(
    Cavity(each(lumpy_stack(seed), banded_stack(seed), stepped_stack(seed), seamed_stack(seed)))
  )
  terrain =
    Terrain(glass, up_at(each(0.0, 90.0, 180.0, 180.0 * rng.float()), F64(15 * rng.below(24))))
  expect terrain.spills.count(spill => spill is none) == 1
  expect (terrain.capacity() - glass.cavity.capacity_nanoliters).abs() <= terrain.hollows.size
}

// Wanders about the cavity in straight lines that miss the glass.
test "a point that can be seen from a higher one is in that one's hollow, or under it" (seed: u32) {
  var rng = random.new(seed), here = vec3(0.0, 0.0, 10.0)
  glass = Glass(
    Cavity(each(lumpy_stack(seed), banded_stack(seed), stepped_stack(seed), seamed_stack(seed)))
  )
  cavity = glass.cavity
  terrain = Terrain(glass, up_at(180.0 * rng.float(), 360.0 * rng.float()))
  for _ in 0..40 {
    path = Segment { from: here, to: here + somewhere(edit rng, 12.0) }
    if cavity.faces.any(face => segment_to_triangle(path, cavity.triangle(face)) < 0.01) {
      continue
    }

    ends = [path.from, path.to].sorted_by(end => end.dot(terrain.up))
    upper = terrain.intake(glass, ends[1]).hollow
    var lower = terrain.intake(glass, ends[0]).hollow
    while lower < upper and terrain.spills[lower] is some(over) { lower = over.parent }
    expect lower == upper
    here = path.to
  }
}
