import ./setups { bent }

type Radius = Int where 1 <= it <= 20_000

test "the chords stay close to the bend" (radius: Radius, lean: Lean, toward: Direction) {
  tube = bent(40_000, start: 30, radius, lean, toward)
  stations = tube.stations()
  for at in 1..stations.size {
    (from, to) = (stations[at - 1], stations[at])
    middle = (tube.offset(from) + tube.offset(to)) / 2.0
    expect from < to and (middle - tube.offset((from + to) / 2.0)).length() <= chord_error
  }
}
