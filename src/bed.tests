// The corner of a cube of side 6, cut off and stood on one of its right-angled faces.
fn pyramid() -> Bed {
  var bed = Bed()
  bed.add(Facet { low: 0.0, middle: 0.0, high: 0.0, area: 18.0 })
  bed.add(Facet { low: 0.0, middle: 0.0, high: 6.0, area: -18.0 })
  bed
}

test "a pyramid on its base fills as the cube of what's left" {
  level = each(0.0, 1.0, 3.0, 6.0)
  expect pyramid().volume(level).is_near(36.0 - (6.0 - level).powi(3) / 6.0, 1e-12)
  expect pyramid().level(31.5, 0.0, 6.0).is_near(3.0, 1e-8)
}

test "a pyramid on its tip fills as the cube of the depth" {
  var bed = Bed()
  bed.add(Facet { low: 0.0, middle: 6.0, high: 6.0, area: 18.0 })
  expect bed.volume(3.0) == 4.5
}

test "joined beds hold what both did" {
  level = each(2.0, 5.0, 7.0)
  expect pyramid().join(pyramid(), 2.0).volume(level).is_near(2.0 * pyramid().volume(level), 1e-12)
}

test "a bed holds what its facets do one by one" (corners: List<[u8; 3]>, level: u8) {
  var bed = Bed(), expected = 0.0
  for heights in corners.map(it => it.sorted()).sorted() {
    facet = Facet {
      low: F64(heights[0]),
      middle: F64(heights[1]),
      high: F64(heights[2]),
      area: 1.5,
    }

    bed.add(facet)
    if facet.low < F64(level) { expected += facet.area * facet.mean_depth(F64(level)) }
  }

  expect (bed.volume(F64(level)) - expected).abs() < 1e-8
}
