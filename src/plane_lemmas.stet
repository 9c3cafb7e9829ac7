// Why `Edge.meets` is true exactly when two edges share a point.
part of plane

proof fn end_on_edge(one: Edge, other: Edge) {
  claim if one.has(other.from) or one.has(other.to) {
    share_a_point(one, other) and share_a_point(other, one)
  }

  end = if one.has(other.from) { other.from } else { other.to }
  is_upright = one.from.x == one.to.x
  s = if is_upright { (end.y - one.from.y).abs() } else { (end.x - one.from.x).abs() }
  whole =
    max(1, if is_upright { (one.to.y - one.from.y).abs() } else { (one.to.x - one.from.x).abs() })
  t = if one.has(other.from) { 0 } else { whole }
  prove if one.has(end) {
    meet_at(one, other, s, t, whole) and meet_at(other, one, t, s, whole)
  }
}

spec fn seem_to_meet(one: Edge, other: Edge) -> Bool {
  s = turn(other.from, other.to, one.from)
  t = turn(one.from, other.from, one.to)
  whole = s - turn(other.from, other.to, one.to)
  if whole > 0 { return 0 <= s <= whole and 0 <= t <= whole }
  if whole < 0 { return whole <= s <= 0 and whole <= t <= 0 }
  one.has(other.from) or one.has(other.to) or other.has(one.from) or other.has(one.to)
}

proof fn meeting_is_seen(one: Edge, other: Edge, s: Int, t: Int, whole: Int) {
  claim if meet_at(one, other, s, t, whole) { seem_to_meet(one, other) }

  if not meet_at(one, other, s, t, whole) { return }
  along_one = turn(other.from, other.to, one.from)
  along_other = turn(one.from, other.from, one.to)
  slant = along_one - turn(other.from, other.to, one.to)

  // Where the edges aren't parallel, the shared point is where their lines cross.
  prove along_one * whole == slant * s
  prove along_other * whole == slant * t
  same_fraction(along_one, slant, s, whole)    // It's on this edge,
  same_fraction(along_other, slant, t, whole)  // and on the other.
  if slant != 0 { return }

  // Otherwise they overlap along each axis.
  spans_overlap(one.from.x, one.to.x, other.from.x, other.to.x, s, t, whole)
  spans_overlap(one.from.y, one.to.y, other.from.y, other.to.y, s, t, whole)

  // Both ends of the other edge are on this one's line.
  prove turn(one.from, one.to, other.from) == 0 and turn(one.from, one.to, other.to) == 0

  // The same holds the other way around.
  prove turn(other.from, other.to, one.from) == 0 and turn(other.from, other.to, one.to) == 0

  // So whichever end lies in the overlap is on the other edge.
  prove seem_to_meet(one, other) by {
    one_axis_is_enough(one, other.from)
    one_axis_is_enough(one, other.to)
    one_axis_is_enough(other, one.from)
    one_axis_is_enough(other, one.to)
  }
}

proof fn same_fraction(part: Int, total: Int, s: Int, whole: Int) {
  require whole > 0, 0 <= s <= whole, part * whole == total * s
  claim min(0, total) <= part <= max(0, total)
}

proof fn spans_overlap(a: Int, b: Int, c: Int, d: Int, s: Int, t: Int, whole: Int) {
  require whole > 0, 0 <= s <= whole, 0 <= t <= whole
  require a * whole + (b - a) * s == c * whole + (d - c) * t
  claim min(a, b) <= max(c, d) and min(c, d) <= max(a, b)
}

proof fn one_axis_is_enough(edge: Edge, point: Point) {
  require turn(edge.from, edge.to, point) == 0
  claim if edge.from.x != edge.to.x
      and min(edge.from.x, edge.to.x) <= point.x <= max(edge.from.x, edge.to.x) {
    edge.has(point)
  }

  claim if edge.from.y != edge.to.y
      and min(edge.from.y, edge.to.y) <= point.y <= max(edge.from.y, edge.to.y) {
    edge.has(point)
  }
}
