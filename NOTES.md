# Notes

## Open questions about the spec
None.

## Rules that must always hold
1. An outline that crosses itself is refused by its number in the stack, and one that doesn't is
   never said to.
2. A fill that's more than the cavity holds is refused.
3. No perfume appears or vanishes: at every tilt the pools add up to the fill, and so do the amounts
   sprayed and stranded.
4. Each pool lies level, and perfume leaves a hollow only over its lip.
5. A pool that the tube's mouth isn't in is stranded, all of it, even if the tube passes through it.
6. An upright bottle's pool is never said to be cut off from the tube.
7. The capacity, the pools at every tilt and the tube's clearance all use the same facets. Every tube in
   a reported batch stays inside those, and inside the true twisted panels too. That's at every length and
   turn allowed, and not only at the samples. It goes for the batch of a length to order as well.
8. A reported tube, whether proposed or mine, bends no tighter than I allowed.
9. The proposed tube's worst is never more than that of a straight tube whose batch slides in. With no
   cut or swing, a tube's worst is what it strands.
10. A proposed tube that I give back by `use` is accepted, with the same figures.
11. A `step` only adds the Order row to a report, and a length to order is always one of the supplier's.
12. A twisted bottle's capacity, fill line and air space are those of its twisted panels, whichever way
    it twists. Only a wall whose panels would cross is folded instead, and a report that rests on one
    says so, by the outlines' numbers.
13. The wall is vertical along a stretch that neighboring outlines share, within README.md's limits. Two
    outlines of the same shape, one straight over the other, hold their area times their height, however
    their sides are divided by corners.
14. Perfume crosses a flat step only where its two outlines overlap, whatever the step's height.
15. The same design always gets the same report. It gets the same volumes and pools when it's shifted,
    turned or mirrored along with its holds.

## Other rules that a user would notice

### The design
- A stack doesn't branch: it has one outline at each height. So an upright bottle holds one pool, and
  two separate feet, or a dome in the middle of the floor, can't be described.
- An outline that only touches itself counts as crossing itself. Every bad outline is named at once.
- A `#` starts a comment, even in a name. Within a name, a run of plain spaces and tabs becomes one
  space.
- Lengths in a design are rounded to 0.001 mm, and have to be within 10 m of zero, which keeps the
  test for crossing exact.
- My tube's length, radius and start may be up to 1,000 km, since a proposed radius can be over 10 m.
- The ranges of `cut`, `swing` and `use` apply to a number as it's written, before it's rounded. A
  measure that's halfway between two tenths is rounded away from zero.

### The walls
- Of two pairings that are about as good, the one that holds less is taken. Two outlines for which no
  sound wall is found are refused by their numbers.
- If the best pairing leans over a shared stretch, a stretch that ends partway along an edge gets a corner
  there, and what lies between stretches is paired again. But a part that joins two stretches without
  making them lean keeps its pairing, and a corner that's cut or rounded off in one outline is joined to
  the other's sharp corner.
- A corner that's added for a stretch doesn't change how the next wall is paired. It may move that wall's
  facets by up to 0.003 mm.
- A wall that's vertical along its shared stretches is taken even if it has to be folded.
- Only the pairing that's built counts for the warning on a folded wall. If one is given up for another
  that has no twisted panel, there's no warning. Nor does a refusal have any.

### The perfume
- The bottle isn't put down between sprays. For each hold it's filled upright, tipped, and sprayed at that
  tilt until the level falls to the center of the mouth. Standing it up would let trapped pools run
  together again, so a real bottle may strand less.
- The bottle is tipped in steps of 1°, and of 1/64° where a pool divides or slides along a wall. That
  can put a trapped pool out by a few hundredths of a ml. A fill that barely covers the floor takes
  shorter steps.
- Perfume that overflows takes the steepest way down the glass. Over two lips of the same height, it all
  goes one way.
- Nothing clings to the glass, and the tube neither displaces nor holds perfume.
- A pool that doesn't feed the tube is "below the mouth" if the mouth is in its hollow, or over that hollow
  and no other. Otherwise it's "cut off from the tube". A level ledge holds nothing, so it isn't a hollow.

### The tube
- The tube's end counts as rounded, so the mouth stays at least the tube's radius from the glass.
- A tube leans by at most 90°, and its bend's radius is always more than its own radius.
- A tube's measures are in steps of 0.1 mm and 0.1°, and it's checked as printed.
- Of tubes whose worst is within 1% or 0.002 ml of the least found, the least lean found is proposed.
- A bent tube has to save more, at worst, than 0.1 mm of the straight one's length is worth.
- If my bent tube's batch fits and no straight one's does, the report has no row for the best straight one.
- When my tube is too close to the glass, the refusal names the batch's longest length, and the least
  turn in tenths of a degree at which it is. If there's none, it names a finer turn, at which the tube
  may only be within the extra gap that a swing asks for.
