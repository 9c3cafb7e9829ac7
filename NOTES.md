# Notes

## Open questions about the spec
- **Can a stack branch?** It's taken to have one outline at each height. So an upright bottle holds
  one pool, and separate hollows appear when it's tilted. Two separate feet, or a dome in the middle
  of the floor, can't be described.
- **Is the bottle put down between sprays?** It's taken not to be. For each hold it's filled upright,
  tipped slowly, and sprayed at that tilt until the tube draws air. Standing it up would let trapped
  pools run together again, so a real bottle may strand less.
- **Best for which hold?** One tube has to serve them all, so the search takes the least mean amount
  stranded. A hold may be given a weight.
- **What does it mean to touch a pool?** The tube's mouth has to be in it. A pool that the tube only
  passes through is stranded.

## Rules that must always hold
1. An outline that crosses itself is refused by its number in the stack, and one that doesn't is
   never said to.
2. No perfume appears or vanishes: at every tilt the pools add up to the fill, and so do the amounts
   sprayed and stranded.
3. Each pool lies level, and perfume leaves a hollow only over its lip.
4. A pool that the tube doesn't touch is stranded, all of it.
5. The proposed tube stays inside the cavity.
6. The proposed tube bends no tighter than I allowed.
7. The proposed tube never strands more than a plain straight one would.
