# Reviews

## 2027-01-09, at 8d41fad

This looked where the review below didn't. Three bugs were found: two wrong capacities, and a wrong label.
The bug in the review below is still open.

### Bug 1: a narrow groove that fades out takes away more than the whole groove would

    fill 36
    tube 1.6
    bend 20
    hold 0
    outline 0
      -20 -10; 20 -10; 20 10; 1 10; 1 -5; -1 -5; -1 10; -20 10
    outline 50
      -20 -10; 20 -10; 20 10; -20 10

**The right answer** is a report with a capacity between 38.5 and 40 ml. It's a box of 40 ml, with a groove
2 mm wide that's gone by the top. Cut all the way up, the groove takes only 1.5 ml. README.md doesn't fix
the exact figure, but with `1 10; -1 10` added to the upper outline, which keeps its shape, it's 39.250 ml.

**The program** exits with 1: "the fill doesn't fit: the cavity holds 34.500 ml", which is 12% less. With
`fill 30` it gives that capacity with no warning, and a fill line of 44.14 mm, against 38.39.

It isn't rare. Of 18 square or V-shaped grooves in the middle of that side, 2 to 14 mm wide and 3 to 15 deep,
12 held less than if they ran the whole way up.

### Bug 2: pulling one corner far out swells the wall beside it

    fill 65
    tube 1.6
    bend 20
    hold 0
    outline 0
      20 0; 17 10; 10 17; 0 20; -10 17; -17 10; -20 0; -17 -10; -10 -17; 0 -20; 10 -17; 17 -10
    outline 50
      40 0; 17 10; 10 17; 0 20; -10 17; -17 10; -20 0; -17 -10; -10 -17; 0 -20; 10 -17; 17 -10

**The right answer** is to refuse the fill, since the cavity holds 63.900 ml. Corners are paired by where
they lie, and eleven of the twelve are exactly over their partners. So the area grows evenly from 1,178 to
1,378 mm². The program agrees once the outline halfway up is added, with that corner at `30 0`.

**The program** accepts 65 ml, and reports a capacity of 65.417 ml with no warning. For 30 ml its fill line
is 23.90 mm, not 24.45. It's right with the corner as far out as `35 0`, and wrong from `36 0`.

With a circle of 48 corners and radius 20, and the same corner at `40 0`, it gives 65.604 ml for 63.959.
That's more than the 65.264 ml that it gives if the point runs the whole way down. Of 600 round or boxy
outlines with one corner moved, 110 were over 1% out.

### Bug 3: an upright bottle's one pool is called "cut off from the tube" when it's right under the mouth

    fill 1
    tube 1.6
    bend 20
    hold 0
    use 10
    outline 0
      -30 -10; -10 -30; 20 -10; -10 30
    outline 20
      -30 -10; -10 -30; 20 -10; -10 30
    outline 20.1
      -30 -20; 10 -20; 30 10; 30 30; 10 30
    outline 50
      -30 -20; 10 -20; 30 10; 30 30; 10 30

**The right answer** is "below the mouth". An upright bottle has no separate hollows, and the same report's
best straight tube goes straight down to the floor.

**The program** ends both of the pool's rows with "cut off from the tube", which blames the glass for a tube
that's only too short. With `use 35` it says "below the mouth". The amounts are right. It happened in 25 of
480 drawn stacks, and in some a mirror image gets the other label.

### Known gaps that could hurt a user, for the owner to decide
These are the four that the review below didn't try. README.md or NOTES.md names each.
- **The proposed tube can aim at a pool that only forms because perfume clings to an overhang.** Here
  0.923 ml spills over the waist from 124° on, and runs along the ledge into the groove at (40, 33). The
  tube is bent to reach that, and is said to strand 0.613 ml. If the stream fell instead, it would clear the
  groove by 5 mm or more and end at the lid, and that tube would strand all 1.5 ml. There's no warning.

      fill 1.5
      tube 1.6
      bend 3
      pump 15 0
      hold 150
      outline 0
        -5 -10; 15 -10; 15 0; 15 10; -5 10
      outline 20
        -5 -10; 15 -10; 15 0; 15 10; -5 10
      outline 20.1
        -5 -10; 3 -10; 5 0; 3 10; -5 10
      outline 25
        -5 -10; 3 -10; 5 0; 3 10; -5 10
      outline 25.1
        -5 -10; 40 -10; 40 0; 40 10; -5 10
      outline 33
        -5 -10; 40 -10; 40 0; 40 10; -5 10
      outline 33.1
        -5 -10; 25 -10; 25 0; 25 10; -5 10
      outline 60
        -5 -10; 25 -10; 25 0; 25 10; -5 10

- **The air space leaves out the tube.** examples/carre.txt with `fill 56.5` is given 0.038 ml of air, and a
  tube whose outside takes up 0.150 ml. Only NOTES.md says so, and not README.md.
- **Air passes any waist.** An hourglass whose waist is 0.1 mm wide drains all 10 ml through it at 180°.
- **A lopsided wall** did little harm in the one bottle tried. A square under a diamond, held at 100° toward
  30° and toward -30°, got levels of 17.00 and 17.04 mm.

### What else was tried, and held
- About 2,500 stacks drawn on a grid, so that edges and corners coincide, with flat steps, and mostly held at
  multiples of 45°. And about 850 twisted ones with cuts, swings, steps, and tubes that barely pass the top
  outline. About 2,600 in all got a report, and the rest were refused. None panicked. The slowest took 20
  seconds, with a tube 49 mm wide.
- 1,437 of the grid stacks, mirrored and shifted, and tipped 0.0001° less. The pools agreed to 0.05 ml, but
  for one stream that met a ridge head on, and six pools that divide at exactly 90°.
- 2,828 of them, partly filled, against tipping in steps of 1/32°. No pool was out by over 0.06 ml.
- 40 narrow horns, each built around a known bent tube. The proposal always came within 0.03 ml of that tube.
- README.md's times for 100 outlines of 200 corners. Round, fluted, spiral, quilted, ringed and noisy stacks
  took 4 to 8 seconds for five holds, and 11 with a swing of 15°. A flat step of 2,000 corners took 4.
- Twisted hearts with sharp cusps, and twisted slits down to 0.01 mm. None was folded or slow.
- Rectangles, rounded rectangles, ovals and D shapes, joined to each other and to circles. None was refused,
  or held under 94% of its convex hull.
- A design through a link, a pipe and an odd file name, with CRLF, a folder as the design, and a full disk.
  Every tenth of `cut` and `swing`, and every half tenth of a measure, by the same arithmetic outside it.

## 2027-01-08, at 8d36dfc

One bug was found. None was found in `step`, `cut`, `swing` or `use`.

### Bug: a straight-sided bottle holds too little when one outline has extra corners along its sides

    fill 69.9
    tube 1.6
    bend 20
    hold 0
    outline 0
      20 -10; 20 10; 10 20; -10 20; -20 10; -20 -10; -10 -20; 10 -20
    outline 50
      20 -10; 20 -5; 20 0; 20 5; 20 10; 17.5 12.5; 15 15; 12.5 17.5; 10 20
      5 20; 0 20; -5 20; -10 20; -20 10; -20 -10; -10 -20; 10 -20

**The right answer** is a report with a capacity of 70.000 ml. Both outlines are the same octagon of
1,400 mm², one straight over the other, and the upper one's nine extra corners lie exactly on its sides.
README.md allows different numbers of corners, and says that they're paired by where they lie.

**The program** exits with 1: "the fill doesn't fit: the cavity holds 69.583 ml". With `fill 35` it
reports that capacity with no warning, and a fill line of 25.15 mm, not 25.00. Take out the corner
`20 -5`, which doesn't change the shape, and it gives 70.000 ml and 25.00 mm.

The largest error seen was 2.7%: 57.281 ml for 58.900, and for 30 ml a fill line of 26.20 mm, not 25.47.

    outline 0
      20 0; 17 10; 10 17; 0 20; -10 17; -17 10; -20 0; -17 -10; -10 -17; 0 -20; 10 -17; 17 -10
    outline 50
      20 0; 17 10; 10 17; 0 20; -1 19.7; -2 19.4; -3 19.1; -4 18.8; -5 18.5; -6 18.2; -7 17.9
      -8 17.6; -9 17.3; -10 17; -17 10; -17.3 9; -17.6 8; -17.9 7; -18.2 6; -18.5 5; -18.8 4
      -19.1 3; -19.4 2; -19.7 1; -20 0; -18.5 -5; -17 -10; -10 -17; 0 -20; 10 -17; 17 -10

It's rare: about 3 in 1,000 prisms of roundish outlines with extra corners on some of their sides.

### Known gaps that could hurt a user, for the owner to decide
README.md or NOTES.md names each of these, and the owner has settled some. They're what was seen today.
- **A copy that's turned by 45° gets another wall, with no warning.** Take the outline at height 14 in
  examples/coeur.txt, and a turned copy 40 mm over it. At 44.9° it holds 41.528 ml, and at 45°, which a
  designer is likelier to write, 45.155 ml. At 41° it holds 42.239 ml, or 45.427 rounded to whole mm.
- **A shoulder that's just over 0.1 mm high drains a trapped pool, with no warning.** In
  `horseshoe_with_shoulder` of src/main.tests, the cut-off pool is 5.118 ml with the neck at 20.1,
  3.763 ml at 20.101, and 3.809 ml at 20.5.
- **"No tube fits" can be said when a bent one does.** This is refused, but is reported once
  `use 44 lean 38.7 toward 0 radius 3.3 start 0` is added. The message could say "no straight tube".

      fill 10
      tube 1.6
      bend 3
      cut 5
      hold 0
      pump 0 0
      outline 0
        6 -15; 40 -15; 40 15; 6 15
      outline 30
        6 -15; 40 -15; 40 15; 6 15
      outline 30.001
        -5 -15; 40 -15; 40 15; -5 15
      outline 40
        -5 -15; 40 -15; 40 15; -5 15

- **A coarse step can order a tube that's far from the best that the supplier could cut.** In a box of
  40 × 30 × 50 mm, with `fill 40`, `tube 1.6`, `bend 10` and `hold 0`, `step 10` orders 40.0 mm, which
  strands 12.000 ml. `use 60 lean 89.2 toward 325.6 radius 10 start 39.1` strands 0.992 ml.
- **A length to order can't always be given back to see its pools.** In that box, with `step 2.5`,
  `use 48.8 lean 18.2 toward 0 radius 10.4 start 44.4` orders 47.5 mm. That ends within the bend, so
  `use` refuses it.
- **The search can miss a better bent tube.** A search about ten times as long did clearly better in 1 of
  55 drawn designs: 0.483 ml at worst, against 0.624, of a 14.6 ml fill.
- **A stream that meets a ridge head on all goes one way.** A heart over a waist, held at 120° along its
  axis, got all 5 ml in one lobe, and at half a degree to the side got it all in the other.

### What else was tried, and held
- 360 drawn designs with steps, twists, folds, cuts and swings. None panicked. Each proposal gave the
  same report when given back without its `step`, but for the heading and the Order row. Each length to
  order stranded the same by `use`, where that takes it. A mirrored design's worst was close, and was
  over 5% out just once: 0.805 ml against 0.890.
- 344 full bottles against a model made of 0.25 mm cubes. Capacities and amounts stranded agreed as
  closely as the cubes allow. At sampled lengths and turns, up to the length to order, no tube came
  within its radius of the glass.
- 3,454 partly filled bottles against tipping in steps of 0.02°. No pool was out by over 0.06 ml.
- 114 proposed tubes at every 2° of their swing. None stranded more than its reported worst.
- The limits of `step`, ties, and steps with a cut. Odd numbers, an empty design, the same design twice,
  and a report given as a design were read rightly or refused. A design that's cut short among its last
  corners is read as the smaller outline, which can't be told from one that was meant.
- Outlines of 2,000 corners, fills of 0.001 ml, a 20 m bottle, and 325 holds with a cut and a swing. The
  slowest took 10 seconds.
