# Reviews

## 2027-01-08, at 8d36dfc

One bug was found. None was found in `step`, `cut`, `swing` or `use`.

### Bug: a straight-sided bottle holds too little when one outline has extra corners along its sides

    fill 69.9
    tube 1.6
    bend 20
    hold 0
    outline 0
      20 -10; 20 10; 10 20; -10 20; -20 10; -20 -10; -10 -20; 10 -20
    outline 50
      20 -10; 20 -5; 20 0; 20 5; 20 10; 17.5 12.5; 15 15; 12.5 17.5; 10 20
      5 20; 0 20; -5 20; -10 20; -20 10; -20 -10; -10 -20; 10 -20

**The right answer** is a report with a capacity of 70.000 ml. Both outlines are the same octagon of
1,400 mm², one straight over the other, and the upper one's nine extra corners lie exactly on its sides.
README.md allows different numbers of corners, and says that they're paired by where they lie.

**The program** exits with 1: "the fill doesn't fit: the cavity holds 69.583 ml". With `fill 35` it
reports that capacity with no warning, and a fill line of 25.15 mm, not 25.00. Take out the corner
`20 -5`, which doesn't change the shape, and it gives 70.000 ml and 25.00 mm.

The largest error seen was 2.7%: 57.281 ml for 58.900, and for 30 ml a fill line of 26.20 mm, not 25.47.

    outline 0
      20 0; 17 10; 10 17; 0 20; -10 17; -17 10; -20 0; -17 -10; -10 -17; 0 -20; 10 -17; 17 -10
    outline 50
      20 0; 17 10; 10 17; 0 20; -1 19.7; -2 19.4; -3 19.1; -4 18.8; -5 18.5; -6 18.2; -7 17.9
      -8 17.6; -9 17.3; -10 17; -17 10; -17.3 9; -17.6 8; -17.9 7; -18.2 6; -18.5 5; -18.8 4
      -19.1 3; -19.4 2; -19.7 1; -20 0; -18.5 -5; -17 -10; -10 -17; 0 -20; 10 -17; 17 -10

It's rare: about 3 in 1,000 prisms of roundish outlines with extra corners on some of their sides.

### Known gaps that could hurt a user, for the owner to decide
README.md or NOTES.md names each of these, and the owner has settled some. They're what was seen today.
- **A copy that's turned by 45° gets another wall, with no warning.** Take the outline at height 14 in
  examples/coeur.txt, and a turned copy 40 mm over it. At 44.9° it holds 41.528 ml, and at 45°, which a
  designer is likelier to write, 45.155 ml. At 41° it holds 42.239 ml, or 45.427 rounded to whole mm.
- **A shoulder that's just over 0.1 mm high drains a trapped pool, with no warning.** In
  `horseshoe_with_shoulder` of src/main.tests, the cut-off pool is 5.118 ml with the neck at 20.1,
  3.763 ml at 20.101, and 3.809 ml at 20.5.
- **"No tube fits" can be said when a bent one does.** This is refused, but is reported once
  `use 44 lean 38.7 toward 0 radius 3.3 start 0` is added. The message could say "no straight tube".

      fill 10
      tube 1.6
      bend 3
      cut 5
      hold 0
      pump 0 0
      outline 0
        6 -15; 40 -15; 40 15; 6 15
      outline 30
        6 -15; 40 -15; 40 15; 6 15
      outline 30.001
        -5 -15; 40 -15; 40 15; -5 15
      outline 40
        -5 -15; 40 -15; 40 15; -5 15

- **A coarse step can order a tube that's far from the best that the supplier could cut.** In a box of
  40 × 30 × 50 mm, with `fill 40`, `tube 1.6`, `bend 10` and `hold 0`, `step 10` orders 40.0 mm, which
  strands 12.000 ml. `use 60 lean 89.2 toward 325.6 radius 10 start 39.1` strands 0.992 ml.
- **A length to order can't always be given back to see its pools.** In that box, with `step 2.5`,
  `use 48.8 lean 18.2 toward 0 radius 10.4 start 44.4` orders 47.5 mm. That ends within the bend, so
  `use` refuses it.
- **The search can miss a better bent tube.** A search about ten times as long did clearly better in 1 of
  55 drawn designs: 0.483 ml at worst, against 0.624, of a 14.6 ml fill.
- **A stream that meets a ridge head on all goes one way.** A heart over a waist, held at 120° along its
  axis, got all 5 ml in one lobe, and at half a degree to the side got it all in the other.

### What else was tried, and held
- 360 drawn designs with steps, twists, folds, cuts and swings. None panicked. Each proposal gave the
  same report when given back without its `step`, but for the heading and the Order row. Each length to
  order stranded the same by `use`, where that takes it. A mirrored design's worst was close, and was
  over 5% out just once: 0.805 ml against 0.890.
- 344 full bottles against a model made of 0.25 mm cubes. Capacities and amounts stranded agreed as
  closely as the cubes allow. At sampled lengths and turns, up to the length to order, no tube came
  within its radius of the glass.
- 3,454 partly filled bottles against tipping in steps of 0.02°. No pool was out by over 0.06 ml.
- 114 proposed tubes at every 2° of their swing. None stranded more than its reported worst.
- The limits of `step`, ties, and steps with a cut. Odd numbers, an empty design, the same design twice,
  and a report given as a design were read rightly or refused. A design that's cut short among its last
  corners is read as the smaller outline, which can't be told from one that was meant.
- Outlines of 2,000 corners, fills of 0.001 ml, a 20 m bottle, and 325 holds with a cut and a swing. The
  slowest took 10 seconds.
