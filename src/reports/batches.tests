// Whole reports on a tube's batch, which `cut` and `swing` give, and on my own tube.
import server/scenarios
import ../main { refused, run_on, study }

// A flask that's 40 by 24 and 50 high, with these lines in its design.
fn flask_with(lines: [Str]) -> Text {
  corners = "-20 -12; 20 -12; 20 12; -20 12"
  "fill 40\ntube 1.6\n{lines.join("\n")}\noutline 0\n{corners}\noutline 50\n{corners}"
}

test "a cut is rounded up, and the tube is proposed that much shorter" {
  set_time_limit(120s)
  design = flask_with(["bend 10000", "cut 0,25", "pump 0 0", "hold 0"])
  expect study(design) == """
    Capacity   48.000 ml
    Fill       40.000 ml
    Fill line  41.67 mm, which is 8.33 mm below the top
    Air space  8.000 ml, 16.7% of the capacity
    Stranded   1.152 ml, 2.9% of the fill, on average over the holds
    At worst   1.440 ml, 3.6% of the fill, with the tube 48.5 mm long and turned by 0.0°

    Dip tube
      Length  48.8 mm, from the pump at (0.00, 0.00, 50.00)
      Lean    none: the tube is straight
      Mouth   (0.00, 0.00, 1.20)

    Held upright: 1.152 ml stranded, 2.9% of the fill
                     Pool     Level  Deepest point
      Full      40.000 ml  41.67 mm  (-20.00, -12.00, 0.00)  feeds the tube
      Stranded   1.152 ml   1.20 mm  (-20.00, -12.00, 0.00)  below the mouth

    """
}

test "upside down, the longest tube of the shortest batch is the worst" {
  set_time_limit(120s)
  design = flask_with(["bend 10000", "cut 1", "swing 180", "pump 0 0", "hold 180"])
  expect study(design) == """
    Capacity   48.000 ml
    Fill       40.000 ml
    Fill line  41.67 mm, which is 8.33 mm below the top
    Air space  8.000 ml, 16.7% of the capacity
    Stranded   1.056 ml, 2.6% of the fill, on average over the holds
    At worst   2.016 ml, 5.0% of the fill, with the tube 2.1 mm long and turned by 0.0°

    Dip tube
      Length  1.1 mm, from the pump at (0.00, 0.00, 50.00)
      Lean    none: the tube is straight
      Mouth   (0.00, 0.00, 48.90)

    Held at 180° toward 0°: 1.056 ml stranded, 2.6% of the fill
                     Pool     Level  Deepest point
      Full      40.000 ml  41.67 mm  (-20.00, -12.00, 50.00)  feeds the tube
      Stranded   1.056 ml   1.10 mm  (-20.00, -12.00, 50.00)  below the mouth

    """
}

test "my straight tube is reported as given, beside the best one" {
  design = flask_with(["bend 25", "use 47", "pump 0 0", "hold 30 toward 20"])
  expect study(design) == """
    Capacity   48.000 ml
    Fill       40.000 ml
    Fill line  41.67 mm, which is 8.33 mm below the top
    Air space  8.000 ml, 16.7% of the capacity
    Stranded   4.285 ml, 10.7% of the fill, on average over the holds
               The best straight tube, 49.1 mm long, would strand 3.095 ml.

    Dip tube, as given
      Length  47.0 mm, from the pump at (0.00, 0.00, 50.00)
      Lean    none: the tube is straight
      Mouth   (0.00, 0.00, 3.00)

    Held at 30° toward 20°: 4.285 ml stranded, 10.7% of the fill
                     Pool     Level  Deepest point
      Full      40.000 ml  47.72 mm  (20.00, 12.00, 0.00)  feeds the tube
      Stranded   4.285 ml  14.05 mm  (20.00, 12.00, 0.00)  below the mouth

    """
}

test "the best straight tube has no row of its own if it's the one that I give" {
  text = study(flask_with(["bend 25", "cut 0.5", "use 48.6", "hold 0"]))
  expect text.contains("Dip tube, as given") and not text.contains("best straight")
}

test "my bent tube's worst may be cut short within its bend" {
  design = flask_with([
    "bend 10",
    "cut 2",
    "swing 25",
    "use 50 lean 70 toward -5 radius 12 start 35",
    "pump 0 0",
    "hold 0",
    "hold 40 toward 20 weight 3",
  ])
  expect study(design) == """
    Capacity   48.000 ml
    Fill       40.000 ml
    Fill line  41.67 mm, which is 8.33 mm below the top
    Air space  8.000 ml, 16.7% of the capacity
    Stranded   2.879 ml, 7.2% of the fill, on average over the holds
    At worst   4.294 ml, 10.7% of the fill, with the tube 48.0 mm long and turned by -25.0°
               The best straight tube, 47.1 mm long, would strand 6.098 ml at worst.

    Dip tube, as given
      Length  50.0 mm, from the pump at (0.00, 0.00, 50.00)
      Lean    70.0° toward 355.0°
      Bend    radius 12.0 mm, starting 35.0 mm below the pump
      Mouth   (8.18, -0.72, 3.61)

    Held upright: 3.463 ml stranded, 8.7% of the fill
                     Pool     Level  Deepest point
      Full      40.000 ml  41.67 mm  (-20.00, -12.00, 0.00)  feeds the tube
      Stranded   3.463 ml   3.61 mm  (-20.00, -12.00, 0.00)  below the mouth

    Held at 40° toward 20°, weight 3: 2.684 ml stranded, 6.7% of the fill
                     Pool     Level  Deepest point
      Full      40.000 ml  47.60 mm  (20.00, 12.00, 0.00)  feeds the tube
      Stranded   2.684 ml  12.70 mm  (20.00, 12.00, 0.00)  below the mouth

    """
}

test "with any turn allowed, my tube's worst is where it faces away" {
  design = """
    fill 50
    tube 1.6
    bend 20
    cut 0.5
    swing 180
    use 40 lean 25 toward 303 radius 20 start 12
    pump 0 0
    hold 45
    outline 0
      -20 -20; 24 -20; 24 -9; 14 0; 22 9; 22 20; -20 20
    outline 40
      -20 -20; 24 -20; 24 -9; 14 0; 22 9; 22 20; -20 20
    """
  expect study(design) == """
    Capacity   65.560 ml
    Fill       50.000 ml
    Fill line  30.51 mm, which is 9.49 mm below the top
    Air space  15.560 ml, 23.7% of the capacity
    Stranded   6.369 ml, 12.7% of the fill, on average over the holds
    At worst   22.356 ml, 44.7% of the fill, with the tube 39.5 mm long and turned by -120.0°
               The best straight tube, 38.6 mm long, would strand 10.640 ml at worst.

    Dip tube, as given
      Length  40.0 mm, from the pump at (0.00, 0.00, 40.00)
      Lean    25.0° toward 303.0°
      Bend    radius 20.0 mm, starting 12.0 mm below the pump
      Mouth   (5.46, -8.40, 2.08)

    Held at 45° toward 0°: 6.369 ml stranded, 12.7% of the fill
                     Pool     Level  Deepest point
      Full      50.000 ml  39.67 mm  (24.00, -20.00, 0.00)  feeds the tube
      Stranded   6.369 ml  14.58 mm  (24.00, -20.00, 0.00)  below the mouth

    """
}

test "my tube is refused if it would swing through a fin between two samples" with scenarios {
  design = """
    fill 200
    tube 1.6
    bend 20
    swing 10
    use 50 lean 45 toward 0 radius 20 start 0
    pump 0 0
    hold 30
    outline 0
      -40 -40; 40 -40; 40 3; 24 2.1; 40 4; 40 40; -40 40
    outline 50
      -40 -40; 40 -40; 40 3; 24 2.1; 40 4; 40 40; -40 40
    """
  expect run_on(design)
    == refused("the given tube is too close to the glass when it's 50.0 mm long and turned by 3.1°")
}

test "my tube is refused if its longest would be too close to the floor" with scenarios {
  design = flask_with(["bend 25", "cut 0.5", "use 48.8", "pump 0 0", "hold 0"])
  expect run_on(design)
    == refused("the given tube is too close to the glass when it's 49.3 mm long and turned by 0.0°")
}

test "my tube is refused if it bends too tightly" with scenarios {
  design = flask_with([
    "bend 25",
    "use 45 lean 15 toward 20 radius 24.9 start 5",
    "pump 0 0",
    "hold 30 toward 20",
  ])
  expect run_on(design)
    == refused("the given tube bends tighter than allowed: its radius has to be at least 25.0 mm")
}

test "where only a bent tube fits, the refusal is of straight ones, and says what to try"
    with scenarios {
  design = """
    fill 10
    tube 1.6
    bend 3
    cut 5
    hold 0
    pump 0 0
    outline 0
      6 -15; 40 -15; 40 15; 6 15
    outline 30
      6 -15; 40 -15; 40 15; 6 15
    outline 30.001
      -5 -15; 40 -15; 40 15; -5 15
    outline 40
      -5 -15; 40 -15; 40 15; -5 15
    """
  reason = "the glass is too close to the pump for this diameter and cut"
  expect run_on(design)
    == refused("no straight tube fits: {reason}. You can try a bent one with `use`")

  expect study("{design}\nuse 44 lean 38.7 toward 0 radius 3.3 start 0").contains("as given")
}

test "my bent tube is reported with no straight one, if none fits" {
  design = """
    fill 4.8
    tube 2
    bend 2
    cut 1.5
    use 12 lean 90 toward 30 radius 2 start 0
    hold 40 toward 30
    outline 0
      -20 -20; 20 -20; 20 20; -20 20
    outline 4
      -20 -20; 20 -20; 20 20; -20 20
    """
  expect study(design) == """
    Capacity   6.400 ml
    Fill       4.800 ml
    Fill line  3.00 mm, which is 1.00 mm below the top
    Air space  1.600 ml, 25.0% of the capacity
    Stranded   1.260 ml, 26.3% of the fill, on average over the holds
    At worst   1.499 ml, 31.2% of the fill, with the tube 10.5 mm long and turned by 0.0°

    Dip tube, as given
      Length  12.0 mm, from the pump at (0.00, 0.00, 4.00)
      Lean    90.0° toward 30.0°
      Bend    radius 2.0 mm, starting 0.0 mm below the pump
      Mouth   (9.40, 5.43, 2.00)

    Held at 40° toward 30°: 1.260 ml stranded, 26.3% of the fill
                    Pool     Level  Deepest point
      Full      4.800 ml  24.72 mm  (20.00, 20.00, 0.00)  feeds the tube
      Stranded  1.260 ml  12.11 mm  (20.00, 20.00, 0.00)  below the mouth

    """
}
