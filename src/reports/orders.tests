// Whole reports with a `step` line, which adds the length to order.
import server/scenarios
import ../main { refused, run_on, study }

// A flask that's 40 by 30 and 50 high. These lines of its design start at line 3.
fn flask_with(lines: [Str]) -> Text {
  corners = "-20 -15; 20 -15; 20 15; -20 15"
  "fill 40\ntube 1.6\n{lines.join("\n")}\noutline 0\n{corners}\noutline 50\n{corners}"
}

test "a proposed tube gets a length to order" {
  set_time_limit(120s)
  design = flask_with(["bend 10000", "hold 0", "step 1"])
  expect study(design) == """
    Capacity   60.000 ml
    Fill       40.000 ml
    Fill line  33.33 mm, which is 16.67 mm below the top
    Air space  20.000 ml, 33.3% of the capacity
    Stranded   1.080 ml, 2.7% of the fill, on average over the holds

    Dip tube
      Length  49.1 mm, from the pump at (0.00, 0.00, 50.00)
      Lean    none: the tube is straight
      Mouth   (0.00, 0.00, 0.90)
      Order   49.0 mm, which would strand 1.200 ml

    Held upright: 1.080 ml stranded, 2.7% of the fill
                     Pool     Level  Deepest point
      Full      40.000 ml  33.33 mm  (-20.00, -15.00, 0.00)  feeds the tube
      Stranded   1.080 ml   0.90 mm  (-20.00, -15.00, 0.00)  below the mouth

    """
}

test "my tube's length to order may be longer than it is" {
  design = flask_with(["bend 10", "hold 30 toward 40", "use 44", "step 2,5"])
  expect study(design) == """
    Capacity   60.000 ml
    Fill       40.000 ml
    Fill line  33.33 mm, which is 16.67 mm below the top
    Air space  20.000 ml, 33.3% of the capacity
    Stranded   7.804 ml, 19.5% of the fill, on average over the holds
               The best straight tube, 49.1 mm long, would strand 3.571 ml.

    Dip tube, as given
      Length  44.0 mm, from the pump at (0.00, 0.00, 50.00)
      Lean    none: the tube is straight
      Mouth   (0.00, 0.00, 6.00)
      Order   45.0 mm, which would strand 6.847 ml

    Held at 30° toward 40°: 7.804 ml stranded, 19.5% of the fill
                     Pool     Level  Deepest point
      Full      40.000 ml  41.35 mm  (20.00, 15.00, 0.00)  feeds the tube
      Stranded   7.804 ml  17.68 mm  (20.00, 15.00, 0.00)  below the mouth

    """
}

test "of two lengths that are as near, the shorter is ordered" {
  design = flask_with(["bend 10", "hold 0", "hold 25 toward 30 weight 3", "use 45", "step 2"])
  expect study(design) == """
    Capacity   60.000 ml
    Fill       40.000 ml
    Fill line  33.33 mm, which is 16.67 mm below the top
    Air space  20.000 ml, 33.3% of the capacity
    Stranded   6.377 ml, 15.9% of the fill, on average over the holds
               The best straight tube, 49.1 mm long, would strand 2.628 ml.

    Dip tube, as given
      Length  45.0 mm, from the pump at (0.00, 0.00, 50.00)
      Lean    none: the tube is straight
      Mouth   (0.00, 0.00, 5.00)
      Order   44.0 mm, which would strand 7.430 ml

    Held upright: 6.000 ml stranded, 15.0% of the fill
                     Pool     Level  Deepest point
      Full      40.000 ml  33.33 mm  (-20.00, -15.00, 0.00)  feeds the tube
      Stranded   6.000 ml   5.00 mm  (-20.00, -15.00, 0.00)  below the mouth

    Held at 25° toward 30°, weight 3: 6.503 ml stranded, 16.3% of the fill
                     Pool     Level  Deepest point
      Full      40.000 ml  40.70 mm  (20.00, 15.00, 0.00)  feeds the tube
      Stranded   6.503 ml  15.02 mm  (20.00, 15.00, 0.00)  below the mouth

    """
}

test "the Order row is shown even if the length is the same" {
  design = flask_with([
    "bend 10",
    "hold 30 toward 20",
    "use 48 lean 20 toward 25 radius 10 start 5",
    "step 0.3",
  ])
  expect study(design) == """
    Capacity   60.000 ml
    Fill       40.000 ml
    Fill line  33.33 mm, which is 16.67 mm below the top
    Air space  20.000 ml, 33.3% of the capacity
    Stranded   1.508 ml, 3.8% of the fill, on average over the holds
               The best straight tube, 49.1 mm long, would strand 3.898 ml.

    Dip tube, as given
      Length  48.0 mm, from the pump at (0.00, 0.00, 50.00)
      Lean    20.0° toward 25.0°
      Bend    radius 10.0 mm, starting 5.0 mm below the pump
      Mouth   (12.79, 5.97, 4.45)
      Order   48.0 mm, which would strand 1.508 ml

    Held at 30° toward 20°: 1.508 ml stranded, 3.8% of the fill
                     Pool     Level  Deepest point
      Full      40.000 ml  40.83 mm  (20.00, 15.00, 0.00)  feeds the tube
      Stranded   1.508 ml   8.79 mm  (20.00, 15.00, 0.00)  below the mouth

    """
}

test "with a cut and a swing, the worst is sampled around the length to order" {
  design = flask_with([
    "bend 10",
    "hold 30 toward 20 weight 2",
    "hold 0",
    "cut 0.5",
    "swing 15",
    "use 46.6 lean 25 toward 20 radius 12 start 10",
    "step 4",
  ])
  expect study(design) == """
    Capacity   60.000 ml
    Fill       40.000 ml
    Fill line  33.33 mm, which is 16.67 mm below the top
    Air space  20.000 ml, 33.3% of the capacity
    Stranded   4.165 ml, 10.4% of the fill, on average over the holds
    At worst   4.645 ml, 11.6% of the fill, with the tube 46.1 mm long and turned by 15.0°
               The best straight tube, 48.6 mm long, would strand 3.811 ml at worst.

    Dip tube, as given
      Length  46.6 mm, from the pump at (0.00, 0.00, 50.00)
      Lean    25.0° toward 20.0°
      Bend    radius 12.0 mm, starting 10.0 mm below the pump
      Mouth   (13.51, 4.92, 6.50)
      Order   48.0 mm, which would strand 3.601 ml at worst

    Held at 30° toward 20°, weight 2: 2.346 ml stranded, 5.9% of the fill
                     Pool     Level  Deepest point
      Full      40.000 ml  40.83 mm  (20.00, 15.00, 0.00)  feeds the tube
      Stranded   2.346 ml  10.40 mm  (20.00, 15.00, 0.00)  below the mouth

    Held upright: 7.804 ml stranded, 19.5% of the fill
                     Pool     Level  Deepest point
      Full      40.000 ml  33.33 mm  (-20.00, -15.00, 0.00)  feeds the tube
      Stranded   7.804 ml   6.50 mm  (-20.00, -15.00, 0.00)  below the mouth

    """
}

test "the length to order may end within the bend" {
  design = flask_with([
    "bend 10",
    "hold 35 toward 10",
    "use 46 lean 60 toward 10 radius 15 start 30",
    "step 8.6",
  ])
  expect study(design) == """
    Capacity   60.000 ml
    Fill       40.000 ml
    Fill line  33.33 mm, which is 16.67 mm below the top
    Air space  20.000 ml, 33.3% of the capacity
    Stranded   5.067 ml, 12.7% of the fill, on average over the holds
               The best straight tube, 49.1 mm long, would strand 4.719 ml.

    Dip tube, as given
      Length  46.0 mm, from the pump at (0.00, 0.00, 50.00)
      Lean    60.0° toward 10.0°
      Bend    radius 15.0 mm, starting 30.0 mm below the pump
      Mouth   (7.64, 1.35, 6.86)
      Order   43.0 mm, which would strand 7.594 ml

    Held at 35° toward 10°: 5.067 ml stranded, 12.7% of the fill
                     Pool     Level  Deepest point
      Full      40.000 ml  40.10 mm  (20.00, 15.00, 0.00)  feeds the tube
      Stranded   5.067 ml  13.97 mm  (20.00, 15.00, 0.00)  below the mouth

    """
}

// 50 mm is nearer to 49.1, but would touch the floor.
test "a length that doesn't clear the glass isn't ordered" {
  expect study(flask_with(["bend 10", "hold 0", "use 49.1", "step 2.5"]))
    .contains("  Order   47.5 mm, which would strand 3.000 ml\n")
}

test "with no length to order, the row says so, and the exit status is still 0" with scenarios {
  square = "0 0; 10 0; 10 10; 0 10"
  design =
    "fill 0.5\ntube 2\nbend 10\nhold 0\nuse 8\nstep 10\noutline 0\n{square}\noutline 10\n{square}"
  run = run_on(design)
  expect run.exit_code == 0 and run.stderr == ""
  expect run.stdout.contains("  Mouth   (5.00, 5.00, 2.00)\n  Order   none\n\n")
}

test "a step that isn't in whole tenths, or is given twice, is refused by its line" with scenarios {
  (lines, problem) = each(
    ("step 1.5875", "line 5: the step must be a whole number of tenths, but is 1.5875"),
    ("step 1\nstep 1", "line 6: step is given twice"),
  )
  expect run_on(flask_with(["bend 10", "hold 0", lines])) == refused(problem)
}

test "there's no length to order if the supplier's shortest would touch the floor" {
  design = """
    fill 1.8
    tube 1.6
    bend 20
    use 9.1
    step 10
    hold 15 toward 200
    outline 0
      0 0; 20 0; 20 12; 0 12
    outline 10
      0 0; 20 0; 20 12; 0 12
    """
  expect study(design) == """
    Capacity   2.400 ml
    Fill       1.800 ml
    Fill line  7.50 mm, which is 2.50 mm below the top
    Air space  0.600 ml, 25.0% of the capacity
    Stranded   0.281 ml, 15.6% of the fill, on average over the holds

    Dip tube, as given
      Length  9.1 mm, from the pump at (10.00, 6.00, 10.00)
      Lean    none: the tube is straight
      Mouth   (10.00, 6.00, 0.90)
      Order   none

    Held at 15° toward 200°: 0.281 ml stranded, 15.6% of the fill
                    Pool     Level  Deepest point
      Full      1.800 ml  10.21 mm  (0.00, 0.00, 0.00)  feeds the tube
      Stranded  0.281 ml   3.83 mm  (0.00, 0.00, 0.00)  below the mouth

    """
}
