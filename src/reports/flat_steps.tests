// Whole reports on bottles with flat steps and shoulders.
import server/scenarios
import ../main { refused, run_on, study }

// On its side, the upper arm keeps a wedge that's 40 long, 40 tan 20° deep and 20 wide.
test "a flat shoulder holds back a pool, as a flat lid does" {
  set_time_limit(120s)
  horseshoe = "-30 -10; 30 -10; 30 50; 10 50; 10 10; -10 10; -10 50; -30 50"
  neck = "4 0; 3 3; 0 4; -3 3; -4 0; -3 -3; 0 -4; 3 -3"
  design = """
    fill 45
    tube 1.2
    bend 15
    pump 0 0
    hold 90 toward 20
    outline 0
      {horseshoe}
    outline 20
      {horseshoe}
    {each("", "outline 20.001\n{neck}\noutline 30\n{neck}")}
    """
  trapped = study(design).lines().filter(line => line.ends_with("cut off from the tube")).join("\n")
  expect trapped.starts_with("  Stranded   5.824 ml")
}

fn horseshoe_with_shoulder(height: Str) -> Text {
  """
    fill 45
    tube 1.1
    bend 10000
    hold 85 toward 20
    outline 0
      -30 -10; 30 -10; 30 50; 10 50; 10 10; -10 10; -10 50; -30 50
    outline 20
      -30 -10; 30 -10; 30 50; 10 50; 10 10; -10 10; -10 50; -30 50
    outline {height}
      -4 -4; 4 -4; 4 4; -4 4
    outline 25
      -4 -4; 4 -4; 4 4; -4 4
    """
}

test "a shoulder that's 0.01 mm high holds back a pool" {
  expect study(horseshoe_with_shoulder("20.01")) == """
    Capacity   56.329 ml
    Fill       45.000 ml
    Fill line  16.07 mm, which is 8.93 mm below the top
    Air space  11.329 ml, 20.1% of the capacity
    Stranded   32.844 ml, 73.0% of the fill, on average over the holds

    Dip tube
      Length  24.4 mm, from the pump at (0.00, 0.00, 25.00)
      Lean    none: the tube is straight
      Mouth   (0.00, 0.00, 0.60)

    Held at 85° toward 20°: 32.844 ml stranded, 73.0% of the fill
                     Pool     Level  Deepest point
      Full      45.000 ml  58.48 mm  (30.00, 50.00, 0.00)   feeds the tube
      Stranded  27.733 ml  45.17 mm  (30.00, 50.00, 0.00)   below the mouth
      Stranded   5.111 ml  51.07 mm  (-10.00, 50.00, 0.00)  cut off from the tube

    """
}

test "a shoulder that's 0.1 mm high holds back a pool" {
  expect study(horseshoe_with_shoulder("20.1")) == """
    Capacity   56.411 ml
    Fill       45.000 ml
    Fill line  16.07 mm, which is 8.93 mm below the top
    Air space  11.411 ml, 20.2% of the capacity
    Stranded   32.891 ml, 73.1% of the fill, on average over the holds

    Dip tube
      Length  24.4 mm, from the pump at (0.00, 0.00, 25.00)
      Lean    none: the tube is straight
      Mouth   (0.00, 0.00, 0.60)

    Held at 85° toward 20°: 32.891 ml stranded, 73.1% of the fill
                     Pool     Level  Deepest point
      Full      45.000 ml  58.43 mm  (30.00, 50.00, 0.00)   feeds the tube
      Stranded  27.773 ml  45.17 mm  (30.00, 50.00, 0.00)   below the mouth
      Stranded   5.118 ml  51.07 mm  (-10.00, 50.00, 0.00)  cut off from the tube

    """
}

// A 100 mm square body under a 20 mm neck. Its side at -x starts from `foot`, and is at -50 once it
// has risen by 0.1.
fn square_with_foot(foot: Str, shoulder: Str) -> Text {
  """
    fill 150
    tube 1.1
    bend 20
    hold 0
    outline 0
      {foot} -50; 50 -50; 50 50; {foot} 50
    outline 0.1
      -50 -50; 50 -50; 50 50; -50 50
    outline 20
      -50 -50; 50 -50; 50 50; -50 50
    outline {shoulder}
      -10 -10; 10 -10; 10 10; -10 10
    outline 30
      -10 -10; 10 -10; 10 10; -10 10
    """
}

test "a side that moves by 1 mm, and a shoulder that's 0.101 mm high, keep their slopes" {
  expect study(square_with_foot("-49", shoulder: "20.101")) == """
    Capacity   204.372 ml
    Fill       150.000 ml
    Fill line  15.00 mm, which is 15.00 mm below the top
    Air space  54.372 ml, 26.6% of the capacity
    Stranded   5.995 ml, 4.0% of the fill, on average over the holds

    Dip tube
      Length  29.4 mm, from the pump at (0.00, 0.00, 30.00)
      Lean    none: the tube is straight
      Mouth   (0.00, 0.00, 0.60)

    Held upright: 5.995 ml stranded, 4.0% of the fill
                      Pool     Level  Deepest point
      Full      150.000 ml  15.00 mm  (-49.00, -50.00, 0.00)  feeds the tube
      Stranded    5.995 ml   0.60 mm  (-49.00, -50.00, 0.00)  below the mouth

    """
}

test "a side that moves by 1.001 mm, and a shoulder that's 0.1 mm high, are flat steps" {
  expect study(square_with_foot("-48.999", shoulder: "20.1")) == """
    Capacity   204.313 ml
    Fill       150.000 ml
    Fill line  15.00 mm, which is 15.00 mm below the top
    Air space  54.313 ml, 26.6% of the capacity
    Stranded   5.993 ml, 4.0% of the fill, on average over the holds

    Dip tube
      Length  29.4 mm, from the pump at (0.00, 0.00, 30.00)
      Lean    none: the tube is straight
      Mouth   (0.00, 0.00, 0.60)

    Held upright: 5.993 ml stranded, 4.0% of the fill
                      Pool     Level  Deepest point
      Full      150.000 ml  15.00 mm  (-49.00, -50.00, 0.00)  feeds the tube
      Stranded    5.993 ml   0.60 mm  (-49.00, -50.00, 0.00)  below the mouth

    """
}

test "a flat step of 0.05 mm is refused if its outlines don't overlap" with scenarios {
  design = """
    fill 5
    tube 1.1
    bend 20
    hold 0
    outline 0
      -10 -10; 10 -10; 10 10; -10 10
    outline 20
      -10 -10; 10 -10; 10 10; -10 10
    outline 20.05
      20 -10; 40 -10; 40 10; 20 10
    outline 30
      20 -10; 40 -10; 40 10; 20 10
    """
  expect run_on(design) == refused("outlines 2 and 3 make a flat step, but don't overlap")
}

test "an upright pool under a flat step is below the mouth of a tube that's too short" {
  design = """
    fill 1
    tube 1.6
    bend 20
    hold 0
    use 10
    outline 0
      -30 -10; -10 -30; 20 -10; -10 30
    outline 20
      -30 -10; -10 -30; 20 -10; -10 30
    outline 20.1
      -30 -20; 10 -20; 30 10; 30 30; 10 30
    outline 50
      -30 -20; 10 -20; 30 10; 30 30; 10 30
    """
  expect study(design) == """
    Capacity   80.967 ml
    Fill       1.000 ml
    Fill line  0.67 mm, which is 49.33 mm below the top
    Air space  79.967 ml, 98.8% of the capacity
    Stranded   1.000 ml, 100.0% of the fill, on average over the holds
               The best straight tube, 49.1 mm long, would strand 1.000 ml.

    Dip tube, as given
      Length  10.0 mm, from the pump at (5.69, 2.75, 50.00)
      Lean    none: the tube is straight
      Mouth   (5.69, 2.75, 40.00)

    Held upright: 1.000 ml stranded, 100.0% of the fill
                    Pool    Level  Deepest point
      Full      1.000 ml  0.67 mm  (-30.00, -10.00, 0.00)  below the mouth
      Stranded  1.000 ml  0.67 mm  (-30.00, -10.00, 0.00)  below the mouth

    """
}

test "tipped past the horizontal, a shoulder keeps a pool from the tube" {
  design = """
    fill 2.8
    tube 1.6
    bend 20
    use 5
    hold 135 toward 20
    outline 0
      0 0; 20 0; 20 10; 0 10
    outline 20
      0 0; 20 0; 20 10; 0 10
    outline 20.03
      0 0; 10 0; 10 10; 0 10
    outline 80
      0 0; 10 0; 10 10; 0 10
    """
  expect study(design) == """
    Capacity   10.001 ml
    Fill       2.800 ml
    Fill line  14.00 mm, which is 66.00 mm below the top
    Air space  7.201 ml, 72.0% of the capacity
    Stranded   0.821 ml, 29.3% of the fill, on average over the holds
               The best straight tube, 0.1 mm long, would strand 0.447 ml.

    Dip tube, as given
      Length  5.0 mm, from the pump at (5.00, 5.00, 80.00)
      Lean    none: the tube is straight
      Mouth   (5.00, 5.00, 75.00)

    Held at 135° toward 20°: 0.821 ml stranded, 29.3% of the fill
                    Pool     Level  Deepest point
      Full      2.480 ml  22.07 mm  (10.00, 10.00, 80.00)  feeds the tube
      Full      0.320 ml  42.42 mm  (20.00, 10.00, 20.01)  cut off from the tube
      Stranded  0.501 ml   8.07 mm  (10.00, 10.00, 80.00)  below the mouth
      Stranded  0.320 ml  42.42 mm  (20.00, 10.00, 20.01)  cut off from the tube

    """
}
