// Whole reports on bottles whose outlines share stretches, along which the wall is vertical.
import server/scenarios
import ../main { refused, run_on, study }

// A bottle that's 50 high, with a straight tube that just clears its floor.
fn between(lower: Str, upper: Str, settings: Str) -> Text {
  "tube 1.6\nbend 20\nuse 49.1\n{settings}\noutline 0\n{lower}\noutline 50\n{upper}"
}

const plain = "-20 -10; 20 -10; 20 10; -20 10"
const grooved = "-20 -10; 20 -10; 20 10; 1 10; 1 -5; -1 -5; -1 10; -20 10"

test "a groove that fades out leaves the wall beside it upright" {
  design = between(grooved, plain, "fill 36\nhold 20 toward 300\npump 10 0")
  expect study(design) == """
    Capacity   39.250 ml
    Fill       36.000 ml
    Fill line  45.93 mm, which is 4.07 mm below the top
    Air space  3.250 ml, 8.3% of the capacity
    Stranded   0.587 ml, 1.6% of the fill, on average over the holds

    Dip tube, as given
      Length  49.1 mm, from the pump at (10.00, 0.00, 50.00)
      Lean    none: the tube is straight
      Mouth   (10.00, 0.00, 0.90)

    Held at 20° toward 300°: 0.587 ml stranded, 1.6% of the fill
                     Pool     Level  Deepest point
      Full      36.000 ml  49.61 mm  (20.00, -10.00, 0.00)  feeds the tube
      Stranded   0.587 ml   5.52 mm  (20.00, -10.00, 0.00)  below the mouth

    """
}

test "a groove that fades in leaves the wall beside it upright" {
  design = between(plain, grooved, "fill 30\nhold 25 toward 290\npump -10 0")
  expect study(design) == """
    Capacity   39.250 ml
    Fill       30.000 ml
    Fill line  38.04 mm, which is 11.96 mm below the top
    Air space  9.250 ml, 23.6% of the capacity
    Stranded   2.308 ml, 7.7% of the fill, on average over the holds

    Dip tube, as given
      Length  49.1 mm, from the pump at (-10.00, 0.00, 50.00)
      Lean    none: the tube is straight
      Mouth   (-10.00, 0.00, 0.90)

    Held at 25° toward 290°: 2.308 ml stranded, 7.7% of the fill
                     Pool     Level  Deepest point
      Full      30.000 ml  41.29 mm  (20.00, -10.00, 0.00)  feeds the tube
      Stranded   2.308 ml   9.12 mm  (20.00, -10.00, 0.00)  below the mouth

    """
}

// A round bottle, whose top outline has the corner at +x pulled out from 20 to 40.
fn pulled_corner(fill: Int) -> Text {
  rest = "17 10; 10 17; 0 20; -10 17; -17 10; -20 0; -17 -10; -10 -17; 0 -20; 10 -17; 17 -10"
  between("20 0; {rest}", "40 0; {rest}", "fill {fill}\nhold 70 toward 180\npump 0 0")
}

test "a corner that's pulled out leaves the other sides upright" {
  expect study(pulled_corner(fill: 30)) == """
    Capacity   63.900 ml
    Fill       30.000 ml
    Fill line  24.45 mm, which is 25.55 mm below the top
    Air space  33.900 ml, 53.1% of the capacity
    Stranded   13.789 ml, 46.0% of the fill, on average over the holds

    Dip tube, as given
      Length  49.1 mm, from the pump at (0.00, 0.00, 50.00)
      Lean    none: the tube is straight
      Mouth   (0.00, 0.00, 0.90)

    Held at 70° toward 180°: 13.789 ml stranded, 46.0% of the fill
                     Pool     Level  Deepest point
      Full      30.000 ml  27.62 mm  (-20.00, 0.00, 0.00)  feeds the tube
      Stranded  13.789 ml  19.10 mm  (-20.00, 0.00, 0.00)  below the mouth

    """
}

test "a fill that would only fit if a pulled corner swelled the other sides is refused"
    with scenarios {
  expect run_on(pulled_corner(fill: 65))
    == refused("the fill doesn't fit: the cavity holds 63.900 ml")
}

test "extra corners along its sides don't shrink a straight bottle" {
  octagon = "20 -10; 20 10; 10 20; -10 20; -20 10; -20 -10; -10 -20; 10 -20"
  divided = """
    20 -10; 20 -5; 20 0; 20 5; 20 10; 17.5 12.5; 15 15; 12.5 17.5; 10 20
    5 20; 0 20; -5 20; -10 20; -20 10; -20 -10; -10 -20; 10 -20
    """
  design = between(octagon, divided, "fill 69.9\nhold 20 toward 30\npump 0 0")
  expect study(design) == """
    Capacity   70.000 ml
    Fill       69.900 ml
    Fill line  49.93 mm, which is 0.07 mm below the top
    Air space  0.100 ml, 0.1% of the capacity
    Stranded   2.955 ml, 4.2% of the fill, on average over the holds

    Dip tube, as given
      Length  49.1 mm, from the pump at (0.00, 0.00, 50.00)
      Lean    none: the tube is straight
      Mouth   (0.00, 0.00, 0.90)

    Held at 20° toward 30°: 2.955 ml stranded, 4.2% of the fill
                     Pool     Level  Deepest point
      Full      69.900 ml  59.91 mm  (20.00, 10.00, 0.00)  feeds the tube
      Stranded   2.955 ml   8.48 mm  (20.00, 10.00, 0.00)  below the mouth

    """
}

test "a chamfered box, whose sides are upright already, keeps its flat chamfers" {
  square = "-20 -20; 20 -20; 20 20; -20 20"
  chamfered = "-11 -20; 11 -20; 20 -11; 20 11; 11 20; -11 20; -20 11; -20 -11"
  design = between(square, chamfered, "fill 60\nhold 30 toward 20\npump 0 0")
  expect study(design) == """
    Capacity   77.300 ml
    Fill       60.000 ml
    Fill line  38.26 mm, which is 11.74 mm below the top
    Air space  17.300 ml, 22.4% of the capacity
    Stranded   5.261 ml, 8.8% of the fill, on average over the holds

    Dip tube, as given
      Length  49.1 mm, from the pump at (0.00, 0.00, 50.00)
      Lean    none: the tube is straight
      Mouth   (0.00, 0.00, 0.90)

    Held at 30° toward 20°: 5.261 ml stranded, 8.8% of the fill
                     Pool     Level  Deepest point
      Full      60.000 ml  46.08 mm  (20.00, 20.00, 0.00)  feeds the tube
      Stranded   5.261 ml  13.60 mm  (20.00, 20.00, 0.00)  below the mouth

    """
}

test "one groove may fade out under an outline, and another fade in over it" {
  design = """
    fill 40
    tube 1.6
    bend 20
    pump 0 0
    use 59.1
    hold 20 toward 300
    outline 0
      -20 -10; 20 -10; 20 10; 11 10; 11 -2; 9 -2; 9 10; -20 10
    outline 30
      -20 -10; 20 -10; 20 10; -20 10
    outline 60
      -20 -10; 20 -10; 20 10; -9 10; -9 -2; -11 -2; -11 10; -20 10
    """
  expect study(design) == """
    Capacity   47.280 ml
    Fill       40.000 ml
    Fill line  50.66 mm, which is 9.34 mm below the top
    Air space  7.280 ml, 15.4% of the capacity
    Stranded   1.283 ml, 3.2% of the fill, on average over the holds

    Dip tube, as given
      Length  59.1 mm, from the pump at (0.00, 0.00, 60.00)
      Lean    none: the tube is straight
      Mouth   (0.00, 0.00, 0.90)

    Held at 20° toward 300°: 1.283 ml stranded, 3.2% of the fill
                     Pool     Level  Deepest point
      Full      40.000 ml  53.92 mm  (20.00, -10.00, 0.00)  feeds the tube
      Stranded   1.283 ml   7.23 mm  (20.00, -10.00, 0.00)  below the mouth

    """
}
