// Whole reports on bottles whose walls are twisted or folded.
import server/scenarios { CommandResult }
import ../main { refused, run_on, study }

fn upright_design(milliliters: Int, outlines: Str) -> Text {
  "fill {milliliters}\ntube 1.1\nbend 20\nhold 0\n{outlines}\n"
}

// A 50 mm square, with another outline 40 mm above it.
fn square_under(top: Str) -> Text {
  "outline 0\n-25 -25; 25 -25; 25 25; -25 25\noutline 40\n{top}"
}

const turned_left = "-17 -31; 31 -17; 17 31; -31 17"
const turned_right = "-31 -17; 17 -31; 31 17; -17 31"

test "a twisted square gets the same report, whichever way it twists" {
  expect study(upright_design(90, square_under(each(turned_left, turned_right)))) == """
    Capacity   98.667 ml
    Fill       90.000 ml
    Fill line  36.52 mm, which is 3.48 mm below the top
    Air space  8.667 ml, 8.8% of the capacity
    Stranded   1.499 ml, 1.7% of the fill, on average over the holds

    Dip tube
      Length  39.4 mm, from the pump at (0.00, 0.00, 40.00)
      Lean    none: the tube is straight
      Mouth   (0.00, 0.00, 0.60)

    Held upright: 1.499 ml stranded, 1.7% of the fill
                     Pool     Level  Deepest point
      Full      90.000 ml  36.52 mm  (-25.00, -25.00, 0.00)  feeds the tube
      Stranded   1.499 ml   0.60 mm  (-25.00, -25.00, 0.00)  below the mouth

    """
}

test "a fill that would only fit the bottle untwisted is refused" with scenarios {
  expect run_on(upright_design(100, square_under(turned_left)))
    == refused("the fill doesn't fit: the cavity holds 98.666 ml")
}

test "a square that narrows as it twists holds what its panels do" {
  top = "-8.5 -15.5; 15.5 -8.5; 8.5 15.5; -15.5 8.5"
  expect study(upright_design(50, square_under(top))) == """
    Capacity   57.667 ml
    Fill       50.000 ml
    Fill line  30.18 mm, which is 9.82 mm below the top
    Air space  7.667 ml, 13.3% of the capacity
    Stranded   1.488 ml, 3.0% of the fill, on average over the holds

    Dip tube
      Length  39.4 mm, from the pump at (0.00, 0.00, 40.00)
      Lean    none: the tube is straight
      Mouth   (0.00, 0.00, 0.60)

    Held upright: 1.488 ml stranded, 3.0% of the fill
                     Pool     Level  Deepest point
      Full      50.000 ml  30.18 mm  (-25.00, -25.00, 0.00)  feeds the tube
      Stranded   1.488 ml   0.60 mm  (-25.00, -25.00, 0.00)  below the mouth

    """
}

test "a square that makes a quarter turn in seven outlines holds what its panels do" {
  outlines = """
    outline 0
      -20 -20; 20 -20; 20 20; -20 20
    outline 10
      -14.142 -24.495; 24.495 -14.142; 14.142 24.495; -24.495 14.142
    outline 20
      -7.321 -27.321; 27.321 -7.321; 7.321 27.321; -27.321 7.321
    outline 30
      0 -28.284; 28.284 0; 0 28.284; -28.284 0
    outline 40
      7.321 -27.321; 27.321 7.321; -7.321 27.321; -27.321 -7.321
    outline 50
      14.142 -24.495; 24.495 14.142; -14.142 24.495; -24.495 -14.142
    outline 60
      20 -20; 20 20; -20 20; -20 -20
    """
  expect study(upright_design(85, outlines)) == """
    Capacity   94.911 ml
    Fill       85.000 ml
    Fill line  53.73 mm, which is 6.27 mm below the top
    Air space  9.911 ml, 10.4% of the capacity
    Stranded   0.958 ml, 1.1% of the fill, on average over the holds

    Dip tube
      Length  59.4 mm, from the pump at (0.00, 0.00, 60.00)
      Lean    none: the tube is straight
      Mouth   (0.00, 0.00, 0.60)

    Held upright: 0.958 ml stranded, 1.1% of the fill
                     Pool     Level  Deepest point
      Full      85.000 ml  53.73 mm  (-20.00, -20.00, 0.00)  feeds the tube
      Stranded   0.958 ml   0.60 mm  (-20.00, -20.00, 0.00)  below the mouth

    """
}

test "a box with one top corner pushed in has two twisted panels" {
  outlines = """
    pump 20 20
    outline 0
      0 0; 40 0; 40 40; 0 40
    outline 60
      0 0; 40 0; 30 30; 0 40
    """
  expect study(upright_design(50, outlines)) == """
    Capacity   84.000 ml
    Fill       50.000 ml
    Fill line  33.60 mm, which is 26.40 mm below the top
    Air space  34.000 ml, 40.5% of the capacity
    Stranded   0.959 ml, 1.9% of the fill, on average over the holds

    Dip tube
      Length  59.4 mm, from the pump at (20.00, 20.00, 60.00)
      Lean    none: the tube is straight
      Mouth   (20.00, 20.00, 0.60)

    Held upright: 0.959 ml stranded, 1.9% of the fill
                     Pool     Level  Deepest point
      Full      50.000 ml  33.60 mm  (0.00, 0.00, 0.00)  feeds the tube
      Stranded   0.959 ml   0.60 mm  (0.00, 0.00, 0.00)  below the mouth

    """
}

test "unlike rectangles are joined by flat panels" {
  outlines = """
    outline 0
      -30 -10; 30 -10; 30 10; -30 10
    outline 40
      -5 -20; 5 -20; 5 20; -5 20
    """
  expect study(upright_design(30, outlines)) == """
    Capacity   38.667 ml
    Fill       30.000 ml
    Fill line  26.86 mm, which is 13.14 mm below the top
    Air space  8.667 ml, 22.4% of the capacity
    Stranded   0.721 ml, 2.4% of the fill, on average over the holds

    Dip tube
      Length  39.4 mm, from the pump at (0.00, 0.00, 40.00)
      Lean    none: the tube is straight
      Mouth   (0.00, 0.00, 0.60)

    Held upright: 0.721 ml stranded, 2.4% of the fill
                     Pool     Level  Deepest point
      Full      30.000 ml  26.86 mm  (-30.00, -10.00, 0.00)  feeds the tube
      Stranded   0.721 ml   0.60 mm  (-30.00, -10.00, 0.00)  below the mouth

    """
}

test "a straight tube stops short of a twisted panel that bulges past its facets" {
  design = """
    fill 20
    tube 1.1
    bend 10000
    pump 14 1
    hold 0
    outline 0
      -2 -14; 14 -2; 2 14; -14 2
    outline 10
      -25 -25; 25 -25; 25 25; -25 25
    outline 15
      -25 -25; 25 -25; 25 25; -25 25
    """
  expect study(design) == """
    Capacity   24.833 ml
    Fill       20.000 ml
    Fill line  13.07 mm, which is 1.93 mm below the top
    Air space  4.833 ml, 19.5% of the capacity
    Stranded   2.247 ml, 11.2% of the fill, on average over the holds

    Dip tube
      Length  11.3 mm, from the pump at (14.00, 1.00, 15.00)
      Lean    none: the tube is straight
      Mouth   (14.00, 1.00, 3.70)

    Held upright: 2.247 ml stranded, 11.2% of the fill
                     Pool     Level  Deepest point
      Full      20.000 ml  13.07 mm  (-14.00, 2.00, 0.00)  feeds the tube
      Stranded   2.247 ml   3.70 mm  (-14.00, 2.00, 0.00)  below the mouth

    """
}

test "a folded wall gets a warning, and the exit status is still 0" with scenarios {
  design = """
    fill 2
    tube 1.1
    bend 10000
    hold 0
    outline 0
      0 5; 30 5; 20 35; 10 10
    outline 20
      10 5; 25 10; 25 0; 35 30
    """
  stdout = """
    Capacity   5.083 ml
    Fill       2.000 ml
    Fill line  6.33 mm, which is 13.67 mm below the top
    Air space  3.083 ml, 60.7% of the capacity
    Stranded   0.208 ml, 10.4% of the fill, on average over the holds
    Warning    The wall between outlines 1 and 2 is folded, so its shape is a guess.

    Dip tube
      Length  19.4 mm, from the pump at (24.76, 14.52, 20.00)
      Lean    none: the tube is straight
      Mouth   (24.76, 14.52, 0.60)

    Held upright: 0.208 ml stranded, 10.4% of the fill
                    Pool    Level  Deepest point
      Full      2.000 ml  6.33 mm  (0.00, 5.00, 0.00)  feeds the tube
      Stranded  0.208 ml  0.60 mm  (0.00, 5.00, 0.00)  below the mouth

    """
  expect run_on(design) == CommandResult { exit_code: 0, stdout }
}
