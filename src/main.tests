// The command itself: how it reads a design, and how it exits. It runs on a simulated machine. The
// whole reports on each subject are in reports/.
import server/scenarios { CommandResult, run_command, write_file }

const settings = "fill 1\ntube 2\nbend 10\nhold 0\n"
const square = "0 0; 10 0; 10 10; 0 10"

fn with_tool(scene: fn()) { scenarios.run(main, autostart: false, scene) }

// Gives the command a design on its standard input.
pub fn run_on(design: Str) -> CommandResult {
  var result: CommandResult? = none
  with_tool(() => { result = run_command("-", input: design) })
  result else panic("the command was run")
}

pub fn refused(problem: Str) -> CommandResult {
  CommandResult { exit_code: 1, stderr: "lastdrops: {problem}\n" }
}

test "a design file gets its report" with scenarios {
  set_time_limit(120s)
  with_tool(() => {
    write_file("cube.txt", "{settings}outline 0\n{square}\noutline 20\n{square}\n")
    run = run_command("cube.txt")
    expect run.exit_code == 0 and run.stderr == ""
    expect run.stdout.contains("Fill line  10.00 mm") and run.stdout.contains("Air space  1.000 ml")
    expect run.stdout.contains("Stranded   0.110 ml") and run.stdout.contains("Length  18.9 mm")
  })
}

test "outlines that cross themselves are refused by number, and there's no report" with scenarios {
  bow_tie = "0 0; 9 9; 9 0; 0 9"
  crossing = "crosses itself: the edge from (0, 0) to (9, 9) meets the edge from (9, 0) to (0, 9)"
  design = "{settings}outline 0\n{bow_tie}\noutline 1\n{square}\noutline 2\n{bow_tie}\n"
  with_tool(() => {
    expect run_command("-", input: design) == CommandResult {
      exit_code: 1,
      stderr: "lastdrops: outline 1 (line 5) {crossing}\nlastdrops: outline 3 (line 9) {crossing}\n",
    }
  })
}

test "a top outline that crosses itself is refused by its number and line" with scenarios {
  design = """
    fill 1
    tube 1.6
    bend 20
    hold 0
    outline 0
      0 0; 20 0; 20 20; 0 20
    outline 10
      0 0; 20 0; 20 20; 0 20
    outline 20
      0 0; 20 20; 20 0; 0 20
    """
  edges = "the edge from (0, 0) to (20, 20) meets the edge from (20, 0) to (0, 20)"
  expect run_on(design) == refused("outline 3 (line 9) crosses itself: {edges}")
}

test "a top outline whose center is outside it needs a pump line" with scenarios {
  horseshoe = "0 0; 30 0; 30 30; 20 30; 20 10; 10 10; 10 30; 0 30"
  design = "fill 1\ntube 1.6\nbend 20\nhold 0\noutline 0\n{horseshoe}\noutline 20\n{horseshoe}"
  expect run_on(design)
    == refused("the pump at (15, 13.571) isn't inside outline 2: place it with a line pump X Y")
}

test "a design that can't be read exits with 2" with scenarios {
  with_tool(() => {
    expect run_command("absent.txt") == CommandResult {
      exit_code: 2,
      stderr: "lastdrops: \"absent.txt\": no such file or folder\n",
    }

    write_file("latin1.txt", concat(["name Carr", [0xe9]]))
    expect run_command("latin1.txt")
      == CommandResult { exit_code: 2, stderr: "lastdrops: the design isn't UTF-8 text\n" }
    expect run_command("").exit_code == 2
  })
}

test "a design with French spacing gets its report" {
  design = """
    fill\u{a0}10
    tube 1,1
    bend 20
    hold\u{202f}0
    outline 0
    \u{a0}\u{a0}-10 -10\u{a0}; 10\u{2009}-10\u{202f}; 10 10\u{a0};\u{a0}-10 10
    outline 40
      -10 -10; 10 -10; 10 10; -10 10
    """
  expect study(design) == """
    Capacity   16.000 ml
    Fill       10.000 ml
    Fill line  25.00 mm, which is 15.00 mm below the top
    Air space  6.000 ml, 37.5% of the capacity
    Stranded   0.240 ml, 2.4% of the fill, on average over the holds

    Dip tube
      Length  39.4 mm, from the pump at (0.00, 0.00, 40.00)
      Lean    none: the tube is straight
      Mouth   (0.00, 0.00, 0.60)

    Held upright: 0.240 ml stranded, 2.4% of the fill
                     Pool     Level  Deepest point
      Full      10.000 ml  25.00 mm  (-10.00, -10.00, 0.00)  feeds the tube
      Stranded   0.240 ml   0.60 mm  (-10.00, -10.00, 0.00)  below the mouth

    """
}

test "a file may have Windows line ends, decimal commas and a closed outline" with scenarios {
  set_time_limit(120s)
  design = """
    # Un flacon
    name Eau   d'été  # pour juin
    fill 42,5
    tube 1,6
    bend 10000
    step 2,5
    hold 25 toward -60

    outline -10
      0 0; 0 30; 40 30
      40 0; 0 0
    outline 40
      40 30; 0 30; 0 0; 40 0;

    """
  stdout = """
    Eau d'été

    Capacity   60.000 ml
    Fill       42.500 ml
    Fill line  25.42 mm, which is 14.58 mm below the top
    Air space  17.500 ml, 29.2% of the capacity
    Stranded   2.756 ml, 6.5% of the fill, on average over the holds

    Dip tube
      Length  49.1 mm, from the pump at (20.00, 15.00, 40.00)
      Lean    none: the tube is straight
      Mouth   (20.00, 15.00, -9.10)
      Order   47.5 mm, which would strand 3.983 ml

    Held at 25° toward -60°: 2.756 ml stranded, 6.5% of the fill
                     Pool     Level  Deepest point
      Full      42.500 ml  41.81 mm  (40.00, 0.00, -10.00)  feeds the tube
      Stranded   2.756 ml  10.53 mm  (40.00, 0.00, -10.00)  below the mouth

    """
  with_tool(() => {
    write_file("flacon.txt", design.replace("\n", "\r\n"))
    expect run_command("flacon.txt") == CommandResult { exit_code: 0, stdout }
  })
}
