// The command itself: how it reads a design, and how it exits. It runs on a simulated machine. The
// whole reports on each subject are in reports/.
import server/scenarios { CommandResult, run_command, write_file }

const settings = "fill 1\ntube 2\nbend 10\nhold 0\n"
const square = "0 0; 10 0; 10 10; 0 10"

fn with_tool(scene: fn()) { scenarios.run(main, autostart: false, scene) }

// Gives the command a design on its standard input.
pub fn run_on(design: Str) -> CommandResult {
  var result: CommandResult? = none
  with_tool(() => { result = run_command("-", input: design) })
  result else panic("the command was run")
}

pub fn refused(problem: Str) -> CommandResult {
  CommandResult { exit_code: 1, stderr: "lastdrops: {problem}\n" }
}

test "a design file gets its report" with scenarios {
  set_time_limit(120s)
  with_tool(() => {
    write_file("cube.txt", "{settings}outline 0\n{square}\noutline 20\n{square}\n")
    run = run_command("cube.txt")
    expect run.exit_code == 0 and run.stderr == ""
    expect run.stdout.contains("Fill line  10.00 mm") and run.stdout.contains("Air space  1.000 ml")
    expect run.stdout.contains("Stranded   0.110 ml") and run.stdout.contains("Length  18.9 mm")
  })
}

test "outlines that cross themselves are refused by number, and there's no report" with scenarios {
  bow_tie = "0 0; 9 9; 9 0; 0 9"
  crossing = "crosses itself: the edge from (0, 0) to (9, 9) meets the edge from (9, 0) to (0, 9)"
  design = "{settings}outline 0\n{bow_tie}\noutline 1\n{square}\noutline 2\n{bow_tie}\n"
  with_tool(() => {
    expect run_command("-", input: design) == CommandResult {
      exit_code: 1,
      stderr: "lastdrops: outline 1 (line 5) {crossing}\nlastdrops: outline 3 (line 9) {crossing}\n",
    }
  })
}

test "a design that can't be read exits with 2" with scenarios {
  with_tool(() => {
    expect run_command("gone.txt")
      == CommandResult { exit_code: 2, stderr: "lastdrops: \"gone.txt\": no such file or folder\n" }

    write_file("latin1.txt", concat(["name Carr", [0xe9]]))
    expect run_command("latin1.txt")
      == CommandResult { exit_code: 2, stderr: "lastdrops: the design isn't UTF-8 text\n" }
    expect run_command("").exit_code == 2
  })
}

test "a design with French spacing gets its report" {
  design = """
    fill\u{a0}10
    tube 1,1
    bend 20
    hold\u{202f}0
    outline 0
    \u{a0}\u{a0}-10 -10\u{a0}; 10\u{2009}-10\u{202f}; 10 10\u{a0};\u{a0}-10 10
    outline 40
      -10 -10; 10 -10; 10 10; -10 10
    """
  expect study(design) == """
    Capacity   16.000 ml
    Fill       10.000 ml
    Fill line  25.00 mm, which is 15.00 mm below the top
    Air space  6.000 ml, 37.5% of the capacity
    Stranded   0.240 ml, 2.4% of the fill, on average over the holds

    Dip tube
      Length  39.4 mm, from the pump at (0.00, 0.00, 40.00)
      Lean    none: the tube is straight
      Mouth   (0.00, 0.00, 0.60)

    Held upright: 0.240 ml stranded, 2.4% of the fill
                     Pool     Level  Deepest point
      Full      10.000 ml  25.00 mm  (-10.00, -10.00, 0.00)  feeds the tube
      Stranded   0.240 ml   0.60 mm  (-10.00, -10.00, 0.00)  below the mouth

    """
}
