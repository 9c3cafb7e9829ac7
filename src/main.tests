// These tests run the real main on a simulated machine.
import server/scenarios { CommandResult, run_command, write_file }

const settings = "fill 1\ntube 2\nbend 10\nhold 0\n"
const square = "0 0; 10 0; 10 10; 0 10"

fn with_tool(scene: fn()) { scenarios.run(main, autostart: false, scene) }

test "a design file gets its report" with scenarios {
  set_time_limit(120s)
  with_tool(() => {
    write_file("cube.txt", "{settings}outline 0\n{square}\noutline 20\n{square}\n")
    run = run_command("cube.txt")
    expect run.exit_code == 0 and run.stderr == ""
    expect run.stdout.contains("Fill line  10.00 mm") and run.stdout.contains("Air space  1.000 ml")
    expect run.stdout.contains("Stranded   0.110 ml") and run.stdout.contains("Length  18.9 mm")
  })
}

test "outlines that cross themselves are refused by number, and there's no report" with scenarios {
  bow_tie = "0 0; 9 9; 9 0; 0 9"
  crossing = "crosses itself: the edge from (0, 0) to (9, 9) meets the edge from (9, 0) to (0, 9)"
  design = "{settings}outline 0\n{bow_tie}\noutline 1\n{square}\noutline 2\n{bow_tie}\n"
  with_tool(() => {
    expect run_command("-", input: design) == CommandResult {
      exit_code: 1,
      stderr: "lastdrops: outline 1 (line 5) {crossing}\nlastdrops: outline 3 (line 9) {crossing}\n",
    }
  })
}

test "a design that can't be read exits with 2" with scenarios {
  with_tool(() => {
    expect run_command("gone.txt")
      == CommandResult { exit_code: 2, stderr: "lastdrops: \"gone.txt\": no such file or folder\n" }

    write_file("latin1.txt", concat(["name Carr", [0xe9]]))
    expect run_command("latin1.txt")
      == CommandResult { exit_code: 2, stderr: "lastdrops: the design isn't UTF-8 text\n" }
    expect run_command("").exit_code == 2
  })
}
