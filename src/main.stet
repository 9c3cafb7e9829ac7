// lastdrops DESIGN
//
// Reads a bottle's design, and prints where its perfume settles and which dip tube strands the
// least.
import cli
import io
import system
import ./bottle { Bottle }
import ./design { read_design }
import ./report { report }
import ./search { propose }

// Finds where perfume settles in a tilted bottle, and the dip tube that strands the least.
//
// A design has these lines, with lengths in mm and angles in degrees:
// fill ML
// tube DIAMETER
// bend TIGHTEST_RADIUS
// hold TILT [toward DIRECTION] [weight WEIGHT], for each way that it's held
// outline HEIGHT, then its corners on lines such as X Y; X Y; X Y, from the bottom up
// cut MM, swing DEGREES, pump X Y and name TEXT, which are optional
data Options {
  design: cli.FileOrDash,  // the design file, or - for standard input
}

Options is cli.Cli { design as "DESIGN" }

fn study(text: Str) -> Text {
  // What's proved of a design, its bottle and its tube holds for the ones that are reported.
  claim before report(given, built, proposed) {
    identical(given, read_design(text))
      and identical(built, Bottle(given))
      and proposed == propose(built)
  }

  design = read_design(text)
  bottle = Bottle(design)
  report(design, bottle, propose(bottle))
}

fn main() -> u8 {
  options = cli.read<Options>("lastdrops") catch e { return cli.report(e) }
  bytes = io.reader_or_stdin(options.design.path()).read_all() catch e {
    return io.report(2, "lastdrops: {e}")
  }

  text = bytes.utf8() else return io.report(2, "lastdrops: the design isn't UTF-8 text")

  output = study(text) catch refusal {
    for problem in refusal.problems { Log.line("lastdrops: {system.unquoted_line(problem)}") }
    return 1
  }

  io.write_stdout(output) catch e { return io.report(3, "lastdrops: the report was lost: {e}") }

  0
}
