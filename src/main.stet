// lastdrops DESIGN
//
// Reads a bottle's design, and prints where its perfume settles and which dip tube strands the
// least.
import cli
import io
import system
import ./bottle { Bottle }
import ./choice { choose }
import ./reader { read_design }
import ./report { report }

// Finds where perfume settles in a tilted bottle, and the dip tube that strands the least.
//
// A design has these lines, with lengths in mm and angles in degrees:
// fill ML
// tube DIAMETER
// bend TIGHTEST_RADIUS
// hold TILT [toward DIRECTION] [weight WEIGHT], for each way that it's held
// outline HEIGHT, then its corners on lines such as X Y; X Y; X Y, from the bottom up
// These are optional:
// pump X Y and name TEXT
// cut LENGTH and swing ANGLE, for how far a tube's length and turn may be out
// use LENGTH [lean LEAN toward DIRECTION radius RADIUS start START], to judge your own tube
// step LENGTH, to be told which length to order if tubes only come in multiples of it
data Options {
  design: cli.FileOrDash,  // the design file, or - for standard input
}

Options is cli.Cli { design as "DESIGN" }

pub fn study(text: Str) -> Text {
  // What's proved of a design, its bottle and its tube holds for the ones that are reported.
  claim before report(given, built, chosen) {
    identical(given, read_design(text))
      and identical(built, Bottle(given))
      and chosen == choose(built, given.own_tube)
  }

  design = read_design(text)
  bottle = Bottle(design)
  report(design, bottle, choose(bottle, design.own_tube))
}

fn main() -> u8 {
  options = cli.read<Options>("lastdrops") catch e { return cli.report(e) }
  bytes = io.reader_or_stdin(options.design.path()).read_all() catch e {
    return io.report(2, "lastdrops: {e}")
  }

  text = bytes.utf8() else return io.report(2, "lastdrops: the design isn't UTF-8 text")

  output = study(text) catch refusal {
    for problem in refusal.problems { Log.line("lastdrops: {system.unquoted_line(problem)}") }
    return 1
  }

  io.write_stdout(output) catch e { return io.report(3, "lastdrops: the report was lost: {e}") }

  0
}
