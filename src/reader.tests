import random
import ./figures { tenths }
import ./shapes { points }
import ./tube { Direction, Lean }

const settings = "fill 30\ntube 1.6\nbend 25\nhold 0\n"
const square = "0 0; 9 0; 9 9; 0 9"
const bow_tie = "0 0; 9 9; 9 0; 0 9"

fn problems(text: Str) -> List<Text> {
  _ = read_design(text) catch e { return e.problems }
  []
}

test "reads every kind of line, with decimal commas, comments and Windows line ends" {
  design = read_design(
    """
      \u{feff}name Cœur d'été  # pour 2027
      fill 7,5
      tube 1,6
      bend 25
      pump 1 -0,0126

      hold 0
      hold 22,5 toward -90 weight 3
      outline 0
        0 0; 9 0;
        0 9
      outline 40,25
        {square}
      """.replace("\n", "\r\n")
  )

  expect design.name == "Cœur d'été" and design.fill_nanoliters == 7_500_000
  expect design.tubing == Tubing { diameter: 1600, min_bend_radius: 25_000 }
  expect design.pump == Point { x: 1000, y: -13 }
  expect design.holds == [Hold { tilt: 0.0 }, Hold { tilt: 22.5, toward: -90.0, weight: 3.0 }]
  expect design.stack.map(section => section.height) == [0, 40_250]
  expect design.stack[0].outline.corners == points([(0, 0), (9, 0), (0, 9)])
}

test "every outline that crosses itself is refused by its number" (crossed: [Bool; 5]) {
  var text: Text = settings, expected = List<Text>()
  for at, is_crossed in crossed {
    text += "outline {at}\n{if is_crossed { bow_tie } else { square }}\n"
    if is_crossed {
      edges = "the edge from (0, 0) to (9, 9) meets the edge from (9, 0) to (0, 9)"
      expected.push("outline {at + 1} (line {5 + 2 * at}) crosses itself: {edges}")
    }
  }

  expect problems(text) == expected
}

type Spot = (Int, Int)

fn side_of(a: Spot, b: Spot, c: Spot) -> Int {
  ((b.0 - a.0) * (c.1 - a.1) - (b.1 - a.1) * (c.0 - a.0)).sign()
}

// The textbook test, on the corners as they're written. It shares nothing with the program's.
fn has_crossing(spots: [Spot]) -> Bool {
  edges = List
    .filled_by(spots.size, at => (spots[at], spots[(at + 1) % spots.size]))
    .filter(((from, to)) => from != to)
  for i, (a, b) in edges {
    for j, (c, d) in edges {
      if not 2 <= j - i <= edges.size - 2 { continue }
      straddle =
        side_of(a, b, c) * side_of(a, b, d) <= 0 and side_of(c, d, a) * side_of(c, d, b) <= 0
      (one, other) = ([a, b].sorted(), [c, d].sorted())
      if straddle and one[0] <= other[1] and other[0] <= one[1] { return true }
    }
  }

  false
}

test "the right numbers are named, among repeated corners and other faults" (seed: u32) {
  var rng = random.new(seed), text: Text = settings, expected = List<Text>()
  for number in 1..=12 {
    spots = List.filled_by(rng.below(7), _ => (rng.below(3), rng.below(3)))
    if has_crossing(spots) {
      expected.push("outline {number} (line {text.lines().size + 1}) crosses itself")
    }

    text += "outline {number + rng.below(3)}\n"
    for (x, y) in spots { text += "{x} {y}\n" }
  }

  expect problems(text).filter(it => it.contains("crosses")).map(it => "{it.cut(':').0}")
    == expected
}

test "the stack has to rise" {
  expect problems("{settings}outline 5\n{square}\noutline {each(5, 4)}\n{square}")
    == ["outline 2 (line 7) isn't higher than the one before it"]
  expect problems("{settings}outline 5\n{square}") == ["a cavity needs at least two outlines"]
}

test "a missing setting is named" {
  line = settings.lines()[each(0..4)]
  text = "{settings.replace(line, "")}outline 0\n{square}\noutline 9\n{square}"
  expect problems(text)[0].starts_with("the design has no {line.cut(' ').0} line")
}

test "a bad line is refused by its number" {
  expect problems("\nfill lots") == [`line 2: expected a number for the fill, but found "lots"`]
  expect problems("fill 5 ml") == ["line 1: expected one number after fill"]
  expect problems("fill 5\nfill 5") == ["line 2: fill is given twice"]
  expect problems("hold 181") == ["line 1: the tilt must be from 0 to 180, but is 181"]
  expect problems("tube 0") == ["line 1: the diameter must be from 0.001 to 10000, but is 0"]
  expect problems("1 2") == ["line 1: a point comes before any outline"]
  expect problems("outline 0\n1 2 3") == ["line 2: expected a point as two numbers, X Y"]

  line = each("fill nan", "bend inf", "outline 1e300", "hold 5 toward", "hold 5 weight 0", "côté 3")
  expect problems(line)[0].starts_with("line 1: ")
}

const spaces: List<Text> = [" ", "\u{a0}", "\u{202f}", "\u{2009}"]

fn drawn_spaces(edit rng: random.Rng) -> Text {
  List.filled_by(rng.between(1, 3), _ => spaces[rng.below(spaces.size)]).join("")
}

// Puts a few spaces of any kind in place of each plain one.
fn respaced(text: Str, edit rng: random.Rng) -> Text {
  var result = ""
  for char in text.chars {
    if char == ' ' { result.add(drawn_spaces(edit rng)) } else { result.push_char(char) }
  }

  result
}

const roomy_design = """
  # Every kind of line, with a space wherever one may be.
   name Flacon # a comment
   fill 7,5 \n tube 1,6 \n bend 25 \n pump 1 2 \n \n
   hold 22,5 toward -90 weight 3 #
   outline 0
   0 0 ; 9 0 ; ; 0 9 ; \r
   outline 40
   {square}
  """

test "a design reads the same with any kind of space" (seed: u32) {
  var rng = random.new(seed)
  expect read_design(respaced(roomy_design, edit rng)) == read_design(roomy_design)
}

test "a bad line gets the same refusal with any kind of space" (seed: u32) {
  var rng = random.new(seed)
  text = each("fill 1 000", "fill lots ", "tube ", "outline 0\n1 2 3 ; 4 5", " côté 3")
  expect problems(respaced(text, edit rng)) == problems(text)
}

test "French spaces are kept within a name, and not around it" (seed: u32) {
  var rng = random.new(seed)
  name = "«\u{a0}N°\u{2009}\u{2009}5 \u{a0}bis\u{202f}!\u{a0}»"
  line = "{respaced(" name ", edit rng)}{name}{drawn_spaces(edit rng)}"
  expect read_design("{line}\n{settings}outline 0\n{square}\noutline 9\n{square}").name == name
}

fn design_with(lines: Str) -> Design {
  read_design("{settings}{lines}\noutline 0\n{square}\noutline 9\n{square}")
}

test "the cut is 0 by default, and is rounded up to a tenth" {
  (line, cut) = each(("", 0), ("cut 0", 0), ("cut 0.00001", 1), ("cut 0,25", 3), ("cut 4.901", 50))
  expect design_with(line).tubing.cut == cut
}

test "a cut in whole tenths is kept as it is" {
  cut = each(0..=50)
  expect design_with("cut {cut / 10}.{cut % 10}").tubing.cut == cut
}

test "a bad cut is refused by its line" {
  expect problems("cut 0\ncut 0") == ["line 2: cut is given twice"]
  expect problems("cut 5.01") == ["line 1: the cut must be from 0 to 5, but is 5.01"]
  expect problems(each("cut", "cut -0.01", "cut 1 mm", "cut nan"))[0].starts_with("line 1: ")
}

test "the swing is 0 by default, and is rounded up to a tenth" {
  (line, swing) = each(("", 0), ("swing 0.01", 1), ("swing 15,3", 153), ("swing 180", 1800))
  expect design_with(line).tubing.swing == swing
}

test "a bad swing is refused by its line" {
  expect problems("swing 5\nswing 5") == ["line 2: swing is given twice"]
  expect problems("swing 180.01") == ["line 1: the swing must be from 0 to 180, but is 180.01"]
  expect problems(each("swing", "swing -1", "swing 15°"))[0].starts_with("line 1: ")
}

test "a tube's measures are rounded to the nearest tenth, and its direction is from 0 to 359.9" {
  expect design_with("").own_tube is none
  expect design_with("use {each("47", "46,95", "47.049")}").own_tube == Tube { length: 470 }

  (written, toward) =
    each(("-5", 3550), ("360", 0), ("-360", 0), ("359.96", 0), ("-0.04", 0), ("-0.05", 3599))
  expect design_with("use 50 lean 70,26 toward {written} radius 12.04 start 0").own_tube
    == Tube { length: 500, bend: Bend { start: 0, radius: 120, lean: 703, toward } }
}

type Measure = Int where 1 <= it <= 10_000_000

test "a tube is read back as it's printed" (
  length: Measure,
  radius: Measure,
  start: Measure,
  lean: Lean,
  toward: Direction,
) {
  bend =
    "lean {tenths(lean)} toward {tenths(toward)} radius {tenths(radius)} start {tenths(start - 1)}"
  expect design_with("use {tenths(length)} {bend}").own_tube
    == Tube { length, bend: Bend { start: start - 1, radius, lean, toward } }
}

test "a bad tube is refused by its line" {
  expect problems("use 5\nuse 5") == ["line 2: use is given twice"]

  words = each(
    "",
    "0.09",
    "1e300",
    "50 lean 70",
    "50 toward 5 lean 70 radius 12 start 35",
    "0 lean 70 toward 5 radius 12 start 35",
    "50 lean 0 toward 5 radius 12 start 35",
    "50 lean 90.1 toward 5 radius 12 start 35",
    "50 lean 70 toward -360.1 radius 12 start 35",
    "50 lean 70 toward 361 radius 12 start 35",
    "50 lean 70 toward 5 radius 0 start 35",
    "50 lean 70 toward 5 radius 12 start -0.1",
  )
  expect problems("use {words}")[0].starts_with("line 1: ")
}

test "there's no step by default, and one in whole tenths is kept as it is" {
  expect design_with("").length_step is none

  step = each(1..=100)
  expect design_with("step {tenths(step)}").length_step == step
}

test "a step may have a decimal comma, or trailing zeros" {
  expect design_with("step {each("2,5", "2.500")}").length_step == 25
}

test "a bad step is refused by its line" {
  expect problems("step 1\nstep 1") == ["line 2: step is given twice"]
  expect problems("step 10.1") == ["line 1: the step must be from 0.1 to 10, but is 10.1"]
  expect problems(each("step", "step 0", "step 0.09", "step -1", "step 1 mm", "step nan"))[0]
    .starts_with("line 1: ")
}

test "a step between two tenths is refused, and not rounded" {
  word = each("1.5875", "0,25", "2.5001", "9.999999999")
  expect problems("step {word}")
    == ["line 1: the step must be a whole number of tenths, but is {word}"]
}
