// Reads a design file, and refuses one with a bad line or a bad outline.
import unicode
import ./design { Cut, Design, Hold, LengthStep, Swing, Thickness, Tubing }
import ./outline { Flaw, Outline, Section, crosses_itself, tidy }
import ./plane { Micrometers, Point, from_micrometers, max_micrometers }
import ./refusal { Refusal, refusal }
import ./tube { Bend, Tube, from_tenths }

data BadLine { problem: Text }

// An outline as it was written, before it's checked.
data Sketch { line: Int, height: Micrometers, points: List<Point> = [] }

data Draft {
  name: Text? = none,
  fill_nanoliters: Int? = none,
  diameter: Thickness? = none,
  min_bend_radius: Thickness? = none,
  cut: Cut? = none,
  swing: Swing? = none,
  pump: Point? = none,
  own_tube: Tube? = none,
  length_step: LengthStep? = none,
  holds: List<Hold> = [],
  sketches: List<Sketch> = [],
}

// A decimal comma is as good as a point.
fn read_number(word: Str, what: Str, low: F64, high: F64) -> F64 {
  number = word.replace(",", ".").to_float()
    else fail BadLine { problem: "expected a number for {what}, but found \"{word}\"" }
  if not low <= number <= high {
    fail BadLine { problem: "{what} must be from {low} to {high}, but is {word}" }
  }

  number
}

fn thousandths(number: F64) -> Int {
  (number * 1000.0).round().to_int() else panic("the number's range was checked")
}

fn read_length(word: Str, what: Str, low: Int = -max_micrometers) -> Micrometers {
  thousandths(read_number(word, what, from_micrometers(low), from_micrometers(max_micrometers)))
}

// In tenths, rounded up.
fn read_tolerance(word: Str, what: Str, most: F64) -> Int {
  (read_number(word, what, 0.0, most) * 10.0).ceil().to_int() else panic("its range was checked")
}

// It isn't rounded, since the multiples of another step wouldn't be the supplier's lengths.
fn read_length_step(word: Str) -> LengthStep {
  number = read_number(word, "the step", 0.1, 10.0)
  count = (number * 10.0).round().to_int() else panic("its range was checked")
  if from_tenths(count) != number {
    fail BadLine { problem: "the step must be a whole number of tenths, but is {word}" }
  }

  count
}

fn read_point(words: [Str]) -> Point {
  [x, y] = words else fail BadLine { problem: "expected a point as two numbers, X Y" }
  Point { x: read_length(x, "x"), y: read_length(y, "y") }
}

fn read_hold(words: [Str]) -> Hold {
  (tilt, toward, weight) = match words {
    [a] => (a, "0", "1")
    [a, "toward", b] => (a, b, "1")
    [a, "weight", c] => (a, "0", c)
    [a, "toward", b, "weight", c] | [a, "weight", c, "toward", b] => (a, b, c)
    else => fail BadLine { problem: "expected hold TILT [toward DIRECTION] [weight WEIGHT]" }
  }

  Hold {
    tilt: read_number(tilt, "the tilt", 0.0, 180.0),
    toward: read_number(toward, "the direction", -360.0, 360.0),
    weight: read_number(weight, "the weight", 0.000001, 1e12),
  }
}

// A proposed tube's measures can be well over 10 m, and it has to be possible to give one back.
// This limit only keeps the arithmetic sound.
const max_tube_measure = 1e9

// In tenths, rounded to the nearest.
fn read_measure(word: Str, what: Str, low: F64, high: F64 = max_tube_measure) -> Int {
  (read_number(word, what, low, high) * 10.0).round().to_int() else panic("its range was checked")
}

fn read_tube(words: [Str]) -> Tube {
  match words {
    [length] => Tube { length: read_measure(length, "the length", 0.1) }
    [length, "lean", lean, "toward", toward, "radius", radius, "start", start] => Tube {
      length: read_measure(length, "the length", 0.1),
      bend: Bend {
        lean: read_measure(lean, "the lean", 0.1, 90.0),
        toward: read_measure(toward, "the direction", -360.0, 360.0).floor_mod(3600),
        radius: read_measure(radius, "the radius", 0.1),
        start: read_measure(start, "the start", 0.0),
      },
    }
    else => fail BadLine {
      problem: "expected use LENGTH [lean LEAN toward DIRECTION radius RADIUS start START]",
    }
  }
}

fn only_value(words: [Str]) -> Str {
  [_, value] = words else fail BadLine { problem: "expected one number after {words[0]}" }
  value
}

fn set_once<T>(edit setting: T?, take value: T, keyword: Str) {
  if setting is not none { fail BadLine { problem: "{keyword} is given twice" } }
  setting = value
}

fn Draft.read_points(edit self, line: Str) {
  edit sketch = @sketches.last() else fail BadLine { problem: "a point comes before any outline" }
  for part in line.split(';') {
    if not part.is_blank() { sketch.points.push(read_point(part.words().list())) }
  }
}

// French typography also parts words by no-break, narrow no-break and thin spaces.
fn is_space(char: Char) -> Bool { char is ' ' | '\t' | '\u{a0}' | '\u{202f}' | '\u{2009}' }

fn with_plain_spaces(text: Str) -> Text {
  var plain = ""
  for char in text.chars {
    plain.push_char(if is_space(char) { ' ' } else { char })
  }

  plain
}

// French spaces within the name are kept.
fn read_name(line: Str) -> Text {
  unicode.trim_where(line.trim_prefix("name"), is_space).words().list().join(" ")
}

fn Draft.read_line(edit self, written: Str, line_number: Int) {
  line = with_plain_spaces(written)
  words = line.words().list()
  keyword = words.first() else return
  match keyword {
    "name" => set_once(edit @name, read_name(written), keyword)
    "fill" => {
      milliliters = read_number(only_value(words), "the fill", 0.001, 1e10)
      set_once(edit @fill_nanoliters, thousandths(milliliters * 1000.0), keyword)
    }
    "tube" => set_once(edit @diameter, read_length(only_value(words), "the diameter", 1), keyword)
    "bend" =>
      set_once(edit @min_bend_radius, read_length(only_value(words), "the radius", 1), keyword)
    "cut" => set_once(edit @cut, read_tolerance(only_value(words), "the cut", 5.0), keyword)
    "swing" => set_once(edit @swing, read_tolerance(only_value(words), "the swing", 180.0), keyword)
    "use" => set_once(edit @own_tube, read_tube(words[1..]), keyword)
    "step" => set_once(edit @length_step, read_length_step(only_value(words)), keyword)
    "pump" => set_once(edit @pump, read_point(words[1..]), keyword)
    "hold" => @holds.push(read_hold(words[1..]))
    "outline" => @sketches.push(Sketch {
      line: line_number,
      height: read_length(only_value(words), "the height"),
    })
    _ if keyword[0] is '0'..='9' | '-' | '+' | '.' | ',' => @read_points(line)
    else => fail BadLine {
      problem: "expected name, fill, tube, bend, cut, swing, use, step, pump, hold, outline or a point, but found \"{keyword}\"",
    }
  }
}

type Problem = too_low | flawed(Flaw)

// What's wrong with the outline at this position in the stack.
data Fault { at: Size, line: Int, problem: Problem }

spec fn Fault.is_crossing(self) -> Bool { @problem is :flawed(:crossing(_, _)) }

// Outlines are numbered from 1, at the bottom.
fn Fault.message(self) -> Text {
  claim result.starts_with("outline {@at + 1} (line {@line}) crosses itself") == @is_crossing()

  reason: Text = match @problem {
    :too_low => "isn't higher than the one before it"
    :flawed(flaw) => flaw.message()
  }

  "outline {@at + 1} (line {@line}) {reason}"
}

// The outlines that are sound, and what's wrong with the stack.
data Review { stack: List<Section> = [], faults: List<Fault> = [] }

fn review(sketches: [Sketch]) -> Review {
  // Every outline that crosses itself is found, and no other is said to.
  claim every at, sketch in sketches {
    if crosses_itself(tidy(sketch.points)) {
      any fault in result.faults {
        fault.at == at and fault.line == sketch.line and fault.is_crossing()
      }
    }
  }

  claim every fault in result.faults {
    fault.at < sketches.size
      and if fault.is_crossing() { crosses_itself(tidy(sketches[fault.at].points)) }
  }

  claim if result.faults.is_empty() { result.stack.size == sketches.size }

  var found = Review {}
  for at, sketch in sketches {
    if at > 0 and sketch.height <= sketches[at - 1].height {
      found.faults.push(Fault { at, line: sketch.line, problem: :too_low })
    }

    checked = Outline(sketch.points) catch flaw {
      found.faults.push(Fault { at, line: sketch.line, problem: :flawed(flaw) })
      continue
    }

    found.stack.push(Section { height: sketch.height, outline: checked })
  }

  found
}

// Names every outline that's at fault, so that the designer can mend them all at once.
fn check_stack(sketches: [Sketch]) -> List<Section> {
  claim if not review(sketches).faults.is_empty() {
    fails Refusal { problems } and problems == review(sketches).faults.map(fault => fault.message())
  }

  claim if review(sketches).faults.is_empty() and sketches.size >= 2 { succeeds }

  Review { stack, faults } = review(sketches)
  if not faults.is_empty() {
    fail Refusal { problems: faults.map(fault => fault.message()) }
  }

  if stack.size < 2 { fail refusal("a cavity needs at least two outlines") }

  stack
}

fn missing(keyword: Str, meaning: Str) -> Refusal {
  refusal("the design has no {keyword} line, which gives {meaning}")
}

pub fn read_design(text: Str) -> Design {
  var draft = Draft {}
  for at, line in text.trim_prefix("\u{feff}").lines() {
    draft.read_line(unicode.trim(line.cut('#').0), at + 1) catch e {
      fail refusal("line {at + 1}: {e.problem}")
    }
  }

  stack = check_stack(draft.sketches)
  fill_nanoliters = draft.fill_nanoliters else fail missing("fill", "the volume in ml")
  diameter = draft.diameter else fail missing("tube", "the tube's outer diameter in mm")
  min_bend_radius =
    draft.min_bend_radius else fail missing("bend", "the tightest bend radius in mm")
  if draft.holds.is_empty() { fail missing("hold", "a tilt in degrees") }

  Design {
    name: draft.name,
    fill_nanoliters,
    tubing: Tubing { diameter, min_bend_radius, cut: draft.cut else 0, swing: draft.swing else 0 },
    pump: draft.pump,
    holds: draft.holds,
    stack,
    own_tube: draft.own_tube,
    length_step: draft.length_step,
  }
}
