// Tells whether a chord of the tube clears a piece of glass at every turn of the pump. It's
// measured at the middle of a range of turns, with room for how far it moves within the range.
// Where that's too close to tell, the range is halved.
import vectors { vec3 }
import ./obstacle { Obstacle }
import ./space { Segment, Vector }

// Turns are counted in ticks so small that the largest tube moves by under `fine_drift` in one.
pub const ticks_per_tenth = 10_000

pub type Ticks = Int where -1800 * ticks_per_tenth <= it <= 1800 * ticks_per_tenth

// A range isn't halved once the chord stays within this many millimeters of where it's measured.
pub const fine_drift = 0.01

pub fn degrees(turn: Int) -> F64 { F64(turn) / F64(10 * ticks_per_tenth) }

// A chord that turns around the upright line through the pump, and has to keep `gap` from the
// glass.
pub data Sweep { pump: Vector, chord: Segment, gap: F64 }

fn Sweep.turned(self, turn: Ticks) -> Segment {
  angle = degrees(turn).to_radians()
  (cos, sin) = (angle.cos(), angle.sin())
  Segment { from: @moved(@chord.from, cos, sin), to: @moved(@chord.to, cos, sin) }
}

fn Sweep.moved(self, point: Vector, cos: F64, sin: F64) -> Vector {
  (x, y) = (point.x - @pump.x, point.y - @pump.y)
  vec3(@pump.x + x * cos - y * sin, @pump.y + x * sin + y * cos, point.z)
}

// No point of the chord moves further than this in a turn of so many ticks.
fn Sweep.drift(self, ticks: Int) -> F64 {
  out = max((@chord.from - @pump).xy().length(), (@chord.to - @pump).xy().length())
  out * degrees(ticks).to_radians()
}

// Whether the chord keeps its gap at `turn`, with enough to spare for `reach` ticks either way.
fn Sweep.clears_around(self, obstacle: Obstacle, turn: Ticks, reach: Int) -> Bool {
  obstacle.is_clear_of(@turned(turn), @gap + @drift(reach))
}

// Each tick from `low` to `high` is within the reach of some measurement.
pub spec fn Sweep.clears(self, obstacle: Obstacle, low: Int, high: Int) -> Bool {
  every tick in low..high {
    any turn: Ticks, reach: Size {
      turn - reach <= tick < turn + reach and @clears_around(obstacle, turn, reach)
    }
  }
}

// A turn at which the chord doesn't keep its gap and `fine_drift` more. If there's none, it keeps
// its gap at every turn from `low` to `high`.
pub fn Sweep.crowded_turn(self, obstacle: Obstacle, low: Ticks, high: Ticks) -> Ticks? {
  require low < high

  claim if result is none { @clears(obstacle, low, high) }
  claim if result is some(turn) {
    low <= turn <= high and any reach: Size {
      (reach == 1 or @drift(reach) <= fine_drift) and not @clears_around(obstacle, turn, reach)
    }
  }

  middle = low + (high - low) / 2
  reach = high - middle
  if @clears_around(obstacle, middle, reach) { return none }
  if reach == 1 or @drift(reach) <= fine_drift { return middle }

  @crowded_turn(obstacle, low, middle) else @crowded_turn(obstacle, middle, high)
}
