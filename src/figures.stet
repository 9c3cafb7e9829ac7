// Prints the figures in reports and refusals.
import ./space { Vector }

// Shows nanoliters as milliliters, to the nearest microliter.
pub fn milliliters(nanoliters: F64) -> Text { "{(nanoliters / 1e6).to_fixed(3)} ml" }

// Shows a count of tenths as a decimal, with no unit.
pub fn tenths(count: Int) -> Text {
  "{if count < 0 { "-" } else { "" }}{count.abs() / 10}.{count.abs() % 10}"
}

pub fn percent(part: F64, whole: F64) -> Text { "{(100.0 * part / whole).to_fixed(1)}%" }

// Adding zero turns -0 into 0.
fn hundredths(number: F64) -> Text { (number.round_to(2) + 0.0).to_fixed(2) }

pub fn millimeters(length: F64) -> Text { "{hundredths(length)} mm" }

pub fn place(point: Vector) -> Text {
  "({hundredths(point.x)}, {hundredths(point.y)}, {hundredths(point.z)})"
}
