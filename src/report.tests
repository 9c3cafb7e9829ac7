import random
import ./plane { Point }
import ./setups { bent, design_of, drawn_hold, small_fill, small_fill_in }
import ./shapes {
  banded_stack, box, lumpy_stack, points, rectangle, reworked_stack, stack, stepped_stack, turned,
  two_wells,
}
import ./tube { Bend }

fn report_on(design: Design, tube: Tube, straight: Tube) -> Text {
  report(design, Bottle(design), Choice { tube, straight })
}

test "an upright box, with a straight tube" {
  tube = Tube { length: 489 }
  expect report_on(Design { ..design_of(box(), 30), name: "Boîte" }, tube, tube) == """
    Boîte

    Capacity   40.000 ml
    Fill       30.000 ml
    Fill line  37.50 mm, which is 12.50 mm below the top
    Air space  10.000 ml, 25.0% of the capacity
    Stranded   0.880 ml, 2.9% of the fill, on average over the holds

    Dip tube
      Length  48.9 mm, from the pump at (0.00, 0.00, 50.00)
      Lean    none: the tube is straight
      Mouth   (0.00, 0.00, 1.10)

    Held upright: 0.880 ml stranded, 2.9% of the fill
                     Pool     Level  Deepest point
      Full      30.000 ml  37.50 mm  (-20.00, -10.00, 0.00)  feeds the tube
      Stranded   0.880 ml   1.10 mm  (-20.00, -10.00, 0.00)  below the mouth

    """
}

test "a bent tube is described, and compared with the straight one" {
  tube = bent(237, start: 50, radius: 100, lean: 900, toward: 1800)
  text = report_on(design_of(box(), 30), tube, Tube { length: 489 })
  expect text.contains("The best straight tube, 48.9 mm long, would strand 0.880 ml.")
  expect text.contains("""
    Dip tube
      Length  23.7 mm, from the pump at (0.00, 0.00, 50.00)
      Lean    90.0° toward 180.0°
      Bend    radius 10.0 mm, starting 5.0 mm below the pump
      Mouth   (-12.99, 0.00, 35.00)
    """)
}

// The wells have level bottoms here, so any of their corners would do as the deepest point.
test "a pool that divides as it's sprayed is listed in its parts" {
  design = design_of(two_wells(), 5, [Hold { tilt: 90.0, toward: 90.0, weight: 2.5 }])
  tube = Tube { length: 50 }
  expect report_on(Design { ..design, pump: Point { x: 5000, y: 27_000 } }, tube, tube)
    .ends_with("""
      Held at 90° toward 90°, weight 2.5: 2.300 ml stranded, 46.0% of the fill
                      Pool     Level  Deepest point
        Full      5.000 ml  23.33 mm  (30.00, 30.00, 0.00)  feeds the tube
        Stranded  2.000 ml  20.00 mm  (30.00, 30.00, 0.00)  cut off from the tube
        Stranded  0.300 ml   3.00 mm  (10.00, 30.00, 0.00)  below the mouth

      """)
}

// The first amount on a line, in ml.
fn amount_on(line: Str) -> F64 {
  line.cut_text(" ml").0.words().last()?.to_float() else panic("no amount")
}

test "as printed, the pools add up to the fill, and what's left to the amount stranded" (
  seed: u32,
) {
  var rng = random.stream(seed, 1)
  hold = drawn_hold(edit rng)
  design = small_fill_in(lumpy_stack(seed), [hold])
  tube = Tube { length: rng.between(1, 180) }
  text = report_on(design, tube, tube)
  lines = text.lines()
  full = lines.filter(line => line.starts_with("  Full"))
  left = lines.filter(line => line.starts_with("  Stranded"))
  totals =
    lines.filter(line => line.starts_with("Stranded") or line.starts_with("Held")).map(amount_on)
  untouched = full.filter(line => line.ends_with("cut off from the tube")).sum(amount_on)

  // Each figure is rounded to a microliter.
  expect (full.sum(amount_on) - F64(small_fill) / 1e6).abs() <= 0.00051 * F64(full.size)
  expect totals.size == 2 and totals[0] == totals[1]
  expect (left.sum(amount_on) - totals[0]).abs() <= 0.00051 * F64(left.size + 1)
  expect untouched <= totals[0] + 0.00051 * F64(full.size + 1)
}

// Either way up, every level slice is in one piece, so the glass can't keep a pool from the mouth.
test "upright or upside down, the one pool feeds the tube or is below its mouth" (seed: u32) {
  var rng = random.stream(seed, 1)
  sections = each(stepped_stack(seed), lumpy_stack(seed), banded_stack(seed), reworked_stack(seed))
  hold = Hold { tilt: each(0.0, 180.0), toward: F64(rng.below(360)) }
  design = Design {
    ..design_of(sections, holds: [hold]),
    fill_nanoliters: rng.between(1, 500) * 1000,
  }

  bottle = Bottle(design)
  for length in 5..sections[sections.size - 1].height / 100 by 30 {
    rows = describe_pose(bottle, bottle.poses[0], Tube { length }).lines()[2..]
    expect rows.count(row => row.starts_with("  Full")) == 1
    expect rows.all(row => row.ends_with("feeds the tube") or row.ends_with("below the mouth"))
  }
}

test "a name is printed with its French spaces" {
  (name, tube) = ("N°\u{a0}5\u{2009}bis\u{202f}!", Tube { length: 489 })
  expect report_on(Design { ..design_of(box()), name }, tube, tube).starts_with("{name}\n")
}

// The walls are flat, folded, folded, a step and twisted.
test "each folded wall is named at the end of the summary, from the bottom up, and no other is" {
  one = points([(0, 5), (30, 5), (20, 35), (10, 10)])
  other = points([(10, 5), (25, 10), (25, 0), (35, 30)])
  square = rectangle(40, 40)
  levels = [(0, one), (9, one), (29, other), (49, one), (49, square), (60, turned(square, 20))]
  sections = stack(levels, flat_steps: [50])
  text = report_on(design_of(sections), Tube { length: 20 }, Tube { length: 10 })
  summary = text.cut_text("\n\n").0.lines()
  expect summary[5].contains("The best straight tube")
    and summary[6..] == [
      "Warning    The wall between outlines 2 and 3 is folded, so its shape is a guess.",
      "Warning    The wall between outlines 3 and 4 is folded, so its shape is a guess.",
    ]
}

// The box lies on a side of 2,000 mm². The mouth is 12.99 from the axis, so 0.5° lifts it by 0.113.
test "with a cut or a swing, the worst follows what's stranded, and the straight tube's is given" {
  design = design_of(box(), 30, [Hold { tilt: 90.0, toward: 90.0 }], swing: 5)
  tube = bent(237, start: 50, radius: 100, lean: 900)
  expect report_on(design, tube, Tube { length: 489 }).contains("""
    Stranded   20.000 ml, 66.7% of the fill, on average over the holds
    At worst   20.227 ml, 67.4% of the fill, with the tube 23.7 mm long and turned by -0.5°
               The best straight tube, 48.9 mm long, would strand 20.000 ml at worst.

    """)
}

test "but for the Order row after Mouth, a step leaves the report as it is" (
  seed: u32,
  step: LengthStep,
) {
  var rng = random.stream(seed, 1)
  hold = drawn_hold(edit rng)
  (cut, swing) = (rng.below(2) * rng.below(51), rng.below(2) * rng.below(300))
  design = small_fill_in(lumpy_stack(seed), [hold], cut, swing)

  // It stays within 2 of the axis.
  bend = Bend { start: 0, radius: 200, lean: rng.between(1, 70), toward: rng.below(3600) }
  straight = Tube { length: rng.between(51, 80) }
  tube = each(straight, Tube { ..straight, bend })
  text = report_on(Design { ..design, length_step: step }, tube, straight)
  var lines = text.lines()
  mouth = lines.find_where(line => line.starts_with("  Mouth")) else panic("no Mouth row")
  expect lines.remove(mouth + 1).starts_with("  Order   ")
  expect lines == report_on(design, tube, straight).lines()
}

test "with only a cut or only a swing, the length to order is given at its worst" {
  (cut, swing, amount) = each((5, 0, "4.400"), (0, 5, "4.000"))
  design = Design { ..design_of(box(), 30, cut: cut, swing: swing), length_step: 25 }
  expect report_on(design, Tube { length: 440 }, Tube { length: 440 })
    .contains("  Order   45.0 mm, which would strand {amount} ml at worst\n")
}
