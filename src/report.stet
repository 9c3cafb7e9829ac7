// Writes the report: the fill line, the air space, the tube, and the pools in each hold.
import printf
import unicode
import ./bottle { Bottle, Pose }
import ./choice { Choice }
import ./design { Design, Hold, LengthStep }
import ./figures { milliliters, millimeters, percent, place, tenths }
import ./liquid { Pool }
import ./order { tube_to_order }
import ./tube { Tube }
import ./worst { worst, worst_sample }

pub fn report(design: Design, bottle: Bottle, choice: Choice) -> Text {
  var parts = List<Text>()
  if design.name is some(name) { parts.push("{printf.replace_control_chars(name)}\n") }
  parts.push(summary(design, bottle, choice))
  heading = if design.own_tube is none { "Dip tube" } else { "Dip tube, as given" }
  parts.push("{heading}\n{describe_tube(bottle, choice.tube, design.length_step)}")
  for pose in bottle.poses { parts.push(describe_pose(bottle, pose, choice.tube)) }
  parts.join("\n")
}

fn summary(design: Design, bottle: Bottle, choice: Choice) -> Text {
  cavity = bottle.glass.cavity
  (capacity, fill) = (F64(cavity.capacity_nanoliters), F64(design.fill_nanoliters))
  line = bottle.fill_line()
  stranded = bottle.mean_stranded(choice.tube)
  var rows: List<List<Text>> = [
    ["Capacity", milliliters(capacity)],
    ["Fill", milliliters(fill)],
    [
      "Fill line",
      "{millimeters(line)}, which is {millimeters(cavity.lid_height() - line)} below the top",
    ],
    [
      "Air space",
      "{milliliters(capacity - fill)}, {percent(capacity - fill, capacity)} of the capacity",
    ],
    [
      "Stranded",
      "{milliliters(stranded)}, {percent(stranded, fill)} of the fill, on average over the holds",
    ],
  ]
  if varies(bottle) {
    rows.push(["At worst", describe_worst(bottle, choice.tube, fill)])
  }

  if choice.straight is some(straight) and straight != choice.tube {
    amount = amount_stranded(bottle, straight)
    rows.push([
      "",
      "The best straight tube, {tenths(straight.length)} mm long, would strand {amount}.",
    ])
  }

  for at in cavity.folded_walls {
    wall = "The wall between outlines {at + 1} and {at + 2}"
    rows.push(["Warning", "{wall} is folded, so its shape is a guess."])
  }

  unicode.format_table(rows, [])
}

fn varies(bottle: Bottle) -> Bool { bottle.mount.tubing.cut > 0 or bottle.mount.tubing.swing > 0 }

// With no cut or swing, a tube's worst is just what it strands.
fn amount_stranded(bottle: Bottle, tube: Tube) -> Text {
  milliliters(worst(bottle, tube)) + if varies(bottle) { " at worst" } else { "" }
}

fn describe_worst(bottle: Bottle, tube: Tube, fill: F64) -> Text {
  (most, sample) = (worst(bottle, tube), worst_sample(bottle, tube))
  which = "{tenths(sample.length)} mm long and turned by {tenths(sample.turn)}°"
  "{milliliters(most)}, {percent(most, fill)} of the fill, with the tube {which}"
}

fn describe_tube(bottle: Bottle, tube: Tube, length_step: LengthStep?) -> Text {
  mount = bottle.mount
  var rows: List<List<Text>> = [
    ["Length", "{tenths(tube.length)} mm, from the pump at {place(mount.pump)}"],
  ]
  if tube.bend is some(bend) {
    rows.push(["Lean", "{tenths(bend.lean)}° toward {tenths(bend.toward)}°"])
    rows.push([
      "Bend",
      "radius {tenths(bend.radius)} mm, starting {tenths(bend.start)} mm below the pump",
    ])
  } else {
    rows.push(["Lean", "none: the tube is straight"])
  }

  rows.push(["Mouth", place(mount.mouth(tube))])
  if length_step is some(step) { rows.push(["Order", describe_order(bottle, tube, step)]) }
  indented(unicode.format_table(rows, []))
}

fn describe_order(bottle: Bottle, reported: Tube, step: LengthStep) -> Text {
  // The row names the length that was picked, and no other.
  claim if tube_to_order(bottle, reported, step) is some(picked) {
    result.starts_with("{tenths(picked.length)} mm, ")
  } else {
    result == "none"
  }

  ordered = tube_to_order(bottle, reported, step) else return "none"
  "{tenths(ordered.length)} mm, which would strand {amount_stranded(bottle, ordered)}"
}

// Lists the pools twice: when the bottle is full, and when the tube has begun to draw air.
fn describe_pose(bottle: Bottle, pose: Pose, tube: Tube) -> Text {
  (terrain, full) = (pose.settled.terrain, pose.settled.liquid)
  mouth = bottle.mount.mouth(tube)
  intake = terrain.intake(bottle.glass, mouth)
  left = pose.settled.after_spraying(bottle.glass, mouth)
  var rows: List<List<Text>> = [["", "Pool", "Level", "Deepest point"]]
  for (stage, liquid) in [("Full", full), ("Stranded", left)] {
    under_mouth = liquid.pool_at_or_under(intake.hollow)
    for pool in liquid.account(intake).sorted_by(pool => -pool.volume) {
      rows.push([
        stage,
        milliliters(F64(pool.volume)),
        millimeters(terrain.level(pool.surface, liquid.held[pool.surface])),
        place(bottle.glass.cavity.vertices[terrain.deepest(pool.surface)]),
        fate(pool, is_under_mouth: under_mouth == pool.surface),
      ])
    }
  }

  stranded = F64(left.held.sum())
  share = percent(stranded, F64(full.held.sum()))
  heading = "{describe_hold(pose.hold)}: {milliliters(stranded)} stranded, {share} of the fill"
  "{heading}\n{indented(unicode.format_table(rows, [:left, :right, :right]))}"
}

fn fate(pool: Pool, is_under_mouth: Bool) -> Str {
  if pool.stranded < pool.volume { return "feeds the tube" }
  if is_under_mouth { "below the mouth" } else { "cut off from the tube" }
}

fn describe_hold(hold: Hold) -> Text {
  way: Text = if hold.tilt == 0.0 { "upright" } else { "at {hold.tilt}° toward {hold.toward}°" }
  if hold.weight == 1.0 { "Held {way}" } else { "Held {way}, weight {hold.weight}" }
}

fn indented(lines: Str) -> Text { lines.lines().map(line => "  {line}\n").join("") }
