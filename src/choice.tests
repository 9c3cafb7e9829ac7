import random
import ./bent_search { Effort }
import ./design { Tubing }
import ./setups { batch_in, bent, design_of, drawn_hold, small_fill_in }
import ./shapes { box, finned_box, lumpy_stack, points, rectangle, stack, twisted_stack }

fn problem(bottle: Bottle, own: Tube) -> Text {
  _ = choose(bottle, own) catch e { return e.problems.join("\n") }
  "accepted"
}

test "a poor tube is taken as given, beside the best straight one" {
  expect choose(batch_in(box(), cut: 5), Tube { length: 6 })
    == Choice { tube: Tube { length: 6 }, straight: Tube { length: 484 } }
}

// No tube fits this neck, so each has all the faults that come after its own.
test "a tube is refused for the first fault that it has" {
  bottle = batch_in(stack([(0, rectangle(20, 20)), (50, rectangle(2, 2))]), cut: 50)
  expect problem(bottle, bent(17, radius: 99, lean: 100))
    == "the given tube bends tighter than allowed: its radius has to be at least 10.0 mm"
  expect problem(bottle, bent(17, radius: 100, lean: 100))
    == "the given tube's bend doesn't end within its stated length of 1.7 mm"
  expect problem(bottle, bent(each(18, 50), radius: 100, lean: 100))
    == "the given tube's shortest is under 0.1 mm, with a cut of 5.0 mm"
  expect problem(bottle, bent(51, radius: 100, lean: 100))
    == "the given tube is too close to the glass when it's 10.1 mm long and turned by 0.0°"
}

test "a bend that's no wider than the tube is tighter than allowed, whatever the design says" {
  var design = design_of(box())
  design.tubing.min_bend_radius = 1
  expect problem(Bottle(design), bent(100, radius: 10, lean: 100)).contains("tighter than allowed")
  expect problem(Bottle(design), bent(100, radius: 11, lean: 100)) == "accepted"
}

// The fin's tip is at 4.76°, and 1.005 is 2.39° at that distance. Its far side is at 7.1°.
test "the least turn at which a tube is too close is named, with its sign" {
  bottle = batch_in(finned_box(), swing: each(100, 1800))
  expect problem(bottle, bent(500, radius: 200, lean: 450)).ends_with("turned by 2.4°")
  expect problem(bottle, bent(500, radius: 200, lean: 450, toward: 100))
    .ends_with("turned by -2.9°")
}

// A hundred times as large, the fin passes between one tenth of a degree and the next.
test "a fin that no whole tenth of a degree meets is found, and a finer turn is named" {
  corners = points([
    (-4000, -4000),
    (4000, -4000),
    (4000, 2),
    (2400, 2),
    (4000, 4),
    (4000, 4000),
    (-4000, 4000),
  ])
  var design = design_of(stack([(0, corners), (5000, corners)]), 100_000)
  design.tubing = Tubing { ..design.tubing, diameter: 1000, swing: 100 }
  named = problem(Bottle(design), bent(50_000, radius: 200, lean: 450)).cut_text("turned by ").1
  expect named?.trim_suffix("°").to_float() is some(turn) and 0.0 < turn < 0.07
}

test "a bent tube may fit where no straight one does" {
  var design = design_of(stack([(0, rectangle(40, 40)), (4, rectangle(40, 40))]))
  design.tubing = Tubing { diameter: 2000, min_bend_radius: 2000, cut: 15 }
  own = bent(100, radius: 20, lean: 900)
  expect choose(Bottle(design), own) == Choice { tube: own, straight: none }
}

test "a proposed tube that's given back is accepted, beside the same straight one" (seed: u32) {
  var rng = random.stream(seed, 1)
  hold = drawn_hold(edit rng, most_tilt: 139)
  sections = each(lumpy_stack(seed), twisted_stack(seed))
  bottle = Bottle(small_fill_in(sections, [hold], cut: rng.below(20), swing: rng.below(400)))
  proposal = propose(bottle, Effort { sectors: 2, samples: 20, generations: 2 })
  expect choose(bottle, proposal.tube) == proposal
}

// The pump is over a ledge, which a tube can only pass by bending toward +x.
test "a design that's refused though my bent tube would fit blames straight ones, and names `use`" {
  deep = points([(each(5..8), -15), (40, -15), (40, 15), (7, 15)])
  wide = points([(-5, -15), (40, -15), (40, 15), (-5, 15)])
  var design = design_of(stack([(0, deep), (30, deep), (30, wide), (40, wide)], flat_steps: [1]))
  design.tubing = Tubing { diameter: each(1000, 1600), min_bend_radius: 3000, cut: each(48..=50) }
  bottle = Bottle(design)
  expect problem(bottle, bent(400, radius: 33, lean: 450)) == "accepted"
  _ = choose(bottle, none) catch refusal {
    expect refusal.problems is [said] and said.contains("straight tube") and said.contains("`use`")
    return
  }

  panic("a straight batch fits")
}
