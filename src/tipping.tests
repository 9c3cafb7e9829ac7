import random
import ./outline { Section }
import ./plane { Point }
import ./shapes { blocky_stack, box, horseshoe, lumpy_stack, points, stack, two_wells }

// Each pool's volume in ml, from the smallest up.
fn pools(sections: [Section], milliliters: F64, hold: Hold) -> List<F64> {
  glass = Glass(Cavity(sections))
  liquid = tip(glass, fill(glass, (milliliters * 1e6).to_int_clamped()), hold).liquid
  var volumes = Map<Size, Int>()
  for hollow, pool in liquid.pools() {
    volumes.get_or_insert(pool else continue, 0) += liquid.held[hollow]
  }

  volumes.values().sorted().map(volume => F64(volume) / 1e6)
}

fn are_near(found: [F64], expected: [F64], tolerance: F64) -> Bool {
  found.size == expected.size
    and every at, volume in found { volume.is_near(expected[at], tolerance) }
}

// The capacity comes from a formula, and the depth from the facets, which here are often folded.
test "filled to its capacity, a cavity has one pool that reaches the lid" {
  var joined = 0
  for seed in 0..500 {
    cavity = Cavity(blocky_stack(u32(seed))) catch _ { continue }
    upright = fill(Glass(cavity), cavity.capacity_nanoliters)
    expect upright.liquid.held.last() == cavity.capacity_nanoliters
    expect (upright.depth() - 20.0).abs() < 1e-4
    expect fill(Glass(cavity), cavity.capacity_nanoliters - 2).depth() < upright.depth()
    joined += 1
  }

  expect joined >= 490
}

test "a box keeps one pool, all the way over" {
  expect pools(box(), 7.0, Hold { tilt: each(0.0, 0.3, 90.0, 180.0), toward: each(0.0, 33.0) })
    == [7.0]
}

test "a pool that's tipped over a ridge divides evenly between two like wells" {
  expect are_near(pools(two_wells(), 2.0, Hold { tilt: 90.0, toward: 90.0 }), [1.0, 1.0], 0.002)
}

test "enough perfume covers the ridge" {
  expect pools(two_wells(), 5.0, Hold { tilt: 90.0, toward: 90.0 }) == [5.0]
}

// It starts as a film over the whole floor. When its edge passes (10, 10), integrating its depth
// puts 41.57% of it in the higher arm, however little there is.
test "a film on the floor divides between the wells that it covered" {
  amount = each(0.001, 0.01, 0.1)
  found = pools(two_wells(), amount, Hold { tilt: 90.0, toward: each(80.0, 100.0) })
  expect are_near(found.map(volume => volume / amount), [0.4157, 0.5843], 0.002)
}

test "a hollow that the perfume never reaches stays dry" {
  // The floor has no arms, so the little that there is runs to its low side, and into that arm.
  floor = points([(0, 0), (30, 0), (30, 10), (0, 10)])
  sections = stack([(0, floor), (10, horseshoe()), (20, horseshoe())])
  expect pools(sections, 0.01, Hold { tilt: 90.0, toward: 80.0 }) == [0.01]
}

// A box that's 20 by 10 and 20 high, with a chimney that's 10 by 10 on the half toward -x.
fn boot() -> List<Section> {
  body = points([(0, 0), (20, 0), (20, 10), (0, 10)])
  chimney = points([(0, 0), (10, 0), (10, 10), (0, 10)])
  stack([(0, body), (20, body), (20, chimney), (80, chimney)], flat_steps: [1])
}

test "a shoulder holds back what lies under its lip, and the rest runs on" {
  // At 135° the shoulder keeps a wedge whose section is half of 10 by 10.
  expect are_near(pools(boot(), 3.0, Hold { tilt: 135.0 }), [0.5, 2.5], 0.001)
  expect are_near(pools(boot(), 0.4, Hold { tilt: 135.0 }), [0.4], 0.0)
}

// Seed 1172 was the worst of 3,000, at 0.005 ml: a spilling hollow is smallest between two steps.
test "tipping divides the perfume as it does in steps that are twenty times shorter" {
  seed = u32(each(1150..1200))
  var rng = random.new(seed)
  glass = Glass(Cavity(lumpy_stack(seed)))
  upright = fill(glass, rng.between(1, glass.cavity.capacity_nanoliters / 4))
  hold = Hold { tilt: F64(rng.between(1, 120)), toward: 360.0 * rng.float() }
  var slow = copy upright
  for at in 1..=hold.tilt.to_int_clamped() * 20 {
    slow = slow.shifted(glass, F64(at) / 20.0, hold.toward)
  }

  quick = tip(glass, upright, hold)
  expect every hollow, held in quick.liquid.held {
    (held - slow.liquid.held[hollow]).abs() <= 10_000
  }
}

// The wall toward +x is flat, and a crease that starts 20 up it makes two like lobes at the lid. A
// small pool goes from the floor to the lid between 89° and 91°.
test "a small pool that slides along a wall divides between the lobes at its end" {
  plain = points([(-20, -25), (15, -25), (15, -8), (15, 0), (15, 8), (15, 25), (-20, 25)])
  creased = points([(-20, -25), (15, -25), (15, -8), (3, 0), (15, 8), (15, 25), (-20, 25)])
  sections = stack([(0, plain), (20, plain), (100, creased)])
  amount = each(0.5, 0.1, 1.0)
  expect are_near(pools(sections, amount, Hold { tilt: 100.0 }), [amount / 2.0, amount / 2.0], 0.01)
}

// A box whose wall toward +x leans, and has creases that start partway up.
fn creased_box(edit rng: random.Rng) -> List<Section> {
  (lean, height) = (rng.between(-10, 10), rng.between(60, 140))
  dents = List.filled_by(7, at => if at % 2 == 0 { 0 } else { rng.below(3) * rng.between(2, 8) })
  levels = [0, rng.between(1, 3), 4].map(quarters => {
    var corners = points([(-40, 45), (-40, -45)])
    for at, dent in dents {
      x = 20_000 + 250 * lean * quarters - if quarters == 4 { 1000 * dent } else { 0 }
      corners.push(Point { x, y: 15_000 * at - 45_000 })
    }

    (height * quarters / 4, corners)
  })

  stack(levels)
}

// Here whole walls come level, which the walls of a lumpy stack hardly ever do.
test "a shallow pool divides as it does in steps of a sixty-fourth of a degree" (seed: u32) {
  var rng = random.new(seed)
  glass = Glass(Cavity(creased_box(edit rng)))
  upright = fill(glass, (1.5e6 * (0.03).pow(rng.float())).to_int_clamped())
  hold = Hold { tilt: 110.0, toward: each(0.0, 0.1 * rng.float()) }
  var slow = copy upright
  for at in 1..=110 * 64 { slow = slow.shifted(glass, F64(at) / 64.0, hold.toward) }

  quick = tip(glass, upright, hold)
  expect every hollow, held in quick.liquid.held {
    (held - slow.liquid.held[hollow]).abs() <= 30_000
  }
}
