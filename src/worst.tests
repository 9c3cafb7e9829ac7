import random
import ./design { Hold }
import ./setups { batch_in, bent, drawn_hold, small_fill_in }
import ./shapes { box, lumpy_stack }
import ./tube { Bend }

const leaning = bent(400, radius: 100, lean: 100)

test "the turns are the swing's ends, and the multiples of 10° between them" {
  (swing, turns) = each(
    (0, "[0]"),
    (1, "[0, 1, -1]"),
    (200, "[0, 100, -100, 200, -200]"),
    (201, "[0, 100, -100, 200, -200, 201, -201]"),
  )
  tubing = Tubing { diameter: 1, min_bend_radius: 1, swing }
  expect "{samples(tubing, leaning).map(sample => sample.turn)}" == turns
}

// The floor and the lid are 800 mm², and the worst mouth is 5.5 from them.
test "upright the shortest tube is the worst, and upside down the longest is" {
  upright = batch_in(box(), 30, cut: 5, swing: 1800)
  expect worst(upright, Tube { length: 450 }) == 4.4e6
  expect worst_sample(upright, Tube { length: 450 }) == Sample { length: 445, turn: 0 }

  inverted = batch_in(box(), 30, [Hold { tilt: 180.0 }], cut: 5, swing: 1800)
  expect worst(inverted, Tube { length: 50 }) == 4.4e6
  expect worst_sample(inverted, Tube { length: 50 }) == Sample { length: 55, turn: 0 }
}

test "of turns that tie, the least is named, and then the positive one" {
  swing = each(250, 1800)
  expect worst_sample(batch_in(box(), 30, cut: 5, swing: swing), leaning)
    == Sample { length: 395, turn: 0 }
  expect worst_sample(batch_in(box(), 30, [Hold { tilt: 30.0 }], cut: 5, swing: swing), leaning)
    == Sample { length: 395, turn: swing }
}

// On its side, the box strands 1 ml for each mm. A tenth of a degree moves the mouth by 0.01 µm.
test "a turn that strands more by too little to print isn't named" {
  bottle = batch_in(box(), 30, [Hold { tilt: 90.0 }], swing: 1)
  expect worst(bottle, leaning) > bottle.mean_stranded(leaning)
  expect worst_sample(bottle, leaning) == Sample { length: 400, turn: 0 }
}

test "the worst is that of a model which sifts every turn" (seed: u32) {
  var rng = random.stream(seed, 1)
  holds = List.filled_by(2, _ => drawn_hold(edit rng))
  (cut, swing) = (rng.below(51), each(0, rng.between(1, 1800), 100 * rng.between(1, 18)))
  bottle = Bottle(small_fill_in(lumpy_stack(seed), holds, cut, swing))

  // It stays within 2 of the axis, and its shortest may end in its bend or before it.
  bend = Bend {
    start: rng.below(50),
    radius: 200,
    lean: rng.between(1, 70),
    toward: rng.below(3600),
  }

  stated = Tube { length: 80, bend }
  var amounts = List<F64>()
  for length in [80 - cut, 80, 80 + cut] {
    for turn in -swing..=swing {
      if turn.abs() != swing and turn % 100 != 0 { continue }
      toward = (3600 + bend.toward + turn) % 3600
      amounts.push(bottle.mean_stranded(Tube { length, bend: Bend { ..bend, toward } }))
    }
  }

  expect amounts.max() == worst(bottle, stated)
  expect amounts.max() == worst_up_to(bottle, stated, worst(bottle, stated))
  expect worst_up_to(bottle, stated, worst(bottle, stated) - 0.001) is none
}
