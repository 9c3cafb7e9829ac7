import random
import vectors { vec3 }
import ./shapes { somewhere }
import ./space { Vector }

// Its edges may point any way, and it may be tall or nearly flat.
fn Patch.drawn(edit rng: random.Rng) -> Patch {
  height = 20.0 * (0.001).pow(rng.float())
  ends = [0.0, 0.0, height, height].map(z => Vector { ..somewhere(edit rng, 20.0), z })
  Patch {
    low: Segment { from: ends[0], to: ends[1] },
    high: Segment { from: ends[2], to: ends[3] },
  }
}

fn Patch.slice(self, up: F64) -> Segment {
  Segment { from: @low.from.mix(@high.from, up), to: @low.to.mix(@high.to, up) }
}

fn dot_at(point: Vector) -> Segment { Segment { from: point, to: point } }

test "a flat patch is its triangles, though its edges differ in length" {
  flat = Patch {
    low: Segment { from: vec3(0.0, 0.0, 0.0), to: vec3(30.0, 0.0, 0.0) },
    high: Segment { from: vec3(5.0, 5.0, 9.0), to: vec3(6.0, 5.0, 9.0) },
  }

  expect flat.stray() == 0.0
}

test "a patch and its triangles are within its stray of each other" (seed: u32) {
  var rng = random.new(seed)
  patch = Patch.drawn(edit rng)
  for _ in 0..20 {
    up = rng.float()
    on_patch = dot_at(patch.slice(up).at(rng.float()))
    expect patch.triangles().any(it => segment_to_triangle(on_patch, it) <= patch.stray())

    // The triangles are furthest from the patch along the side that they share.
    on_fold = patch.low.to.mix(patch.high.from, up)
    expect any at in 0..=1000 {
      (patch.slice(up).at(F64(at) / 1000.0) - on_fold).length() <= patch.stray() + 0.03
    }
  }
}

test "a segment isn't clear if any point of the patch is too close" (seed: u32) {
  var rng = random.new(seed)
  patch = Patch.drawn(edit rng)
  for _ in 0..20 {
    (offset, way) = (somewhere(edit rng, 1.0), somewhere(edit rng, 5.0))
    near = patch.slice(rng.float()).at(rng.float()) + offset
    expect not patch.is_clear_of(
      Segment { from: near - way, to: near + way },
      offset.length() + 1e-9,
    )
  }
}

// This is the saddle y = x z / 40. It curves so gently that a point within 1 mm is closest to the
// foot of its normal.
test "a point is clear of a saddle up to its true distance, less 0.01 mm" (seed: u32) {
  var rng = random.new(seed)
  saddle = Patch {
    low: Segment { from: vec3(-20.0, 10.0, -20.0), to: vec3(20.0, -10.0, -20.0) },
    high: Segment { from: vec3(-20.0, -10.0, 20.0), to: vec3(20.0, 10.0, 20.0) },
  }

  spot = somewhere(edit rng, 20.0)
  normal = vec3(-spot.z / 40.0, 1.0, -spot.x / 40.0).normalize_or_zero() * each(-1.0, 1.0)
  gap = 0.02 + rng.float()
  point = dot_at(Vector { ..spot, y: spot.x * spot.z / 40.0 } + normal * gap)
  expect saddle.is_clear_of(point, gap - 0.01) and not saddle.is_clear_of(point, gap + 1e-9)
}
