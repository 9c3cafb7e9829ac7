// Three dips in a row. 0 and 1 meet under 3, and then 3 and 2 meet under 4.
fn dips() -> Liquid {
  Liquid.empty([
    Spill { room: 10, parent: 3, neighbor: 1, landing: 1 },
    Spill { room: 20, parent: 3, neighbor: 0, landing: 0 },
    Spill { room: 40, parent: 4, neighbor: 3, landing: 1 },
    Spill { room: 5, parent: 4, neighbor: 2, landing: 2 },
    none,
  ])
}

fn poured(into: Size, amount: Nanoliters) -> Liquid {
  var liquid = dips()
  liquid.pour(into, amount)
  liquid
}

test "a full hollow overflows into its neighbor before the level rises over both" {
  expect poured(0, 10).held == [10, 0, 0, 0, 0]
  expect poured(0, 15).held == [10, 5, 0, 0, 0]
  expect poured(0, 33).held == [10, 20, 0, 3, 0]
  expect poured(0, 36).held == [10, 20, 1, 5, 0]
  expect poured(2, 61).held == [1, 20, 40, 0, 0]
  expect poured(2, 100).held == [10, 20, 40, 5, 25]
}

test "hollows under one surface are one pool" {
  expect poured(0, 15).pools() == [0, 1, none, none, none]
  expect poured(0, 36).pools() == [3, 3, 2, 3, none]
}

test "a dry hollow is over a pool only if what's beside the pool has no room" {
  room = each(0, 1)
  var liquid = Liquid.empty([
    Spill { room: 10, parent: 2, neighbor: 1, landing: 1 },
    Spill { room, parent: 2, neighbor: 0, landing: 0 },
    none,
  ])
  liquid.pour(0, 5)
  expect liquid.pool_at_or_under(0) == 0 and liquid.pool_at_or_under(1) is none
  expect (liquid.pool_at_or_under(2) == 0) == (room == 0)
}

type Dip = Int where 0 <= it <= 2
type Splash = Int where 0 <= it <= 50

test "the order of pouring makes no difference" (pours: List<(Dip, Splash)>) {
  var forward = dips(), backward = dips()
  for (dip, amount) in pours { forward.pour(dip, amount) }
  for (dip, amount) in pours.reversed() { backward.pour(dip, amount) }
  expect forward.held == backward.held
}

test "spraying leaves what's under the mouth, and what's behind a lip" {
  var liquid = poured(2, 100)
  expect liquid.spray(Intake { hollow: 1, below: 2 }) == 48
  expect liquid.held == [10, 2, 40, 0, 0]
}

test "a mouth that's above its pool, or in a dry hollow, draws nothing" {
  var liquid = poured(0, 15)
  expect liquid.spray(each(Intake { hollow: 1, below: 6 }, Intake { hollow: 2, below: 0 })) == 0
}

test "each pool is listed with what's stranded of it" {
  expect poured(0, 36).account(Intake { hollow: 1, below: 2 })
    == [Pool { surface: 3, volume: 35, stranded: 12 }, Pool { surface: 2, volume: 1, stranded: 1 }]
}
