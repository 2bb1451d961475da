fn ground_with(count: Int) -> Ground {
  var ground = Ground()
  for cell in 0..count { _ = ground.receive(Acorn { picked: 0 }, cell) }

  ground
}

test "a few of the fallen acorns sprout, each where it lay" {
  (fallen, sprouts) = each((0, 0), (1, 1), (6, 1), (7, 2), (300, 4))
  before = ground_with(fallen)
  var ground = copy before
  ground.begin_day(sprouting_day)
  expect ground.saplings.size == sprouts
  for sapling in ground.saplings {
    expect before.fallen.any(seed => seed.spot == sapling.spot)
    expect not ground.fallen.any(seed => seed.spot == sapling.spot)
  }
}

test "saplings outlast the year and grow, and the other acorns rot" {
  var ground = ground_with(7)
  for day in [sprouting_day, 0, sprouting_day] { ground.begin_day(day) }

  expect ground.fallen.is_empty()
  expect ground.saplings.map(sapling => sapling.age) == [1, 1]
}

test "the same fall of acorns sprouts in new places the next year" {
  var ground = Ground()
  for _ in 0..2 {
    for cell in 0..300 { _ = ground.receive(Acorn { picked: 0 }, cell) }
    for day in [sprouting_day, 0] { ground.begin_day(day) }
  }

  expect Set.of(ground.saplings.map(sapling => sapling.spot)).size == 8
}
