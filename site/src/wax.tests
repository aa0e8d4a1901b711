fn pool_with(crimson: Count, gold: Count) -> Pool {
  var pool = Pool.new()
  pool.melt(:crimson, 10, crimson)
  pool.melt(:gold, 10, gold)
  pool
}

test "a stick gives specks until it runs out" {
  var pool = pool_with(stick_specks - 5, 0)
  pool.melt(:crimson, 11, 9)
  expect pool.columns[11].specks == [5, 0, 0, 0, 0, 0]
  expect pool.count(:crimson) == stick_specks and pool.count(:gold) == 0
}

test "soft wax gives what's asked for, but no more than it has" {
  var pool = pool_with(100, 7)
  pool.spread([Move { from: 10, to: 11, specks: [30, 50, 1, 0, 0, 0] }])
  expect pool.columns[10].specks == [70, 0, 0, 0, 0, 0]
  expect pool.columns[11] == Column { specks: [30, 7, 0, 0, 0, 0], heat: molten_heat }
}

test "hard wax stays still until it's reheated" {
  var pool = pool_with(100, 0)
  move = Move { from: 10, to: 11, specks: [30, 0, 0, 0, 0, 0] }
  pool.cool([Loss { cell: 10, heat: molten_heat - setting_heat }])
  pool.spread([move])
  expect pool.columns[11].depth() == 0

  pool.warm(10, 1)
  pool.spread([move])
  expect pool.columns[11].depth() == 30
}

test "specks share their heat with those that they join" {
  var pool = pool_with(300, 0)
  pool.cool([Loss { cell: 10, heat: molten_heat }])
  pool.melt(:gold, 10, 100)
  expect pool.columns[10].heat == 25_000
}

test "hard wax is softened by enough warm wax running onto it, but not by a little" {
  for (arriving, is_hard) in [(i32(25), true), (i32(26), false)] {
    var pool = pool_with(100, 0)
    pool.cool([Loss { cell: 10, heat: molten_heat }])
    pool.melt(:gold, 11, 100)
    pool.spread([Move { from: 11, to: 10, specks: [0, arriving, 0, 0, 0, 0] }])
    expect pool.columns[10].is_hard() == is_hard
  }
}
