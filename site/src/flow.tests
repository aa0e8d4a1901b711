import ./wax { Count, Loss }

// A slab of wax with a mound on it, all at one heat.
fn mound(height: F32, heat: i32) -> Pool {
  var pool = Pool.new()
  Patch { left: 60, top: 60, right: 140, bottom: 140 }.each(cell => pool.melt(:crimson, cell, 4000))
  sheet.each_near(vec2(100, 100), 12, (cell, weight) => {
    pool.melt(:crimson, cell, Count(i32((weight * weight * height * 500).to_int_clamped())))
  })

  pool.cool(List.filled_by(sheet.cell_count, cell => Loss { cell, heat: wax.molten_heat - heat }))
  pool
}

// The slab's own edge is far away, and is left out.
fn specks_leaving(pool: Pool) -> Int {
  var flow = Flow.new(1)
  moves =
    flow.plan(pool, []).filter(move => (sheet.center_of(move.from) - vec2(100, 100)).length() < 15)
  moves.sum(move => wax.total(move.specks))
}

test "wax flows only when it's pushed hard enough, and it takes more as the wax cools" {
  (hot, cool) = (i32(95_000), i32(45_000))
  expect specks_leaving(mound(0.02, hot)) == 0
  expect specks_leaving(mound(1, hot)) > 1000
  expect specks_leaving(mound(1, cool)) == 0
  expect specks_leaving(mound(12, cool)) > 1000
}
