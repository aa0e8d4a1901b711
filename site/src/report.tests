import shading { vec2 }
import ./wax { Loss }

// Adds a round slab of wax that has this heat, where there was none.
fn add_slab(edit pool: Pool, center: Vec2, radius: F32, heat: i32) {
  sheet.each_near(center, radius, (cell, _) => {
    pool.melt(:crimson, cell, 5000)
    pool.cool([Loss { cell, heat: wax.molten_heat - heat }])
  })
}

test "a pool's stage goes by its size and its heat, from wherever on it one looks" {
  for (radius, heat, stage) in [
    (F32(0), i32(90_000), Stage.bare),
    (30, 90_000, :scant),
    (40, 90_000, :runny),
    (40, 70_000, :ready),
    (40, 40_000, :stiff),
    (40, 20_000, :hard),
  ] {
    var pool = Pool.new()
    add_slab(edit pool, vec2(100, 90), radius, heat)
    for near in [vec2(100, 90), vec2(130, 90), vec2(100, 50), vec2(60, 130)] {
      expect of_pool(pool, near).stage == stage
    }
  }
}

test "a full pool is what's judged, wherever stray drops fall after it" (strays: [(u8, u8); 3]) {
  center = vec2(90, 90)
  var pool = Pool.new(), last = center, are_all_clear = true
  add_slab(edit pool, center, 40, 70_000)
  for (x, y) in strays {
    at = vec2(F32(x) + 4, F32(y) * 0.68 + 5)
    if (at - center).length() < 53 { continue }
    sheet.each_near(at, 9, (cell, _) => pool.melt(:gold, cell, 5000))
    last = at
    if (at - center).length() < 75 { are_all_clear = false }
  }

  Report { stage, softness, .. } = of_pool(pool, last)
  expect stage == :ready

  // A drop that's right beside the pool may be counted as part of it.
  if are_all_clear { expect (softness - 0.625).abs() < 0.001 }
}

test "a second pool is judged by itself once it's full, or once the first has stiffened" {
  for (first_heat, radius, stage) in [(i32(70_000), F32(40), Stage.runny), (40_000, 20, :scant)] {
    var pool = Pool.new()
    add_slab(edit pool, vec2(60, 90), 40, first_heat)
    add_slab(edit pool, vec2(200, 90), radius, 90_000)
    expect of_pool(pool, vec2(200, 90)).stage == stage
  }
}

test "a fresh pool beside an old seal is judged by itself" {
  var pool = Pool.new()
  add_slab(edit pool, vec2(60, 90), 50, 0)
  add_slab(edit pool, vec2(160, 90), 10, 90_000)
  expect of_pool(pool, vec2(140, 90)) == Report { stage: :scant, softness: 0.875 }
}

test "a pool isn't ready while hard wax would stop the signet, though a hard film wouldn't" {
  for (hard_specks, stage) in [(i32(1500), Stage.ready), (4000, :obstructed)] {
    var pool = Pool.new()
    add_slab(edit pool, vec2(100, 90), 38, 70_000)
    pool.melt(:gold, sheet.cell_at(140, 90), hard_specks)
    pool.cool([Loss { cell: sheet.cell_at(140, 90), heat: wax.molten_heat }])
    expect of_pool(pool, vec2(100, 90)).stage == stage
  }
}
