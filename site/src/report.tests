import shading { vec2 }
import ./wax { Loss }

// Adds a round slab of wax that has this heat, where there was none.
fn add_slab(edit pool: Pool, center: Vec2, radius: F32, heat: i32) {
  sheet.each_near(center, radius, (cell, _) => {
    pool.melt(:crimson, cell, 5000)
    pool.cool([Loss { cell, heat: wax.molten_heat - heat }])
  })
}

test "a pool's stage goes by its size and its heat, from wherever on it one looks" {
  for (radius, heat, stage) in [
    (F32(0), i32(90_000), Stage.bare),
    (30, 90_000, :scant),
    (40, 90_000, :runny),
    (40, 70_000, :ready),
    (40, 40_000, :stiff),
    (40, 20_000, :hard),
  ] {
    var pool = Pool.new()
    add_slab(edit pool, vec2(100, 90), radius, heat)
    for near in [vec2(100, 90), vec2(130, 90), vec2(100, 50), vec2(60, 130)] {
      expect of_pool(pool, near).stage == stage
    }
  }
}

test "a fresh pool beside an old seal is judged by itself" {
  var pool = Pool.new()
  add_slab(edit pool, vec2(60, 90), 50, 0)
  add_slab(edit pool, vec2(160, 90), 10, 90_000)
  expect of_pool(pool, vec2(140, 90)) == Report { stage: :scant, softness: 0.875 }
}

test "a pool isn't ready while hard wax would stop the signet, though a hard film wouldn't" {
  for (hard_specks, stage) in [(i32(1500), Stage.ready), (4000, :obstructed)] {
    var pool = Pool.new()
    add_slab(edit pool, vec2(100, 90), 38, 70_000)
    pool.melt(:gold, sheet.cell_at(140, 90), hard_specks)
    pool.cool([Loss { cell: sheet.cell_at(140, 90), heat: wax.molten_heat }])
    expect of_pool(pool, vec2(100, 90)).stage == stage
  }
}
