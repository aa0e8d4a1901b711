import shading { direction, vec2 }
import ./helpers { run_for }
import ./letter { Letter, blank, harden, wax_of }
import ./letter_helpers {
  Part, barred, cooled_unevenly, flower, middle, molten_pool, pour_at, poured, press_signet,
}
import ./measures { bare_places, dent }
import ./wax { Loss }

// ## Slabs of a known heat

// Adds a round slab of wax that has this heat, where there was none.
fn add_slab(edit pool: Pool, center: Vec2, radius: F32, heat: i32) {
  sheet.each_near(center, radius, (cell, _) => {
    pool.melt(:crimson, cell, 5000)
    pool.cool([Loss { cell, heat: wax.molten_heat - heat }])
  })
}

test "a pool's stage goes by its size and its heat, from wherever on it one looks" {
  for (radius, heat, stage) in [
    (F32(0), i32(90_000), Stage.bare),
    (30, 90_000, :scant),
    (40, 90_000, :runny),
    (40, 70_000, :ready),
    (40, 40_000, :stiff),
    (40, 20_000, :hard),
  ] {
    var pool = Pool.new()
    add_slab(edit pool, vec2(100, 90), radius, heat)
    for near in [vec2(100, 90), vec2(130, 90), vec2(100, 50), vec2(60, 130)] {
      expect of_pool(pool, near).stage == stage
    }
  }
}

test "a full pool is what's judged, wherever stray drops fall after it" (strays: [(u8, u8); 3]) {
  center = vec2(90, 90)
  var pool = Pool.new(), last = center, are_all_clear = true
  add_slab(edit pool, center, 40, 70_000)
  for (x, y) in strays {
    at = vec2(F32(x) + 4, F32(y) * 0.68 + 5)
    if (at - center).length() < 53 { continue }
    sheet.each_near(at, 9, (cell, _) => pool.melt(:gold, cell, 5000))
    last = at
    if (at - center).length() < 75 { are_all_clear = false }
  }

  Report { stage, softness, .. } = of_pool(pool, last)
  expect stage == :ready

  // A drop that's right beside the pool may be counted as part of it.
  if are_all_clear { expect (softness - 0.625).abs() < 0.001 }
}

test "a second pool is judged by itself once it's full, or once the first has stiffened" {
  for (first_heat, radius, stage) in [(i32(70_000), F32(40), Stage.runny), (40_000, 20, :scant)] {
    var pool = Pool.new()
    add_slab(edit pool, vec2(60, 90), 40, first_heat)
    add_slab(edit pool, vec2(200, 90), radius, 90_000)
    expect of_pool(pool, vec2(200, 90)).stage == stage
  }
}

test "a fresh pool beside an old seal is judged by itself" {
  var pool = Pool.new()
  add_slab(edit pool, vec2(60, 90), 50, 0)
  add_slab(edit pool, vec2(160, 90), 10, 90_000)
  expect of_pool(pool, vec2(140, 90)) == Report { stage: :scant, softness: 0.875 }
}

test "a pool isn't ready while hard wax would stop the signet, though a hard film wouldn't" {
  for (hard_specks, stage) in [(i32(1500), Stage.ready), (4000, :obstructed)] {
    var pool = Pool.new()
    add_slab(edit pool, vec2(100, 90), 38, 70_000)
    pool.melt(:gold, sheet.cell_at(140, 90), hard_specks)
    pool.cool([Loss { cell: sheet.cell_at(140, 90), heat: wax.molten_heat }])
    expect of_pool(pool, vec2(100, 90)).stage == stage
  }
}

// ## Pools that are poured, and then pressed

// Moves the flame around the edge of a pool in the middle.
fn melt_edge(edit letter: Letter) {
  for k in 0..220 { letter.warm(middle + direction(F32(k)) * 30) }
}

test "a pool is judged at its middle, though the last drop fell to one side" {
  set_time_limit(120s)
  var letter = blank(1)
  pour_at(edit letter, 22, middle)
  for offset in [vec2(30, 0), vec2(0, -45), vec2(-60, 0)] {
    pour_at(edit letter, 1, middle + offset)
    expect letter.report().stage == :runny
  }

  run_for(edit letter, 4 * 60)
  expect letter.report().stage == :ready
  press_signet(edit letter, barred(), steps: 4 * 60)
  expect letter.report().stage == :crisp
}

test "a stray drop that falls well clear of a full pool doesn't hide its moment" {
  set_time_limit(120s)
  var letter = poured()
  run_for(edit letter, 3 * 60)
  pour_at(edit letter, 1, middle + vec2(100, 0))
  expect letter.report().stage == :ready
}

test "a pool that's too small is still scant, wherever the last drop fell" {
  set_time_limit(120s)
  var letter = blank(1)
  pour_at(edit letter, 14, middle)
  expect letter.report().stage == :scant
  pour_at(edit letter, 1, middle + vec2(30, 0))
  expect letter.report().stage == :scant
}

test "a hard pool isn't ready until the taper has melted its edge too, and then it seals well" {
  set_time_limit(120s)
  var letter = poured()
  run_for(edit letter, 60)
  harden(edit letter)
  for _ in 0..100 { letter.warm(middle) }
  expect letter.report().stage == :obstructed

  melt_edge(edit letter)
  expect letter.report().stage == :runny
  run_for(edit letter, 5 * 60)
  expect letter.report().stage == :ready
  press_signet(edit letter, barred(), steps: 4 * 60)
  expect letter.report().stage == :crisp
}

test "a pool that was left to stiffen and then topped up isn't ready until it's reheated" {
  set_time_limit(240s)
  var letter = blank(1)
  pour_at(edit letter, 11, middle - vec2(16, 0))
  run_for(edit letter, 14 * 60)
  pour_at(edit letter, 11, middle + vec2(16, 0))
  expect ready_until < letter.report().softness < ready_from
  expect letter.report().stage == :obstructed

  melt_edge(edit letter)
  run_for(edit letter, 5 * 60)
  expect letter.report().stage == :ready
  press_signet(edit letter, barred(), steps: 4 * 60)
  expect letter.report().stage == :crisp
}

test "whenever a pool is called ready, it takes a crisp seal, however unevenly it has cooled" {
  set_time_limit(240s)
  (pool, part) = (molten_pool(), each(Part.half, :core, :outer_ring, :spot))
  var pressed = 0
  for (heat, part_heat) in [
    (i32(78_000), i32(54_000)),
    (78_000, 44_000),
    (78_000, 36_000),
    (78_000, 24_000),
    (62_000, 46_000),
    (62_000, 34_000),
  ] {
    var letter = cooled_unevenly(pool, heat, part, part_heat)
    if letter.report().stage != :ready { continue }
    pressed += 1
    press_signet(edit letter, flower, steps: 4 * 60)
    expect letter.report().stage == :crisp
  }

  expect pressed > 0
}

// ## A seal isn't said to have set until its softest part has

test "a seal isn't said to have set while the wax that was dripped last could still slump" {
  set_time_limit(240s)
  var letter = blank(1)
  pour_at(edit letter, 14, middle - vec2(40, 0))
  run_for(edit letter, 8 * 60)
  pour_at(edit letter, 5, middle)
  expect letter.report().stage == :ready
  at = middle - vec2(30, 0)
  press_signet(edit letter, flower, at: at)
  lifted = copy wax_of(letter)
  run_for(edit letter, 5 * 60)
  expect dent(lifted, wax_of(letter), at) < 10

  // The pool has a waist, where it falls short of the ring.
  letter.gild()
  bare = bare_places(letter, flower, at: at)
  expect letter.report().stage == :short and bare.size > 50
  expect bare.all(place => place.y.abs() > 30)
}

test "once a seal is said to have set, it keeps its design, however unevenly it has cooled" {
  set_time_limit(240s)
  (pool, part) = (molten_pool(), each(Part.half, :core, :outer_ring, :spot))
  for heat in [i32(50_000), 62_000] {
    var letter = cooled_unevenly(pool, heat, part, 90_000)
    press_signet(edit letter, flower)
    lifted = letter.report().share else 0
    run_for(edit letter, 3 * 60)
    expect lifted > 0 and (letter.report().share else 0) >= lifted - 1
  }
}
