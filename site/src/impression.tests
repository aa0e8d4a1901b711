import shading { vec2 }
import ./designs { Design }

// Adds wax under a signet that's at (100, 90), which fills this percentage of each groove's depth.
fn fill(edit pool: Pool, face: Engraving, percent: i32) {
  for index, groove in face.grooves {
    cell = sheet.cell_at(57 + index % side, 47 + index / side)
    pool.melt(:crimson, cell, 2000 + groove * percent / 100)
  }
}

test "the share grows with the depth that wax has filled, and is whole from 85% of it" {
  face = Design.fern.engraved()
  for (percent, share) in [(i32(0), 0), (25, 29), (60, 71), (85, 100), (100, 100)] {
    var pool = Pool.new()
    impression = Impression.begin(face, vec2(100, 90), pool)
    fill(edit pool, face, percent)
    expect impression.share(2000, pool) == share
  }
}

test "an old seal's ridges don't count, even once a little of its wax has moved" {
  var pool = Pool.new()
  fill(edit pool, Design.flower.engraved(), 100)
  impression = Impression.begin(Design.heart.engraved(), vec2(100, 90), pool)
  pool.melt(:gold, sheet.cell_at(137, 90), 10)
  expect impression.share(2000, pool) == 0
}
