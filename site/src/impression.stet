// Measures how much of a signet's design the wax has taken.
import shading { Vec2, saturate }
import ./engraving { Engraving, side }
import ./sheet
import ./wax { Pool }

// This is 1 if the wax rises and falls just as the grooves do, and 0 if it's smooth. It compares
// slopes, since heights would also count the dome of the pool.
pub fn likeness(face: Engraving, center: Vec2, pool: Pool) -> F32 {
  var matched: F32 = 0, wanted: F32 = 1
  for index in 0..side * (side - 1) {
    for next in [index + 1, index + side] {
      rise = F32(face.grooves[next] - face.grooves[index])
      if rise == 0 { continue }
      wanted += rise * rise
      matched += rise * F32(depth_under(next, center, pool) - depth_under(index, center, pool))
    }
  }

  saturate(matched / wanted)
}

fn depth_under(index: Int, center: Vec2, pool: Pool) -> Int {
  cell = sheet.usable_cell(center + engraving.place_of(index)) else return 0
  pool.columns[cell].depth()
}
