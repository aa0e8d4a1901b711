// Measures how much of a signet's design the wax has taken.
import shading { Vec2 }
import ./engraving { Engraving, side }
import ./sheet { Cell, cell_count }
import ./wax { Pool }

pub type Percent = Int where 0 <= it <= 100

// A design that's been set down, and the depth that each cell's wax had at that moment.
pub type Impression { face: Engraving, pub readonly center: Vec2, depths: List<Int> }
  where depths.size == cell_count

pub spec fn Impression.is_unmoved(self, pool: Pool) -> Bool {
  every cell in 0..cell_count { pool.columns[cell].depth() == @depths[cell] }
}

pub fn Impression.begin(face: Engraving, center: Vec2, pool: Pool) -> Impression {
  claim result.is_unmoved(pool)

  Impression { face, center, depths: pool.columns.map(column => column.depth()) }
}

// This is 100 if the wax rises and falls just as the grooves do, and 0 if it's smooth. It compares
// slopes, since heights would also count the dome of the pool. A slope only counts if wax has moved
// there, or else an old seal's ridges would pass for this design's.
pub fn Impression.likeness(self, pool: Pool) -> Percent {
  claim if @is_unmoved(pool) { result == 0 }

  var matched = 0, wanted = 1
  for index in 0..side * (side - 1) {
    for next in [index + 1, index + side] {
      rise = Int(@face.grooves[next] - @face.grooves[index])
      if rise == 0 { continue }
      wanted += rise * rise
      matched += rise * @rise_taken(index, next, pool)
    }
  }

  (matched * 100 / wanted).clamp(0, 100)
}

// How far the wax rises from under one place on the face to under another.
fn Impression.rise_taken(self, index: Int, next: Int, pool: Pool) -> Int {
  from = @cell_under(index) else return 0
  to = @cell_under(next) else return 0
  (low, high) = (pool.columns[from].depth(), pool.columns[to].depth())
  if low == @depths[from] and high == @depths[to] { 0 } else { high - low }
}

fn Impression.cell_under(self, index: Int) -> Cell? {
  sheet.usable_cell(@center + engraving.place_of(index))
}
