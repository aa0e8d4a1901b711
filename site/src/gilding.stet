// The gold on a letter's seals. It can look at the wax but can't change it.
import ./engraving { Groove, side }
import ./impression { Impression }
import ./sheet { Cell, cell_count }
import ./wax { Column, Pool }

// Gold sinks into wax that's warmer than this, which is soft enough to lose its design.
const sinking_heat = 44_000

// It's also lost once the wax under it has risen or sunk by more than this many specks.
const most_shift = 200

// The gold on one cell. `groove` is the depth of the design there, from which a smooth outline can
// be drawn, and is 0 if there's no gold. `depth` is that of the wax that it was laid on.
pub data Leaf { groove: Groove = 0, depth: Size = 0 }

pub fn Leaf.holds_on(self, column: Column) -> Bool {
  column.heat <= sinking_heat and (column.depth() - @depth).abs() <= most_shift
}

pub type Gilding { leaves: List<Leaf> } where leaves.size == cell_count

// All of the gold is on wax that's still as it was gilded.
pub spec fn Gilding.lies_on(self, pool: Pool) -> Bool {
  every cell, leaf in @leaves { leaf.groove == 0 or leaf.holds_on(pool.columns[cell]) }
}

pub fn Gilding.new() -> Gilding { Gilding { leaves: List.filled(cell_count, Leaf {}) } }

pub fn Gilding.at(self, cell: Cell) -> Groove { @leaves[cell].groove }

pub fn Gilding.has_gold(self) -> Bool { @leaves.any(leaf => leaf.groove > 0) }

// Lays the gold that's `due` to each place on a design, wherever there's wax to hold it.
pub fn Gilding.lay(edit self, design: Impression, due: [Groove], pool: Pool) {
  proved require due.size == side * side
  proved require every index, groove in due { groove <= design.face.grooves[index] }
  claim if (old self).lies_on(pool) { @lies_on(pool) }
  claim every cell in 0..cell_count {
    @at(cell) == (old self).at(cell)
      or (@at(cell) > (old self).at(cell)
        and design.has_groove_over(cell)
        and pool.columns[cell].depth() > 0)
  }

  for index, groove in due {
    cell = design.cell_under(index) else continue
    leaf = Leaf { groove, depth: pool.columns[cell].depth() }
    if groove > @leaves[cell].groove and leaf.depth > 0 and leaf.holds_on(pool.columns[cell]) {
      @leaves[cell] = leaf
    }
  }
}

// Takes the gold from wax that has melted or moved.
pub fn Gilding.wear(edit self, pool: Pool) {
  claim @lies_on(pool)
  claim every cell, before in old @leaves {
    if before.holds_on(pool.columns[cell]) { @leaves[cell] == before } else { @at(cell) == 0 }
  }

  for cell, edit leaf in @leaves {
    if leaf.groove > 0 and not leaf.holds_on(pool.columns[cell]) { leaf = Leaf {} }
  }
}
