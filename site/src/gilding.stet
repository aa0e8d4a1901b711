// The gold on a letter's seals. It can look at the wax but can't change it.
import shading { Vec2 }
import ./engraving { Groove, side }
import ./impression { Impression, Sight }
import ./sample { Sample }
import ./sheet { Cell, cell_count }
import ./wax { Column, Pool }

// Gold sinks into wax that's warmer than this, which is soft enough to lose its design.
const sinking_heat = 44_000

// It's also lost once the wax under it has risen or sunk by more than this many specks.
const most_shift = 200

// A signet that's within this many cells of a seal's center comes down on its face or its rim.
const touching_distance: F32 = 108

// The gold on one cell. `groove` is the depth of the design there, from which a smooth outline can
// be drawn, and is 0 if there's no gold. `depth` is that of the wax that it was laid on.
data Leaf { groove: Groove = 0, depth: Size = 0 }

fn Leaf.holds_on(self, column: Column) -> Bool {
  column.heat <= sinking_heat and (column.depth() - @depth).abs() <= most_shift
}

// A press that made a seal. `level` is how high the signet's face was when it was lifted.
data Mark { impression: Impression, level: Int, is_gilded: Bool = false }

// The gold for each place on the face. What a touch spared only counts if none of it has moved
// since.
fn Mark.gold_due(self, spared: [Leaf], pool: Pool) -> List<Groove> {
  claim result.size == side * side
  claim every index, groove in result { groove <= @impression.face.grooves[index] }

  var due = List.filled_by(side * side, index => @impression.groove_shown(index, @level, pool))
  for index, leaf in spared {
    if leaf.groove > 0
        and @impression.cell_under(index) is some(cell)
        and not leaf.holds_on(pool.columns[cell]) {
      return due
    }
  }

  for index, leaf in spared {
    due[index] = max(due[index], min(leaf.groove, @impression.face.grooves[index]))
  }

  due
}

// If a later press has touched the last seal, `spared` has the gold that was due to each place on
// its face until then, at the depth that the touch left.
pub type Gilding { leaves: List<Leaf>, last: Mark? = none, spared: List<Leaf> = [] }
  where leaves.size == cell_count

// All of the gold is on wax that's still as it was gilded.
pub spec fn Gilding.lies_on(self, pool: Pool) -> Bool {
  every cell, leaf in @leaves { leaf.groove == 0 or leaf.holds_on(pool.columns[cell]) }
}

pub spec fn Gilding.has_gold_of(self, other: Gilding) -> Bool { identical(@leaves, other.leaves) }

pub spec fn Gilding.has_last_of(self, other: Gilding) -> Bool { identical(@last, other.last) }

pub spec fn Gilding.awaits(self, pressed: Impression) -> Bool {
  @last is some(mark) and not mark.is_gilded and mark.impression.has_design_of(pressed)
}

pub spec fn Gilding.is_in_last_design(self, cell: Cell) -> Bool {
  @last is some(mark) and mark.impression.has_groove_over(cell)
}

pub fn Gilding.new() -> Gilding { Gilding { leaves: List.filled(cell_count, Leaf {}) } }

pub fn Gilding.at(self, cell: Cell) -> Groove { @leaves[cell].groove }

pub fn Gilding.has_gold(self) -> Bool { @leaves.any(leaf => leaf.groove > 0) }

pub fn Gilding.last_impression(self) -> read Impression? { @last?.impression }

// What shows of the last seal, which is nothing if a signet at this place would miss it.
pub fn Gilding.sight_under(self, center: Vec2, pool: Pool) -> Sight {
  mark = @last else return Sight {}
  if (mark.impression.center - center).length() > touching_distance { return Sight {} }
  Sight { share: mark.impression.share(mark.level, pool), grooves: mark.gold_due(@spared, pool) }
}

// A new seal takes the place of the last, as the one to be gilded.
pub fn Gilding.note_seal(edit self, impression: Impression, level: Int) {
  (@last, @spared) = (Mark { impression, level }, [])
}

// A touch may squeeze wax in beside a ridge, but costs the seal none of its gold.
pub fn Gilding.note_touch(edit self, before: Sight, pool: Pool) {
  claim @has_gold_of(old self) and @has_last_of(old self)

  mark = @last else return
  @spared = List.filled_by(before.grooves.size, index => {
    cell = mark.impression.cell_under(index) else return Leaf {}
    Leaf { groove: before.grooves[index], depth: pool.columns[cell].depth() }
  })
}

pub fn Gilding.is_ready(self, pool: Pool) -> Bool {
  @last is some(mark)
    and not mark.is_gilded
    and Sample.of(pool, mark.impression.center).has_settled()
}

// Gilds the last seal's design, as far as the wax shows it.
pub fn Gilding.lay(edit self, pool: Pool) {
  claim if (old self).lies_on(pool) { @lies_on(pool) }
  claim not @is_ready(pool)
  claim every cell in 0..cell_count {
    @at(cell) == (old self).at(cell)
      or (@at(cell) > (old self).at(cell)
        and (old self).is_in_last_design(cell)
        and pool.columns[cell].depth() > 0)
  }

  if edit @last is some(mark) {
    mark.is_gilded = true
    for index, groove in mark.gold_due(@spared, pool) {
      cell = mark.impression.cell_under(index) else continue
      leaf = Leaf { groove, depth: pool.columns[cell].depth() }
      if groove > @leaves[cell].groove and leaf.depth > 0 and leaf.holds_on(pool.columns[cell]) {
        @leaves[cell] = leaf
      }
    }
  }
}

// Takes the gold from wax that has melted or moved.
pub fn Gilding.wear(edit self, pool: Pool) {
  claim @lies_on(pool) and @has_last_of(old self)
  claim every cell, before in old @leaves {
    if before.holds_on(pool.columns[cell]) { @leaves[cell] == before } else { @at(cell) == 0 }
  }

  for cell, edit leaf in @leaves {
    if leaf.groove > 0 and not leaf.holds_on(pool.columns[cell]) { leaf = Leaf {} }
  }
}
