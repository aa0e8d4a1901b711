// Every speck of wax, whether it's still in a stick or lies on the envelope. Other modules can only
// change a Pool through these methods, so the rules here hold whatever they ask for.
import shading { Vec2 }
import ./colors { Color, color_count }
import ./sheet { Cell, cell_count }

pub const stick_specks = 48_000_000

// This many specks make a pile as high as a cell is wide.
pub const specks_per_unit = 500

// Heat runs from 0, which is the room's, to that of a fresh drop.
pub const molten_heat = 100_000
pub const setting_heat = 20_000

pub type Heat = i32 where 0 <= it <= molten_heat
pub type Count = i32 where 0 <= it

// A number of specks for each color.
pub type Specks = [Count; color_count]

// The specks that are piled on one cell. They share their heat.
pub data Column { specks: Specks = [0; color_count], heat: Heat = 0 }

// A request to slide some specks from one cell to the next.
pub data Move { from: Cell, to: Cell, specks: Specks } where sheet.are_neighbors(from, to)

pub data Loss { cell: Cell, heat: Heat }

pub type Pool { pub readonly columns: List<Column>, pub readonly sticks: Specks }
  where columns.size == cell_count
  // No speck is ever made, lost or given another color.
  claim every color in 0..color_count { @sticks[color] + count_of(@columns, color) == stick_specks }

pub spec fn count_of(columns: [Column], color: Int) -> Int {
  columns.sum(column => Int(column.specks[color]))
}

pub fn total(specks: Specks) -> Int { specks.sum(count => Int(count)) }

pub fn Column.depth(self) -> Int { total(@specks) }

pub fn Column.height(self) -> F32 { F32(@depth()) / F32(specks_per_unit) }

// This runs from 0 for wax that has set to 1 for a fresh drop.
pub fn Column.softness(self) -> F32 {
  F32(max(@heat - setting_heat, 0)) / F32(molten_heat - setting_heat)
}

pub fn Column.is_hard(self) -> Bool { @heat <= setting_heat }

// Whether this column still has every speck that it had before.
pub spec fn Column.has_kept(self, before: Column) -> Bool {
  every color in 0..color_count { @specks[color] >= before.specks[color] }
}

spec fn Column.is_same_or_added_to(self, before: Column) -> Bool {
  self == before or (@has_kept(before) and @depth() > before.depth())
}

pub spec fn Pool.is_hard(self) -> Bool {
  every column in @columns { column.is_hard() }
}

pub spec fn Pool.are_from_soft(self, moves: [Move]) -> Bool {
  every move in moves { not @columns[move.from].is_hard() }
}

pub spec fn Pool.are_onto_soft(self, moves: [Move]) -> Bool {
  every move in moves { not @columns[move.to].is_hard() }
}

pub fn Pool.new() -> Pool {
  Pool { columns: List.filled(cell_count, Column {}), sticks: [stick_specks; color_count] }
}

// How many specks of this color lie on the envelope.
pub fn Pool.count(self, color: Color) -> Int {
  claim result == count_of(@columns, Int(color))

  stick_specks - @sticks[Int(color)]
}

pub fn Pool.has_wax_near(self, center: Vec2, radius: F32) -> Bool {
  var is_found = false
  sheet.each_near(center, radius, (cell, _) => {
    if @columns[cell].depth() > 0 { is_found = true }
  })

  is_found
}

// Melts specks from a stick onto a cell, for as long as the stick lasts.
pub fn Pool.melt(edit self, color: Color, cell: Cell, wanted: Count) {
  spec melted = min(wanted, old @sticks[Int(color)])
  claim @columns[cell].specks[Int(color)] == old @columns[cell].specks[Int(color)] + melted
  claim @sticks[Int(color)] == old @sticks[Int(color)] - melted
  claim every other in 0..cell_count { other == cell or @columns[other] == (old @columns)[other] }

  count = min(wanted, @sticks[Int(color)])
  var column = @columns[cell]
  column.heat = blend(column.heat, column.depth(), molten_heat, count)
  column.specks[Int(color)] += count
  @columns[cell] = column
  @sticks[Int(color)] -= count
}

// Carries out the moves in order, as far as the rules allow.
pub fn Pool.spread(edit self, moves: [Move]) {
  claim @sticks == old @sticks

  // Hard wax stays still, unless warmer wax runs onto it and softens it.
  claim every cell in 0..cell_count {
    if @columns[cell].is_hard() { @columns[cell].has_kept((old @columns)[cell]) }
  }

  // Hard wax is untouched unless a move goes onto it.
  claim every cell, before in old @columns {
    if before.is_hard() and not moves.any(move => move.to == cell) { @columns[cell] == before }
  }

  // Wax that no move leaves is untouched too, unless specks are added to it.
  claim every cell, before in old @columns {
    if not moves.any(move => move.from == cell) { @columns[cell].is_same_or_added_to(before) }
  }

  // A column rises by no more than the specks that are slid onto it.
  claim every cell in 0..cell_count {
    @columns[cell].depth() <= (old @columns)[cell].depth() + arriving(moves, cell)
  }

  claim if (old self).is_hard() { identical(self, old self) }

  for move in moves {
    invariant every cell in 0..cell_count {
      if @columns[cell].is_hard() { @columns[cell].has_kept((old @columns)[cell]) }
    }

    @slide(move)
  }
}

spec fn arriving(moves: [Move], cell: Int) -> Int {
  moves.sum(move => if move.to == cell { total(move.specks) } else { 0 })
}

// A hard column gives nothing, and a soft one gives no more than it has. The specks take their heat
// with them.
fn Pool.slide(edit self, move: Move) {
  claim every cell in 0..cell_count {
    @columns[cell].depth()
      <= (old @columns)[cell].depth() + (if move.to == cell { total(move.specks) } else { 0 })
  }

  var from = @columns[move.from], to = @columns[move.to]
  if from.is_hard() or move.from == move.to { return }

  depth_before = to.depth()
  for color in 0..color_count {
    count = min(move.specks[color], from.specks[color])
    from.specks[color] -= count
    to.specks[color] += count
  }

  to.heat = blend(to.heat, depth_before, from.heat, to.depth() - depth_before)
  @columns[move.from] = from
  @columns[move.to] = to
}

// The heat of a pile of specks once some more have joined it.
fn blend(heat: Heat, count: Size, added_heat: Heat, added_count: Size) -> Heat {
  claim min(heat, added_heat) <= result <= max(heat, added_heat)

  if added_count == 0 { return heat }
  Heat(heat + Int(added_heat - heat) * added_count / (count + added_count))
}

pub fn Pool.cool(edit self, losses: [Loss]) {
  claim @sticks == old @sticks
  claim every cell in 0..cell_count {
    @columns[cell].specks == (old @columns)[cell].specks
      and @columns[cell].heat <= (old @columns)[cell].heat
  }

  for loss in losses {
    @columns[loss.cell].heat = max(@columns[loss.cell].heat - loss.heat, 0)
  }
}

// Bare paper holds no heat.
pub fn Pool.warm(edit self, cell: Cell, gain: Heat) {
  claim @sticks == old @sticks and @columns[cell].specks == old @columns[cell].specks
  claim every other in 0..cell_count { other == cell or @columns[other] == (old @columns)[other] }

  if @columns[cell].depth() > 0 {
    @columns[cell].heat = min(@columns[cell].heat + gain, molten_heat)
  }
}
