// A signet that has been set down on the envelope. It can look at the wax but can't change it, so a
// design only shows as far as specks have flowed into its grooves.
import ./engraving { Engraving, radius, side }
import ./sheet { Cell, Corner, cell_count, width }
import ./wax { Pool }

// The room above one cell, in specks, beyond that which is under the flat of the face.
pub data Hollow { cell: Cell, room: Size }

// `level` is the height of the flat of the face above the paper, in specks.
pub type Signet {
  pub readonly face: Engraving,
  pub readonly center: Corner,
  pub readonly hollows: List<Hollow>,
  pub readonly level: Int,
}
  claim are_hollows_of(@face, @center, @hollows)

// There's a hollow for each cell under the face and for no other, and it's as deep as the engraving
// is just above that cell.
spec fn are_hollows_of(face: Engraving, center: Corner, hollows: [Hollow]) -> Bool {
  (every hollow in hollows { room_over(face, center, hollow.cell) == hollow.room })
    and every cell in 0..cell_count {
      room_over(face, center, cell) is none or any hollow in hollows { hollow.cell == cell }
    }
}

// The room that a face has above a cell, or none if it doesn't cover that cell. The engraving is
// neither turned nor mirrored: its rows and columns run the same way as the envelope's.
spec fn room_over(face: Engraving, center: Corner, cell: Cell) -> Int? {
  (x, y) = (cell % width, cell / width)
  (column, row) = (x - center.x + radius, y - center.y + radius)
  if not (sheet.usable.has(x, y) and 0 <= column < side and 0 <= row < side) { return none }
  bevel = try bevel_at(column, row)
  face.grooves[row * side + column] + bevel
}

// No speck is inside the brass.
pub spec fn Signet.clears(self, pool: Pool) -> Bool {
  every cell, column in pool.columns {
    if room_over(@face, @center, cell) is some(room) { column.depth() <= @level + room }
  }
}

// The signet isn't held up in the air.
pub spec fn Signet.touches(self, pool: Pool) -> Bool {
  @level == 0 or any cell, column in pool.columns {
    room_over(@face, @center, cell) is some(room) and column.depth() == @level + room
  }
}

pub fn Signet.placed(face: Engraving, center: Corner, pool: Pool) -> Signet {
  claim result.face == face and result.center == center
  claim result.clears(pool) and result.touches(pool)

  var signet = Signet { face, center, hollows: hollows_of(face, center), level: 0 }
  signet.rest_on(pool)
  signet
}

// The signet sinks until it meets the paper or the wax, and no further.
pub fn Signet.rest_on(edit self, pool: Pool) {
  claim identical(self, Signet { ..old self, level: @level })
  claim @clears(pool) and @touches(pool)

  var level = 0
  for hollow in @hollows {
    level = max(level, pool.columns[hollow.cell].depth() - hollow.room)
  }

  @level = level
}

fn hollows_of(face: Engraving, center: Corner) -> List<Hollow> {
  claim are_hollows_of(face, center, result)

  var hollows = List<Hollow>()
  for index, groove in face.grooves {
    invariant every cell in 0..cell_count {
      if room_over(face, center, cell) is not none and index_over(center, cell) < index {
        any hollow in hollows { hollow.cell == cell }
      }
    }

    (column, row) = (index % side, index / side)
    (x, y) = (center.x - radius + column, center.y - radius + row)
    bevel = bevel_at(column, row) else continue
    if not sheet.usable.has(x, y) { continue }
    hollows.push(Hollow { cell: sheet.cell_at(x, y), room: Int(groove) + bevel })
  }

  hollows
}

spec fn index_over(center: Corner, cell: Cell) -> Int {
  (cell / width - center.y + radius) * side + cell % width - center.x + radius
}

// The face's edge is rounded off, which shapes the inside of a seal's rim.
const bevel_start = 40
const bevel_room = 2600

type Line = Int where 0 <= it < side

// The room that the rounding adds at a place on the face, or none if that's past the edge.
fn bevel_at(column: Line, row: Line) -> Size? {
  // The face is round, and inside the bevel it has no room but its grooves.
  claim (result is not none) == is_in_circle(column, row, radius)
  claim if is_in_circle(column, row, bevel_start) { result == 0 }

  // In half cells, the distances from the face's center are whole numbers.
  (across, down) = (2 * column + 1 - side, 2 * row + 1 - side)
  squared = across * across + down * down
  if squared > side * side { return none }
  if squared <= 4 * bevel_start * bevel_start { return 0 }
  beyond = (F32(squared).sqrt() / 2 - F32(bevel_start)) / F32(radius - bevel_start)
  (beyond * beyond * F32(bevel_room)).to_int_clamped(0, bevel_room)
}

spec fn is_in_circle(column: Int, row: Int, reach: Int) -> Bool {
  (across, down) = (2 * (column - radius) + 1, 2 * (row - radius) + 1)
  across * across + down * down <= 4 * reach * reach
}
