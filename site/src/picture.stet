// All that the GPU is told about a letter's wax. Its shape and its colors come from the specks
// alone.
import ./colors { color_count }
import ./gilding { Gilding }
import ./marbling { Grain }
import ./sheet { Patch }
import ./wax { Column, Pool }

// Each cell has these numbers: its height, its softness, the height of each color's share, and how
// far away across and down its wax came from.
pub const height_slot = 0
pub const softness_slot = 1
pub const first_color_slot = 2
pub const slot_count = first_color_slot + color_count + 2

// The numbers are for the patch's cells, in rows. A flat list is the quickest to copy out of Wasm.
// `gold` has the depth of the gilded groove at each of those cells, and is empty if there are none.
pub data Picture { patch: Patch, numbers: List<F32>, gold: List<F32> = [] }

// Each cell is drawn at the height of its own specks, in their colors, and one that's left out is
// bare. Nothing is said of the envelope's border, which wax keeps off.
pub spec fn Picture.shows(self, pool: Pool) -> Bool {
  every cell, column in pool.columns {
    (x, y) = (cell % sheet.width, cell / sheet.width)
    if @patch.has(x, y) {
      shows_column(@numbers, @patch.index_of(x, y), column)
    } else {
      column.depth() == 0 or not sheet.usable.has(x, y)
    }
  }
}

// Each cell that's drawn has its own gold.
pub spec fn Picture.shows_gold(self, gilding: Gilding) -> Bool {
  if @gold.is_empty() {
    return @patch.is_empty() or every cell in 0..sheet.cell_count { gilding.at(cell) == 0 }
  }

  @gold.size == @patch.area()
    and every index, groove in @gold { identical(groove, units(gilding.at(@patch.cell(index)))) }
}

spec fn shows_column(numbers: [F32], index: Int, column: Column) -> Bool {
  start = index * slot_count
  0 <= start <= numbers.size - slot_count
    and identical(numbers[start + height_slot], units(column.depth()))
    and every color in 0..color_count {
      identical(numbers[start + first_color_slot + color], units(column.specks[color]))
    }
}

spec fn units(specks: Int) -> F32 { F32(specks) / F32(wax.specks_per_unit) }

pub fn Picture.of(pool: Pool, grain: Grain, gilding: Gilding) -> Picture {
  claim result.shows(pool) and result.shows_gold(gilding)

  patch = sheet.patch_where(cell => pool.columns[cell].depth() > 0).grown(2)
  var numbers = List<F32>()
  for index in 0..patch.area() {
    invariant numbers.size == index * slot_count
    invariant every done in 0..index { shows_column(numbers, done, pool.columns[patch.cell(done)]) }

    cell = patch.cell(index)
    column = pool.columns[cell]
    numbers.push(column.height())
    numbers.push(column.softness())
    for count in column.specks { numbers.push(F32(count) / F32(wax.specks_per_unit)) }
    travel = grain.origins[cell] - sheet.center_of(cell)
    numbers.push(travel.x)
    numbers.push(travel.y)
  }

  prove every cell in 0..sheet.cell_count {
    (x, y) = (cell % sheet.width, cell / sheet.width)
    if patch.has(x, y) {
      shows_column(numbers, patch.index_of(x, y), pool.columns[cell])
    }
  } by {
    sheet.finds_cell(patch, cell % sheet.width, cell / sheet.width)
  }

  Picture { patch, numbers, gold: gold_in(patch, gilding) }
}

fn gold_in(patch: Patch, gilding: Gilding) -> List<F32> {
  if not gilding.has_gold() { return [] }
  List.filled_by(
    patch.area(),
    index => F32(gilding.at(patch.cell(index))) / F32(wax.specks_per_unit),
  )
}
