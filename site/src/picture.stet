// All that the GPU is told about a letter's wax. Its shape and its colors come from the specks
// alone.
import ./colors { color_count }
import ./marbling { Grain }
import ./sheet { Patch }
import ./wax { Pool }

// Each cell has these numbers: its height, its softness, the height of each color's share, and how
// far away across and down its wax came from.
pub const height_slot = 0
pub const softness_slot = 1
pub const first_color_slot = 2
pub const slot_count = first_color_slot + color_count + 2

// The numbers are for the patch's cells, in rows. A flat list is the quickest to copy out of Wasm.
pub data Picture { patch: Patch, numbers: List<F32> }

pub fn Picture.of(pool: Pool, grain: Grain) -> Picture {
  patch = sheet.patch_where(cell => pool.columns[cell].depth() > 0).grown(2)
  var numbers = List<F32>()
  patch.each(cell => {
    column = pool.columns[cell]
    numbers.push(column.height())
    numbers.push(column.softness())
    for count in column.specks { numbers.push(F32(count) / F32(wax.specks_per_unit)) }
    travel = grain.origins[cell] - sheet.center_of(cell)
    numbers.push(travel.x)
    numbers.push(travel.y)
  })

  Picture { patch, numbers }
}
