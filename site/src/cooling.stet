// How wax loses its heat.
import ./sheet { Patch }
import ./wax { Pool }

// Wax cools in proportion to its heat, and thin wax cools a little sooner than thick.
pub fn cool_in_air(edit pool: Pool, warm: Patch) {
  warm.each(cell => {
    column = pool.columns[cell]
    if column.heat == 0 { return }
    loss = F32(column.heat) * (0.0005 + 0.0008 / (column.height() + 2)) + 22
    pool.change_heat(cell, -i32(loss.to_int_clamped(0, wax.molten_heat)))
  })
}
