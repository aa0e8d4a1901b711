// How colors are carried by the flow.
import ./colors { color_count }
import ./sheet { Cell }
import ./wax { Move, Pool, Specks }

// Chooses about `count` specks to go from one cell to the next.
pub fn choose(pool: Pool, from: Cell, to: Cell, count: F32) -> Move {
  column = pool.columns[from]
  share = min(count / F32(max(column.depth(), 1)), 1)
  var specks: Specks = [0; color_count]
  for color in 0..color_count {
    specks[color] =
      i32((F32(column.specks[color]) * share + 0.5).to_int_clamped(0, wax.stick_specks))
  }

  Move { from, to, specks }
}
