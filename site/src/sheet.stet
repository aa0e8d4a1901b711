// The envelope is ruled into square cells, which are numbered in rows from the top left. A cell is
// also the unit of length for everything on the desk, and is about a third of a millimeter.

pub const width = 264
pub const height = 184
pub const cell_count = width * height

pub type Cell = Int where 0 <= it < cell_count

pub fn cell_at(x: Int, y: Int) -> Cell { y * width + x }
