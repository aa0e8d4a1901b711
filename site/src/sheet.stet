// The envelope is ruled into square cells, which are numbered in rows from the top left. A cell is
// also the unit of length for everything on the desk, and is about a third of a millimeter.
import shading { Vec2, vec2 }

pub const width = 264
pub const height = 184
pub const cell_count = width * height

pub type Cell = Int where 0 <= it < cell_count

pub fn cell_at(x: Int, y: Int) -> Cell { y * width + x }

pub fn center_of(cell: Cell) -> Vec2 { vec2(F32(cell % width), F32(cell / width)) + 0.5 }

// A place where four cells meet, which may be off the envelope.
pub data Corner { x: Int, y: Int }

pub fn Corner.nearest(at: Vec2) -> Corner {
  Corner {
    x: at.x.round().to_int_clamped(-width, 2 * width),
    y: at.y.round().to_int_clamped(-height, 2 * height),
  }
}

pub fn Corner.place(self) -> Vec2 { vec2(F32(@x), F32(@y)) }

// Whether one cell is beside the other, or just above or below it.
pub fn are_neighbors(a: Cell, b: Cell) -> Bool { (a - b).abs() == 1 or (a - b).abs() == width }

pub spec fn is_within(cell: Cell, center: Vec2, radius: F32) -> Bool {
  (center_of(cell) - center).length_squared() < radius * radius
}

// A rectangle of cells, which stops short of `right` and `bottom`.
pub data Patch { left: Int = 0, top: Int = 0, right: Int = 0, bottom: Int = 0 }

// Wax keeps off the envelope's border, so each cell that can have any has neighbors all around.
pub const usable = Patch { left: 3, top: 3, right: width - 3, bottom: height - 3 }

pub fn usable_cell(at: Vec2) -> Cell? {
  (x, y) = (at.x.to_int_clamped(0, width), at.y.to_int_clamped(0, height))
  if usable.has(x, y) { cell_at(x, y) } else { none }
}

pub fn Patch.has(self, x: Int, y: Int) -> Bool { @left <= x < @right and @top <= y < @bottom }

pub fn Patch.is_empty(self) -> Bool { @left >= @right or @top >= @bottom }

pub fn Patch.area(self) -> Int {
  if @is_empty() { 0 } else { (@right - @left) * (@bottom - @top) }
}

// A patch's cells are counted in rows.
pub fn Patch.cell(self, index: Int) -> Cell {
  cell_at(@left + index % (@right - @left), @top + index / (@right - @left))
}

pub spec fn Patch.index_of(self, x: Int, y: Int) -> Int {
  (y - @top) * (@right - @left) + x - @left
}

pub proof fn finds_cell(patch: Patch, x: Int, y: Int) {
  require patch.has(x, y) and 0 <= x < width and 0 <= y < height
  require patch.left >= 0 and patch.top >= 0 and patch.right <= width and patch.bottom <= height
  claim 0 <= patch.index_of(x, y) < patch.area()
  claim patch.cell(patch.index_of(x, y)) == y * width + x
}

// The same patch with a margin around it, as far as that's usable.
pub fn Patch.grown(self, margin: Int) -> Patch {
  if @is_empty() { return Patch {} }
  Patch {
    left: max(@left - margin, usable.left),
    top: max(@top - margin, usable.top),
    right: min(@right + margin, usable.right),
    bottom: min(@bottom + margin, usable.bottom),
  }
}

// The smallest patch that has every cell that's wanted.
pub fn patch_where(is_wanted: fn(Cell) -> Bool) -> Patch {
  claim every cell in 0..cell_count {
    if is_wanted(cell) { result.has(cell % width, cell / width) }
  }

  var left = width, top = height, right = 0, bottom = 0
  for y in 0..height {
    invariant every cell in 0..y * width {
      if is_wanted(cell) {
        left <= cell % width < right and top <= cell / width < bottom
      }
    }

    for x in 0..width {
      if not is_wanted(cell_at(x, y)) { continue }
      (left, top, right, bottom) = (min(left, x), min(top, y), max(right, x + 1), y + 1)
    }
  }

  if right == 0 { Patch {} } else { Patch { left, top, right, bottom } }
}

pub fn Patch.each(self, visit: fn(Cell)) {
  for y in @top..@bottom {
    for x in @left..@right { visit(cell_at(x, y)) }
  }
}

// Visits each usable cell in a circle, with a weight that falls from 1 at the center to 0.
pub fn each_near(center: Vec2, radius: F32, visit: fn(Cell, F32)) {
  (x, y) = (center.x.to_int_clamped(-width, 2 * width), center.y.to_int_clamped(-width, 2 * width))
  Patch { left: x, top: y, right: x + 1, bottom: y + 1 }.grown(radius.to_int_clamped(0, width) + 1)
    .each(cell => {
      squared = (center_of(cell) - center).length_squared()
      if squared < radius * radius { visit(cell, 1 - squared / (radius * radius)) }
    })
}
