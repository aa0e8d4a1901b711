// A needle that's drawn through soft wax. It carries the wax at its point along, and the wax beside
// it swirls back, so the colors marble while the pool keeps its shape.
import shading { Vec2, smoothstep }
import ./marbling
import ./sheet { Cell, width }
import ./wax { Move, Pool }

pub const radius: F32 = 12

// Wax can only move to the next cell, so a longer stroke has to be made in pieces.
pub const longest_stroke: F32 = 0.45

// What crosses an edge is the difference between the swirls at its two ends. Around any cell those
// differences cancel, so it gets as many specks as it gives.
pub fn moves(pool: Pool, at: Vec2, stroke: Vec2) -> List<Move> {
  claim pool.are_from_soft(result) and pool.are_onto_soft(result)

  var found = List<Move>()
  sheet.each_near(at, radius + 2, (cell, _) => {
    invariant pool.are_from_soft(found) and pool.are_onto_soft(found)

    corner = swirl(pool, cell + width + 1, at, stroke)
    add_if_soft(edit found, pool, cell, cell + 1, corner - swirl(pool, cell + 1, at, stroke))
    add_if_soft(
      edit found,
      pool,
      cell,
      cell + width,
      swirl(pool, cell + width, at, stroke) - corner,
    )
  })

  found
}

// The needle neither takes from hard wax nor smears any over it.
fn add_if_soft(edit found: List<Move>, pool: Pool, a: Cell, b: Cell, count: F32) {
  proved require sheet.are_neighbors(a, b)

  if pool.columns[a].is_hard() or pool.columns[b].is_hard() { return }
  marbling.add_move(edit found, pool, a, b, count)
}

// The stream function at a cell's top left corner. It dies away in wax that's thin or stiff.
fn swirl(pool: Pool, cell: Cell, at: Vec2, stroke: Vec2) -> F32 {
  var depth = wax.stick_specks, softness: F32 = 1
  for touching in [cell, cell - 1, cell - width, cell - width - 1] {
    depth = min(depth, pool.columns[touching].depth())
    softness = min(softness, pool.columns[touching].softness())
  }

  offset = sheet.center_of(cell) - 0.5 - at
  nearness = max(1 - offset.length_squared() / (radius * radius), 0).powi(3)
  looseness = smoothstep(0.15, 0.5, softness) * smoothstep(1000, 3500, F32(depth))
  stroke.cross(offset) * nearness * looseness * F32(depth)
}
