// How colors are carried by the flow without running into mud.
import shading { Vec2 }
import ./colors { color_count }
import ./sheet { Cell }
import ./wax { Move, Pool, Specks }

// Adds a move of about `count` specks from `a` to its neighbor `b`, or back if that's negative. No
// move is added from wax that's hard.
pub fn add_move(edit moves: List<Move>, pool: Pool, a: Cell, b: Cell, count: F32) {
  proved require sheet.are_neighbors(a, b)

  if count >= 0.5 and not pool.columns[a].is_hard() { moves.push(choose(pool, a, b, count)) }
  if count <= -0.5 and not pool.columns[b].is_hard() { moves.push(choose(pool, b, a, -count)) }
}

// Chooses about `count` specks to go from one cell to its neighbor. Taking each color in proportion
// would blur every border, so this takes the mixture that lies nearest to the neighbor, going by
// how each color's share rises or falls through the cell.
fn choose(pool: Pool, from: Cell, to: Cell, count: F32) -> Move {
  proved require sheet.are_neighbors(from, to)
  claim result.from == from and result.to == to

  here = shares_of(pool.columns[from].specks)
  (behind, ahead) =
    (shares_of(pool.columns[2 * from - to].specks), shares_of(pool.columns[to].specks))
  var weights: [F32; color_count] = [0; color_count], total: F32 = 1e-9
  for color in 0..color_count {
    weights[color] =
      here[color] + trend(here[color] - behind[color], ahead[color] - here[color]) * 0.45
    total += weights[color]
  }

  var specks: Specks = [0; color_count]
  for color in 0..color_count {
    specks[color] =
      i32((weights[color] * (count / total) + 0.5).to_int_clamped(0, wax.stick_specks))
  }

  Move { from, to, specks }
}

inline fn shares_of(specks: Specks) -> [F32; color_count] {
  scale = 1 / F32(max(wax.total(specks), 1))
  var shares: [F32; color_count] = [0; color_count]
  for color in 0..color_count { shares[color] = F32(specks[color]) * scale }
  shares
}

// A slope through a cell, from the slopes into it and out of it. It's never so steep that it would
// make a new peak or trough. This is the "monotonized central" limiter.
fn trend(into: F32, out_of: F32) -> F32 {
  if into * out_of <= 0 { return 0 }
  steepness = min(min(into.abs(), out_of.abs()) * 2, (into + out_of).abs() / 2)
  if into > 0 { steepness } else { -steepness }
}

// Where each cell's wax came from. Veins are drawn on this, so they stretch and swirl with the wax.
pub type Grain { pub readonly origins: List<Vec2> }

pub fn Grain.new() -> Grain {
  Grain { origins: List.filled_by(sheet.cell_count, sheet.center_of) }
}

// Follows moves that are about to be made.
pub fn Grain.follow(edit self, pool: Pool, moves: [Move]) {
  for move in moves {
    count = F32(wax.total(move.specks))
    share = count / (F32(pool.columns[move.to].depth()) + count + 1)
    @origins[move.to] = @origins[move.to].mix(@origins[move.from], share)
  }
}
