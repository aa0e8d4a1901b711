// Works out where soft wax wants to go. It works in floats on a copy of the heights, and only
// proposes moves, so no slip here can break the Pool's rules.
import shading { noise, random, vec2 }
import ./edges { Edges, zeros }
import ./marbling
import ./sheet { Cell, Patch, width }
import ./wax { Move, Pool, specks_per_unit }

// Pressure travels less than a cell in a round, so each step has several.
const rounds = 9

// Weight flattens a pool, and tension rounds it. A film that's thinner than `film_height` is drawn
// back into its pool, which gives the pool an edge.
const weight: F32 = 0.0045
const tension: F32 = 0.07
const film_height: F32 = 3.2
const film_pull: F32 = 0.1

// Wax that's higher than a ceiling is squeezed, by this much for each unit that it's too high.
const squeeze: F32 = 0.3
const open_sky: F32 = 1e6

// The brass leaves a chilled skin on the wax, which is gone after this many steps.
const skin_steps: F32 = 80

pub data Ceiling { cell: Cell, height: F32 }

// `pull` varies from cell to cell, since paper takes wax better in some places than in others.
// `tautness` is the share of its tension that the wax has. `is_free` is 1 for a cell
// whose wax can leave, and 0 for one whose wax is hard. `skin` falls from 1 to 0 once the brass has
// left a cell.
pub type Flow {
  pull: List<F32>,
  height: List<F32> = zeros(),
  ceiling: List<F32> = zeros(),
  tautness: List<F32> = List.filled(sheet.cell_count, 1),
  skin: List<F32> = zeros(),
  is_free: List<F32> = zeros(),
  loose: List<F32> = zeros(),
  pressure: List<F32> = zeros(),
  across: Edges = Edges.new(1),
  down: Edges = Edges.new(width),
}

// Each seed is a different sheet of paper, on which pools take different shapes.
pub fn Flow.new(seed: Int) -> Flow {
  origin = vec2(random(seed), random(seed +% 1)) * 500
  pull = List.filled_by(sheet.cell_count, cell => {
    film_pull * (0.55 + noise(origin + sheet.center_of(cell) / 19) * 0.9)
  })

  Flow { pull }
}

// The moves for one step.
pub fn Flow.plan(edit self, pool: Pool, ceilings: [Ceiling]) -> List<Move> {
  claim pool.are_from_soft(result)

  patch = sheet.patch_where(cell => not pool.columns[cell].is_hard()).grown(2)
  @read(pool, patch)
  for ceiling in ceilings { @cover(ceiling) }

  across = Patch { ..patch, right: patch.right - 1 }
  down = Patch { ..patch, bottom: patch.bottom - 1 }
  @across.stiffen(pool, @skin, across)
  @down.stiffen(pool, @skin, down)
  for _ in 0..rounds {
    @find_pressure(patch)
    @across.push(@pressure, across)
    @down.push(@pressure, down)
    @across.resist(@down, @loose, across)
    @down.resist(@across, @loose, down)
    @shift_heights(patch)
  }

  @across.settle(across)
  @down.settle(down)
  @age_skin(pool, ceilings)
  var moves = List<Move>()
  add_moves(edit moves, pool, @across, across)
  add_moves(edit moves, pool, @down, down)
  moves
}

fn Flow.read(edit self, pool: Pool, patch: Patch) {
  patch.grown(1).each(cell => {
    column = pool.columns[cell]
    @height[cell] = column.height()
    @ceiling[cell] = open_sky
    @tautness[cell] = min(@tautness[cell] + column.softness().powi(4) * 0.08, 1)
    @is_free[cell] = if column.is_hard() { 0 } else { 1 }
    @loose[cell] = @height[cell] * @is_free[cell]
  })
}

// Wax that meets cold brass loses most of its tension, so it can creep into a groove. If it's still
// hot when the brass has gone, the tension comes back and smooths the design away.
fn Flow.cover(edit self, ceiling: Ceiling) {
  gap = ceiling.height - @height[ceiling.cell]
  @ceiling[ceiling.cell] = ceiling.height
  @tautness[ceiling.cell] = min(@tautness[ceiling.cell], max(gap * 0.25, 0.12))
  @skin[ceiling.cell] = 0
}

// Wax that's under the brass will have a fresh skin in the next step, unless it's covered again.
fn Flow.age_skin(edit self, pool: Pool, ceilings: [Ceiling]) {
  for edit skin in @skin { skin = max(skin - 1 / skin_steps, 0) }
  for ceiling in ceilings {
    if not pool.columns[ceiling.cell].is_hard() { @skin[ceiling.cell] = 1 }
  }
}

fn Flow.find_pressure(edit self, patch: Patch) {
  patch.each(cell => {
    height = @height[cell]
    surface = bulge(@height, cell) * tension + max(1 - height / film_height, 0) * @pull[cell]
    @pressure[cell] =
      height * weight + surface * @tautness[cell] + max(height - @ceiling[cell], 0) * squeeze
  })
}

// How far a cell stands above its eight neighbors.
inline fn bulge(height: [F32], cell: Cell) -> F32 {
  (above, below) = (cell - width, cell + width)
  sides = height[cell - 1] + height[cell + 1] + height[above] + height[below]
  corners = height[above - 1] + height[above + 1] + height[below - 1] + height[below + 1]
  (height[cell] * 20 - sides * 4 - corners) * (1.0 / 6.0)
}

fn Flow.shift_heights(edit self, patch: Patch) {
  patch.each(cell => {
    gained =
      @across.flux[cell - 1] - @across.flux[cell] + @down.flux[cell - width] - @down.flux[cell]
    @height[cell] += gained
    @loose[cell] = @height[cell] * @is_free[cell]
  })
}

fn add_moves(edit moves: List<Move>, pool: Pool, edges: Edges, patch: Patch) {
  proved require pool.are_from_soft(moves)
  claim pool.are_from_soft(moves)

  patch.each(cell => {
    invariant pool.are_from_soft(moves)

    crossed = edges.crossed[cell] * F32(specks_per_unit)
    marbling.add_move(edit moves, pool, cell, cell + edges.stride, crossed)
  })
}
