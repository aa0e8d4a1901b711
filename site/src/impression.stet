// Measures how much of a signet's design the wax has taken. It takes two measures to tell.
//
// The share goes by slopes. Light shows a groove by its walls, and heights would also count the
// dome of the pool. But it's a sum over the whole face, which can't say where a design is missing,
// and hardly notices a short gap.
//
// How much of each groove shows goes by heights, since a groove's floor has no slope to measure.
// That says where gold goes, and finds the gaps. The two meet in `share`: a seal that has a gap
// falls short of crisp, however well its slopes match.
import shading { Vec2 }
import ./engraving { Engraving, Groove, side }
import ./sheet { Cell, cell_count }
import ./wax { Pool }

pub type Percent = Int where 0 <= it <= 100

// A seal is crisp if this much of its design shows.
pub const crisp_share = 93

// Wax rounds off a groove's walls, the more so if they're steep or close together. So a wall shows
// in full if the wax has this percentage of its slope.
const full_slope = 85

// A design that's pressed again within this many cells of its place is still the same seal.
const same_place: F32 = 5

// Wax that the signet shaped is within this many specks of where the brass was.
const slack = 400

// There's a gap wherever a groove is this deep, and too little of it shows for gold to be seen.
const plain_groove = 400
const faintest_shown = 250

// A design that's been set down. `depths` has the depth that each cell's wax had at that moment,
// and `first_depths` has it from before the first of the presses that made this seal.
pub type Impression {
  pub readonly face: Engraving,
  pub readonly center: Vec2,
  depths: List<Int>,
  first_depths: List<Int>,
} where depths.size == cell_count and first_depths.size == cell_count

// An impression that the signet has been lifted from. `level` is how high its face was then.
pub data Imprint { impression: Impression, level: Int }

pub fn Imprint.center(self) -> Vec2 { @impression.center }

pub fn Imprint.share(self, pool: Pool) -> Percent { @impression.share(@level, pool) }

pub spec fn Imprint.is_whole(self, pool: Pool) -> Bool { @impression.is_whole(@level, pool) }

// Whether the wax under the face is as it was, whatever has flowed elsewhere.
pub spec fn Impression.is_unmoved(self, pool: Pool) -> Bool {
  every index in 0..side * side {
    if @cell_under(index) is some(cell) { pool.columns[cell].depth() == @depths[cell] }
  }
}

pub spec fn Impression.is_of(self, face: Engraving, center: Vec2) -> Bool {
  identical(@face, face) and identical(@center, center)
}

pub spec fn Impression.has_design_of(self, other: Impression) -> Bool {
  @is_of(other.face, other.center)
}

pub spec fn Impression.has_groove_over(self, cell: Cell) -> Bool {
  any index in 0..side * side { @cell_under(index) == cell and @face.grooves[index] > 0 }
}

pub spec fn Impression.is_whole(self, level: Int, pool: Pool) -> Bool {
  every index, groove in @face.grooves {
    groove < plain_groove or @groove_shown(index, level, pool) >= faintest_shown
  }
}

// `earlier` made the last seal on this pool.
pub fn Impression.begin(
  face: Engraving,
  center: Vec2,
  pool: Pool,
  earlier: read Impression? = none,
) -> Impression {
  claim result.is_unmoved(pool)

  depths = pool.columns.map(column => column.depth())
  first_depths = if earlier is some(last)
      and last.face == face
      and (last.center - center).length() < same_place {
    last.first_depths
  } else {
    depths
  }

  Impression { face, center, depths, first_depths }
}

pub fn Impression.cell_under(self, index: Int) -> Cell? {
  place = engraving.place_of(index)
  if place.length() > F32(engraving.radius) { return none }
  sheet.usable_cell(@center + place)
}

// The most specks that any cell under the face has gained or lost since it was set down.
pub fn Impression.dent(self, pool: Pool) -> Int {
  claim (result == 0) == @is_unmoved(pool)

  var most = 0
  for index in 0..side * side {
    cell = @cell_under(index) else continue
    most = max(most, (pool.columns[cell].depth() - @depths[cell]).abs())
  }

  most
}

// ## The share, by slopes

// This is 100 if the wax rises and falls as the grooves do, and 0 if it's smooth. `level` is how
// high the signet's face was.
pub fn Impression.share(self, level: Int, pool: Pool) -> Percent {
  claim if @is_unmoved(pool) { result == 0 }
  claim if result >= crisp_share { @is_whole(level, pool) }

  if @dent(pool) == 0 { return 0 }
  share = @slopes_matched((from, to) => @rise_taken(from, to, level, pool))
  if share >= crisp_share and @has_gap(level, pool) { crisp_share - 1 } else { share }
}

// The share of the design that this press has added, to whatever shape the wax had before.
pub fn Impression.share_added(self, pool: Pool) -> Percent {
  @slopes_matched((from, to) => {
    (pool.columns[to].depth() - @depths[to]) - (pool.columns[from].depth() - @depths[from])
  })
}

// How well some rises from cell to cell match the grooves' walls. One that's too steep doesn't make
// up for one that's missing.
fn Impression.slopes_matched(self, rise_between: fn(Cell, Cell) -> Int) -> Percent {
  var matched = 0, wanted = 0
  for index in 0..side * (side - 1) {
    for next in [index + 1, index + side] {
      rise = Int(@face.grooves[next] - @face.grooves[index]) * full_slope / 100
      if rise == 0 { continue }
      wanted += rise * rise
      from = @cell_under(index) else continue
      to = @cell_under(next) else continue
      matched += (rise * rise_between(from, to)).clamp(-rise * rise, rise * rise)
    }
  }

  ((matched * 100 + wanted / 2) / max(wanted, 1)).clamp(0, 100)
}

// How far the wax rises from one cell to the next. It only counts where wax was up against the
// brass, and has moved since this design came. Otherwise the pool's edge, or an old seal's ridges,
// would pass for this design's.
fn Impression.rise_taken(self, from: Cell, to: Cell, level: Int, pool: Pool) -> Int {
  (low, high) = (pool.columns[from].depth(), pool.columns[to].depth())
  if min(low, high) < level - slack { return 0 }
  if low == @first_depths[from] and high == @first_depths[to] { 0 } else { high - low }
}

// ## Each groove, by heights

fn Impression.has_gap(self, level: Int, pool: Pool) -> Bool {
  claim result or @is_whole(level, pool)

  for index, groove in @face.grooves {
    if groove >= plain_groove and @groove_shown(index, level, pool) < faintest_shown { return true }
  }

  false
}

// How much of the groove at a place on the face can be seen in the wax. That's none if it's a
// third full, and all of it if it's half full. `level` is how high the face was, since a pool's
// slope below that, or a drop that has landed since, could pass for a ridge.
pub fn Impression.groove_shown(self, index: Int, level: Int, pool: Pool) -> Groove {
  claim if result > 0 {
    @cell_under(index) is some(cell)
      and pool.columns[cell].depth() > 0
      and result <= @face.grooves[index]
  }

  cell = @cell_under(index) else return 0
  (groove, depth) = (Int(@face.grooves[index]), pool.columns[cell].depth())
  if groove == 0 or @is_untouched(cell, pool) or depth > level + groove + slack { return 0 }
  rise = depth - max(@ground_under(index, pool), level - slack)
  Groove(i32((6 * rise - 2 * groove).clamp(0, groove)))
}

// Whether the wax at a cell is as it was before this design came. One cell may end up at its old
// depth by chance, so it takes a neighbor too.
fn Impression.is_untouched(self, cell: Cell, pool: Pool) -> Bool {
  pool.columns[cell].depth() == @first_depths[cell]
    and [cell - 1, cell + 1, cell - sheet.width, cell + sheet.width].any(
      next => pool.columns[next].depth() == @first_depths[next]
    )
}

// The depth that the wax would have at a place in a groove, if it ran evenly from side to side.
fn Impression.ground_under(self, index: Int, pool: Pool) -> Int {
  claim result >= 0

  var sum = 0, weights = 0
  for stride in [-1, 1, -side, side] {
    flat = @flat_toward(index, stride)
    cell = @cell_under(flat) else continue
    weight = side * side / max((flat - index) / stride, 1)
    sum += pool.columns[cell].depth() * weight
    weights += weight
  }

  sum / max(weights, 1)
}

// The first place in one direction that has no groove, or else the last on the face.
fn Impression.flat_toward(self, index: Int, stride: Int) -> Int {
  var place = index
  while @face.grooves[place] > 0 and 0 <= place + stride < side * side { place += stride }
  place
}
