// One letter's wax, and all that can be done to it. The page runs this module as Wasm.
import shading { Vec2, vec2 }
import ./colors { Color, color_count }
import ./cooling
import ./drop { Drop, drop_specks }
import ./engraving { Engraving }
import ./flow { Flow }
import ./gilding { Gilding }
import ./marbling { Grain }
import ./picture { Picture }
import ./press { Press }
import ./report { Report }
import ./seals { Seals }
import ./sheet { Cell, Corner, cell_count }
import ./stirring
import ./wax { Heat, Pool, count_of, stick_specks }

pub const flame_radius: F32 = 36
const flame_heat: F32 = 1900

// `worked_at` is where the wax was last dripped on or reheated.
pub unique type Letter {
  pool: Pool,
  flow: Flow,
  grain: Grain = Grain.new(),
  gilding: Gilding = Gilding.new(),
  landing: List<Drop> = [],
  press: Press? = none,
  seals: Seals = Seals.new(),
  worked_at: Vec2 = vec2(F32(sheet.width), F32(sheet.height)) / 2,
}
  // While the signet is down, it rests on the wax, and none stands higher than its grooves allow.
  claim if @press is some(press) { press.signet.clears(@pool) and press.signet.touches(@pool) }
  // It keeps its design and its place until it's lifted.
  claim every method except [set_signet, lift_signet] {
    @press?.signet.face == (old @press)?.signet.face
      and @press?.signet.center == (old @press)?.signet.center
  }
  // A press is always judged against the wax as it was when the signet came down.
  claim every method except [set_signet, lift_signet] { @seals.has_begun_as(old @seals) }
  // Its verdict is reached as the signet is lifted, and once it has settled, it stays so.
  claim every method except [lift_signet] { @seals.has_no_press_since(old @seals) }
  // Only dripping changes how many specks the envelope ends up with, and only a step lands them.
  claim every method except [drip] {
    every color in 0..color_count { @final_count(color) == (old self).final_count(color) }
  }
  claim every method except [step] {
    every color in 0..color_count { @on_envelope(color) == (old self).on_envelope(color) }
  }
  // Hard wax loses no speck, unless a drop is landing on it.
  claim every method {
    every cell, before in old @pool.columns {
      if (old self).is_resting(cell) { @pool.columns[cell].has_kept(before) }
    }
  }
  // Nothing but the taper and the passing of time changes hard wax at all.
  claim every method except [step, warm] {
    every cell, before in old @pool.columns {
      if before.is_hard() { @pool.columns[cell] == before }
    }
  }
  // Gold is only on wax that hasn't melted or moved since, and only gilding adds any.
  claim @gilding.lies_on(@pool)
  claim every method except [gild] {
    every cell in 0..cell_count { @gilding.at(cell) <= (old @gilding).at(cell) }
  }
  // Hard wax that stays as it was keeps its gold.
  claim every method {
    every cell, before in old @pool.columns {
      if @pool.columns[cell].is_hard() and @pool.columns[cell].specks == before.specks {
        @gilding.at(cell) >= (old @gilding).at(cell)
      }
    }
  }
  // Which seal is the last, and whether it's gilded, only change as the signet is lifted or by
  // gilding.
  claim every method except [lift_signet, gild] { @seals.has_seal_of(old @seals) }

pub spec fn Letter.has_gold_of(self, other: Letter) -> Bool { identical(@gilding, other.gilding) }

pub spec fn Letter.differs_only_in_gold(self, other: Letter) -> Bool {
  identical(self, Letter { ..other, gilding: @gilding, seals: @seals })
    and @seals.differs_only_in_gilding(other.seals)
}

// Whether a cell is hard or bare, and no drop is landing on it.
spec fn Letter.is_resting(self, cell: Cell) -> Bool {
  @pool.columns[cell].is_hard() and not drop.any_lands_on(@landing, cell)
}

spec fn Letter.are_neighbors_resting(self, cell: Cell) -> Bool {
  every other in 0..cell_count {
    if sheet.are_neighbors(other, cell) { @is_resting(other) }
  }
}

spec fn Letter.on_envelope(self, color: Int) -> Int { count_of(@pool.columns, color) }

// The specks of one color that the envelope will have once all of the drops are down.
spec fn Letter.final_count(self, color: Int) -> Int {
  min(@on_envelope(color) + drop.in_air(@landing, color), stick_specks)
}

export fn blank(seed: Int) -> Letter { Letter { pool: Pool.new(), flow: Flow.new(seed) } }

export fn Letter.drip(edit self, color: Color, at: Vec2) {
  // It adds no more than one drop's specks, all of its own color.
  claim every other in 0..color_count {
    added = @final_count(other) - (old self).final_count(other)
    0 <= added <= if other == Int(color) { drop_specks } else { 0 }
  }

  @landing.push(Drop.new(color, at))
  @work_at(at)
}

// The advice turns from the last press to the pool that's here.
fn Letter.work_at(edit self, at: Vec2) {
  @worked_at = at
  @seals.forget_last_press()
}

// Draws a needle through the wax. A stroke that's very long is cut short.
export fn Letter.stir(edit self, from: Vec2, to: Vec2) {
  if @press is not none { return }
  stroke = (to - from).normalize_or_zero() * min((to - from).length(), 8)
  pieces = (stroke.length() / stirring.longest_stroke).ceil().to_int_clamped(0, 20)
  for k in 0..pieces {
    moves = stirring.moves(@pool, from + stroke * (F32(k) / F32(pieces)), stroke / F32(pieces))
    @grain.follow(@pool, moves)
    @pool.spread(moves)
  }

  @gilding.wear(@pool)
}

// Holds a flame over the wax for one step.
export fn Letter.warm(edit self, at: Vec2) {
  // It moves no speck, and only warms what's under it.
  claim every cell, before in old @pool.columns {
    @pool.columns[cell].specks == before.specks
      and (sheet.is_within(cell, at, flame_radius) or @pool.columns[cell] == before)
  }

  if @press is not none { return }
  sheet.each_near(at, flame_radius, (cell, weight) => {
    @pool.warm(cell, Heat(i32((weight * weight * flame_heat).to_int_clamped(0, wax.molten_heat))))
  })

  @gilding.wear(@pool)
  if @pool.has_wax_near(at, flame_radius) { @work_at(at) }
}

// Setting the signet down and lifting it leave no mark. Only flowing wax can take a design.
export fn Letter.set_signet(edit self, face: Engraving, at: Vec2) {
  claim identical(@pool, old @pool)
  claim @press?.signet.face == face and @press?.signet.center == Corner.nearest(at)
  claim @seals.impression_begun() is some(begun)
    and begun.is_unmoved(@pool)
    and begun.is_of(face, Corner.nearest(at).place())

  center = Corner.nearest(at)
  @press = Press.begin(face, center, @pool)
  @seals.begin_press(face, center.place(), @pool)
}

export fn Letter.lift_signet(edit self) {
  spec begun = (old @seals).impression_begun()
  claim identical(@pool, old @pool) and @press is none and @has_gold_of(old self)
  claim @seals.has_no_press_since(old @seals) or identical(@seals.last_imprint()?.impression, begun)

  // A press that has moved no wax makes no seal, and one that makes a seal is gilded as it came
  // down.
  claim if begun is some(pressed) and pressed.is_unmoved(@pool) {
    @seals.has_gold_due_of(old @seals)
  }

  claim @seals.has_seal_of(old @seals)
    or (begun is some(pressed) and @seals.awaits_gold_for(pressed))

  lifted = @press.take() else return
  @seals.finish_press(lifted.signet.level, @pool)
}

export fn Letter.can_gild(self) -> Bool { @press is none and @seals.can_gild(@pool) }

export fn Letter.gild(edit self) {
  claim @differs_only_in_gold(old self) and not @can_gild()
  claim if old @press is not none or not (old self).can_gild() { identical(self, old self) }

  // It takes no gold away, and adds none to the paper, or outside the last seal's grooves.
  claim every cell, column in @pool.columns {
    (gold, before) = (@gilding.at(cell), (old @gilding).at(cell))
    gold == before
      or (gold > before and column.depth() > 0 and (old @seals).is_in_last_design(cell))
  }

  if @can_gild() { @seals.gild(edit @gilding, @pool) }
}

// Moves the wax on by a sixtieth of a second.
export fn Letter.step(edit self) {
  // Pressed or not, the envelope gains just the specks that are due from the drops that are
  // landing.
  claim every color in 0..color_count {
    @on_envelope(color)
      == min((old self).on_envelope(color) + drop.due(old @landing, color), stick_specks)
  }

  // Apart from a drop, only wax that runs onto hard wax can soften it.
  claim every cell, before in old @pool.columns {
    if (old self).is_resting(cell) {
      @pool.columns[cell].is_hard() or @pool.columns[cell].depth() > before.depth()
    }
  }

  // That has to come from a neighbor that's soft, or has a drop landing on it. So inside a hard
  // seal nothing changes, whatever is pressed or flows beside it.
  claim every cell, before in old @pool.columns {
    if (old self).is_resting(cell) and (old self).are_neighbors_resting(cell) {
      @pool.columns[cell].specks == before.specks and @pool.columns[cell].is_hard()
    }
  }

  drop.land(edit @landing, edit @pool)
  if edit @press is some(press) { press.bear_down() }
  moves = @flow.plan(@pool, @press?.ceilings() else [])
  @grain.follow(@pool, moves)
  @pool.spread(moves)
  @pool.cool(cooling.losses(@pool, @press?.chill()))
  if edit @press is some(press) { press.signet.rest_on(@pool) }
  @gilding.wear(@pool)
  @seals.step(@pool)
}

// Where the wax that the advice is about lies.
export fn Letter.focus(self) -> Vec2 { @seals.last_imprint()?.center() else @worked_at }

export fn Letter.has_wax_near(self, at: Vec2, reach: F32) -> Bool { @pool.has_wax_near(at, reach) }

export fn Letter.picture(self) -> Picture {
  claim result.shows(@pool) and result.shows_gold(@gilding)

  Picture.of(@pool, @grain, @gilding)
}

export fn Letter.count(self, color: Color) -> Int {
  claim result == @on_envelope(Int(color))

  @pool.count(color)
}

export fn Letter.report(self) -> Report {
  // A press that has moved no wax under its face gets no credit for its design, whatever shape the
  // wax had before.
  claim if @seals.last_imprint() is some(imprint) and imprint.impression.is_unmoved(@pool) {
    result.shows_no_design()
  }

  // Only a seal that has settled crisp is called so, and that's never called slumped.
  claim if @seals.has_settled_crisp() { result.stage != :slumped } else { result.stage != :crisp }

  // A seal is only called crisp while its wax shows every groove, by the measure that gold goes by.
  claim if result.stage == :crisp {
    @seals.last_imprint() is some(imprint) and imprint.is_whole(@pool)
  }

  if @press is some(press) { return report.of_press(@pool, press.signet.center.place()) }
  @seals.report(@pool) else report.of_pool(@pool, @worked_at)
}
