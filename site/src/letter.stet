// One letter's wax, and all that can be done to it. The page runs this module as Wasm.
import shading { Vec2 }
import ./colors { Color }
import ./cooling
import ./drop { Drop }
import ./flow { Flow }
import ./marbling { Grain }
import ./picture { Picture }
import ./sheet
import ./wax { Pool }

pub unique type Letter {
  pool: Pool,
  flow: Flow,
  grain: Grain = Grain.new(),
  landing: List<Drop> = [],
}

export fn blank(seed: Int) -> Letter { Letter { pool: Pool.new(), flow: Flow.new(seed) } }

export fn Letter.drip(edit self, color: Color, at: Vec2) { @landing.push(Drop { color, at }) }

// Moves the wax on by a sixtieth of a second.
export fn Letter.step(edit self) {
  for edit drop in @landing { drop.land(edit @pool) }
  @landing.retain(drop => drop.steps_left > 0)

  soft = sheet.patch_where(cell => not @pool.columns[cell].is_hard())
  moves = @flow.plan(@pool, soft)
  @grain.follow(@pool, moves)
  @pool.spread(moves)
  warm = sheet.patch_where(cell => @pool.columns[cell].heat > 0)
  cooling.cool_in_air(edit @pool, warm)
}

export fn Letter.picture(self) -> Picture { Picture.of(@pool, @grain) }

export fn Letter.count(self, color: Color) -> Int { @pool.count(color) }
