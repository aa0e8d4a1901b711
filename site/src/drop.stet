// A drop of wax as it lands. It takes a moment to arrive, so it shoulders the wax that's there
// aside and keeps its own color. What it brings is settled when it's made, so nothing that happens
// while it lands can change that.
import math { pi }
import shading { Vec2 }
import ./colors { Color, color_count }
import ./sheet { Cell }
import ./wax { Count, Pool }

pub const drop_specks = 1_200_000

const landing_steps = 14
const step_specks = drop_specks / landing_steps
const radius: F32 = 7.5

// The weights in a circle add up to about half its area.
const specks_at_center = F32(drop_specks) / F32(landing_steps) / (F32(pi) * radius * radius / 2)

// The specks that land on one cell in each step.
data Portion { cell: Cell, specks: Count }

type Steps = Int where 1 <= it <= landing_steps

pub type Drop { color: Color, portions: List<Portion>, steps_left: Steps = landing_steps }

spec fn specks_in(portions: [Portion]) -> Int { portions.sum(portion => Int(portion.specks)) }

// The specks of one color that this drop has still to land.
pub spec fn Drop.in_air(self, color: Int) -> Int {
  if Int(@color) == color { specks_in(@portions) * @steps_left } else { 0 }
}

// Those of them that land in the next step.
pub spec fn Drop.due(self, color: Int) -> Int {
  if Int(@color) == color { specks_in(@portions) } else { 0 }
}

spec fn Drop.lands_on(self, cell: Int) -> Bool {
  any portion in @portions { portion.cell == cell }
}

pub spec fn any_lands_on(drops: [Drop], cell: Int) -> Bool {
  any drop in drops { drop.lands_on(cell) }
}

pub spec fn in_air(drops: [Drop], color: Int) -> Int { drops.sum(drop => drop.in_air(color)) }

pub spec fn due(drops: [Drop], color: Int) -> Int { drops.sum(drop => drop.due(color)) }

pub fn Drop.new(color: Color, at: Vec2) -> Drop {
  claim every other in 0..color_count {
    0 <= result.in_air(other) <= if other == Int(color) { drop_specks } else { 0 }
  }

  claim every portion in result.portions { sheet.is_within(portion.cell, at, radius) }

  var portions = List<Portion>(), left = step_specks
  sheet.each_near(at, radius, (cell, weight) => {
    invariant left >= 0 and specks_in(portions) + left == step_specks

    specks = min((weight * specks_at_center).to_int_clamped(0, step_specks), left)
    portions.push(Portion { cell, specks: i32(specks) })
    left -= specks
  })

  Drop { color, portions }
}

// Lands one step's worth of each drop, as far as its stick lasts, and forgets those that are down.
pub fn land(edit drops: List<Drop>, edit pool: Pool) {
  claim every color in 0..color_count {
    pool.sticks[color] == max((old pool).sticks[color] - due(old drops, color), 0)
      and in_air(drops, color) == in_air(old drops, color) - due(old drops, color)
  }

  claim every cell, before in (old pool).columns {
    any_lands_on(old drops, cell) or pool.columns[cell] == before
  }

  for drop in drops { drop.land(edit pool) }

  drops = one_step_later(drops)
}

fn one_step_later(drops: [Drop]) -> List<Drop> {
  claim every color in 0..color_count {
    in_air(result, color) == in_air(drops, color) - due(drops, color)
  }

  var later = List<Drop>()
  for drop in drops {
    if drop.steps_left > 1 { later.push(Drop { ..drop, steps_left: drop.steps_left - 1 }) }
  }

  later
}

fn Drop.land(self, edit pool: Pool) {
  claim every color in 0..color_count {
    pool.sticks[color] == max((old pool).sticks[color] - @due(color), 0)
  }

  claim every cell, before in (old pool).columns { @lands_on(cell) or pool.columns[cell] == before }

  for portion in @portions { pool.melt(@color, portion.cell, portion.specks) }
}
