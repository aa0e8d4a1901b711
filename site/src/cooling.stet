// How wax loses its heat.
import shading { Vec2, smoothstep }
import ./engraving
import ./sheet { Cell }
import ./wax { Column, Heat, Loss, Pool }

// The cold brass chills the rim around it too, out to this far from its center.
const chill_radius = F32(engraving.radius + 22)

// The cold of a signet that's down. `strength` runs from 0 to 1.
pub data Chill { center: Vec2, strength: F32 }

fn Chill.at(self, cell: Cell) -> F32 {
  @strength
    * smoothstep(chill_radius, F32(engraving.radius), (sheet.center_of(cell) - @center).length())
}

// What each warm column loses in one step.
pub fn losses(pool: Pool, chill: Chill?) -> List<Loss> {
  var found = List<Loss>()
  for cell, column in pool.columns {
    if column.heat == 0 { continue }
    loss = in_air(column) + on_brass(column) * (chill?.at(cell) else 0)
    found.push(Loss { cell, heat: Heat(i32(loss.to_int_clamped(0, wax.molten_heat))) })
  }

  found
}

// Hot wax cools faster than warm, and thin wax a little faster than thick.
fn in_air(column: Column) -> F32 {
  F32(column.heat) * (0.0005 + 0.0008 / (column.height() + 2)) + 22
}

fn on_brass(column: Column) -> F32 { F32(column.heat) * 0.0045 + 35 }
