// How wax loses its heat.
import shading { Vec2, smoothstep }
import ./engraving
import ./sheet
import ./wax { Column, Heat, Loss, Pool }

// The cold brass chills the rim around it too, out to this far from its center.
const chill_radius = F32(engraving.radius + 22)

// What each warm column loses in one step. `signet` is where the signet is, if it's down.
pub fn losses(pool: Pool, signet: Vec2?) -> List<Loss> {
  var found = List<Loss>()
  for cell, column in pool.columns {
    if column.heat == 0 { continue }
    distance = signet.map(center => (sheet.center_of(cell) - center).length()) else chill_radius
    loss =
      in_air(column) + on_brass(column) * smoothstep(chill_radius, F32(engraving.radius), distance)
    found.push(Loss { cell, heat: Heat(i32(loss.to_int_clamped(0, wax.molten_heat))) })
  }

  found
}

// Hot wax cools faster than warm, and thin wax a little faster than thick.
fn in_air(column: Column) -> F32 {
  F32(column.heat) * (0.0005 + 0.0008 / (column.height() + 2)) + 22
}

fn on_brass(column: Column) -> F32 { F32(column.heat) * 0.002 + 75 }
