// The edges between cells, across which wax flows. Wax is a Bingham fluid: it stays put until it's
// pushed harder than its grip, and then flows against a drag. Both grow as it cools.
import ./sheet { Cell, Patch, cell_count }
import ./wax { Column, Pool }

// A fresh skin adds this much drag, which spreads a slump over about a second.
const skin_drag: F32 = 10

type Stride = Int where it == 1 or it == sheet.width

// Each list has a number for the edge between a cell and the one that's `stride` after it. `pushed`
// is the speed that it would have if nothing resisted. `flux` is the height of wax that crosses it
// in one round, and `crossed` adds that up over a step.
pub type Edges {
  pub readonly stride: Stride,
  grip: List<F32> = zeros(),
  slip: List<F32> = zeros(),
  speed: List<F32> = zeros(),
  pub readonly pushed: List<F32> = zeros(),
  pub readonly flux: List<F32> = zeros(),
  pub readonly crossed: List<F32> = zeros(),
}

pub fn zeros() -> List<F32> { List.filled(cell_count, 0) }

pub fn Edges.new(stride: Stride) -> Edges { Edges { stride } }

// Begins a step, by finding how stiff the wax is at each edge. A skin slows the wax, but its grip
// doesn't grow meanwhile, so it goes as far in the end.
pub fn Edges.stiffen(edit self, pool: Pool, skins: [F32], patch: Patch) {
  patch.each(cell => {
    stiffness = 1 / (softness_between(pool.columns[cell], pool.columns[cell + @stride]) + 0.15)
    skin = max(skins[cell], skins[cell + @stride])
    grip = 0.00005 + 0.00007 * stiffness.powi(5)
    @grip[cell] = if skin > 0 { min(@grip[cell], grip) } else { grip }
    @slip[cell] = 1 / (1.007 + 0.004 * stiffness.powi(4) + skin_drag * skin * skin)
    @crossed[cell] = 0
  })
}

fn softness_between(a: Column, b: Column) -> F32 {
  (a.softness() * a.height() + b.softness() * b.height()) / (a.height() + b.height() + 1e-6)
}

pub fn Edges.push(edit self, pressure: [F32], patch: Patch) {
  patch.each(cell => @pushed[cell] = @speed[cell] + pressure[cell] - pressure[cell + @stride])
}

// The grip resists the whole push, including its part along the edge, which the `crossing` edges
// know. Otherwise pools would come out square. `loose` is the height of wax that each cell can
// give.
pub fn Edges.resist(edit self, crossing: Edges, loose: [F32], patch: Patch) {
  (stride, sideways) = (@stride, crossing.stride)
  patch.each(cell => {
    next = cell + stride
    push = @pushed[cell]
    along = (
      crossing.pushed[cell] + crossing.pushed[cell - sideways] + crossing.pushed[next]
        + crossing.pushed[next - sideways]
    ) / 4
    yielded = max(1 - @grip[cell] / (push * push + along * along + 1e-12).sqrt(), 0)
    supply = if push > 0 { loose[cell] } else { loose[next] }
    speed = if supply > 0.002 { push * yielded * @slip[cell] } else { 0 }

    // Thin wax moves slowly, and no edge takes so much that a cell's four could overdraw it.
    flux = min(max(speed * min(supply / 3, 1), supply * -0.2), supply * 0.2)
    @speed[cell] = speed
    @flux[cell] = flux
    @crossed[cell] += flux
  })
}

// Ends a step, so that nothing flows in from a cell that the next one leaves out.
pub fn Edges.settle(edit self, patch: Patch) {
  patch.each(cell => {
    @pushed[cell] = 0
    @flux[cell] = 0
  })
}
